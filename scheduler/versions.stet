// Building a version and showing it, for `work` and `settle`.

part of deferred

// Claims can name the calls of this function, but not those of a parameter.
fn wants_pause(should_pause: fn() -> Bool) -> Bool { should_pause() }

fn Scheduler.show_together(edit self, leaders: [Size]) -> Version {
  proved require leaders.size > 0 and are_leaders(leaders, @lanes)
  claim is_version_after(old self, self, leaders, result)
  claim @paused
    == if old @paused is some(lane) and not result.lanes.has(lane) { lane } else { none }

  // As one batch, the lanes need just one pass over each cell's queue.
  leader = @merge(leaders)
  @finish(leader)
}

// Does all the work that's left in the leader's batch, and shows it.
fn Scheduler.finish(edit self, leader: Size) -> Version {
  proved require leader < @lanes.size and @lanes[leader].leader == leader
  claim is_version_after(old self, self, [leader], result) and result.lanes[0].index == leader
  claim @paused == if (old self).paused_leader() == leader { none } else { old @paused }

  while @lanes[leader].batch.unready.last() is some(cell) {
    invariant differs_only_in_drafts(old self, self) and @paused == old @paused
    invariant touches_only(old @cells, @cells, leader)
    decreases @steps_left(leader)

    @step(leader, cell)
  }

  if @paused_leader() == leader { @paused = none }
  @show(leader)
}

// Applies one update to the lane's working version.
fn Scheduler.step(edit self, leader: Size, cell: Cell) {
  proved require leader < @lanes.size and @lanes[leader].batch.unready.last() == cell
  claim differs_only_in_drafts(old self, self) and @paused == old @paused
  claim @steps_left(leader) < (old self).steps_left(leader) and apply_update.calls.size == 1
  claim touches_only(old @cells, @cells, leader)

  edit state = @cells[cell.index]

  // A cell has room for one draft, so another lane that had finished here has to come back.
  if state.ready_leader() is some(other) { @lanes[other].batch.unready.push(cell) }

  state.step(leader, @rule)
  if state.ready_leader() == leader { _ = @lanes[leader].batch.unready.pop() }
  proof {
    drafting_keeps_origins(old @cells, @cells, old @lanes, @lanes)
    drafting_keeps_ranks(old @lanes, @lanes, @waiting)
    batches_follow_cell(old @cells, @cells, old @lanes, @lanes, cell)
    ties_stay_sound(old @lanes, @lanes)
  }
}

fn Scheduler.show(edit self, leader: Size) -> Version {
  proved require leader < @lanes.size and @lanes[leader].leader == leader
  proved require @lanes[leader].batch.unready.is_empty() and @paused_leader() != leader
  claim is_version_after(old self, self, [leader], result) and result.lanes[0].index == leader
  claim if (old @lanes)[leader].batch.rank is not none { @waiting.size < old @waiting.size }

  batch = replace(edit @lanes[leader].batch, Batch {})
  show_cells(edit @cells, batch.cells, leader)
  lead(edit @lanes, batch.followers, none)
  shown = [Lane { index: leader }] + batch.followers
  clear_own_ranks(edit @lanes, shown)
  @waiting = proof_only(filed_elsewhere(@waiting, shown))
  prove every index, was in old @lanes { shown.has(Lane { index }) == (was.leader == leader) }
  proof keeps_other_ranks(old @lanes, old @waiting, @lanes, @waiting, leader)
  proof ending_keeps_own_ranks(old @lanes, old @waiting, @lanes, shown)
  proof moving_keeps_origins(old @cells, @cells, old @lanes, @lanes, leader, none)
  Version { lanes: shown, cells: batch.cells }
}

fn show_cells<Value: Owned + Copy, Update: Owned>(
  edit states: List<CellState<Value, Update>>,
  shown: [Cell],
  leader: Size,
) {
  proved require lists_all_waiting(shown, states, leader)
  proved require lists_only_waiting(shown, states, leader)
  proved require every state in states { not state.is_unready_in(leader) }
  claim are_moved(old states, states, [leader], none)
  claim every index, state in states { state.is_as_ready_as((old states)[index], leader, none) }

  for done, cell in shown {
    invariant are_partly_moved(old states, states, shown[..done], leader, none)

    states[cell.index].show(leader)
  }
}

// A limit on the updates that still have to be applied before the leader's lanes can be shown.
spec fn Scheduler.steps_left(self, leader: Size) -> Int {
  claim result >= 0
  claim if @lanes.get(leader) is some(state) and not state.batch.unready.is_empty() { result > 0 }

  @cells.sum(state => state.steps_left(leader))
}

// Only working versions have changed: no value, history, tie or rank has.
spec fn differs_only_in_drafts<Value: Owned + Copy, Update: Owned>(
  before: Scheduler<Value, Update>,
  after: Scheduler<Value, Update>,
) -> Bool {
  after.cells.size == before.cells.size
    and after.waiting == before.waiting
    and (every index, state in after.cells { state.looks_like(before.cells[index]) })
    and keeps_batches(before.lanes, after.lanes)
}

// All that waited in the leaders' lanes has been shown, and nothing else has. The version lists
// just their lanes and cells, once each. Their ties have ended, and every other lane is as it was.
spec fn is_version_after<Value: Owned + Copy, Update: Owned>(
  before: Scheduler<Value, Update>,
  after: Scheduler<Value, Update>,
  leaders: [Size],
  version: Version,
) -> Bool {
  are_moved(before.cells, after.cells, leaders, none)
    and has_no_repeats(version.cells)
    and (every cell in version.cells { cell.index < before.cells.size })
    and (every index, was in before.cells {
      version.cells.has(Cell { index }) == was.waits_in_any(leaders)
    })
    and has_no_repeats(version.lanes)
    and (every lane in version.lanes {
      lane.index < before.lanes.size and leaders.has(before.lanes[lane.index].leader)
    })
    and after.waiting == filed_elsewhere(before.waiting, version.lanes)
    and after.lanes.size == before.lanes.size
    and every index, was in before.lanes {
      version.lanes.has(Lane { index }) == leaders.has(was.leader)
        and after.lanes[index].leader == (if leaders.has(was.leader) { index } else { was.leader })
        and (leaders.has(index) or after.lanes[index].batch.rank == was.batch.rank)
    }
}

// Showing all of a cell's lanes settles it.
proof fn showing_settles<Value: Owned + Copy, Update: Owned>(
  before: Scheduler<Value, Update>,
  after: Scheduler<Value, Update>,
  leaders: [Size],
  cell: Cell,
) {
  require cell.index < before.cells.size and are_moved(before.cells, after.cells, leaders, none)
  require every leader: Size {
    if before.cells[cell.index].waits_in(leader) { leaders.has(leader) }
  }

  claim after.is_settled_from(before, cell)

  prove every entry in before.history(cell) {
    if entry.leader is some(leader) { before.cells[cell.index].waits_in(leader) }
  }
}
