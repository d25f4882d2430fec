// The steps of `replace` and `withdraw`.

part of deferred

// The cell waits in the lane both before and after, so no batch's lists change.
fn Scheduler.replace_waiting(
  edit self,
  cell: Cell,
  lane: Lane,
  take update: Update,
  now: MonotonicTime,
) {
  proved require cell.index < @cells.size and lane.index < @lanes.size
  proved require @cells[cell.index].waits_under(lane.index) and not @cells[cell.index].has_draft()
  proved require @filed_count < max_filed_count
  spec filing = (old self).filing(lane, now)
  spec newest = Entry { update: old update, leader: (old self).leader_of(lane), origin: lane.index }
  claim identical(@history(cell), without_stale((old self).history(cell), lane.index) + [newest])
  claim every index, state in @cells {
    index == cell.index or identical(state, (old @cells)[index])
  }

  claim keeps_values(old @cells, @cells) and @paused == old @paused
  claim every index, state in @lanes { state.leader == (old @lanes)[index].leader }
  claim @waiting == old @waiting + [filing] and postpones_nothing(old self, self)

  leader = @leader_of(lane)
  rank_filing(edit @lanes, lane, now, @filed_count)
  @cells[cell.index].replace(leader, lane.index, update)
  @filed_count += 1
  @waiting = proof_only(@waiting + [filing])
  proof {
    filing_keeps_origins(old @cells, @cells, old @lanes, @lanes, cell.index, lane.index)
    filing_keeps_own_ranks(old @lanes, old @waiting, @lanes, filing)
    filing_keeps_ranks(old @lanes, old @waiting, @lanes, filing, leader)
    batches_follow_cell(old @cells, @cells, old @lanes, @lanes, cell)
  }
}

// The cells where an update that was filed under this lane is waiting.
fn Scheduler.cells_under(self, lane: Lane) -> List<Cell> {
  proved require lane.index < @lanes.size
  claim lists_just_those_under(result, @cells, lane.index)

  leader = @leader_of(lane)
  proof @origins_follow_leader(lane)
  @lanes[leader].batch.cells_under(@cells, leader, lane.index)
}

fn Batch.cells_under<Value: Owned + Copy, Update: Owned>(
  self,
  states: [CellState<Value, Update>],
  leader: Size,
  origin: Size,
) -> List<Cell> {
  proved require lists_only_waiting(@cells, states, leader)
  proved require every index, state in states {
    state.has_all_in(leader, origin) and if state.waits_under(origin) { @cells.has(Cell { index }) }
  }

  claim lists_just_those_under(result, states, origin)

  @cells.filter(cell => states[cell.index].has_waiting(leader, origin))
}

fn Scheduler.drop_lane(edit self, lane: Lane, affected: [Cell]) {
  proved require lane.index < @lanes.size and lists_just_those_under(affected, @cells, lane.index)
  proved require every cell in affected { not @cells[cell.index].has_draft() }
  claim is_withdrawn_from(old @cells, @cells, affected, lane.index)
    and keeps_values(old @cells, @cells)
  claim @lanes.size == old @lanes.size
    and every index, state in @lanes { state.leader == (old @lanes)[index].leader }
  claim @waiting == filed_elsewhere(old @waiting, [lane])
  claim @paused
    == if old @paused is some(paused) and @has_filing_in(paused) { paused } else { none }

  leader = @leader_of(lane)
  proof @origins_follow_leader(lane)
  @lanes[leader].batch.drop_from_cells(edit @cells, affected, leader, lane.index)
  @lanes[lane.index].own_rank = none
  members = [Lane { index: leader }] + @lanes[leader].batch.followers
  rank = joint_rank(@lanes, members)
  @lanes[leader].batch.rank = rank
  if rank is none and @paused is some(paused) and @lanes[paused.index].leader == leader {
    @paused = none
  }

  @waiting = proof_only(filed_elsewhere(@waiting, [lane]))
  proof {
    withdrawing_keeps_origins(old @cells, @cells, old @lanes, @lanes, lane.index)
    ending_keeps_own_ranks(old @lanes, old @waiting, @lanes, [lane])
    rejoins_ranks(old @lanes, old @waiting, @lanes, lane, members)
    waiting_gives_rank(@cells, @lanes, members, leader)
    if old @paused is some(paused) {
      filings_give_rank(@lanes, @waiting, @lanes[paused.index].leader)
    }
  }
}

fn Batch.drop_from_cells<Value: Owned + Copy, Update: Owned>(
  edit self,
  edit states: List<CellState<Value, Update>>,
  affected: [Cell],
  leader: Size,
  origin: Size,
) {
  proved require @is_accurate(states, leader) and lists_all_waiting(@cells, states, leader)
  proved require lists_just_those_under(affected, states, origin)
  proved require every state in states { state.has_all_in(leader, origin) }
  proved require every cell in affected { not states[cell.index].has_draft() }
  claim @is_accurate(states, leader) and lists_all_waiting(@cells, states, leader)
  claim @rank == old @rank and @followers == old @followers
  claim is_withdrawn_from(old states, states, affected, origin) and keeps_values(old states, states)
  claim every index, state in states {
    (every other: Size {
      other == leader or state.waits_in(other) == (old states)[index].waits_in(other)
    }) and state.ready_leader() == (old states)[index].ready_leader()
  }

  for done, cell in affected {
    invariant states.size == old states.size and every index, state in states {
      was = (old states)[index]
      if affected[..done].has(Cell { index }) {
        identical(state.history(), without_stale(was.history(), origin))
          and state.has_lost_only_in(was, leader)
      } else {
        identical(state, was)
      }
    }

    states[cell.index].drop(leader, origin)
  }

  prove every was in old states {
    was.waits_under(origin) or identical(was.history(), without_stale(was.history(), origin))
  }

  @cells = @cells.filter(cell => states[cell.index].is_waiting_in(leader))
  @unready = @unready.filter(cell => states[cell.index].is_waiting_in(leader))
}

// A draft may include an update that's about to be dropped, or be positioned after one.
fn Scheduler.discard_draft(edit self, cell: Cell) {
  proved require cell.index < @cells.size
  claim differs_only_in_drafts(old self, self) and @paused == old @paused
  claim every index, state in @cells {
    if index == cell.index { not state.has_draft() } else { identical(state, (old @cells)[index]) }
  }

  edit state = @cells[cell.index]
  if state.ready_leader() is some(leader) { @lanes[leader].batch.unready.push(cell) }
  state.discard_draft()
}

spec fn lists_just_those_under<Value: Owned + Copy, Update: Owned>(
  listed: [Cell],
  states: [CellState<Value, Update>],
  origin: Size,
) -> Bool {
  has_no_repeats(listed)
    and (every cell in listed { cell.index < states.size })
    and every index, state in states { listed.has(Cell { index }) == state.waits_under(origin) }
}

// No history has anything left that waited under `origin`, and only the affected cells have
// changed.
spec fn is_withdrawn_from<Value: Owned + Copy, Update: Owned>(
  before: [CellState<Value, Update>],
  after: [CellState<Value, Update>],
  affected: [Cell],
  origin: Size,
) -> Bool {
  after.size == before.size and every index, state in after {
    identical(state.history(), without_stale(before[index].history(), origin))
      and (affected.has(Cell { index }) or identical(state, before[index]))
  }
}
