// Which lanes are tied, and how their batches become one.

part of deferred

fn Scheduler.leader_of(self, lane: Lane) -> Size {
  require lane.index < @lanes.size

  @lanes[lane.index].leader
}

// Moves the leaders' batches into the first one's, and returns that leader.
fn Scheduler.merge(edit self, leaders: [Size]) -> Size {
  proved require leaders.size > 0 and are_leaders(leaders, @lanes)
  claim result == leaders[0] and is_merge_after(old self, self, leaders, result)

  for at in 1..leaders.size {
    invariant is_merge_after(old self, self, leaders[..at], leaders[0])

    spec so_far = @cells
    @move_batch(leaders[at], leaders[0])
    proof moves_add_up(old @cells, so_far, @cells, leaders, at)
  }

  leaders[0]
}

fn Scheduler.move_batch(edit self, source: Size, target: Size) {
  proved require source != target and source < @lanes.size and target < @lanes.size
  proved require @lanes[source].leader == source and @lanes[target].leader == target
  claim is_merge_after(old self, self, [source], target) and postpones_nothing(old self, self)
  claim every index, state in @cells {
    state.keeps_work_of((old @cells)[index], source, target, target)
  }

  moved = replace(edit @lanes[source].batch, Batch {})
  joining = moved.followers + [Lane { index: source }]
  lead(edit @lanes, joining, target)
  edit batch = @lanes[target].batch
  batch.followers.extend(joining)
  if moved.rank is some(rank) { batch.add_rank(rank) }
  batch.move_cells(edit @cells, moved.cells, source, target)
  proof {
    merging_keeps_ties(old @lanes, @lanes, source, target)
    moving_keeps_origins(old @cells, @cells, old @lanes, @lanes, source, target)
    merging_keeps_ranks(old @lanes, @lanes, @waiting, source, target)
  }
}

// Gives each of the members a leader, which is itself if there's none.
fn lead(edit lanes: List<LaneState>, members: [Lane], leader: Size?) {
  proved require every lane in members { lane.index < lanes.size }
  claim has_new_leaders(old lanes, lanes, members, leader) and keeps_settings(old lanes, lanes)

  for lane in members { lanes[lane.index].leader = leader else lane.index }
}

fn Batch.move_cells<Value: Owned + Copy, Update: Owned>(
  edit self,
  edit states: List<CellState<Value, Update>>,
  moved: [Cell],
  source: Size,
  target: Size,
) {
  proved require source != target
  proved require lists_all_waiting(moved, states, source)
    and lists_all_waiting(@cells, states, target)
  proved require lists_only_waiting(moved, states, source) and @is_accurate(states, target)
  claim @is_accurate(states, target)
  claim @rank == old @rank and @followers == old @followers
  claim lists_all_waiting(@cells, states, target)
  claim are_moved(old states, states, [source], target)
  claim every index, state in states { state.is_as_ready_as((old states)[index], source, target) }
  claim every index, state in states {
    state.keeps_work_of((old states)[index], source, target, target)
  }

  for done, cell in moved {
    invariant are_partly_moved(old states, states, moved[..done], source, target)
    invariant lists_all_waiting(@cells, states, target) and @is_accurate(states, target)
    invariant every index, was in old states {
      not moved[..done].has(Cell { index })
        or states[index].keeps_work_of(was, source, target, target)
    }

    edit state = states[cell.index]
    @add_cell(cell, state.is_waiting_in(target), state.ready_leader() == target)
    state.move(source, target)

    // A cell that has only just joined may have brought a draft that's ready.
    if state.ready_leader() == target { _ = @unready.pop() }
  }
}

spec fn is_led_by(lanes: [LaneState], lane: Lane, leader: Int) -> Bool {
  lane.index < lanes.size and lanes[lane.index].leader == leader
}

// A lane counts as tied to itself.
spec fn Scheduler.are_tied(self, a: Lane, b: Lane) -> Bool {
  b.index < @lanes.size and is_led_by(@lanes, a, @lanes[b.index].leader)
}

spec fn are_leaders(listed: [Size], lanes: [LaneState]) -> Bool {
  has_no_repeats(listed)
    and every leader in listed { leader < lanes.size and lanes[leader].leader == leader }
}

// Leaders and followers agree, and only a leader's batch is in use.
spec fn are_ties_sound(lanes: [LaneState]) -> Bool {
  every index, state in lanes {
    state.leader < lanes.size
      and lanes[state.leader].leader == state.leader
      and (state.leader == index
        or state.batch.rank is none and lanes[state.leader].batch.followers.has(Lane { index }))
      and has_no_repeats(state.batch.followers)
      and every follower in state.batch.followers {
        follower.index != index
          and follower.index < lanes.size
          and lanes[follower.index].leader == index
      }
  }
}

spec fn has_new_leaders(
  before: [LaneState],
  after: [LaneState],
  members: [Lane],
  leader: Size?,
) -> Bool {
  after.size == before.size and every index, was in before {
    identical(after[index].batch, was.batch)
      and after[index].own_rank == was.own_rank
      and after[index].leader
        == if members.has(Lane { index }) { leader else index } else { was.leader }
  }
}

// The target now leads the sources' lanes, and all that waited in those waits in its own.
spec fn is_merge_after<Value: Owned + Copy, Update: Owned>(
  before: Scheduler<Value, Update>,
  after: Scheduler<Value, Update>,
  sources: [Size],
  target: Size,
) -> Bool {
  are_moved(before.cells, after.cells, sources, target)
    and after.waiting == before.waiting
    and after.paused == before.paused
    and after.lanes.size == before.lanes.size
    and every index, was in before.lanes {
      after.lanes[index].leader == (if sources.has(was.leader) { target } else { was.leader })
        and (sources.has(index)
          or index == target
          or after.lanes[index].batch.rank == was.batch.rank)
    }
}

proof fn ties_stay_sound(before: [LaneState], after: [LaneState]) {
  require are_ties_sound(before) and after.size == before.size
  require every index, was in before {
    after[index].leader == was.leader
      and after[index].batch.followers == was.batch.followers
      and (was.leader == index or after[index].batch.rank is none)
  }

  claim are_ties_sound(after)
}

proof fn merging_keeps_ties(before: [LaneState], after: [LaneState], source: Size, target: Size) {
  require are_ties_sound(before) and are_leaders([source, target], before)
  require after.size == before.size and every index, was in before {
    after[index].leader == (if was.leader == source { target } else { was.leader })
      and (index == source or index == target or identical(after[index].batch, was.batch))
  }

  require after[source].batch.rank is none and after[source].batch.followers.is_empty()
  require after[target].batch.followers
    == before[target].batch.followers + (before[source].batch.followers + [Lane { index: source }])
  claim are_ties_sound(after)
}
