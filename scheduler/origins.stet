// An update's origin is the lane that it was filed under. These are the proofs that it always waits
// in the lane of that one's leader. None of this is compiled.

part of deferred

spec fn are_origins_sound<Value: Owned + Copy, Update: Owned>(
  states: [CellState<Value, Update>],
  lanes: [LaneState],
) -> Bool {
  opaque

  (every state in states {
    every entry in state.history() {
      if entry.leader is some(leader) {
        entry.origin < lanes.size
          and lanes[entry.origin].leader == leader
          and lanes[entry.origin].own_rank is not none
      }
    }
  })
    and every index, own in lanes {
      if own.own_rank is not none {
        any state in states { state.waits_under(index) }
      }
    }
}

proof fn Scheduler.origins_follow_leader(self, lane: Lane) {
  require lane.index < @lanes.size
  claim every state in @cells { state.has_all_in(@leader_of(lane), lane.index) }
  claim every state in @cells {
    if state.waits_under(lane.index) { state.waits_in(@leader_of(lane)) }
  }

  claim (@lanes[lane.index].own_rank is not none)
    == any state in @cells { state.waits_under(lane.index) }
  claim (@lanes[lane.index].own_rank is not none) == any filing in @waiting { filing.lane == lane }
}

// If a cell waits in a leader's lane, one of the lanes that it leads has a rank to give it.
proof fn waiting_gives_rank<Value: Owned + Copy, Update: Owned>(
  states: [CellState<Value, Update>],
  lanes: [LaneState],
  members: [Lane],
  leader: Size,
) {
  require are_origins_sound(states, lanes) and leader < lanes.size
  require is_joint_rank(lanes[leader].batch.rank, lanes, members)
  require every index, state in lanes { members.has(Lane { index }) == (state.leader == leader) }
  claim every state in states {
    if state.waits_in(leader) { lanes[leader].batch.rank is not none }
  }

  unfold are_origins_sound(states, lanes)
}

// This is for replacing too, where the update's origin loses its others in the cell.
proof fn filing_keeps_origins<Value: Owned + Copy, Update: Owned>(
  were: [CellState<Value, Update>],
  states: [CellState<Value, Update>],
  before: [LaneState],
  after: [LaneState],
  cell: Size,
  origin: Size,
) {
  require are_origins_sound(were, before) and cell < were.size and states.size == were.size
  require every index, state in states { index == cell or identical(state, were[index]) }
  require origin < before.size and after.size == before.size and every index, was in before {
    after[index].leader == was.leader
      and (after[index].own_rank is not none) == (index == origin or was.own_rank is not none)
  }

  spec earlier = were[cell].history()

  require states[cell].history().last() is some(newest)
    and newest.origin == origin
    and newest.leader == before[origin].leader
    and (identical(states[cell].history(), earlier + [newest])
      or identical(states[cell].history(), without_stale(earlier, origin) + [newest]))

  claim are_origins_sound(states, after)
}

proof fn drafting_keeps_origins<Value: Owned + Copy, Update: Owned>(
  were: [CellState<Value, Update>],
  states: [CellState<Value, Update>],
  before: [LaneState],
  after: [LaneState],
) {
  require are_origins_sound(were, before) and keeps_ranks(before, after)
  require states.size == were.size
    and every index, state in states { identical(state.history(), were[index].history()) }
  claim are_origins_sound(states, after)
}

proof fn moving_keeps_origins<Value: Owned + Copy, Update: Owned>(
  were: [CellState<Value, Update>],
  states: [CellState<Value, Update>],
  before: [LaneState],
  after: [LaneState],
  source: Size,
  target: Size?,
) {
  require are_origins_sound(were, before) and are_moved(were, states, [source], target)
  require after.size == before.size and every index, was in before {
    if was.leader != source {
      after[index].leader == was.leader and after[index].own_rank == was.own_rank
    } else if target is some(leader) {
      after[index].leader == leader and after[index].own_rank == was.own_rank
    } else {
      after[index].own_rank is none
    }
  }

  claim are_origins_sound(states, after)
}

proof fn withdrawing_keeps_origins<Value: Owned + Copy, Update: Owned>(
  were: [CellState<Value, Update>],
  states: [CellState<Value, Update>],
  before: [LaneState],
  after: [LaneState],
  origin: Size,
) {
  require are_origins_sound(were, before) and states.size == were.size
  require every index, state in states {
    identical(state.history(), without_stale(were[index].history(), origin))
  }

  require after.size == before.size and every index, was in before {
    after[index].leader == was.leader
      and after[index].own_rank == if index == origin { none } else { was.own_rank }
  }

  claim are_origins_sound(states, after)
}
