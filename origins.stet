// The terms and lemmas about the lane that an update was filed under, which is its origin. None of
// this is compiled.

part of deferred

spec fn lists_just_those_under<Value: Owned + Copy, Update: Owned>(
  listed: [Cell],
  states: [cells.Cell<Value, Update>],
  origin: Size,
) -> Bool {
  has_no_repeats(listed)
    and (every cell in listed { cell.index < states.size })
    and every index, state in states { listed.has(Cell { index }) == state.waits_under(origin) }
}

// No history has anything left that waited under `origin`, and only the affected cells have
// changed.
spec fn is_withdrawn_from<Value: Owned + Copy, Update: Owned>(
  before: [cells.Cell<Value, Update>],
  after: [cells.Cell<Value, Update>],
  affected: [Cell],
  origin: Size,
) -> Bool {
  after.size == before.size and every index, state in after {
    identical(state.history(), without_stale(before[index].history(), origin))
      and (affected.has(Cell { index }) or identical(state, before[index]))
  }
}

spec fn are_origins_sound<Value: Owned + Copy, Update: Owned>(
  states: [cells.Cell<Value, Update>],
  lanes: [LaneState],
) -> Bool {
  opaque

  (every state in states {
    every entry in state.history() {
      if entry.lane is some(leader) {
        entry.origin < lanes.size
          and lanes[entry.origin].leader == leader
          and lanes[entry.origin].own_rank is not none
      }
    }
  })
    and every index, own in lanes {
      if own.own_rank is not none {
        any state in states { state.waits_under(index) }
      }
    }
}

proof fn Scheduler.origins_follow_leader(self, lane: Lane) {
  require lane.index < @lanes.size
  claim every state in @cells { state.has_all_in(@leader_of(lane), lane.index) }
  claim every state in @cells {
    if state.waits_under(lane.index) { state.waits_in(@leader_of(lane)) }
  }

  claim (@lanes[lane.index].own_rank is not none)
    == any state in @cells { state.waits_under(lane.index) }
  claim (@lanes[lane.index].own_rank is not none) == any filing in @waiting { filing.lane == lane }
}

proof fn filing_keeps_origins<Value: Owned + Copy, Update: Owned>(
  were: [cells.Cell<Value, Update>],
  states: [cells.Cell<Value, Update>],
  before: [LaneState],
  after: [LaneState],
  cell: Size,
  origin: Size,
) {
  require are_origins_sound(were, before) and cell < were.size and states.size == were.size
  require every index, state in states { index == cell or identical(state, were[index]) }
  require origin < before.size and after.size == before.size and every index, was in before {
    after[index].leader == was.leader
      and (after[index].own_rank is not none) == (index == origin or was.own_rank is not none)
  }

  require states[cell].history().last() is some(newest)
    and newest.origin == origin
    and newest.lane == before[origin].leader
    and identical(states[cell].history(), were[cell].history() + [newest])

  claim are_origins_sound(states, after)
}

proof fn drafting_keeps_origins<Value: Owned + Copy, Update: Owned>(
  were: [cells.Cell<Value, Update>],
  states: [cells.Cell<Value, Update>],
  before: [LaneState],
  after: [LaneState],
) {
  require are_origins_sound(were, before) and keeps_ranks(before, after)
  require states.size == were.size
    and every index, state in states { identical(state.history(), were[index].history()) }
  claim are_origins_sound(states, after)
}

proof fn moving_keeps_origins<Value: Owned + Copy, Update: Owned>(
  were: [cells.Cell<Value, Update>],
  states: [cells.Cell<Value, Update>],
  before: [LaneState],
  after: [LaneState],
  source: Size,
  target: Size?,
) {
  require are_origins_sound(were, before) and are_moved(were, states, source, target)
  require after.size == before.size and every index, was in before {
    if was.leader != source {
      after[index].leader == was.leader and after[index].own_rank == was.own_rank
    } else if target is some(leader) {
      after[index].leader == leader and after[index].own_rank == was.own_rank
    } else {
      after[index].own_rank is none
    }
  }

  claim are_origins_sound(states, after)
}

proof fn replacing_keeps_origins<Value: Owned + Copy, Update: Owned>(
  were: [cells.Cell<Value, Update>],
  states: [cells.Cell<Value, Update>],
  lanes: [LaneState],
  cell: Size,
  origin: Size,
) {
  require are_origins_sound(were, lanes) and cell < were.size and states.size == were.size
  require every index, state in states { index == cell or identical(state, were[index]) }

  spec before = were[cell].history()

  require before.last() is some(newest)
    and is_stale(newest, origin)
    and identical(
      states[cell].history(),
      without_stale(before[..before.size - 1], origin) + [Entry { ..newest, has_replaced: true }],
    )

  claim are_origins_sound(states, lanes)
}

proof fn withdrawing_keeps_origins<Value: Owned + Copy, Update: Owned>(
  were: [cells.Cell<Value, Update>],
  states: [cells.Cell<Value, Update>],
  before: [LaneState],
  after: [LaneState],
  origin: Size,
) {
  require are_origins_sound(were, before) and states.size == were.size
  require every index, state in states {
    identical(state.history(), without_stale(were[index].history(), origin))
  }

  require after.size == before.size and every index, was in before {
    after[index].leader == was.leader
      and after[index].own_rank == if index == origin { none } else { was.own_rank }
  }

  claim are_origins_sound(states, after)
}

// What's ranked as `rank` is no worse off in `joint`.
spec fn covers(joint: Rank?, rank: Rank) -> Bool {
  joint is some(whole)
    and whole.priority >= rank.priority
    and whole.deadline <= rank.deadline
    and whole.filed_after <= rank.filed_after
}

// A lane's own rank covers each of its filings, and each part of it comes from one of them.
spec fn are_own_ranks_exact(lanes: [LaneState], waiting: [Filing]) -> Bool {
  opaque

  (every filing in waiting {
    filing.lane.index < lanes.size and covers(lanes[filing.lane.index].own_rank, filing.rank)
  })
    and every index, state in lanes {
      if state.own_rank is some(rank) {
        (any filing in waiting {
          filing.lane.index == index and filing.rank.priority == rank.priority
        })
          and (any filing in waiting {
            filing.lane.index == index and filing.rank.deadline == rank.deadline
          })
          and any filing in waiting {
            filing.lane.index == index and filing.rank.filed_after == rank.filed_after
          }
      }
    }
}

// Every lane has the same leader and ranks.
spec fn keeps_ranks(before: [LaneState], after: [LaneState]) -> Bool {
  after.size == before.size and every index, was in before {
    after[index].leader == was.leader
      and after[index].own_rank == was.own_rank
      and after[index].batch.rank == was.batch.rank
  }
}

proof fn drafting_keeps_ranks(before: [LaneState], after: [LaneState], waiting: [Filing]) {
  require are_own_ranks_exact(before, waiting) and ranks_are_earned(before, waiting)
  require keeps_ranks(before, after)
  claim are_own_ranks_exact(after, waiting) and ranks_are_earned(after, waiting)
}

proof fn filing_keeps_own_ranks(
  before: [LaneState],
  waited: [Filing],
  after: [LaneState],
  filing: Filing,
) {
  require are_own_ranks_exact(before, waited) and filing.lane.index < before.size
  require after.size == before.size and every index, was in before {
    after[index].own_rank
      == if index == filing.lane.index { filing.rank.joined(was.own_rank) } else { was.own_rank }
  }

  claim are_own_ranks_exact(after, waited + [filing])
}

// Showing or withdrawing some lanes leaves the others with the filings that gave them their ranks.
proof fn ending_keeps_own_ranks(
  before: [LaneState],
  waited: [Filing],
  after: [LaneState],
  ended: [Lane],
) {
  require are_own_ranks_exact(before, waited) and after.size == before.size
  require every index, was in before {
    after[index].own_rank == if ended.has(Lane { index }) { none } else { was.own_rank }
  }

  claim are_own_ranks_exact(after, filed_elsewhere(waited, ended))
}

// The rank covers the members' own, and each part of it comes from one of those.
spec fn is_joint_rank(joint: Rank?, lanes: [LaneState], members: [Lane]) -> Bool {
  (every lane in members {
    lane.index < lanes.size and if lanes[lane.index].own_rank is some(own) { covers(joint, own) }
  })
    and if joint is some(rank) {
      (any lane in members {
        lanes[lane.index].own_rank is some(own) and own.priority == rank.priority
      })
        and (any lane in members {
          lanes[lane.index].own_rank is some(own) and own.deadline == rank.deadline
        })
        and any lane in members {
          lanes[lane.index].own_rank is some(own) and own.filed_after == rank.filed_after
        }
    }
}

// If a cell waits under a leader, one of that leader's lanes has a rank to give it.
proof fn waiting_gives_rank<Value: Owned + Copy, Update: Owned>(
  states: [cells.Cell<Value, Update>],
  lanes: [LaneState],
  members: [Lane],
  leader: Size,
) {
  require are_origins_sound(states, lanes) and leader < lanes.size
  require is_joint_rank(lanes[leader].batch.rank, lanes, members)
  require every index, state in lanes { members.has(Lane { index }) == (state.leader == leader) }
  claim every state in states {
    if state.waits_in(leader) { lanes[leader].batch.rank is not none }
  }

  unfold are_origins_sound(states, lanes)
}

// Once a lane is withdrawn, its batch's rank can be put together from its members' own.
proof fn rejoins_ranks(
  before: [LaneState],
  waited: [Filing],
  after: [LaneState],
  lane: Lane,
  members: [Lane],
) {
  require lane.index < before.size
    and after.size == before.size
    and before[lane.index].leader < before.size

  spec leader = before[lane.index].leader
  spec waiting = filed_elsewhere(waited, [lane])

  require ranks_cover(before, waited) and ranks_are_earned(before, waited)
  require are_own_ranks_exact(after, waiting)
    and is_joint_rank(after[leader].batch.rank, after, members)
  require every index, was in before {
    members.has(Lane { index }) == (was.leader == leader)
      and after[index].leader == was.leader
      and (index == leader or after[index].batch.rank == was.batch.rank)
  }

  claim ranks_cover(after, waiting) and ranks_are_earned(after, waiting)
}
