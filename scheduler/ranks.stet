// The ranks that are kept for each lane and each batch, and how they follow from what was filed.

part of deferred

// Adds a new update's rank to its lane's own, and to that of the lane's batch.
inline fn rank_filing(
  edit lanes: List<LaneState>,
  lane: Lane,
  now: MonotonicTime,
  filed_after: Size,
) {
  LaneState { priority, max_wait, leader, .. } = lanes[lane.index]
  rank = Rank { priority, deadline: now + max_wait, filed_after }
  lanes[lane.index].own_rank = rank.joined(lanes[lane.index].own_rank)
  lanes[leader].batch.add_rank(rank)
}

// The rank of all that was filed under these lanes.
fn joint_rank(lanes: [LaneState], members: [Lane]) -> Rank? {
  proved require every lane in members { lane.index < lanes.size }
  claim is_joint_rank(result, lanes, members)

  var joint: Rank? = none
  for lane in members {
    if lanes[lane.index].own_rank is some(rank) { joint = rank.joined(joint) }
  }

  joint
}

fn clear_own_ranks(edit lanes: List<LaneState>, members: [Lane]) {
  proved require every lane in members { lane.index < lanes.size }
  claim lanes.size == old lanes.size and every index, was in old lanes {
    identical(
      lanes[index],
      if members.has(Lane { index }) { LaneState { ..was, own_rank: none } } else { was },
    )
  }

  for lane in members { lanes[lane.index].own_rank = none }
}

// An update that's waiting: the lane that it was filed to, and the rank that it would have alone.
spec data Filing { lane: Lane, rank: Rank }

spec fn Scheduler.filing(self, lane: Lane, now: MonotonicTime) -> Filing {
  require lane.index < @lanes.size

  own = @lanes[lane.index]
  rank = Rank { priority: own.priority, deadline: now + own.max_wait, filed_after: @filed_count }

  Filing { lane, rank }
}

spec fn filed_elsewhere(waiting: [Filing], lanes: [Lane]) -> [Filing] {
  waiting.filter(filing => not lanes.has(filing.lane))
}

spec fn Scheduler.has_filing_in(self, lane: Lane) -> Bool {
  any filing in @waiting { @are_tied(filing.lane, lane) }
}

// Each update has a number of its own, and the next one's will be higher.
spec fn are_numbered(waiting: [Filing], count: Int) -> Bool {
  every a in waiting {
    a.rank.filed_after < count and every b in waiting {
      if a.rank.filed_after == b.rank.filed_after { a == b }
    }
  }
}

// Each lane still has the priority and the `max_wait` that it was given.
spec fn keeps_settings(before: [LaneState], after: [LaneState]) -> Bool {
  after.size >= before.size and every index, was in before {
    after[index].priority == was.priority and after[index].max_wait == was.max_wait
  }
}

// What's ranked as `rank` is no worse off in `joint`.
spec fn covers(joint: Rank?, rank: Rank) -> Bool {
  joint is some(whole)
    and whole.priority >= rank.priority
    and whole.deadline <= rank.deadline
    and whole.filed_after <= rank.filed_after
}

// Each part of the rank comes from one of the items. `rank_of` is none for those that don't count.
spec fn is_earned<T: Exact>(joint: Rank?, items: [T], rank_of: fn(T) -> Rank?) -> Bool {
  if joint is some(whole) {
    (any item in items {
      rank_of(item) is some(rank) and rank.priority == whole.priority
    })
      and (any item in items {
        rank_of(item) is some(rank) and rank.deadline == whole.deadline
      })
      and any item in items {
        rank_of(item) is some(rank) and rank.filed_after == whole.filed_after
      }
  }
}

// No update is worse off in its batch than it would be alone.
spec fn ranks_cover(lanes: [LaneState], waiting: [Filing]) -> Bool {
  every filing in waiting {
    lanes.get(filing.lane.index) is some(state)
      and lanes.get(state.leader) is some(leader)
      and covers(leader.batch.rank, filing.rank)
  }
}

spec fn ranks_are_earned(lanes: [LaneState], waiting: [Filing]) -> Bool {
  every leader in 0..lanes.size { is_batch_rank_earned(lanes, waiting, leader) }
}

// Each part of the batch's rank comes from one of its updates.
spec fn is_batch_rank_earned(lanes: [LaneState], waiting: [Filing], leader: Int) -> Bool {
  is_earned(lanes.get(leader)?.batch.rank, waiting, filing => {
    if is_led_by(lanes, filing.lane, leader) { filing.rank } else { none }
  })
}

// A lane's own rank covers each of its filings, and each part of it comes from one of them.
spec fn are_own_ranks_exact(lanes: [LaneState], waiting: [Filing]) -> Bool {
  opaque

  (every filing in waiting {
    filing.lane.index < lanes.size and covers(lanes[filing.lane.index].own_rank, filing.rank)
  })
    and every index, state in lanes {
      is_earned(state.own_rank, waiting, filing => {
        if filing.lane.index == index { filing.rank } else { none }
      })
    }
}

// The rank covers the members' own, and each part of it comes from one of those.
spec fn is_joint_rank(joint: Rank?, lanes: [LaneState], members: [Lane]) -> Bool {
  (every lane in members {
    lane.index < lanes.size and if lanes[lane.index].own_rank is some(own) { covers(joint, own) }
  }) and is_earned(joint, members, lane => lanes[lane.index].own_rank)
}

// Every lane has the same leader and ranks.
spec fn keeps_ranks(before: [LaneState], after: [LaneState]) -> Bool {
  after.size == before.size and every index, was in before {
    after[index].leader == was.leader
      and after[index].own_rank == was.own_rank
      and after[index].batch.rank == was.batch.rank
  }
}

// Every lane that was waiting still is, and its deadline is no later.
spec fn postpones_nothing<Value: Owned + Copy, Update: Owned>(
  before: Scheduler<Value, Update>,
  after: Scheduler<Value, Update>,
) -> Bool {
  after.lanes.size == before.lanes.size and every index, was in before.lanes {
    if before.lanes[was.leader].batch.rank is some(rank) {
      is_late(after.lanes[after.lanes[index].leader].batch.rank, rank.deadline)
    }
  }
}

proof fn filings_give_rank(lanes: [LaneState], waiting: [Filing], leader: Size) {
  require ranks_cover(lanes, waiting) and ranks_are_earned(lanes, waiting) and leader < lanes.size
  claim (lanes[leader].batch.rank is not none)
    == any filing in waiting { is_led_by(lanes, filing.lane, leader) }
}

proof fn filings_give_deadline(
  lanes: [LaneState],
  waiting: [Filing],
  leader: Size,
  now: MonotonicTime,
) {
  require ranks_cover(lanes, waiting) and ranks_are_earned(lanes, waiting) and leader < lanes.size
  claim is_late(lanes[leader].batch.rank, now) == any filing in waiting {
    is_led_by(lanes, filing.lane, leader) and filing.rank.deadline <= now
  }
}

// No two batches are equally old, since each gets its age from an update of its own.
proof fn ages_differ(lanes: [LaneState], waiting: [Filing], count: Int, leader: Size) {
  require ranks_are_earned(lanes, waiting) and are_numbered(waiting, count) and leader < lanes.size
  claim every index, state in lanes {
    if index != leader
        and state.batch.rank is some(other)
        and lanes[leader].batch.rank is some(own) {
      other.filed_after != own.filed_after
    }
  }
}

proof fn filing_keeps_ranks(
  before: [LaneState],
  waited: [Filing],
  after: [LaneState],
  filing: Filing,
  leader: Size,
) {
  require ranks_cover(before, waited) and ranks_are_earned(before, waited)
  require is_led_by(before, filing.lane, leader) and leader < before.size
  require after.size == before.size and every index, was in before {
    after[index].leader == was.leader
      and after[index].batch.rank
        == if index == leader { filing.rank.joined(was.batch.rank) } else { was.batch.rank }
  }

  claim ranks_cover(after, waited + [filing]) and ranks_are_earned(after, waited + [filing])
}

proof fn filing_keeps_own_ranks(
  before: [LaneState],
  waited: [Filing],
  after: [LaneState],
  filing: Filing,
) {
  require are_own_ranks_exact(before, waited) and filing.lane.index < before.size
  require after.size == before.size and every index, was in before {
    after[index].own_rank
      == if index == filing.lane.index { filing.rank.joined(was.own_rank) } else { was.own_rank }
  }

  claim are_own_ranks_exact(after, waited + [filing])
}

proof fn drafting_keeps_ranks(before: [LaneState], after: [LaneState], waiting: [Filing]) {
  require are_own_ranks_exact(before, waiting) and ranks_are_earned(before, waiting)
  require keeps_ranks(before, after)
  claim are_own_ranks_exact(after, waiting) and ranks_are_earned(after, waiting)
}

// Two batches that become one have the joint rank of their updates.
proof fn merging_keeps_ranks(
  before: [LaneState],
  after: [LaneState],
  waiting: [Filing],
  source: Size,
  target: Size,
) {
  require ranks_cover(before, waiting) and ranks_are_earned(before, waiting)
  require source != target and source < before.size and target < before.size
  require after.size == before.size and every index, was in before {
    after[index].leader == (if was.leader == source { target } else { was.leader })
      and (index == target
        or after[index].batch.rank == if index == source { none } else { was.batch.rank })
  }

  spec own = before[target].batch.rank

  require after[target].batch.rank
    == if before[source].batch.rank is some(moved) { moved.joined(own) } else { own }

  claim ranks_cover(after, waiting) and ranks_are_earned(after, waiting)

  // Taking the target's batch apart from the others keeps the search short in an importer.
  prove is_batch_rank_earned(before, waiting, source)
    and is_batch_rank_earned(before, waiting, target)
}

// Showing one batch leaves the others with the updates that gave them their ranks.
proof fn keeps_other_ranks(
  before: [LaneState],
  waited: [Filing],
  after: [LaneState],
  waiting: [Filing],
  shown: Size,
) {
  require ranks_are_earned(before, waited) and after.size == before.size
  require every filing in waited { is_led_by(before, filing.lane, shown) or waiting.has(filing) }
  require every index, was in before {
    (was.leader == shown or after[index].leader == was.leader)
      and after[index].batch.rank == if index == shown { none } else { was.batch.rank }
  }

  claim ranks_are_earned(after, waiting)
}

// Showing or withdrawing some lanes leaves the others with the filings that gave them their ranks.
proof fn ending_keeps_own_ranks(
  before: [LaneState],
  waited: [Filing],
  after: [LaneState],
  ended: [Lane],
) {
  require are_own_ranks_exact(before, waited) and after.size == before.size
  require every index, was in before {
    after[index].own_rank == if ended.has(Lane { index }) { none } else { was.own_rank }
  }

  claim are_own_ranks_exact(after, filed_elsewhere(waited, ended))
}

// Once a lane is withdrawn, its batch's rank can be put together from its members' own.
proof fn rejoins_ranks(
  before: [LaneState],
  waited: [Filing],
  after: [LaneState],
  lane: Lane,
  members: [Lane],
) {
  require lane.index < before.size
    and after.size == before.size
    and before[lane.index].leader < before.size

  spec leader = before[lane.index].leader
  spec waiting = filed_elsewhere(waited, [lane])

  require ranks_cover(before, waited) and ranks_are_earned(before, waited)
  require are_own_ranks_exact(after, waiting)
    and is_joint_rank(after[leader].batch.rank, after, members)
  require every index, was in before {
    members.has(Lane { index }) == (was.leader == leader)
      and after[index].leader == was.leader
      and (index == leader or after[index].batch.rank == was.batch.rank)
  }

  claim ranks_cover(after, waiting) and ranks_are_earned(after, waiting)

  // Taking the leader's batch apart from the others keeps the search short in an importer.
  unfold are_own_ranks_exact(after, waiting)
  prove is_batch_rank_earned(after, waiting, leader)
}
