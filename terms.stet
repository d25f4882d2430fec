// The terms that the claims in deferred.stet are written in. None of this is compiled.

part of deferred

// Every update that was ever filed to the cell, in issue order.
spec fn Scheduler.history(self, cell: Cell) -> [Entry<Update>] { @cells[cell.index].history() }

spec fn Batch.holds(self, cell: Cell) -> Bool { @rank is not none and @cells.has(cell) }

// Leaders and followers agree, and only a leader's batch is in use.
spec fn are_ties_sound(lanes: [LaneState]) -> Bool {
  every index, state in lanes {
    state.leader < lanes.size
      and lanes[state.leader].leader == state.leader
      and (state.leader == index
        or state.batch.rank is none and lanes[state.leader].batch.followers.has(Lane { index }))
      and every follower in state.batch.followers {
        follower.index < lanes.size and lanes[follower.index].leader == index
      }
  }
}

// No cell has changed its value, its first value or its rule.
spec fn shows_the_same<Value: Owned + Copy, Update: Owned>(
  before: [cells.Cell<Value, Update>],
  after: [cells.Cell<Value, Update>],
) -> Bool {
  after.size == before.size and every index, state in after {
    identical(state.shown, before[index].shown) and identical(state.past, before[index].past)
  }
}

// Only working versions have changed: no value, history, tie or rank has.
spec fn differs_only_in_drafts<Value: Owned + Copy, Update: Owned>(
  before: Scheduler<Value, Update>,
  after: Scheduler<Value, Update>,
) -> Bool {
  after.cells.size == before.cells.size
    and after.lanes.size == before.lanes.size
    and (every index, state in after.cells { state.looks_like(before.cells[index]) })
    and every index, state in after.lanes {
      was = before.lanes[index]
      state.leader == was.leader
        and state.batch.rank == was.batch.rank
        and state.batch.followers == was.batch.followers
        and state.batch.cells == was.batch.cells
    }
}

// The version's lanes are a leader and just those tied to it. All that waited under that leader has
// been shown, and nothing else has. Their tie has ended, and every other lane is as it was.
spec fn is_version_after<Value: Owned + Copy, Update: Owned>(
  before: Scheduler<Value, Update>,
  after: Scheduler<Value, Update>,
  version: Version,
) -> Bool {
  leader = version.lanes.first() else return false
  are_moved(before.cells, after.cells, leader.index, none)
    and lists_all_waiting(version.cells, before.cells, leader.index)
    and after.lanes.size == before.lanes.size
    and every index, was in before.lanes {
      version.lanes.has(Lane { index }) == (was.leader == leader.index)
        and after.lanes[index].leader == if was.leader == leader.index { index } else { was.leader }
        and (index == leader.index or after.lanes[index].batch.rank == was.batch.rank)
    }
}

// Every lane that was waiting still is, and its deadline is no later.
spec fn postpones_nothing<Value: Owned + Copy, Update: Owned>(
  before: Scheduler<Value, Update>,
  after: Scheduler<Value, Update>,
) -> Bool {
  after.lanes.size == before.lanes.size and every index, was in before.lanes {
    if before.lanes[was.leader].batch.rank is some(rank) {
      is_late(after.lanes[after.lanes[index].leader].batch.rank, rank.deadline)
    }
  }
}

// The target now leads the source's lanes, and all that waited under the source waits under it.
spec fn is_merge_after<Value: Owned + Copy, Update: Owned>(
  before: Scheduler<Value, Update>,
  after: Scheduler<Value, Update>,
  source: Size,
  target: Size,
) -> Bool {
  are_moved(before.cells, after.cells, source, target)
    and after.lanes.size == before.lanes.size
    and every index, was in before.lanes {
      after.lanes[index].leader == if was.leader == source { target } else { was.leader }
    }
}

spec fn has_new_leaders(
  before: [LaneState],
  after: [LaneState],
  members: [Lane],
  leader: Size?,
) -> Bool {
  after.size == before.size and every index, was in before {
    identical(after[index].batch, was.batch)
      and after[index].leader
        == if members.has(Lane { index }) { leader else index } else { was.leader }
  }
}

spec fn lists_all_waiting<Value: Owned + Copy, Update: Owned>(
  listed: [Cell],
  states: [cells.Cell<Value, Update>],
  lane: Size,
) -> Bool {
  every index, state in states {
    if state.waits_in(lane) { listed.has(Cell { index }) }
  }
}

spec fn are_moved<Value: Owned + Copy, Update: Owned>(
  before: [cells.Cell<Value, Update>],
  after: [cells.Cell<Value, Update>],
  source: Size,
  target: Size?,
) -> Bool {
  after.size == before.size
    and every index, state in after { state.is_moved_from(before[index], source, target) }
}

spec fn are_partly_moved<Value: Owned + Copy, Update: Owned>(
  before: [cells.Cell<Value, Update>],
  after: [cells.Cell<Value, Update>],
  done: [Cell],
  source: Size,
  target: Size?,
) -> Bool {
  after.size == before.size and every index, state in after {
    if done.has(Cell { index }) {
      state.is_moved_from(before[index], source, target)
    } else {
      identical(state, before[index])
    }
  }
}
