// The terms and lemmas for the claims about `settle`. None of this is compiled.

part of deferred

// The cell has just the updates that it has in the other, and shows them all, in issue order.
internal spec fn Scheduler.is_settled_from(
  self,
  other: Scheduler<Value, Update>,
  cell: Cell,
) -> Bool {
  state = @cells.get(cell.index) else return false
  was = other.cells.get(cell.index) else return false
  all = state.history()
  identical(state.past.rule, was.past.rule)
    and identical(state.past.initial, was.past.initial)
    and all.size == was.history().size
    and (every at, entry in all {
      entry.lane is none and identical(entry.update, was.history()[at].update)
    })
    and identical(state.shown, in_issue_order(state.past.rule, state.past.initial, all, all.size))
}

// The cells that didn't wait in this lane are untouched, along with any paused work in them.
spec fn touches_only<Value: Owned + Copy, Update: Owned>(
  before: [cells.Cell<Value, Update>],
  after: [cells.Cell<Value, Update>],
  lane: Size,
) -> Bool {
  opaque

  after.size == before.size
    and every index, was in before { was.waits_in(lane) or identical(after[index], was) }
}

spec fn waits_in_any<Value: Owned + Copy, Update: Owned>(
  state: cells.Cell<Value, Update>,
  lanes: [Size],
) -> Bool {
  any lane in lanes { state.waits_in(lane) }
}

// All that waited under the leaders now waits in the target, or has been shown if there's none. No
// other update has changed, and the cells that had none of theirs are untouched.
spec fn are_gathered<Value: Owned + Copy, Update: Owned>(
  before: [cells.Cell<Value, Update>],
  after: [cells.Cell<Value, Update>],
  leaders: [Size],
  target: Size?,
) -> Bool {
  after.size == before.size
    and every index, state in after { is_gathered(before[index], state, leaders, target) }
}

spec fn is_gathered<Value: Owned + Copy, Update: Owned>(
  was: cells.Cell<Value, Update>,
  state: cells.Cell<Value, Update>,
  leaders: [Size],
  target: Size?,
) -> Bool {
  (waits_in_any(was, leaders) or identical(state, was))
    and identical(state.past.rule, was.past.rule)
    and identical(state.past.initial, was.past.initial)
    and state.history().size == was.history().size
    and every at, entry in was.history() {
      identical(state.history()[at].update, entry.update)
        and state.history()[at].origin == entry.origin
        and state.history()[at].lane
          == if entry.lane is some(lane) and leaders.has(lane) { target } else { entry.lane }
    }
}
