// The terms for what a call does to the cells, and what it leaves alone. None of this is compiled.

part of deferred

// Every update that was filed to the cell and not dropped, in issue order.
spec fn Scheduler.history(self, cell: Cell) -> [Entry<Update>] { @cells[cell.index].history() }

// No cell has changed its value, its first value or its rule.
spec fn keeps_values<Value: Owned + Copy, Update: Owned>(
  before: [CellState<Value, Update>],
  after: [CellState<Value, Update>],
) -> Bool {
  after.size == before.size and every index, state in after {
    identical(state.shown, before[index].shown)
      and identical(state.past.initial, before[index].past.initial)
      and identical(state.past.rule, before[index].past.rule)
  }
}

// The cells that didn't wait in this lane are untouched, along with any paused work in them.
spec fn touches_only<Value: Owned + Copy, Update: Owned>(
  before: [CellState<Value, Update>],
  after: [CellState<Value, Update>],
  leader: Size,
) -> Bool {
  opaque

  after.size == before.size
    and every index, was in before { was.waits_in(leader) or identical(after[index], was) }
}

// The two have the same cells, with the same first values and updates, shown or not.
internal spec fn Scheduler.has_updates_of(self, other: Scheduler<Value, Update>) -> Bool {
  identical(@rule, other.rule)
    and @cells.size == other.cells.size
    and every index, state in @cells {
      was = other.cells[index]
      identical(state.past.initial, was.past.initial)
        and state.history().size == was.history().size
        and every at, entry in state.history() { identical(entry.update, was.history()[at].update) }
    }
}

// The cell has just the updates that it has in the other, and shows them all, in issue order.
internal spec fn Scheduler.is_settled_from(
  self,
  other: Scheduler<Value, Update>,
  cell: Cell,
) -> Bool {
  state = @cells.get(cell.index) else return false
  was = other.cells.get(cell.index) else return false
  all = state.history()
  identical(state.past.rule, was.past.rule)
    and identical(state.past.initial, was.past.initial)
    and all.size == was.history().size
    and (every at, entry in all {
      entry.leader is none and identical(entry.update, was.history()[at].update)
    })
    and identical(state.shown, in_issue_order(state.past.rule, state.past.initial, all, all.size))
}

// All that waited in the source lanes now waits in the target, or has been shown if there's none.
// No other update has changed, and the cells that had none of theirs are untouched.
spec fn are_moved<Value: Owned + Copy, Update: Owned>(
  before: [CellState<Value, Update>],
  after: [CellState<Value, Update>],
  sources: [Size],
  target: Size?,
) -> Bool {
  after.size == before.size and every index, state in after {
    was = before[index]
    state.is_moved_from(was, sources, target)
      and (was.waits_in_any(sources) or identical(state, was))
  }
}

// The same for one source, part way through its cells.
spec fn are_partly_moved<Value: Owned + Copy, Update: Owned>(
  before: [CellState<Value, Update>],
  after: [CellState<Value, Update>],
  done: [Cell],
  source: Size,
  target: Size?,
) -> Bool {
  after.size == before.size and every index, state in after {
    if done.has(Cell { index }) {
      state.is_moved_from(before[index], [source], target)
        and state.is_as_ready_as(before[index], source, target)
    } else {
      identical(state, before[index])
    }
  }
}

// Moving one more leader's updates to the first is as good as having moved them all at once.
proof fn moves_add_up<Value: Owned + Copy, Update: Owned>(
  before: [CellState<Value, Update>],
  so_far: [CellState<Value, Update>],
  after: [CellState<Value, Update>],
  leaders: [Size],
  at: Size,
) {
  require 0 < at < leaders.size and has_no_repeats(leaders)
  require are_moved(before, so_far, leaders[..at], leaders[0])
  require are_moved(so_far, after, [leaders[at]], leaders[0])
  claim are_moved(before, after, leaders[..at + 1], leaders[0])

  prove not leaders[..at].has(leaders[at])
}
