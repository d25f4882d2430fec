// What each leader has waiting: its cells, and which of those still need work.

part of deferred

// The updates that wait in a lane and in those tied to it, which will all appear in one version.
type Batch {
  // The other lanes that file their updates here.
  followers: List<Lane> = [],

  // This is none while nothing is waiting.
  rank: Rank? = none,
  cells: List<Cell> = [],

  // Those of `cells` whose drafts aren't ready. Work goes on with the last.
  unready: List<Cell> = [],
}

fn Batch.size(self) -> Int { @cells.size + @followers.size }

fn Batch.add_rank(edit self, rank: Rank) { @rank = rank.joined(@rank) }

// Notes that a cell has more work for this batch, given how it stood before.
fn Batch.add_cell(edit self, cell: Cell, was_waiting: Bool, was_ready: Bool) {
  if not was_waiting { @cells.push(cell) }
  if not was_waiting or was_ready { @unready.push(cell) }
}

spec fn Batch.holds(self, cell: Cell) -> Bool { @rank is not none and @cells.has(cell) }

// The batch lists only cells that wait in its lane, and as unready just those that are.
spec fn Batch.is_accurate<Value: Owned + Copy, Update: Owned>(
  self,
  states: [CellState<Value, Update>],
  leader: Size,
) -> Bool {
  lists_only_waiting(@cells, states, leader)
    and has_no_repeats(@unready)
    and (every cell in @unready {
      cell.index < states.size and states[cell.index].is_unready_in(leader)
    })
    and every index, state in states {
      if state.is_unready_in(leader) { @unready.has(Cell { index }) }
    }
}

spec fn lists_all_waiting<Value: Owned + Copy, Update: Owned>(
  listed: [Cell],
  states: [CellState<Value, Update>],
  leader: Size,
) -> Bool {
  every index, state in states {
    if state.waits_in(leader) { listed.has(Cell { index }) }
  }
}

spec fn lists_only_waiting<Value: Owned + Copy, Update: Owned>(
  listed: [Cell],
  states: [CellState<Value, Update>],
  leader: Size,
) -> Bool {
  has_no_repeats(listed) and every cell in listed {
    cell.index < states.size and states[cell.index].waits_in(leader)
  }
}

spec fn has_no_repeats<T: Exact + Equal>(items: [T]) -> Bool {
  every j in 0..items.size {
    every i in 0..j { items[i] != items[j] }
  }
}

// The ties, the ranks and the cells that wait in each lane are the same.
spec fn keeps_batches(before: [LaneState], after: [LaneState]) -> Bool {
  after.size == before.size and every index, state in after {
    was = before[index]
    state.leader == was.leader
      and state.batch.rank == was.batch.rank
      and state.batch.followers == was.batch.followers
      and state.batch.cells == was.batch.cells
  }
}

// The cell has been added at the list's end if it's come to belong there, or taken from there if
// it no longer does.
spec fn is_kept_up(
  before: [Cell],
  after: [Cell],
  cell: Cell,
  belonged: Bool,
  belongs: Bool,
) -> Bool {
  if belongs == belonged { return after == before }
  if belongs { after == before + [cell] } else { before == after + [cell] }
}

// When one cell changes, the batches stay accurate if their lists keep up with it.
proof fn batches_follow_cell<Value: Owned + Copy, Update: Owned>(
  were: [CellState<Value, Update>],
  states: [CellState<Value, Update>],
  before: [LaneState],
  after: [LaneState],
  cell: Cell,
) {
  require cell.index < were.size and states.size == were.size and after.size == before.size
  require every index, state in states { index == cell.index or identical(state, were[index]) }
  require every leader, own in before { own.batch.is_accurate(were, leader) }

  spec was = were[cell.index]
  spec now = states[cell.index]

  require every leader, own in before {
    is_kept_up(
      own.batch.cells,
      after[leader].batch.cells,
      cell,
      was.waits_in(leader),
      now.waits_in(leader),
    )
  }

  require every leader, own in before {
    unready = after[leader].batch.unready
    is_kept_up(
      own.batch.unready,
      unready,
      cell,
      was.is_unready_in(leader),
      now.is_unready_in(leader),
    )
  }

  claim every leader, own in after { own.batch.is_accurate(states, leader) }
}
