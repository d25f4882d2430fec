// The scheduler that the tickets' cases use: cells of whole numbers, and three lanes.
import deferred { Cell, Lane, Outcome, Scheduler }

// Applying `:forbidden` fails the test, even if the result is never shown.
pub type Change = add(Int) | times(Int) | forbidden

fn apply(edit value: Int, change: Change) {
  match change {
    :add(n) => value += n
    :times(n) => value *= n
    :forbidden => panic("an update was applied that should have been dropped or left waiting")
  }
}

pub data App {
  state: Scheduler<Int, Change>,
  slow: Lane,
  middle: Lane,
  fast: Lane,
  now: MonotonicTime,
}

pub fn App.new() -> App {
  var state = Scheduler<Int, Change>.new(apply)
  slow = state.add_lane(priority: 1, max_wait: 5s)
  middle = state.add_lane(priority: 2, max_wait: 1h)
  fast = state.add_lane(priority: 3, max_wait: 250ms)
  App { state, slow, middle, fast, now: Clock.monotonic() }
}

pub fn App.add_cell(edit self) -> Cell { @state.add_cell(1) }

pub fn App.file(edit self, cell: Cell, lane: Lane, change: Change) {
  @state.file(cell, lane, change, @now)
}

pub fn App.replace(edit self, cell: Cell, lane: Lane, change: Change) {
  @state.replace(cell, lane, change, @now)
}

pub fn App.values(self, cells: [Cell]) -> List<Int> { cells.map(cell => @state.get(cell)) }

// The shortest slice that there can be, which applies one update unless something is overdue.
pub fn App.step(edit self) -> Outcome { @state.work(@now, () => true) }

// Works without pausing, and checks that the version has just these lanes.
pub fn App.show(edit self, lanes: [Lane]) {
  expect @state.work(@now, () => false) is :shown(version)
    and Set.of(version.lanes) == Set.of(lanes)
}

// Works until a version is shown, and returns how many updates that applied.
pub fn App.count_steps(edit self) -> Int {
  var steps = 1
  while @step() is :paused { steps += 1 }
  steps
}

// Files ×10 to 1,000 cells, and pauses after 600 of those have been applied.
pub fn App.pause_part_way(edit self, lane: Lane) -> List<Cell> {
  cells = List.filled_by(1000, _ => @add_cell())
  for cell in cells { @file(cell, lane, :times(10)) }
  for _ in 0..600 { expect @step() == :paused }
  cells
}
