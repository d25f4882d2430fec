// The scheduler that the tests and the scripts share. It has three lanes, and a clock that only
// moves when it's told to.
import deferred { Cell, Lane, Outcome, Scheduler }

pub data App<Value: Owned + Copy, Update: Owned> {
  state: Scheduler<Value, Update>,
  slow: Lane,
  middle: Lane,
  fast: Lane,
  now: MonotonicTime,

  // The value that `add_cell` gives each cell, and the cells that it has added.
  initial: Value,
  cells: List<Cell> = [],
}

pub fn App.new(
  take apply: fn(edit Value, Update),
  take initial: Value,
  middle_wait: Duration = 1h,
  fast_wait: Duration = 250ms,
) -> App<Value, Update> {
  var state = Scheduler<Value, Update>.new(apply)
  slow = state.add_lane(priority: 1, max_wait: 5s)
  middle = state.add_lane(priority: 2, max_wait: middle_wait)
  fast = state.add_lane(priority: 3, max_wait: fast_wait)
  App { state, slow, middle, fast, now: Clock.monotonic(), initial }
}

pub fn App.add_cell(edit self) -> Cell {
  cell = @state.add_cell(@initial)
  @cells.push(cell)
  cell
}

pub fn App.file(edit self, cell: Cell, lane: Lane, take update: Update) {
  @state.file(cell, lane, update, @now)
}

pub fn App.replace(edit self, cell: Cell, lane: Lane, take update: Update) {
  @state.replace(cell, lane, update, @now)
}

pub fn App.values(self, cells: [Cell]) -> List<Value> { cells.map(cell => copy @state.get(cell)) }

// The shortest slice that there can be, which applies one update unless something is overdue.
pub fn App.step(edit self) -> Outcome { @state.work(@now, () => true) }

// A slice that never pauses.
pub fn App.work(edit self) -> Outcome { @state.work(@now, () => false) }

// Works without pausing, and says whether that shows just these lanes, once each.
pub fn App.shows(edit self, lanes: [Lane]) -> Bool {
  @work() is :shown(version)
    and Set.of(version.lanes) == Set.of(lanes)
    and version.lanes.size == lanes.size
}

pub fn App.finish(edit self) {
  while @work() is not :idle {}
}

// Works until a version is shown, and returns how many updates that applied.
pub fn App.count_steps(edit self) -> Int {
  var steps = 1
  while @step() is :paused { steps += 1 }
  steps
}
