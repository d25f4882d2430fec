// Gives one cell after another a burst of updates, and panics if the memory isn't given back.
import deferred { Cell, Lane, Scheduler }
import unix { Process }

const cell_count = 1000
const burst = 10_000

// To keep the room of every burst would take several times this.
const max_megabytes = 50

fn add(edit value: Int, number: Int) { value = value +% number }

type App { state: Scheduler<Int, Int>, slow: Lane, middle: Lane, fast: Lane, now: MonotonicTime }

fn App.new() -> App {
  var state = Scheduler<Int, Int>.new(add)
  slow = state.add_lane(priority: 1, max_wait: 5s)
  middle = state.add_lane(priority: 2, max_wait: 1h)
  fast = state.add_lane(priority: 3, max_wait: 250ms)
  App { state, slow, middle, fast, now: Clock.monotonic() }
}

fn App.file_ones(edit self, cell: Cell, lane: Lane, count: Int) {
  for _ in 0..count { @state.file(cell, lane, 1, @now) }
}

fn App.work(edit self) { _ = @state.work(@now, () => false) }

// Runs the story on each cell in turn. That shows `shown`, and leaves `waiting` to be added to it.
fn check(title: Str, shown: Int, waiting: Int, story: fn(edit App, Cell)) {
  var app = App.new()
  cells = List.filled_by(cell_count, _ => app.state.add_cell(1))
  for cell in cells { story(edit app, cell) }
  if cells.any(cell => app.state.get(cell) != shown) { panic("a cell shows the wrong value") }
  while app.state.work(app.now, () => false) is not :idle {}
  if cells.any(cell => app.state.get(cell) != shown + waiting) { panic("an update was lost") }

  :ok(_, _, peak) = Process.resource_usage() else panic("the process's memory can't be read")
  megabytes = peak / 1_000_000
  Console.print("{title}: {megabytes} MB at most so far")
  if megabytes >= max_megabytes { panic("the cells kept memory that they no longer need") }
}

fn main() {
  check("worked on", shown: burst + 1, waiting: 0, (edit app, cell) => {
    app.file_ones(cell, app.middle, burst)
    app.work()
  })

  check("settled", shown: burst + 1, waiting: 0, (edit app, cell) => {
    app.file_ones(cell, app.middle, burst)
    _ = app.state.settle(cell, app.now)
  })

  check("worked on, with one left waiting", shown: burst + 1, waiting: 5, (edit app, cell) => {
    app.file_ones(cell, app.middle, burst)
    app.state.file(cell, app.slow, 5, app.now)
    app.work()
  })
}
