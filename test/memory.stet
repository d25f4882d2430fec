// Gives one cell after another a burst of updates, and panics if the memory isn't given back.
import deferred { Cell, Lane, Scheduler }
import random
import unix { Process }

const cell_count = 1000
const burst = 10_000

// To keep the room of every burst would take several times this.
const max_megabytes = 50

fn add(edit value: Int, number: Int) { value = value +% number }

type App { state: Scheduler<Int, Int>, slow: Lane, middle: Lane, fast: Lane, now: MonotonicTime }

fn App.new() -> App {
  var state = Scheduler<Int, Int>.new(add)
  slow = state.add_lane(priority: 1, max_wait: 5s)
  middle = state.add_lane(priority: 2, max_wait: 1h)
  fast = state.add_lane(priority: 3, max_wait: 250ms)
  App { state, slow, middle, fast, now: Clock.monotonic() }
}

fn App.file_ones(edit self, cell: Cell, lane: Lane, count: Int) {
  for _ in 0..count { @state.file(cell, lane, 1, @now) }
}

fn App.work(edit self) { _ = @state.work(@now, () => false) }

// Runs the story on each cell in turn. That shows `shown`, and leaves `waiting` to be added to it.
fn check(title: Str, shown: Int, waiting: Int, story: fn(edit App, Cell)) {
  var app = App.new()
  cells = List.filled_by(cell_count, _ => app.state.add_cell(1))
  for cell in cells { story(edit app, cell) }
  if cells.any(cell => app.state.get(cell) != shown) { panic("a cell shows the wrong value") }
  while app.state.work(app.now, () => false) is not :idle {}
  if cells.any(cell => app.state.get(cell) != shown + waiting) { panic("an update was lost") }
  Console.print("{title}: {checked_megabytes()} MB at most so far")
}

fn checked_megabytes() -> Int {
  :ok(_, _, peak) = Process.resource_usage() else panic("the process's memory can't be read")
  megabytes = peak / 1_000_000
  if megabytes >= max_megabytes { panic("the cells kept memory that they no longer need") }
  megabytes
}

// Makes any calls on the cell, and then shows or drops all but a few of its updates, in any way.
fn App.play(edit self, cell: Cell, seed: Int) {
  var rng = random.new(seed)
  lanes = [@middle, @fast]
  for _ in 0..1 + rng.below(4) {
    lane = lanes[rng.below(2)]
    @file_ones(cell, lane, if rng.below(2) == 0 { 1 } else { burst })
    match rng.below(6) {
      0 => @state.tie(@middle, @fast)
      1 => @state.replace(cell, lane, 1, @now)
      2..=3 => @work()
      else => {}
    }
  }

  @file_ones(cell, @slow, rng.below(4))
  match rng.below(4) {
    0 => for _ in lanes {
      if lanes.any(lane => @state.is_waiting(lane)) { @work() }
    }
    1 => _ = @state.settle(cell, @now)
    2 => for lane in lanes { _ = @state.withdraw(lane) }
    else => for lane in lanes { @state.replace(cell, lane, 1, @now) }
  }
}

fn check_drawn_stories(count: Int) {
  for seed in 0..count {
    var app = App.new()
    for _ in 0..cell_count / 4 { app.play(app.state.add_cell(1), seed) }
  }

  Console.print("{count} drawn stories: {checked_megabytes()} MB at most so far")
}

// Each version shows just a third of what's left, so no one call frees most of the queue.
fn check_gradual_showing() {
  var app = App.new()
  lanes = List.filled_by(15, _ => app.state.add_lane(priority: 2, max_wait: 1h))
  for _ in 0..cell_count {
    cell = app.state.add_cell(1)
    var left = burst
    for lane in lanes {
      app.file_ones(cell, lane, left / 3)
      left -= left / 3
    }

    app.file_ones(cell, app.slow, left)
    for _ in lanes { app.work() }
  }

  Console.print("shown a part at a time: {checked_megabytes()} MB at most so far")
}

fn main() {
  check("worked on", shown: burst + 1, waiting: 0, (edit app, cell) => {
    app.file_ones(cell, app.middle, burst)
    app.work()
  })

  check("settled", shown: burst + 1, waiting: 0, (edit app, cell) => {
    app.file_ones(cell, app.middle, burst)
    _ = app.state.settle(cell, app.now)
  })

  check("worked on, with one left waiting", shown: burst + 1, waiting: 5, (edit app, cell) => {
    app.file_ones(cell, app.middle, burst)
    app.state.file(cell, app.slow, 5, app.now)
    app.work()
  })

  check_gradual_showing()
  check_drawn_stories(100)
}
