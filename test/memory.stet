// Gives one cell after another a burst of updates, and panics if the memory isn't given back.
import deferred { Cell, Lane }
import random
import unix { Process }
import ./support/app { App }

const cell_count = 1000
const burst = 10_000

// To keep the room of every burst would take several times this.
const max_megabytes = 50

fn add(edit value: Int, number: Int) { value = value +% number }

type Numbers = App<Int, Int>

fn file_ones(edit app: Numbers, cell: Cell, lane: Lane, count: Int) {
  for _ in 0..count { app.file(cell, lane, 1) }
}

// Runs the story on each cell in turn. That shows `shown`, and leaves `waiting` to be added to it.
fn check(title: Str, shown: Int, waiting: Int, story: fn(edit Numbers, Cell)) {
  var app = Numbers.new(add, initial: 1)
  cells = List.filled_by(cell_count, _ => app.add_cell())
  for cell in cells { story(edit app, cell) }
  if cells.any(cell => app.state.get(cell) != shown) { panic("a cell shows the wrong value") }
  app.finish()
  if cells.any(cell => app.state.get(cell) != shown + waiting) { panic("an update was lost") }
  Console.print("{title}: {checked_megabytes()} MB at most so far")
}

fn checked_megabytes() -> Int {
  :ok(_, _, peak) = Process.resource_usage() else panic("the process's memory can't be read")
  megabytes = peak / 1_000_000
  if megabytes >= max_megabytes { panic("the cells kept memory that they no longer need") }
  megabytes
}

// Makes any calls on a new cell, and then shows or drops all but a few of its updates, in any way.
fn play(edit app: Numbers, seed: Int) {
  var rng = random.new(seed)
  cell = app.add_cell()
  lanes = [app.middle, app.fast]
  for _ in 0..1 + rng.below(4) {
    lane = lanes[rng.below(2)]
    file_ones(edit app, cell, lane, if rng.below(2) == 0 { 1 } else { burst })
    match rng.below(6) {
      0 => app.state.tie(app.middle, app.fast)
      1 => app.replace(cell, lane, 1)
      2..=3 => _ = app.work()
      else => {}
    }
  }

  file_ones(edit app, cell, app.slow, rng.below(4))
  match rng.below(4) {
    0 => for _ in lanes {
      if lanes.any(lane => app.state.is_waiting(lane)) { _ = app.work() }
    }
    1 => _ = app.state.settle(cell, app.now)
    2 => for lane in lanes { _ = app.state.withdraw(lane) }
    else => for lane in lanes { app.replace(cell, lane, 1) }
  }
}

fn check_drawn_stories(count: Int) {
  for seed in 0..count {
    var app = Numbers.new(add, initial: 1)
    for _ in 0..cell_count / 4 { play(edit app, seed) }
  }

  Console.print("{count} drawn stories: {checked_megabytes()} MB at most so far")
}

// Each version shows just a third of what's left, so no one call frees most of the queue.
fn check_gradual_showing() {
  var app = Numbers.new(add, initial: 1)
  lanes = List.filled_by(15, _ => app.state.add_lane(priority: 2, max_wait: 1h))
  for _ in 0..cell_count {
    cell = app.add_cell()
    var left = burst
    for lane in lanes {
      file_ones(edit app, cell, lane, left / 3)
      left -= left / 3
    }

    file_ones(edit app, cell, app.slow, left)
    for _ in lanes { _ = app.work() }
  }

  Console.print("shown a part at a time: {checked_megabytes()} MB at most so far")
}

fn main() {
  check("worked on", shown: burst + 1, waiting: 0, (edit app, cell) => {
    file_ones(edit app, cell, app.middle, burst)
    _ = app.work()
  })

  check("settled", shown: burst + 1, waiting: 0, (edit app, cell) => {
    file_ones(edit app, cell, app.middle, burst)
    _ = app.state.settle(cell, app.now)
  })

  check("worked on, with one left waiting", shown: burst + 1, waiting: 5, (edit app, cell) => {
    file_ones(edit app, cell, app.middle, burst)
    app.file(cell, app.slow, 5)
    _ = app.work()
  })

  check_gradual_showing()
  check_drawn_stories(100)
}
