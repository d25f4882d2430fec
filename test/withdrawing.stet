// Withdraws behind many keystrokes that are kept for replay, and panics if they slow it down.
import deferred { Lane }
import random
import unix { Process }
import ./support/app { App }

const keys = 100_000

fn add(edit value: Int, number: Int) { value = value +% number }

type Numbers = App<Int, Int>

// Two cells that start at 1. The keystrokes go to the first.
fn new_app() -> Numbers {
  var app = Numbers.new(add, initial: 1)
  for _ in 0..2 { _ = app.add_cell() }
  app
}

fn press_key(edit app: Numbers) {
  app.file(app.cells[0], app.fast, 1)
  _ = app.work()
}

fn check(app: Numbers, values: [Int]) {
  if app.values(app.cells) != values { panic("a cell shows the wrong value") }
}

// Other scripts run beside this one, so the clock would count their time too.
fn processor_time() -> Duration {
  :ok(user, _, _) = Process.resource_usage() else panic("the process's time can't be read")
  1us * user
}

// Each run takes some milliseconds, or some seconds if it looks through the keystrokes.
fn check_quick(title: Str, run: fn()) {
  start = processor_time()
  run()
  taken = processor_time() - start
  if taken > 300ms {
    Console.print("{title}: {taken}")
    panic("withdrawing was slowed down by keystrokes that were already shown")
  }
}

fn withdraw_on_each_key() {
  var app = new_app()
  app.file(app.cells[0], app.slow, 1000)
  app.state.tie(app.slow, app.middle)
  check_quick("withdrawing on each key", () => {
    for _ in 0..keys {
      press_key(edit app)
      _ = app.state.withdraw(app.middle)
      app.file(app.cells[0], app.middle, 5)
    }
  })

  check(app, [100_001, 1])
  app.finish()
  check(app, [101_006, 1])
}

fn withdraw_from_another_cell() {
  var app = new_app()
  app.file(app.cells[0], app.slow, 1000)
  app.state.tie(app.slow, app.middle)
  for _ in 0..keys { press_key(edit app) }
  app.file(app.cells[0], app.slow, 1000)
  check_quick("withdrawing from another cell", () => {
    for _ in 0..keys {
      _ = app.state.withdraw(app.middle)
      app.file(app.cells[1], app.middle, 5)
    }
  })

  app.finish()
  check(app, [102_001, 6])
}

// Builds up the first cell's queue by any calls, with runs of keystrokes among the waiting updates.
fn play(edit app: Numbers, lanes: [Lane], edit rng: random.Rng) {
  untied = app.state.add_lane(priority: 0, max_wait: 1h)
  for _ in 0..16 {
    lane = lanes[rng.below(lanes.size)]
    match rng.below(12) {
      0 => for _ in 0..keys { press_key(edit app) }
      1 => {
        for _ in 0..keys { app.file(app.cells[0], app.fast, 1) }
        press_key(edit app)
      }
      2 => for _ in 0..keys {
        app.file(app.cells[0], untied, 1)
        press_key(edit app)
      }
      3..=4 => app.state.tie(lane, lanes[rng.below(lanes.size)])
      5 => app.replace(app.cells[0], lane, 1)
      6 => _ = app.state.withdraw(lane)
      7 => for _ in 0..keys {
        press_key(edit app)
        app.replace(app.cells[0], lane, 1)
      }
      else => app.file(app.cells[0], lane, 1)
    }
  }
}

fn withdraw_after_drawn_story(seed: Int) {
  var app = new_app(), rng = random.new(seed)
  lanes = [app.slow, app.middle, app.state.add_lane(priority: 1, max_wait: 1h)]
  play(edit app, lanes, edit rng)
  check_quick("withdrawing after story {seed}", () => {
    for _ in 0..30_000 {
      app.file(app.cells[rng.below(2)], app.middle, 1)
      _ = app.state.withdraw(app.middle)
    }
  })
}

fn main() {
  withdraw_on_each_key()
  withdraw_from_another_cell()
  for seed in 0..100 { withdraw_after_drawn_story(seed) }
}
