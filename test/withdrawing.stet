// Withdraws behind many keystrokes that are kept for replay, and panics if they slow it down.
import deferred { Cell, Lane, Scheduler }
import random
import unix { Process }

const keys = 100_000

fn add(edit value: Int, number: Int) { value = value +% number }

type App {
  state: Scheduler<Int, Int>,
  a: Cell,
  b: Cell,
  slow: Lane,
  middle: Lane,
  fast: Lane,
  now: MonotonicTime,
}

fn App.new() -> App {
  var state = Scheduler<Int, Int>.new(add)
  (a, b) = (state.add_cell(1), state.add_cell(1))
  slow = state.add_lane(priority: 1, max_wait: 5s)
  middle = state.add_lane(priority: 2, max_wait: 1h)
  fast = state.add_lane(priority: 3, max_wait: 250ms)
  App { state, a, b, slow, middle, fast, now: Clock.monotonic() }
}

fn App.file(edit self, cell: Cell, lane: Lane, number: Int) {
  @state.file(cell, lane, number, @now)
}

fn App.press_key(edit self) {
  @file(@a, @fast, 1)
  _ = @state.work(@now, () => false)
}

fn App.finish(edit self) {
  while @state.work(@now, () => false) is not :idle {}
}

fn App.check(self, a: Int, b: Int) {
  if @state.get(@a) != a or @state.get(@b) != b { panic("a cell shows the wrong value") }
}

// Other scripts run beside this one, so the clock would count their time too.
fn processor_time() -> Duration {
  :ok(user, _, _) = Process.resource_usage() else panic("the process's time can't be read")
  1us * user
}

// Each run takes some milliseconds, or some seconds if it looks through the keystrokes.
fn check_quick(title: Str, run: fn()) {
  start = processor_time()
  run()
  taken = processor_time() - start
  if taken > 300ms {
    Console.print("{title}: {taken}")
    panic("withdrawing was slowed down by keystrokes that were already shown")
  }
}

fn withdraw_on_each_key() {
  var app = App.new()
  app.file(app.a, app.slow, 1000)
  app.state.tie(app.slow, app.middle)
  check_quick("withdrawing on each key", () => {
    for _ in 0..keys {
      app.press_key()
      _ = app.state.withdraw(app.middle)
      app.file(app.a, app.middle, 5)
    }
  })

  app.check(100_001, 1)
  app.finish()
  app.check(101_006, 1)
}

fn withdraw_from_another_cell() {
  var app = App.new()
  app.file(app.a, app.slow, 1000)
  app.state.tie(app.slow, app.middle)
  for _ in 0..keys { app.press_key() }
  app.file(app.a, app.slow, 1000)
  check_quick("withdrawing from another cell", () => {
    for _ in 0..keys {
      _ = app.state.withdraw(app.middle)
      app.file(app.b, app.middle, 5)
    }
  })

  app.finish()
  app.check(102_001, 6)
}

// Builds up cell a's queue by any calls, with runs of keystrokes among the waiting updates.
fn App.play(edit self, lanes: [Lane], edit rng: random.Rng) {
  untied = @state.add_lane(priority: 0, max_wait: 1h)
  for _ in 0..16 {
    lane = lanes[rng.below(lanes.size)]
    match rng.below(12) {
      0 => for _ in 0..keys { @press_key() }
      1 => {
        for _ in 0..keys { @file(@a, @fast, 1) }
        @press_key()
      }
      2 => for _ in 0..keys {
        @file(@a, untied, 1)
        @press_key()
      }
      3..=4 => @state.tie(lane, lanes[rng.below(lanes.size)])
      5 => @state.replace(@a, lane, 1, @now)
      6 => _ = @state.withdraw(lane)
      7 => for _ in 0..keys {
        @press_key()
        @state.replace(@a, lane, 1, @now)
      }
      else => @file(@a, lane, 1)
    }
  }
}

fn withdraw_after_drawn_story(seed: Int) {
  var app = App.new(), rng = random.new(seed)
  lanes = [app.slow, app.middle, app.state.add_lane(priority: 1, max_wait: 1h)]
  app.play(lanes, edit rng)
  check_quick("withdrawing after story {seed}", () => {
    for _ in 0..30_000 {
      app.file(if rng.below(2) == 0 { app.a } else { app.b }, app.middle, 1)
      _ = app.state.withdraw(app.middle)
    }
  })
}

fn main() {
  withdraw_on_each_key()
  withdraw_from_another_cell()
  for seed in 0..100 { withdraw_after_drawn_story(seed) }
}
