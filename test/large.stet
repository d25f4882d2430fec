// Times the package on large loads, and panics if any of them ends with a wrong value.
import deferred { Cell, Lane, Scheduler }

const load = 1_000_000

// The order of updates changes the result.
fn mix(edit value: Int, number: Int) { value = value *% 31 +% number }

fn mixed(numbers: [Int]) -> Int {
  var value = 0
  for number in numbers { mix(edit value, number) }
  value
}

type Bench { state: Scheduler<Int, Int>, fast: Lane, slow: Lane, now: MonotonicTime }

fn Bench.new() -> Bench {
  var state = Scheduler<Int, Int>.new(mix)
  fast = state.add_lane(priority: 2, max_wait: 1s)
  slow = state.add_lane(priority: 1, max_wait: 5s)
  Bench { state, fast, slow, now: Clock.monotonic() }
}

fn Bench.press_key(edit self, cell: Cell, number: Int) {
  @state.file(cell, @fast, number, @now)
  if @state.work(@now, () => true) is not :shown(_) { panic("a keystroke took more than a step") }
}

// Works in slices of 1 ms until it's idle, and returns the longest that one took.
fn Bench.finish(edit self) -> Duration {
  var longest = 0s
  loop {
    start = Clock.monotonic()
    if @state.work(@now, () => Clock.monotonic() - start >= 1ms) is :idle { return longest }
    longest = max(longest, Clock.monotonic() - start)
  }
}

fn Bench.check(self, cell: Cell, expected: Int) {
  if @state.get(cell) != expected { panic("a cell's updates weren't applied in issue order") }
}

fn timed(title: Str, run: fn()) {
  start = Clock.monotonic()
  run()
  Console.print("{title}: {Clock.monotonic() - start}")
}

fn many_cells() {
  var bench = Bench.new()
  cells = List.filled_by(load, _ => bench.state.add_cell(0))
  timed("file to {load} cells", () => {
    for cell in cells { bench.state.file(cell, bench.slow, 1, bench.now) }
  })

  timed(
    "  a keystroke in each, ahead of that",
    () => for cell in cells { bench.press_key(cell, 2) },
  )
  timed("  finish", () => Console.print("  the longest slice: {bench.finish()}"))
  for cell in cells { bench.check(cell, mixed([1, 2])) }
}

fn one_long_queue() {
  var bench = Bench.new()
  cell = bench.state.add_cell(0)
  timed(
    "{load} keystrokes in one cell, each after a slow update",
    () => for number in 0..load {
      bench.state.file(cell, bench.slow, 2 * number, bench.now)
      bench.press_key(cell, 2 * number + 1)
    },
  )

  timed("  finish", () => Console.print("  the longest slice: {bench.finish()}"))
  bench.check(cell, mixed(List.filled_by(2 * load, number => number)))
}

fn many_lanes(count: Size, are_tied: Bool) {
  var bench = Bench.new()
  cell = bench.state.add_cell(0)
  timed("{count} lanes on one cell, {if are_tied { "all tied" } else { "newest first" }}", () => {
    for number in 0..count {
      lane = bench.state.add_lane(priority: number, max_wait: 5s)
      bench.state.file(cell, lane, number, bench.now)
      if are_tied { bench.state.tie(lane, bench.slow) }
    }

    _ = bench.finish()
  })

  bench.check(cell, mixed(List.filled_by(count, number => number)))
}

fn main() {
  many_cells()
  one_long_queue()
  many_lanes(3000, are_tied: false)
  many_lanes(3000, are_tied: true)
}
