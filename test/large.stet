// Times the package on large loads, and panics if any of them ends with a wrong value.
import deferred { Cell, Lane, Scheduler }

const load = 1_000_000

// The order of updates changes the result.
fn mix(edit value: Int, number: Int) { value = value *% 31 +% number }

fn mixed(numbers: [Int]) -> Int {
  var value = 0
  for number in numbers { mix(edit value, number) }
  value
}

type Bench { state: Scheduler<Int, Int>, fast: Lane, slow: Lane, now: MonotonicTime }

fn Bench.new() -> Bench {
  var state = Scheduler<Int, Int>.new(mix)
  fast = state.add_lane(priority: 2, max_wait: 1s)
  slow = state.add_lane(priority: 1, max_wait: 5s)
  Bench { state, fast, slow, now: Clock.monotonic() }
}

fn Bench.press_key(edit self, cell: Cell, number: Int) {
  @state.file(cell, @fast, number, @now)
  if @state.work(@now, () => true) is not :shown(_) { panic("a keystroke took more than a step") }
}

// Works in slices of 1 ms until it's idle, and returns the longest that one took.
fn Bench.finish(edit self) -> Duration {
  var longest = 0s
  loop {
    start = Clock.monotonic()
    if @state.work(@now, () => Clock.monotonic() - start >= 1ms) is :idle { return longest }
    longest = max(longest, Clock.monotonic() - start)
  }
}

fn Bench.check(self, cell: Cell, expected: Int) {
  if @state.get(cell) != expected { panic("a cell's updates weren't applied in issue order") }
}

fn timed(title: Str, run: fn()) {
  start = Clock.monotonic()
  run()
  Console.print("{title}: {Clock.monotonic() - start}")
}

fn many_cells() {
  var bench = Bench.new()
  cells = List.filled_by(load, _ => bench.state.add_cell(0))
  timed("file to {load} cells", () => {
    for cell in cells { bench.state.file(cell, bench.slow, 1, bench.now) }
  })

  timed(
    "  a keystroke in each, ahead of that",
    () => for cell in cells { bench.press_key(cell, 2) },
  )
  timed("  finish", () => Console.print("  the longest slice: {bench.finish()}"))
  for cell in cells { bench.check(cell, mixed([1, 2])) }
}

fn one_long_queue() {
  var bench = Bench.new()
  cell = bench.state.add_cell(0)
  timed(
    "{load} keystrokes in one cell, each after a slow update",
    () => for number in 0..load {
      bench.state.file(cell, bench.slow, 2 * number, bench.now)
      bench.press_key(cell, 2 * number + 1)
    },
  )

  timed("  finish", () => Console.print("  the longest slice: {bench.finish()}"))
  bench.check(cell, mixed(List.filled_by(2 * load, number => number)))
}

fn many_lanes(count: Size, are_tied: Bool) {
  var bench = Bench.new()
  cell = bench.state.add_cell(0)
  timed("{count} lanes on one cell, {if are_tied { "all tied" } else { "newest first" }}", () => {
    for number in 0..count {
      lane = bench.state.add_lane(priority: number, max_wait: 5s)
      bench.state.file(cell, lane, number, bench.now)
      if are_tied { bench.state.tie(lane, bench.slow) }
    }

    _ = bench.finish()
  })

  bench.check(cell, mixed(List.filled_by(count, number => number)))
}

fn many_replaced_cells() {
  var bench = Bench.new()
  cells = List.filled_by(100_000, _ => bench.state.add_cell(0))
  timed(
    "replace 25 times in {cells.size} cells",
    () => for number in 1..=25 {
      for cell in cells { bench.state.replace(cell, bench.slow, number, bench.now) }
    },
  )

  // Each of the shortest slices applies one update.
  var steps = 1
  while bench.state.work(bench.now, () => true) is :paused { steps += 1 }
  if steps != cells.size { panic("replaced updates were applied") }
  for cell in cells { bench.check(cell, 25) }

  bench.state.file(cells[0], bench.slow, 2, bench.now)
  timed(
    "  {load} more in one cell, behind another lane",
    () => for _ in 0..load { bench.state.replace(cells[0], bench.fast, 1, bench.now) },
  )

  _ = bench.finish()
  bench.check(cells[0], mixed([25, 2, 1]))
}

// The keystrokes have to be kept for replay, so the queue grows, but the calls mustn't slow down.
fn drop_in_long_queue(are_tied: Bool) {
  var bench = Bench.new()
  cell = bench.state.add_cell(0)
  filter = bench.state.add_lane(priority: 1, max_wait: 5s)
  bench.state.file(cell, bench.slow, 0, bench.now)
  if are_tied { bench.state.tie(filter, bench.slow) }
  title = "{load} keystrokes in one cell, each replacing in {if are_tied { "a tied" } else { "another" }} lane"
  timed(
    title,
    () => for number in 1..=load {
      bench.press_key(cell, number)
      if not are_tied and number % 2 == 0 { _ = bench.state.withdraw(filter) }
      bench.state.replace(cell, filter, number + 1, bench.now)
    },
  )

  _ = bench.finish()
  bench.check(cell, mixed(List.filled_by(load + 2, number => number)))
}

fn many_withdrawn_cells() {
  var bench = Bench.new()
  cells = List.filled_by(load, _ => bench.state.add_cell(0))
  for cell in cells { bench.state.file(cell, bench.slow, 1, bench.now) }
  for cell in cells { bench.press_key(cell, 2) }
  timed("withdraw from {load} cells", () => {
    if bench.state.withdraw(bench.slow).size != load { panic("a cell wasn't returned") }
  })

  if bench.state.work(bench.now, () => true) is not :idle { panic("withdrawn work still waits") }
  for cell in cells { bench.check(cell, 2) }
}

type Change = add(Int) | times(Int)

// The package's claims are checked for this function too, and they need one that never panics.
fn apply(edit value: Int, change: Change) {
  match change {
    :add(n) => value = value +% n
    :times(n) => value = value *% n
  }
}

fn settle_beside_a_filter() {
  var state = Scheduler<Int, Change>.new(apply)
  slow = state.add_lane(priority: 1, max_wait: 5s)
  middle = state.add_lane(priority: 2, max_wait: 1h)
  now = Clock.monotonic()
  rows = List.filled_by(100_000, _ => state.add_cell(1))
  for row in rows { state.file(row, middle, :times(10), now) }
  note = state.add_cell(1)
  timed("settle one cell {load} times, while {rows.size} wait", () => {
    for _ in 0..load {
      state.file(note, slow, :add(1), now)
      _ = state.settle(note, now)
    }
  })

  if Clock.monotonic() - now > 5s { panic("settling took more than a few seconds") }
  if state.get(note) != load + 1 { panic("settling lost an update") }
  if rows.any(row => state.get(row) != 1) { panic("settling showed work that could wait") }
}

fn settle_large_lanes() {
  var bench = Bench.new()
  cells = List.filled_by(load, _ => bench.state.add_cell(0))
  for cell in cells {
    bench.state.file(cell, bench.slow, 1, bench.now)
    bench.state.file(cell, bench.fast, 2, bench.now)
  }

  timed("settle a cell whose two lanes wait in {load}", () => {
    _ = bench.state.settle(cells[0], bench.now)
  })

  for cell in cells { bench.check(cell, mixed([1, 2])) }
}

fn settle_many_lanes(count: Size, updates: Size) {
  var bench = Bench.new()
  cell = bench.state.add_cell(0)
  lanes = List.filled_by(count, number => bench.state.add_lane(priority: number, max_wait: 5s))
  for number in 0..updates {
    bench.state.file(cell, lanes[number % count], number, bench.now)
  }

  timed("settle a cell with {updates} updates in {count} lanes", () => {
    _ = bench.state.settle(cell, bench.now)
  })

  bench.check(cell, mixed(List.filled_by(updates, number => number)))
}

fn main() {
  many_cells()
  one_long_queue()
  many_lanes(3000, are_tied: false)
  many_lanes(3000, are_tied: true)
  many_replaced_cells()
  many_withdrawn_cells()
  drop_in_long_queue(are_tied: false)
  drop_in_long_queue(are_tied: true)
  settle_beside_a_filter()
  settle_large_lanes()
  settle_many_lanes(3, updates: load)
  settle_many_lanes(3000, updates: 30_000)
}
