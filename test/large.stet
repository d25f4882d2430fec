// Times the package on large loads, and panics if any of them ends with a wrong value.
import deferred { Cell }
import ./support/app { App }

const load = 1_000_000

// The order of updates changes the result.
fn mix(edit value: Int, number: Int) { value = value *% 31 +% number }

fn mixed(numbers: [Int]) -> Int {
  var value = 0
  for number in numbers { mix(edit value, number) }
  value
}

type Numbers = App<Int, Int>

fn new_app() -> Numbers { Numbers.new(mix, initial: 0) }

fn press_key(edit app: Numbers, cell: Cell, number: Int) {
  app.file(cell, app.fast, number)
  if app.step() is not :shown(_) { panic("a keystroke took more than a step") }
}

// Works in slices of 1 ms until it's idle, and returns the longest that one took.
fn finish_in_slices(edit app: Numbers) -> Duration {
  var longest = 0s
  loop {
    start = Clock.monotonic()
    if app.state.work(app.now, () => Clock.monotonic() - start >= 1ms) is :idle { return longest }
    longest = max(longest, Clock.monotonic() - start)
  }
}

fn check(app: Numbers, cell: Cell, expected: Int) {
  if app.state.get(cell) != expected { panic("a cell's updates weren't applied in issue order") }
}

fn timed(title: Str, run: fn()) {
  start = Clock.monotonic()
  run()
  Console.print("{title}: {Clock.monotonic() - start}")
}

fn many_cells() {
  var app = new_app()
  cells = List.filled_by(load, _ => app.add_cell())
  timed("file to {load} cells", () => {
    for cell in cells { app.file(cell, app.slow, 1) }
  })

  timed(
    "  a keystroke in each, ahead of that",
    () => for cell in cells { press_key(edit app, cell, 2) },
  )
  timed("  finish", () => Console.print("  the longest slice: {finish_in_slices(edit app)}"))
  for cell in cells { check(app, cell, mixed([1, 2])) }
}

fn one_long_queue() {
  var app = new_app()
  cell = app.add_cell()
  timed(
    "{load} keystrokes in one cell, each after a slow update",
    () => for number in 0..load {
      app.file(cell, app.slow, 2 * number)
      press_key(edit app, cell, 2 * number + 1)
    },
  )

  timed("  finish", () => Console.print("  the longest slice: {finish_in_slices(edit app)}"))
  check(app, cell, mixed(List.filled_by(2 * load, number => number)))
}

fn many_lanes(count: Size, are_tied: Bool) {
  var app = new_app()
  cell = app.add_cell()
  timed("{count} lanes on one cell, {if are_tied { "all tied" } else { "newest first" }}", () => {
    for number in 0..count {
      lane = app.state.add_lane(priority: number, max_wait: 5s)
      app.file(cell, lane, number)
      if are_tied { app.state.tie(lane, app.slow) }
    }

    _ = finish_in_slices(edit app)
  })

  check(app, cell, mixed(List.filled_by(count, number => number)))
}

fn many_replaced_cells() {
  var app = new_app()
  cells = List.filled_by(100_000, _ => app.add_cell())
  timed(
    "replace 25 times in {cells.size} cells",
    () => for number in 1..=25 {
      for cell in cells { app.replace(cell, app.slow, number) }
    },
  )

  if app.count_steps() != cells.size { panic("replaced updates were applied") }
  for cell in cells { check(app, cell, 25) }

  app.file(cells[0], app.slow, 2)
  timed(
    "  {load} more in one cell, behind another lane",
    () => for _ in 0..load { app.replace(cells[0], app.fast, 1) },
  )

  _ = finish_in_slices(edit app)
  check(app, cells[0], mixed([25, 2, 1]))
}

// The keystrokes have to be kept for replay, so the queue grows, but the calls mustn't slow down.
fn drop_in_long_queue(are_tied: Bool) {
  var app = new_app()
  cell = app.add_cell()
  filter = app.state.add_lane(priority: 1, max_wait: 5s)
  app.file(cell, app.slow, 0)
  if are_tied { app.state.tie(filter, app.slow) }
  title = "{load} keystrokes in one cell, each replacing in {if are_tied { "a tied" } else { "another" }} lane"
  timed(
    title,
    () => for number in 1..=load {
      press_key(edit app, cell, number)
      if not are_tied and number % 2 == 0 { _ = app.state.withdraw(filter) }
      app.replace(cell, filter, number + 1)
    },
  )

  _ = finish_in_slices(edit app)
  check(app, cell, mixed(List.filled_by(load + 2, number => number)))
}

fn many_withdrawn_cells() {
  var app = new_app()
  cells = List.filled_by(load, _ => app.add_cell())
  for cell in cells { app.file(cell, app.slow, 1) }
  for cell in cells { press_key(edit app, cell, 2) }
  timed("withdraw from {load} cells", () => {
    if app.state.withdraw(app.slow).size != load { panic("a cell wasn't returned") }
  })

  if app.step() is not :idle { panic("withdrawn work still waits") }
  for cell in cells { check(app, cell, 2) }
}

type Change = add(Int) | times(Int)

// The package's claims are checked for this function too, and they need one that never panics.
fn apply(edit value: Int, change: Change) {
  match change {
    :add(n) => value = value +% n
    :times(n) => value = value *% n
  }
}

fn settle_beside_a_filter() {
  var app = App<Int, Change>.new(apply, initial: 1)
  rows = List.filled_by(100_000, _ => app.add_cell())
  for row in rows { app.file(row, app.middle, :times(10)) }
  note = app.add_cell()
  timed("settle one cell {load} times, while {rows.size} wait", () => {
    for _ in 0..load {
      app.file(note, app.slow, :add(1))
      _ = app.state.settle(note, app.now)
    }
  })

  if Clock.monotonic() - app.now > 5s { panic("settling took more than a few seconds") }
  if app.state.get(note) != load + 1 { panic("settling lost an update") }
  if rows.any(row => app.state.get(row) != 1) { panic("settling showed work that could wait") }
}

fn settle_large_lanes() {
  var app = new_app()
  cells = List.filled_by(load, _ => app.add_cell())
  for cell in cells {
    app.file(cell, app.slow, 1)
    app.file(cell, app.fast, 2)
  }

  timed("settle a cell whose two lanes wait in {load}", () => {
    _ = app.state.settle(cells[0], app.now)
  })

  for cell in cells { check(app, cell, mixed([1, 2])) }
}

fn settle_many_lanes(count: Size, updates: Size) {
  var app = new_app()
  cell = app.add_cell()
  lanes = List.filled_by(count, number => app.state.add_lane(priority: number, max_wait: 5s))
  for number in 0..updates { app.file(cell, lanes[number % count], number) }

  timed("settle a cell with {updates} updates in {count} lanes", () => {
    _ = app.state.settle(cell, app.now)
  })

  check(app, cell, mixed(List.filled_by(updates, number => number)))
}

fn main() {
  many_cells()
  one_long_queue()
  many_lanes(3000, are_tied: false)
  many_lanes(3000, are_tied: true)
  many_replaced_cells()
  many_withdrawn_cells()
  drop_in_long_queue(are_tied: false)
  drop_in_long_queue(are_tied: true)
  settle_beside_a_filter()
  settle_large_lanes()
  settle_many_lanes(3, updates: load)
  settle_many_lanes(3000, updates: 30_000)
}
