import /test/support/app { App }

// A value spells out which updates were applied, and in what order.
fn append(edit text: Text, letter: Char) { text.push_char(letter) }

// Three empty cells, and shorter waits than usual.
fn new_app() -> App<Text, Char> {
  var app = App<Text, Char>.new(append, initial: "", middle_wait: 1s, fast_wait: 100ms)
  for _ in 0..3 { _ = app.add_cell() }
  app
}

fn App.file_to(edit self, number: Size, lane: Lane, take update: Update) {
  @file(@cells[number], lane, update)
}

fn App.file_everywhere<Value: Owned + Copy, Update: Owned + Copy>(
  edit self,
  lane: Lane,
  update: Update,
) {
  for number in 0..@cells.size { @file_to(number, lane, update) }
}

fn App.screen<Value: Owned + Copy + Shown, Update: Owned>(self) -> Text {
  @values(@cells).map(value => "{value}").join("|")
}

test "with nothing filed, there's nothing to do" {
  var app = new_app()
  expect app.step() == :idle and app.screen() == "||"
  expect Scheduler<Text, Char>.new(append).work(app.now, () => true) == :idle
}

test "a keystroke appears ahead of an earlier filter, and ends up after it" {
  var app = new_app()
  app.file_everywhere(app.middle, 'f')
  app.file_to(0, app.fast, 'k')
  expect app.screen() == "||"

  expect app.step() == :shown(Version { lanes: [app.fast], cells: [app.cells[0]] })
  expect app.screen() == "k||"
  expect app.state.is_waiting(app.middle) and not app.state.is_waiting(app.fast)
  expect not app.state.is_settled(app.cells[0])

  expect app.shows([app.middle]) and app.screen() == "fk|f|f"
  expect app.step() == :idle and app.cells.all(cell => app.state.is_settled(cell))
}

test "paused work isn't visible until all of its cells are ready" {
  var app = new_app()
  app.file_everywhere(app.middle, 'f')
  expect app.step() == :paused and app.screen() == "||"
  expect app.step() == :paused and app.screen() == "||"
  expect app.step() == :shown(Version { lanes: [app.middle], cells: app.cells })
  expect app.screen() == "f|f|f"
}

test "a keystroke interrupts work, whichever cell it's in" {
  var app = new_app()
  cell = each(0..3)
  app.file_everywhere(app.middle, 'f')
  for _ in 0..each(1, 2) { expect app.step() == :paused }
  app.file_to(cell, app.fast, 'k')
  expect app.step() is :shown(_) and app.screen() == ["k||", "|k|", "||k"][cell]
  expect app.shows([app.middle]) and app.screen() == ["fk|f|f", "f|fk|f", "f|f|fk"][cell]
}

test "interrupted work is kept in the cells that the keystroke didn't touch" {
  var app = new_app()
  app.file_to(1, app.middle, 'f')
  app.file_to(2, app.middle, 'f')
  expect app.step() == :paused
  app.file_to(0, app.fast, 'k')
  expect app.step() is :shown(_)
  expect app.step() is :shown(_) and app.screen() == "k|f|f"
}

test "updates that join a paused lane appear with it, in every cell" {
  var app = new_app()
  app.file_everywhere(app.middle, 'a')
  expect app.step() == :paused
  app.file_everywhere(app.middle, 'b')
  expect app.work() == :shown(Version { lanes: [app.middle], cells: app.cells })
  expect app.screen() == "ab|ab|ab"
}

test "of two lanes with one priority, the one that has waited longer goes first" {
  var app = new_app()
  twin = app.state.add_lane(priority: 2, max_wait: 2s)
  app.file_to(0, twin, 'a')
  app.file_to(0, app.middle, 'b')
  app.file_to(0, twin, 'c')
  expect app.shows([twin]) and app.screen() == "ac||"
  expect app.shows([app.middle]) and app.screen() == "abc||"
}

test "tied lanes appear together, at the more urgent one's priority" {
  var app = new_app()
  is_tied_first = each(true, false)
  if is_tied_first { app.state.tie(app.slow, app.fast) }
  app.file_to(0, app.slow, 's')
  app.file_to(0, app.middle, 'f')
  app.file_to(1, app.fast, 'k')
  if not is_tied_first { app.state.tie(app.slow, app.fast) }
  expect app.step() == :paused and app.screen() == "||"
  expect app.shows([app.fast, app.slow]) and app.screen() == "s|k|"
  expect app.shows([app.middle]) and app.screen() == "sf|k|"
}

test "ties are transitive, and repeating one changes nothing" {
  var app = new_app()
  app.file_to(0, app.slow, 's')
  app.file_to(0, app.fast, 'k')
  app.state.tie(app.fast, app.middle)
  app.state.tie(app.middle, app.slow)
  app.state.tie(app.slow, app.fast)
  app.state.tie(app.slow, app.slow)
  expect app.state.is_waiting(app.middle)
  expect app.shows([app.fast, app.middle, app.slow]) and app.screen() == "sk||"
}

test "a tie that's made in the middle of work holds that work back" {
  var app = new_app()
  app.file_everywhere(app.slow, 's')
  app.file_everywhere(app.middle, 'f')
  expect app.step() == :paused and app.step() == :paused
  (a, b) = each((app.middle, app.slow), (app.slow, app.middle))
  app.state.tie(a, b)
  expect app.step() == :paused and app.screen() == "||"
  expect app.shows([app.middle, app.slow]) and app.screen() == "sf|sf|sf"
}

test "a tie ends when its lanes are shown" {
  var app = new_app()
  app.state.tie(app.fast, app.middle)
  expect app.step() == :idle
  app.file_to(0, app.middle, 'a')
  expect app.shows([app.fast, app.middle])
  app.file_to(0, app.middle, 'b')
  app.file_to(0, app.fast, 'k')
  expect app.shows([app.fast]) and app.screen() == "ak||"
}

test "an urgent lane with nothing waiting doesn't hurry one that's tied to it" {
  var app = new_app()
  app.file_to(0, app.slow, 's')
  app.file_to(0, app.middle, 'f')
  app.state.tie(app.fast, app.slow)
  expect app.shows([app.middle])
}

test "work can be interrupted until its deadline, and not from then on" {
  var app = new_app()
  app.file_everywhere(app.middle, 'f')
  app.now += 1s - 1us
  expect app.step() == :paused
  app.now += 1us
  app.file_to(0, app.fast, 'k')
  expect app.step() is :shown(_) and app.screen() == "f|f|f"
  expect app.step() is :shown(_) and app.screen() == "fk|f|f"
}

test "steady typing can't hold a lane back past its deadline, nor can its own later updates" {
  var app = new_app()
  start = app.now
  loop {
    app.file_to(0, app.fast, 'k')
    app.file_everywhere(app.middle, 'f')
    :shown(version) = app.step() else panic("a keystroke takes one step")
    if version.lanes == [app.middle] { break }
    app.now += 50ms
  }

  expect app.now - start == 1s
}

test "an urgent lane that's always overdue doesn't starve the rest" {
  var app = new_app()
  instant = app.state.add_lane(priority: 9, max_wait: 0s)
  app.file_to(0, app.slow, 's')
  app.now += 5s
  app.file_to(0, instant, 'k')
  expect app.shows([app.slow])
}

test "nor does one whose wait is less than zero" {
  var app = new_app()
  wait = each(-1us, -1h, Duration.from_seconds(Int.min_value()))
  instant = app.state.add_lane(priority: 9, max_wait: wait)
  app.file_to(0, app.slow, 's')
  app.now += 5s
  app.file_to(0, instant, 'k')
  expect app.shows([app.slow])
}

test "paused work that has become overdue isn't interrupted even by an earlier deadline" {
  var app = new_app()
  app.file_everywhere(app.middle, 'f')
  expect app.step() == :paused
  app.file_to(0, app.fast, 'k')
  if each(true, false) {
    app.file_everywhere(app.slow, 's')
    app.state.tie(app.slow, app.middle)
  }

  app.now += 1s
  expect app.step() is :shown(version) and version.lanes.has(app.middle)
}

test "a lane that's tied to an overdue one can't be interrupted either" {
  var app = new_app()
  app.file_everywhere(app.slow, 's')
  app.file_to(0, app.fast, 'k')
  app.state.tie(app.slow, app.fast)
  app.now += 100ms
  expect app.step() is :shown(_) and app.screen() == "sk|s|s"
}

test "a lane's wait starts again after it's shown" {
  var app = new_app()
  app.file_to(0, app.middle, 'a')
  expect app.step() is :shown(_)
  app.now += 1h
  app.file_everywhere(app.middle, 'b')
  expect app.step() == :paused
}

test "extreme waits and priorities don't overflow" {
  var app = new_app()
  forever = Duration.from_seconds(Int.max_value())
  patient = app.state.add_lane(priority: Int.max_value(), max_wait: forever)
  late = app.state.add_lane(priority: Int.min_value(), max_wait: -forever)
  app.file_everywhere(patient, 'p')
  app.file_everywhere(late, 'l')
  app.now += 24h * 365 * 1000
  expect app.step() is :shown(_) and app.screen() == "l|l|l"
  expect app.step() == :paused
}

test "a lane that may not wait at all goes first, and is never interrupted" {
  var app = new_app()
  instant = app.state.add_lane(priority: 0, max_wait: 0s)
  app.file_to(0, app.fast, 'k')
  app.file_everywhere(instant, 'i')
  expect app.step() is :shown(_) and app.screen() == "i|i|i"
  expect app.shows([app.fast]) and app.screen() == "ki|i|i"
}

test "a cell and a lane that are added during a pause can join the paused work" {
  var app = new_app()
  app.file_everywhere(app.middle, 'f')
  expect app.step() == :paused
  app.cells.push(app.state.add_cell(">"))
  late = app.state.add_lane(priority: 0, max_wait: 1h)
  app.file_to(3, late, 'l')
  app.state.tie(late, app.middle)
  expect app.step() == :paused and app.screen() == "|||>"
  expect app.shows([app.middle, late]) and app.screen() == "f|f|f|>l"
}

// How many updates settling the cell would apply. `settle` never asks about pausing, so this takes
// the same steps on a copy.
fn steps_to_settle(app: App<Text, Char>, cell: Size) -> Int {
  var state = copy app.state, steps = 0
  leader = state.merge(state.needed_for(app.cells[cell], app.now))
  while state.lanes[leader].batch.unready.last() is some(next) {
    state.step(leader, next)
    steps += 1
  }

  steps
}

test "settling applies each update once, however its cell's lanes are interleaved" {
  var app = new_app()
  for _ in 0..2 {
    for lane in [app.slow, app.fast, app.middle] { app.file_to(0, lane, 'x') }
  }

  expect steps_to_settle(app, 0) == 6
}

test "settling carries on from the paused work of a lane that it shows" {
  var app = new_app()
  app.file_everywhere(app.middle, 'f')
  expect app.step() == :paused and app.step() == :paused
  cell = each(0..3)
  app.file_to(cell, each(app.fast, app.slow), 'x')
  expect steps_to_settle(app, cell) == 2
  _ = app.state.settle(app.cells[cell], app.now)
  expect app.screen() == ["fx|f|f", "f|fx|f", "f|f|fx"][cell]
}

test "settling one update applies just that, beside a lane that's paused in 1,000 other cells" {
  var app = new_app()
  for _ in 0..1000 {
    row = app.state.add_cell("")
    app.file(row, app.middle, 'f')
  }

  for _ in 0..600 { expect app.step() == :paused }
  app.file_to(0, app.slow, 's')
  expect steps_to_settle(app, 0) == 1
}
