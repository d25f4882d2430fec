// A value spells out which updates were applied, and in what order.
fn append(edit text: Text, letter: Char) { text.push_char(letter) }

type App {
  state: Scheduler<Text, Char>,
  typing: Lane,
  filter: Lane,
  sync: Lane,
  cells: List<Cell>,
  now: MonotonicTime,
}

// Three empty cells, and three lanes from the most urgent to the least.
fn App.new() -> App {
  var state = Scheduler<Text, Char>.new(append)
  typing = state.add_lane(priority: 3, max_wait: 100ms)
  filter = state.add_lane(priority: 2, max_wait: 1s)
  sync = state.add_lane(priority: 1, max_wait: 5s)
  cells = [state.add_cell(""), state.add_cell(""), state.add_cell("")].list()
  App { state, typing, filter, sync, cells, now: Clock.monotonic() }
}

fn App.file(edit self, cell: Size, lane: Lane, letter: Char) {
  @state.file(@cells[cell], lane, letter, @now)
}

fn App.file_everywhere(edit self, lane: Lane, letter: Char) {
  for cell in 0..@cells.size { @file(cell, lane, letter) }
}

// The shortest slice that there can be.
fn App.step(edit self) -> Outcome { @state.work(@now, () => true) }

// Works without pausing, and returns the lanes that were shown, in the order they were added.
fn App.show_next(edit self) -> List<Lane> {
  :shown(version) = @state.work(@now, () => false) else return []
  version.lanes.sorted_by(lane => lane.index)
}

fn App.screen(self) -> Text { @cells.map(cell => copy @state.get(cell)).join("|") }

test "with nothing filed, there's nothing to do" {
  var app = App.new()
  expect app.step() == :idle and app.screen() == "||"
  expect Scheduler<Text, Char>.new(append).work(app.now, () => true) == :idle
}

test "a keystroke appears ahead of an earlier filter, and ends up after it" {
  var app = App.new()
  app.file_everywhere(app.filter, 'f')
  app.file(0, app.typing, 'k')
  expect app.screen() == "||"

  expect app.step() == :shown(Version { lanes: [app.typing], cells: [app.cells[0]] })
  expect app.screen() == "k||"
  expect app.state.is_waiting(app.filter) and not app.state.is_waiting(app.typing)
  expect not app.state.is_settled(app.cells[0])

  expect app.show_next() == [app.filter] and app.screen() == "fk|f|f"
  expect app.step() == :idle and app.cells.all(cell => app.state.is_settled(cell))
}

test "paused work isn't visible until all of its cells are ready" {
  var app = App.new()
  app.file_everywhere(app.filter, 'f')
  expect app.step() == :paused and app.screen() == "||"
  expect app.step() == :paused and app.screen() == "||"
  expect app.step() == :shown(Version { lanes: [app.filter], cells: app.cells })
  expect app.screen() == "f|f|f"
}

test "a keystroke interrupts work, whichever cell it's in" {
  var app = App.new()
  cell = each(0..3)
  app.file_everywhere(app.filter, 'f')
  for _ in 0..each(1, 2) { expect app.step() == :paused }
  app.file(cell, app.typing, 'k')
  expect app.step() is :shown(_) and app.screen() == ["k||", "|k|", "||k"][cell]
  expect app.show_next() == [app.filter] and app.screen() == ["fk|f|f", "f|fk|f", "f|f|fk"][cell]
}

test "interrupted work is kept in the cells that the keystroke didn't touch" {
  var app = App.new()
  app.file(1, app.filter, 'f')
  app.file(2, app.filter, 'f')
  expect app.step() == :paused
  app.file(0, app.typing, 'k')
  expect app.step() is :shown(_)
  expect app.step() is :shown(_) and app.screen() == "k|f|f"
}

test "updates that join a paused lane appear with it, in every cell" {
  var app = App.new()
  app.file_everywhere(app.filter, 'a')
  expect app.step() == :paused
  app.file_everywhere(app.filter, 'b')
  expect app.state.work(app.now, () => false)
    == :shown(Version { lanes: [app.filter], cells: app.cells })
  expect app.screen() == "ab|ab|ab"
}

test "of two lanes with one priority, the one that has waited longer goes first" {
  var app = App.new()
  twin = app.state.add_lane(priority: 2, max_wait: 2s)
  app.file(0, twin, 'a')
  app.file(0, app.filter, 'b')
  app.file(0, twin, 'c')
  expect app.show_next() == [twin] and app.screen() == "ac||"
  expect app.show_next() == [app.filter] and app.screen() == "abc||"
}

test "tied lanes appear together, at the more urgent one's priority" {
  var app = App.new()
  is_tied_first = each(true, false)
  if is_tied_first { app.state.tie(app.sync, app.typing) }
  app.file(0, app.sync, 's')
  app.file(0, app.filter, 'f')
  app.file(1, app.typing, 'k')
  if not is_tied_first { app.state.tie(app.sync, app.typing) }
  expect app.step() == :paused and app.screen() == "||"
  expect app.show_next() == [app.typing, app.sync] and app.screen() == "s|k|"
  expect app.show_next() == [app.filter] and app.screen() == "sf|k|"
}

test "ties are transitive, and repeating one changes nothing" {
  var app = App.new()
  app.file(0, app.sync, 's')
  app.file(0, app.typing, 'k')
  app.state.tie(app.typing, app.filter)
  app.state.tie(app.filter, app.sync)
  app.state.tie(app.sync, app.typing)
  app.state.tie(app.sync, app.sync)
  expect app.state.is_waiting(app.filter)
  expect app.show_next() == [app.typing, app.filter, app.sync] and app.screen() == "sk||"
}

test "a tie that's made in the middle of work holds that work back" {
  var app = App.new()
  app.file_everywhere(app.sync, 's')
  app.file_everywhere(app.filter, 'f')
  expect app.step() == :paused and app.step() == :paused
  (a, b) = each((app.filter, app.sync), (app.sync, app.filter))
  app.state.tie(a, b)
  expect app.step() == :paused and app.screen() == "||"
  expect app.show_next() == [app.filter, app.sync] and app.screen() == "sf|sf|sf"
}

test "a tie ends when its lanes are shown" {
  var app = App.new()
  app.state.tie(app.typing, app.filter)
  expect app.step() == :idle
  app.file(0, app.filter, 'a')
  expect app.show_next() == [app.typing, app.filter]
  app.file(0, app.filter, 'b')
  app.file(0, app.typing, 'k')
  expect app.show_next() == [app.typing] and app.screen() == "ak||"
}

test "an urgent lane with nothing waiting doesn't hurry one that's tied to it" {
  var app = App.new()
  app.file(0, app.sync, 's')
  app.file(0, app.filter, 'f')
  app.state.tie(app.typing, app.sync)
  expect app.show_next() == [app.filter]
}

test "work can be interrupted until its deadline, and not from then on" {
  var app = App.new()
  app.file_everywhere(app.filter, 'f')
  app.now += 1s - 1us
  expect app.step() == :paused
  app.now += 1us
  app.file(0, app.typing, 'k')
  expect app.step() is :shown(_) and app.screen() == "f|f|f"
  expect app.step() is :shown(_) and app.screen() == "fk|f|f"
}

test "steady typing can't hold a lane back past its deadline, nor can its own later updates" {
  var app = App.new()
  start = app.now
  loop {
    app.file(0, app.typing, 'k')
    app.file_everywhere(app.filter, 'f')
    :shown(version) = app.step() else panic("a keystroke takes one step")
    if version.lanes == [app.filter] { break }
    app.now += 50ms
  }

  expect app.now - start == 1s
}

test "an urgent lane that's always overdue doesn't starve the rest" {
  var app = App.new()
  instant = app.state.add_lane(priority: 9, max_wait: 0s)
  app.file(0, app.sync, 's')
  app.now += 5s
  app.file(0, instant, 'k')
  expect app.show_next() == [app.sync]
}

test "nor does one whose wait is less than zero" {
  var app = App.new()
  wait = each(-1us, -1h, Duration.from_seconds(Int.min_value()))
  instant = app.state.add_lane(priority: 9, max_wait: wait)
  app.file(0, app.sync, 's')
  app.now += 5s
  app.file(0, instant, 'k')
  expect app.show_next() == [app.sync]
}

test "paused work that has become overdue isn't interrupted even by an earlier deadline" {
  var app = App.new()
  app.file_everywhere(app.filter, 'f')
  expect app.step() == :paused
  app.file(0, app.typing, 'k')
  if each(true, false) {
    app.file_everywhere(app.sync, 's')
    app.state.tie(app.sync, app.filter)
  }

  app.now += 1s
  expect app.step() is :shown(version) and version.lanes.has(app.filter)
}

test "a lane that's tied to an overdue one can't be interrupted either" {
  var app = App.new()
  app.file_everywhere(app.sync, 's')
  app.file(0, app.typing, 'k')
  app.state.tie(app.sync, app.typing)
  app.now += 100ms
  expect app.step() is :shown(_) and app.screen() == "sk|s|s"
}

test "a lane's wait starts again after it's shown" {
  var app = App.new()
  app.file(0, app.filter, 'a')
  expect app.step() is :shown(_)
  app.now += 1h
  app.file_everywhere(app.filter, 'b')
  expect app.step() == :paused
}

test "extreme waits and priorities don't overflow" {
  var app = App.new()
  forever = Duration.from_seconds(Int.max_value())
  patient = app.state.add_lane(priority: Int.max_value(), max_wait: forever)
  late = app.state.add_lane(priority: Int.min_value(), max_wait: -forever)
  app.file_everywhere(patient, 'p')
  app.file_everywhere(late, 'l')
  app.now += 24h * 365 * 1000
  expect app.step() is :shown(_) and app.screen() == "l|l|l"
  expect app.step() == :paused
}

test "a lane that may not wait at all goes first, and is never interrupted" {
  var app = App.new()
  instant = app.state.add_lane(priority: 0, max_wait: 0s)
  app.file(0, app.typing, 'k')
  app.file_everywhere(instant, 'i')
  expect app.step() is :shown(_) and app.screen() == "i|i|i"
  expect app.show_next() == [app.typing] and app.screen() == "ki|i|i"
}

test "a cell and a lane that are added during a pause can join the paused work" {
  var app = App.new()
  app.file_everywhere(app.filter, 'f')
  expect app.step() == :paused
  app.cells.push(app.state.add_cell(">"))
  late = app.state.add_lane(priority: 0, max_wait: 1h)
  app.file(3, late, 'l')
  app.state.tie(late, app.filter)
  expect app.step() == :paused and app.screen() == "|||>"
  expect app.show_next() == [app.filter, late] and app.screen() == "f|f|f|>l"
}

// How many updates settling the cell would apply. `settle` never asks about pausing, so this takes
// the same steps on a copy.
fn App.steps_to_settle(self, cell: Size) -> Int {
  var state = copy @state, steps = 0
  leader = state.merge(state.needed_for(@cells[cell], @now))
  while state.lanes[leader].batch.unready.last() is some(next) {
    state.step(leader, next)
    steps += 1
  }

  steps
}

test "settling applies each update once, however its cell's lanes are interleaved" {
  var app = App.new()
  for _ in 0..2 {
    for lane in [app.sync, app.typing, app.filter] { app.file(0, lane, 'x') }
  }

  expect app.steps_to_settle(0) == 6
}

test "settling carries on from the paused work of a lane that it shows" {
  var app = App.new()
  app.file_everywhere(app.filter, 'f')
  expect app.step() == :paused and app.step() == :paused
  cell = each(0..3)
  app.file(cell, each(app.typing, app.sync), 'x')
  expect app.steps_to_settle(cell) == 2
  _ = app.state.settle(app.cells[cell], app.now)
  expect app.screen() == ["fx|f|f", "f|fx|f", "f|f|fx"][cell]
}

test "settling one update applies just that, beside a lane that's paused in 1,000 other cells" {
  var app = App.new()
  for _ in 0..1000 {
    row = app.state.add_cell("")
    app.state.file(row, app.filter, 'f', app.now)
  }

  for _ in 0..600 { expect app.step() == :paused }
  app.file(0, app.sync, 's')
  expect app.steps_to_settle(0) == 1
}
