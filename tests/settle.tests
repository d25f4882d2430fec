// Settling one cell, as a caller sees it.
import deferred { Cell, Lane }
import /test/support/app { App }
import ./helpers { Change, new_app, pause_part_way }

// Settles the cell, and checks that the version has just these lanes and cells, once each.
fn App.settle(edit self, cell: Cell, lanes: [Lane], cells: [Cell]) {
  version = @state.settle(cell, @now) else panic("there was no new version")
  expect Set.of(version.lanes) == Set.of(lanes) and version.lanes.size == lanes.size
  expect Set.of(version.cells) == Set.of(cells) and version.cells.size == cells.size
  expect @state.is_settled(cell) and not lanes.any(lane => @state.is_waiting(lane))
}

test "settling replays what overtook a waiting update, and settling again gives no version" {
  var app = new_app()
  a = app.add_cell()
  app.file(a, app.slow, :times(10))
  app.file(a, app.fast, :add(2))
  expect app.shows([app.fast]) and app.values([a]) == [3]
  app.settle(a, [app.slow], [a])
  expect app.values([a]) == [12] and app.step() == :idle
  expect app.state.settle(a, app.now) is none
}

test "all of a cell's lanes appear in one version" {
  var app = new_app()
  a = app.add_cell()
  app.file(a, app.slow, :times(10))
  app.file(a, app.fast, :add(2))
  app.file(a, app.middle, :times(3))
  app.settle(a, [app.slow, app.middle, app.fast], [a])
  expect app.values([a]) == [36]
}

test "more urgent work in other cells goes on waiting, in its own order" {
  var app = new_app()
  (a, b, c) = (app.add_cell(), app.add_cell(), app.add_cell())
  app.file(a, app.slow, :add(1))
  app.file(b, app.middle, :add(5))
  app.file(c, app.fast, :add(2))
  app.settle(a, [app.slow], [a])
  expect app.values([a, b, c]) == [2, 1, 1]
  expect app.shows([app.fast]) and app.values([b, c]) == [1, 3]
  expect app.shows([app.middle]) and app.values([b]) == [6]
}

test "settling brings back nothing that was replaced or withdrawn" {
  var app = new_app()
  a = app.add_cell()
  app.file(a, app.slow, each(Change.times(10), Change.forbidden))
  app.replace(a, app.slow, :times(7))
  app.file(a, app.middle, each(Change.add(2), Change.forbidden))
  expect app.state.withdraw(app.middle) == [a]
  app.settle(a, [app.slow], [a])
  expect app.values([a]) == [7]
}

test "a lane that goes on waiting keeps its deadline" {
  var app = new_app()
  (a, b, c) = (app.add_cell(), app.add_cell(), app.add_cell())
  app.file(b, app.slow, :add(1))
  app.now += 4s
  app.file(a, app.middle, :add(2))
  app.settle(a, [app.middle], [a])
  expect app.values([a, b]) == [3, 1]
  app.now += 1s
  app.file(c, app.fast, :add(2))
  expect app.shows([app.slow]) and app.values([b, c]) == [2, 1]
}

test "a lane that was shown starts a fresh wait" {
  var app = new_app()
  (a, b) = (app.add_cell(), app.add_cell())
  app.file(a, app.slow, :add(1))
  app.now += 4s
  app.settle(a, [app.slow], [a])
  expect app.values([a]) == [2]
  app.file(a, app.slow, :add(5))
  app.now += 2s
  app.file(b, app.fast, :add(2))
  expect app.shows([app.fast]) and app.values([a, b]) == [2, 3]
}

test "a lane appears in all of its cells, and the other lanes in those go on waiting" {
  var app = new_app()
  (a, b, c) = (app.add_cell(), app.add_cell(), app.add_cell())
  for cell in [b, c] { app.file(cell, app.middle, :times(10)) }
  for cell in [a, b] { app.file(cell, app.slow, :add(1)) }
  app.settle(a, [app.slow], [a, b])
  expect app.values([a, b, c]) == [2, 2, 1]
  expect app.shows([app.middle]) and app.values([a, b, c]) == [2, 11, 10]
}

test "a tied lane appears too, and no tie is left afterward" {
  var app = new_app()
  (a, b) = (app.add_cell(), app.add_cell())
  app.state.tie(app.slow, app.middle)
  app.file(a, app.slow, :add(1))
  app.file(a, app.fast, :times(3))
  app.file(b, app.middle, :add(4))
  app.settle(a, [app.slow, app.middle, app.fast], [a, b])
  expect app.values([a, b]) == [6, 5]
  for lane in [app.slow, app.middle, app.fast] { app.file(a, lane, :add(1)) }
  for lane in [app.fast, app.middle, app.slow] { expect app.shows([lane]) }
}

test "paused work is kept in the cells that settling doesn't work on" {
  var app = new_app()
  cells = pause_part_way(edit app, app.middle)
  a = app.add_cell()
  app.file(a, app.slow, :add(4))
  app.settle(a, [app.slow], [a])
  expect app.values([a]) == [5] and app.values(cells).all(value => value == 1)
  expect app.count_steps() == 400 and app.values(cells).all(value => value == 10)
}

test "in a cell that it does work on, another lane's paused work starts over" {
  var app = new_app()
  cells = pause_part_way(edit app, app.middle)
  a = app.add_cell()
  for cell in [a, cells[999]] { app.file(cell, app.slow, :add(4)) }
  app.settle(a, [app.slow], [a, cells[999]])
  expect app.values(cells[998..]) == [1, 5]
  expect app.count_steps() == 402 and app.values(cells[998..]) == [10, 14]
}

test "overdue work isn't overtaken, so it appears in the same version" {
  var app = new_app()
  (a, b, c) = (app.add_cell(), app.add_cell(), app.add_cell())
  app.file(b, app.slow, :add(1))
  app.now += 5s
  app.file(a, app.middle, :add(2))
  app.file(c, app.fast, :forbidden)
  app.settle(a, [app.slow, app.middle], [a, b])
  expect app.values([a, b, c]) == [3, 2, 1]
}

test "settling a settled cell does nothing, even if something is overdue" {
  var app = new_app()
  (a, b) = (app.add_cell(), app.add_cell())
  app.file(b, app.slow, :forbidden)
  app.now += 5s
  expect app.state.settle(a, app.now) is none and app.state.is_waiting(app.slow)
}

test "if the cell's lane is overdue too, only overdue work that's ahead of it appears" {
  var app = new_app()
  (a, b, c) = (app.add_cell(), app.add_cell(), app.add_cell())
  app.file(c, app.middle, :forbidden)
  app.file(a, app.slow, :add(1))
  app.file(b, app.fast, :add(2))
  app.now += 2h
  app.settle(a, [app.slow, app.fast], [a, b])
}

test "the paused lane keeps its turn through a settling, and is ahead of all once it's overdue" {
  var app = new_app()
  cells = pause_part_way(edit app, app.slow)
  a = app.add_cell()
  app.file(a, app.middle, :add(1))
  app.settle(a, [app.middle], [a])
  app.file(a, app.fast, :add(1))
  app.now += 5s
  match each(0..3) {
    0 => expect app.shows([app.slow])
    1 => app.settle(cells[0], [app.slow], cells)
    else => app.settle(a, [app.slow, app.fast], cells + [a])
  }
}
