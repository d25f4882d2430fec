// Replacing and withdrawing, as a caller sees them.
import ./helpers { Change, new_app, pause_part_way }

test "a replacement is the latest in issue order, and takes back nothing that was shown" {
  var app = new_app()
  a = app.add_cell()
  app.file(a, app.slow, each(Change.times(10), Change.forbidden))
  app.file(a, app.fast, :add(2))
  expect app.shows([app.fast]) and app.values([a]) == [3]
  app.replace(a, app.slow, :times(100))
  expect app.values([a]) == [3]
  expect app.shows([app.slow]) and app.values([a]) == [300]
  app.replace(a, app.slow, :add(5))
  expect app.shows([app.slow]) and app.values([a]) == [305]
}

test "replacing leaves a tied lane's updates, and the lane's own in other cells" {
  var app = new_app()
  (a, b) = (app.add_cell(), app.add_cell())
  app.state.tie(app.slow, app.middle)
  app.file(a, app.slow, :add(1))
  app.file(a, app.middle, :times(3))
  app.file(a, app.slow, :add(4))
  app.file(b, app.slow, :add(7))
  app.replace(a, app.slow, :add(10))
  expect app.shows([app.slow, app.middle]) and app.values([a, b]) == [13, 8] and app.step() == :idle
}

test "paused work that included a replaced update is never shown" {
  var app = new_app()
  cells = pause_part_way(edit app, app.slow)
  for cell in cells { app.replace(cell, app.slow, :times(7)) }
  for _ in 0..999 {
    expect app.step() == :paused and app.values(cells).all(value => value == 1)
  }

  expect app.step() is :shown(_) and app.values(cells).all(value => value == 7)
}

test "replacing in one cell keeps the paused work in the others" {
  var app = new_app()
  cells = pause_part_way(edit app, app.slow)
  replaced = cells[each(0, 399, 400, 999)]
  app.replace(replaced, app.slow, :times(7))
  expect app.count_steps() <= 401
  expect app.values(cells) == cells.map(cell => if cell == replaced { 7 } else { 10 })
}

test "with nothing to drop, replacing keeps the paused work in its own cell too" {
  var app = new_app()
  cells = pause_part_way(edit app, app.slow)
  idle = app.state.add_lane(priority: 0, max_wait: 1h)
  for cell in cells { app.replace(cell, idle, :add(1)) }
  expect app.count_steps() == 400 and app.values(cells).all(value => value == 10)
}

test "steady replacing doesn't put off a lane's deadline" {
  var app = new_app()
  (a, b, c) = (app.add_cell(), app.add_cell(), app.add_cell())
  for cell in [a, b] { app.file(cell, app.slow, :add(1)) }
  for amount in [10, 20] {
    app.now += 2s
    for cell in [a, b] { app.replace(cell, app.slow, :add(amount)) }
  }

  app.now += 1s
  app.file(c, app.fast, :add(2))
  expect app.state.work(app.now, () => panic("overdue work asked whether to pause")) is :shown(_)
  expect app.values([a, b, c]) == [21, 21, 1]
}

test "nor does it lose the lane its turn among equals" {
  var app = new_app()
  a = app.add_cell()
  twin = app.state.add_lane(priority: 1, max_wait: 5s)
  app.file(a, app.slow, :forbidden)
  app.file(a, twin, :add(1))
  app.replace(a, app.slow, :times(10))
  expect app.shows([app.slow]) and app.values([a]) == [10]
  expect app.shows([twin]) and app.values([a]) == [20]
}

test "withdrawing drops paused work, and keeps what overtook it" {
  var app = new_app()
  (a, b) = (app.add_cell(), app.add_cell())
  for cell in [a, b] { app.file(cell, app.slow, :times(10)) }
  app.file(a, app.fast, :add(2))
  expect app.shows([app.fast]) and app.values([a]) == [3] and app.step() == :paused
  expect app.state.withdraw(app.slow) == [a, b]
  expect app.values([a, b]) == [3, 1] and app.state.is_settled(a) and app.state.is_settled(b)
  expect not app.state.is_waiting(app.slow) and app.step() == :idle
  expect app.state.withdraw(app.slow).is_empty()
  expect app.state.withdraw(app.fast).is_empty() and app.values([a]) == [3]
}

test "a withdrawn lane stays tied, but no longer lends its priority or its deadline" {
  var app = new_app()
  (a, b, c) = (app.add_cell(), app.add_cell(), app.add_cell())
  app.file(a, app.slow, :add(1))
  app.file(b, app.fast, :add(1))
  app.file(c, app.middle, :add(1))
  if each(true, false) {
    app.state.tie(app.slow, app.fast)
  } else {
    app.state.tie(app.fast, app.slow)
  }

  expect app.state.withdraw(app.fast) == [b]
  app.now += 1s
  expect app.shows([app.middle]) and app.values([a, b, c]) == [1, 1, 2]
  app.file(b, app.fast, :add(5))
  expect app.shows([app.slow, app.fast]) and app.values([a, b]) == [2, 6]
}

test "overdue work can be withdrawn, and a later filing starts a fresh wait" {
  var app = new_app()
  (a, b) = (app.add_cell(), app.add_cell())
  app.file(a, app.slow, each(Change.add(1), Change.forbidden))
  app.now += 6s
  expect app.state.withdraw(app.slow) == [a]
  app.file(a, app.slow, :add(5))
  app.now += 4s
  app.file(b, app.fast, :add(2))
  expect app.shows([app.fast]) and app.values([a, b]) == [1, 3]
  app.now += 1s
  app.file(b, app.fast, :add(2))
  expect app.shows([app.slow]) and app.values([a, b]) == [6, 3]
}

test "a replaced update's deadline outlasts the withdrawal of a tied lane" {
  var app = new_app()
  a = app.add_cell()
  app.state.tie(app.slow, app.middle)
  app.file(a, app.slow, :forbidden)
  app.file(a, app.middle, :forbidden)
  app.now += 4s
  app.replace(a, app.slow, :add(1))
  expect app.state.withdraw(app.middle) == [a]
  app.now += 1s
  app.file(a, app.fast, :times(10))
  expect app.shows([app.slow, app.middle]) and app.values([a]) == [2]
}

test "withdrawing keeps paused work in the cells that lose nothing, whether or not it's tied" {
  var app = new_app()
  cells = pause_part_way(edit app, app.slow)
  if each(true, false) { app.state.tie(app.slow, app.middle) }
  app.file(cells[999], app.middle, :forbidden)
  expect app.state.withdraw(app.middle) == [cells[999]]
  expect app.count_steps() <= 401 and app.values(cells).all(value => value == 10)
}

test "paused work is shown at once if all that it had left to do is withdrawn" {
  var app = new_app()
  (a, b) = (app.add_cell(), app.add_cell())
  app.state.tie(app.slow, app.middle)
  app.file(a, app.middle, :forbidden)
  app.file(b, app.slow, :add(1))
  expect app.step() == :paused and app.state.withdraw(app.middle) == [a]
  expect app.step() is :shown(version) and version.cells == [b] and app.values([a, b]) == [1, 2]
}

test "paused work keeps its turn among overdue lanes only if something still waits in it" {
  var app = new_app()
  cells = pause_part_way(edit app, app.slow)
  is_left_waiting = each(true, false)
  app.state.tie(app.slow, app.middle)
  if is_left_waiting { app.file(cells[0], app.middle, :add(1)) }
  expect app.state.withdraw(app.slow) == cells
  app.file(cells[0], app.slow, :add(1))
  app.file(cells[1], app.fast, :add(1))
  app.now += 5s
  if is_left_waiting { expect app.shows([app.slow, app.middle]) }
  expect app.shows([app.fast])
}

test "withdrawing in a copy of a scheduler leaves the original's paused work" {
  var app = new_app()
  (a, b) = (app.add_cell(), app.add_cell())
  for cell in [a, b] { app.file(cell, app.slow, :times(10)) }
  expect app.step() == :paused
  var twin = copy app
  expect twin.state.withdraw(twin.slow) == [a, b]
  expect twin.step() == :idle and twin.values([a, b]) == [1, 1]
  expect app.count_steps() == 1 and app.values([a, b]) == [10, 10]
}

// test/large.stet does the same at full size.
test "however often an update is replaced, only the last is applied" {
  var app = new_app()
  cells = List.filled_by(100, _ => app.add_cell())
  for amount in 1..=25 {
    for cell in cells { app.replace(cell, app.slow, :add(amount)) }
  }

  expect app.count_steps() == 100 and app.values(cells).all(value => value == 26)
  app.file(cells[0], app.slow, :times(2))
  for _ in 0..1000 { app.replace(cells[0], app.middle, :add(1)) }
  expect app.count_steps() == 1 and app.count_steps() == 2
  expect app.values([cells[0]]) == [53] and app.step() == :idle
}
