// What a tie does to paused work and to the order of lanes, as a caller sees it.
import deferred { Lane }
import /test/support/app { App }
import ./helpers { new_app, pause_part_way }

fn App.tie_either_way(edit self, a: Lane, b: Lane) {
  if each(true, false) { @state.tie(a, b) } else { @state.tie(b, a) }
}

test "a tie keeps paused work, whichever lane is larger or named first" {
  var app = new_app()
  rows = List.filled_by(1000, _ => app.add_cell())
  for row in rows { app.file(row, app.middle, :times(10)) }
  for _ in 0..999 { expect app.step() == :paused }
  others = List.filled_by(each(2000, 1000, 1), _ => app.add_cell())
  for cell in others { app.file(cell, app.slow, :add(1)) }
  app.tie_either_way(app.slow, app.middle)
  expect app.count_steps() == others.size + 1
  expect app.values(rows).all(value => value == 10) and app.values(others).all(value => value == 2)
}

test "a tie keeps the paused work of both lanes" {
  var app = new_app()
  cells = pause_part_way(edit app, app.slow) + pause_part_way(edit app, app.middle)
  app.tie_either_way(app.slow, app.middle)
  expect app.count_steps() == 800 and app.values(cells).all(value => value == 10)
}

test "it's kept in a cell where the other lane waits, if it hasn't got that far" {
  var app = new_app()
  a = app.add_cell()
  app.file(a, app.middle, :add(2))
  app.file(a, app.slow, :times(10))
  app.file(a, app.middle, :add(3))
  expect app.step() == :paused
  app.tie_either_way(app.slow, app.middle)
  expect app.count_steps() == 2 and app.values([a]) == [33]
}

test "paused work starts over where it skipped an update that's now to appear with it" {
  var app = new_app()
  a = app.add_cell()
  app.file(a, app.slow, :times(10))
  app.file(a, app.middle, :add(2))
  app.file(a, app.middle, :times(3))
  expect app.step() == :paused
  app.tie_either_way(app.slow, app.middle)
  expect app.values([a]) == [1]
  expect app.count_steps() == 3 and app.values([a]) == [36]
}

test "a keystroke waits for less urgent work that's tied to a more urgent lane" {
  var app = new_app()
  (a, b, c) = (app.add_cell(), app.add_cell(), app.add_cell())
  app.file(a, app.slow, :add(1))
  app.file(c, app.fast, :add(2))
  app.tie_either_way(app.slow, app.fast)
  app.file(b, app.middle, :add(5))
  expect app.shows([app.slow, app.fast]) and app.values([a, b, c]) == [2, 1, 3]
  expect app.shows([app.middle]) and app.values([a, b, c]) == [2, 6, 3]
}

test "a newcomer that's tied to the paused lane goes ahead of overdue work, for one version only" {
  var app = new_app()
  (a, b, c) = (app.add_cell(), app.add_cell(), app.add_cell())
  app.file(a, app.slow, :add(1))
  for _ in 0..2 { app.file(b, app.middle, :add(1)) }
  expect app.step() == :paused
  app.now += 6s
  app.file(c, app.fast, :add(2))
  app.tie_either_way(app.fast, app.middle)
  app.now += 1s
  expect app.shows([app.middle, app.fast]) and app.values([a, b, c]) == [1, 3, 3]

  app.file(b, app.middle, :add(1))
  app.file(c, app.fast, :add(2))
  app.tie_either_way(app.fast, app.middle)
  app.now += 1s
  expect app.shows([app.slow]) and app.values([a, b, c]) == [2, 3, 3]
}

test "a tie outlasts the withdrawal of both lanes, and a settling that shows nothing" {
  var app = new_app()
  a = app.add_cell()
  app.state.tie(app.slow, app.middle)
  app.file(a, app.slow, :add(1))
  app.file(a, app.middle, :add(2))
  expect app.state.withdraw(app.slow) == [a] and app.state.withdraw(app.middle) == [a]
  expect app.step() == :idle and app.state.settle(a, app.now) is none
  app.file(a, app.slow, :add(5))
  expect app.state.settle(a, app.now) is some(version)
    and Set.of(version.lanes) == Set.of([app.slow, app.middle])
  expect app.values([a]) == [6]
  app.file(a, app.slow, :add(1))
  expect app.shows([app.slow]) and app.values([a]) == [7]
}

test "withdrawing the middle of three tied lanes leaves the other two tied" {
  var app = new_app()
  (a, b) = (app.add_cell(), app.add_cell())
  app.file(a, app.slow, :add(1))
  app.file(a, app.middle, :times(3))
  app.file(a, app.fast, :add(2))
  app.file(a, app.middle, :times(5))
  app.file(b, app.middle, :add(4))
  app.state.tie(app.slow, app.middle)
  app.state.tie(app.middle, app.fast)
  expect app.state.withdraw(app.middle) == [a, b]
  expect app.work() is :shown(version)
    and Set.of(version.lanes) == Set.of([app.slow, app.middle, app.fast])
    and version.cells == [a]
  expect app.values([a, b]) == [4, 1]
}

test "a tie keeps a third lane's paused work in the cells where the tied lanes wait" {
  var app = new_app()
  cells = pause_part_way(edit app, app.fast)
  for cell in cells {
    app.file(cell, app.slow, :add(1))
    app.file(cell, app.middle, :add(2))
  }

  app.tie_either_way(app.slow, app.middle)
  expect app.count_steps() == 400 and app.values(cells).all(value => value == 10)
  expect app.shows([app.slow, app.middle]) and app.values(cells).all(value => value == 13)
}
