// Which lane goes next at the edges of a deadline, as a caller sees it.
import ./helpers { new_app }

test "of two lanes that are due at once, the older goes first" {
  var app = new_app()
  a = app.add_cell()
  app.file(a, app.slow, :add(1))
  app.now += 4.75s
  app.file(a, app.fast, :times(10))
  app.now += 250ms
  expect app.shows([app.slow]) and app.values([a]) == [2]
  expect app.shows([app.fast]) and app.values([a]) == [20]
}

test "a lane that was overdue can be interrupted again if the clock goes back" {
  var app = new_app()
  start = app.now
  (a, b, c) = (app.add_cell(), app.add_cell(), app.add_cell())
  app.file(a, app.fast, :add(1))
  for cell in [b, c] { app.file(cell, app.slow, :add(1)) }
  app.now = start + 6s
  expect app.step() is :shown(_) and app.values([a, b, c]) == [2, 1, 1]
  app.now = start + 4s
  expect app.step() == :paused and app.values([b, c]) == [1, 1]
  app.now = start + 5s
  expect app.step() is :shown(_) and app.values([b, c]) == [2, 2]
}
