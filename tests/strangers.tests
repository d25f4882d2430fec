// A cell or a lane from another scheduler is refused if this one has none with its number.
import deferred { Scheduler }
import sim
import tasks

fn add(edit value: Int, amount: Int) { value += amount }

type Call =
  | get
  | is_settled
  | is_waiting
  | file_to_cell
  | file_to_lane
  | replace_in_cell
  | replace_in_lane
  | withdraw
  | settle
  | tie_first
  | tie_second

fn call_with_stranger(call: Call) {
  var other = Scheduler<Int, Int>.new(add)
  cell = other.add_cell(0)
  lane = other.add_lane(priority: 1, max_wait: 1s)
  var state = copy other
  strange_cell = other.add_cell(0)
  strange_lane = other.add_lane(priority: 1, max_wait: 1s)
  match call {
    :get => _ = state.get(strange_cell)
    :is_settled => _ = state.is_settled(strange_cell)
    :is_waiting => _ = state.is_waiting(strange_lane)
    :file_to_cell => state.file(strange_cell, lane, 1, Clock.monotonic())
    :file_to_lane => state.file(cell, strange_lane, 1, Clock.monotonic())
    :replace_in_cell => state.replace(strange_cell, lane, 1, Clock.monotonic())
    :replace_in_lane => state.replace(cell, strange_lane, 1, Clock.monotonic())
    :withdraw => _ = state.withdraw(strange_lane)
    :settle => _ = state.settle(strange_cell, Clock.monotonic())
    :tie_first => state.tie(strange_lane, lane)
    :tie_second => state.tie(lane, strange_lane)
  }
}

test "each call panics if it's given a cell or a lane that the scheduler doesn't have" {
  call = each(Call.all)
  sim.allow_panics(1)
  expect tasks.isolated(() => call_with_stranger(call)) fails tasks.StopReport { .. }
}

test "a cell from another scheduler means the one with its number, if there is one" {
  var first = Scheduler<Int, Int>.new(add), second = Scheduler<Int, Int>.new(add)
  cell = first.add_cell(1)
  _ = second.add_cell(7)
  expect second.get(cell) == 7
}
