#!/bin/sh
# Proves and releases a program that makes every call, and checks that it prints the words in $1.
# The program's Value, Update, apply, initial, update and describe come from standard input.
#
# It prints the cell after update 1, after updates 0 and 1, and after updates 0, 1 and 2.
set -eu

. test/importing/new_project.sh
{ printf 'import local/deferred { Scheduler }\n\n'; cat; } > src/main.stet
cat >> src/main.stet <<'END'

fn main() {
  var state = Scheduler<Value, Update>.new(apply)
  slow = state.add_lane(priority: 1, max_wait: 5s)
  fast = state.add_lane(priority: 3, max_wait: 250ms)
  cell = state.add_cell(initial())
  now = Clock.monotonic()

  state.file(cell, slow, update(0), now)
  state.file(cell, fast, update(1), now)
  while state.work(now, () => false) is :shown(_) { Console.print(describe(state.get(cell))) }

  state.file(cell, slow, update(0), now)
  state.file(cell, fast, update(1), now)
  state.tie(slow, fast)
  state.replace(cell, slow, update(2), now)
  _ = state.withdraw(fast)
  _ = state.settle(cell, now)
  if state.is_waiting(slow) or not state.is_settled(cell) { panic("the cell wasn't settled") }
  Console.print(describe(state.get(cell)))
}
END

check_every_call_is_made
stet prove
stet release
test "$(out/main | tr '\n' ' ')" = "$1 "
