#!/bin/sh
# Releases a program that says `must only panic explicitly`. It has to prove every `require` of the
# calls that it makes, so it can't use one that's about the scheduler's private fields.
set -eu

package=$PWD
project=$(mktemp -d)
trap 'rm -rf "$project"' EXIT
cd "$project"

stet new . tool empty
stet add "$package" local/deferred
rm -f src/*.tests
cat > src/main.stet <<'END'
must only panic explicitly

import local/deferred { Scheduler }

fn append(edit text: Text, letter: Char) { text.push_char(letter) }

fn main() {
  var state = Scheduler<Text, Char>.new(append)
  typing = state.add_lane(priority: 2, max_wait: 1h)
  cell = state.add_cell("")
  state.file(cell, typing, 'k', Clock.monotonic())
  _ = state.work(Clock.monotonic(), () => false)
  Console.print(state.get(cell))
}
END

stet release
test "$(out/main)" = k
