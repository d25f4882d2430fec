#!/bin/sh
# Releases a program that says `must only panic explicitly`. It has to prove every `require` of the
# calls that it makes, so it can't use one that's about the scheduler's private fields.
set -eu

. test/importing/new_project.sh
cat > src/main.stet <<'END'
must only panic explicitly

import local/deferred { Cell, Lane, Scheduler }

// Nothing is known of a cell or a lane that comes from here, as in most programs.
type App { state: Scheduler<Text, Char>, cell: Cell, typing: Lane, filter: Lane }

fn append(edit text: Text, letter: Char) { text.push_char(letter) }

fn App.new() -> App {
  var state = Scheduler<Text, Char>.new(append)
  cell = state.add_cell("")
  typing = state.add_lane(priority: 2, max_wait: 1h)
  filter = state.add_lane(priority: 1, max_wait: 1h)
  App { state, cell, typing, filter }
}

fn App.press(edit self, key: Char) { @state.file(@cell, @typing, key, Clock.monotonic()) }
fn App.retype(edit self, key: Char) { @state.replace(@cell, @typing, key, Clock.monotonic()) }
fn App.cancel_filter(edit self) { _ = @state.withdraw(@filter) }
fn App.tie_lanes(edit self) { @state.tie(@typing, @filter) }
fn App.catch_up(edit self) { _ = @state.work(Clock.monotonic(), () => false) }
fn App.save(edit self) { _ = @state.settle(@cell, Clock.monotonic()) }
fn App.text(self) -> Str { @state.get(@cell) }
fn App.is_current(self) -> Bool { @state.is_settled(@cell) }
fn App.is_filtering(self) -> Bool { @state.is_waiting(@filter) }

fn main() {
  var app = App.new()
  app.press('j')
  app.retype('k')
  app.tie_lanes()
  app.cancel_filter()
  app.catch_up()
  app.press('s')
  app.save()
  Console.print("{app.text()} {app.is_current()} {app.is_filtering()}")
}
END

check_every_call_is_made
stet release
test "$(out/main)" = "ks true false"
