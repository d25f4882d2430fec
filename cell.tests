import random

const fast = 0
const slow = 1
const slowest = 2

// The value spells out which updates were applied, and in what order.
fn append(edit text: Text, letter: Char) { text.push_char(letter) }

fn spelling() -> Rule<Text, Char> { Rule<Text, Char>.new(append) }

fn new_cell(initial: Str) -> CellState<Text, Char> {
  CellState<Text, Char>.new(initial, proof_only(spelling()))
}

// A lane that isn't tied is its own leader.
fn CellState.file_under(edit self, origin: Size, take update: Update) {
  @file(origin, origin, update)
}

// Builds and shows a lane, and returns how many updates that applied.
fn finish(edit cell: CellState<Text, Char>, leader: Size) -> Int {
  var steps = 0
  while cell.ready_leader() != leader {
    cell.step(leader, spelling())
    steps += 1
  }

  cell.show(leader)
  steps
}

test "an update that was shown early is replayed over the one that it overtook" {
  var cell = new_cell(">")
  cell.file_under(slow, 'a')
  cell.file_under(fast, 'b')
  _ = finish(edit cell, fast)
  expect cell.shown == ">b" and not cell.is_settled()
  _ = finish(edit cell, slow)
  expect cell.shown == ">ab" and cell.is_settled()
}

test "a shown update stays while an older one is still skipped" {
  var cell = new_cell("")
  cell.file_under(slowest, 'a')
  cell.file_under(slow, 'b')
  cell.file_under(fast, 'c')
  _ = finish(edit cell, fast)
  _ = finish(edit cell, slow)
  expect cell.shown == "bc"
  _ = finish(edit cell, slowest)
  expect cell.shown == "abc"
}

test "updates before the first skipped one are retired, and never applied again" {
  var cell = new_cell("")
  cell.file_under(fast, 'a')
  cell.file_under(slow, 'b')
  cell.file_under(fast, 'c')
  expect finish(edit cell, fast) == 2 and cell.queue.size == 2
  expect finish(edit cell, slow) == 2 and cell.shown == "abc"
  expect cell.queue.is_empty() and cell.base is none
}

test "each keystroke takes one step, however many are kept for replay" {
  var cell = new_cell("")
  cell.file_under(slow, 'a')
  for _ in 0..5 {
    cell.file_under(fast, 'k')
    expect finish(edit cell, fast) == 1
  }

  expect finish(edit cell, slow) == 6 and cell.shown == "akkkkk"
}

test "a draft isn't visible, and another lane's draft takes nothing from it" {
  var cell = new_cell("")
  cell.file_under(slow, 'a')
  cell.step(slow, spelling())
  expect cell.ready_leader() == slow and cell.shown == ""
  cell.file_under(fast, 'b')
  _ = finish(edit cell, fast)
  expect cell.shown == "b" and cell.ready_leader() is none
}

test "a draft carries on when its lane gets another update" {
  var cell = new_cell("")
  cell.file_under(slow, 'a')
  cell.step(slow, spelling())
  cell.file_under(slow, 'b')
  expect finish(edit cell, slow) == 1 and cell.shown == "ab"
}

test "updates that move to another lane are shown with it, in their own order" {
  var cell = new_cell("")
  cell.file_under(slow, 'a')
  cell.file_under(slowest, 'b')
  cell.file_under(fast, 'c')
  cell.step(each(fast, slow), spelling())
  cell.move(slow, fast)
  expect cell.ready_leader() is none and not cell.is_waiting_in(slow)
  _ = finish(edit cell, fast)
  expect cell.shown == "ac"
}

test "a move keeps a draft, unless that skipped an update of the other lane's" {
  var cell = new_cell("")
  cell.file_under(slow, 'a')
  cell.file_under(fast, 'b')
  (drafted, steps) = each((slow, 1), (fast, 2))
  (source, target) = each((slow, fast), (fast, slow))
  cell.step(drafted, spelling())
  cell.move(source, target)
  expect finish(edit cell, target) == steps and cell.shown == "ab" and cell.queue.is_empty()
}

test "dropping an update leaves the rest in order, wherever it was in the queue" {
  var cell = new_cell("")
  cell.file_under(slow, 'x')
  cell.file_under(slowest, 'a')
  cell.file_under(slow, 'y')
  cell.file_under(fast, 'b')
  cell.file_under(slowest, 'c')
  cell.file_under(slow, 'z')
  _ = finish(edit cell, fast)
  cell.drop(leader: slow, origin: slow)
  expect cell.shown == "b" and cell.queue.size == 3 and not cell.is_waiting_in(slow)
  expect finish(edit cell, slowest) == 3 and cell.shown == "abc" and cell.is_settled()
}

test "only the updates that were filed under the lane are dropped, and not those that joined it" {
  var cell = new_cell("")
  cell.file_under(slow, 'x')
  cell.file_under(fast, 'a')
  cell.file_under(slow, 'y')
  cell.move(fast, slow)
  cell.drop(leader: slow, origin: slow)
  expect finish(edit cell, slow) == 1 and cell.shown == "a"
}

test "shown updates are retired once the one that they overtook is dropped" {
  var cell = new_cell("")
  cell.file_under(slow, 'x')
  cell.file_under(fast, 'a')
  _ = finish(edit cell, fast)
  cell.replace(leader: slow, origin: slow, update: 'b')
  expect cell.shown == "a" and cell.queue.size == 1 and cell.base is none
  expect finish(edit cell, slow) == 1 and cell.shown == "ab" and cell.queue.is_empty()
}

test "they're kept while an update that they overtook still waits" {
  var cell = new_cell("")
  cell.file_under(slow, 'x')
  cell.file_under(fast, 'a')
  cell.file_under(slowest, 'b')
  cell.file_under(fast, 'c')
  _ = finish(edit cell, fast)
  cell.drop(leader: slow, origin: slow)
  expect cell.shown == "ac"
  expect finish(edit cell, slowest) == 3 and cell.shown == "abc" and cell.queue.is_empty()
}

// The claims only say that a skip is never too long. One that's too short makes withdrawing slow.
test "whatever is done, each waiting update skips nearly to the one before it" (seed: Int) {
  var rng = random.new(seed), cell = new_cell(""), leaders: List<Size> = [0, 1, 2, 3, 4]
  for _ in 0..150 {
    origin = 1 + rng.below(4)
    leader = leaders[origin]
    match rng.below(16) {
      0 => {
        target = leaders[1 + rng.below(4)]
        if target != leader and cell.is_waiting_in(leader) { cell.move(leader, target) }
        leaders = leaders.map(other => if other == leader { target } else { other })
      }
      1..=2 => if cell.is_waiting_in(leader) { cell.drop(leader, origin) }
      3..=4 => if cell.is_waiting_in(leader) {
        cell.replace(leader, origin, 'r')
      } else {
        cell.file(leader, origin, 'r')
      }
      5..=8 => cell.file(leader, origin, 'u')
      else => {
        cell.file_under(fast, 'k')
        if rng.below(2) == 0 { _ = finish(edit cell, fast) }
      }
    }

    for at, entry in cell.queue {
      if entry.leader is none { continue }
      earlier =
        cell.queue[..at].find_last_where(other => other.leader == entry.leader) else continue
      between = at - earlier - 1
      expect entry.skip == between or entry.skip == 0 and between < skips.shortest
    }
  }
}
