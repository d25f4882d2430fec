// Letting go of shown updates that will never be replayed, and what the proofs remember of them.

part of cell

// A cell may keep room for this many entries, so that a keystroke doesn't have to allocate.
const spare_room = 8

// If nothing that waits has been overtaken, the shown updates will never be replayed.
fn CellState.retire_shown(edit self) {
  proved require not @has_draft()
  claim identical(@history(), (old self).history())
  claim every leader: Size { @waits_in(leader) == (old self).waits_in(leader) }
  claim identical(@shown, old @shown) and not @has_draft()
  claim identical(@past.rule, old @past.rule) and identical(@past.initial, old @past.initial)

  if @shown_end > 0 and @spans.all(span => span.start >= @shown_end) { @retire(@shown_end, none) }
}

// Lets go of the first `count` entries, which have all been shown. `base` is the value after them,
// or none if no later entry has been shown.
inline fn CellState.retire(edit self, count: Size, take base: Value?) {
  proved require count <= @shown_end and not @has_draft()
  proved require every i in 0..count { @queue[i].leader is none }
  proved require if base is some(value) {
    identical(value, @past.value_after(@queue, count, none))
  } else {
    count == @shown_end
  }

  claim identical(@history(), (old self).history())
  claim every leader: Size { @waits_in(leader) == (old self).waits_in(leader) }
  claim identical(@shown, old @shown) and not @has_draft()
  claim identical(@past.rule, old @past.rule) and identical(@past.initial, old @past.initial)

  proof @past.skip_to(@queue, @shown_end, @queue.size, none)
  @past = proof_only(Past { ..@past, retired: @past.retired + @queue[..count] })
  size_before = @queue.size
  @queue.remove_range(0, count)

  // The entries have only gone from the queue to the past.
  prove identical(@past.retired + @queue, old @past.retired + old @queue)
  shift(edit @spans, count)

  // Only shown entries have left, so every span is whole.
  proof spans_shift(old @spans, @spans, old @queue, @queue, count)
  @shown_end -= count
  @base = base
  @give_back_room(size_before)
}

// A list keeps its room as it gets shorter. This waits until over half of the queue is gone, so it
// copies fewer entries than have left.
inline fn CellState.give_back_room(edit self, size_before: Size) {
  claim identical(self, CellState { ..old self, longest: @longest })

  @longest = max(@longest, size_before)
  if @longest > max(2 * @queue.size, spare_room) {
    @queue.shrink_to_fit()
    @spans.shrink_to_fit()
    @longest = @queue.size
  }
}

// What only proofs remember of a cell.
pub spec data Past<Value: Owned + Copy, Update: Owned> {
  rule: Rule<Value, Update>,
  initial: Value,

  // The entries that have left the queue.
  retired: List<Entry<Update>> = [],
}

// The value in a lane's version, after what was retired and the first `count` entries of the queue.
spec fn Past.value_after(self, queue: [Entry<Update>], count: Int, leader: Size?) -> Value {
  replayed(@rule, @initial, @retired + queue, @retired.size + count, leader)
}

// Two versions that include the same updates from the queue have the same value.
proof fn Past.same_value(
  self,
  a: [Entry<Update>],
  a_leader: Size?,
  b: [Entry<Update>],
  b_leader: Size?,
  count: Int,
) {
  require 0 <= count <= a.size, count <= b.size, every entry in @retired { entry.leader is none }
  require every i in 0..count {
    identical(a[i].update, b[i].update)
      and is_included(a[i], a_leader) == is_included(b[i], b_leader)
  }

  claim identical(@value_after(a, count, a_leader), @value_after(b, count, b_leader))

  same_updates(
    @rule,
    @initial,
    @retired.size + count,
    @retired + a,
    a_leader,
    @retired + b,
    b_leader,
  )
}

// What the next entry does to a version's value.
proof fn Past.one_more(self, queue: [Entry<Update>], at: Int, leader: Size?) {
  require 0 <= at < queue.size

  spec before = @value_after(queue, at, leader)
  claim identical(
    @value_after(queue, at + 1, leader),
    if is_included(queue[at], leader) { applied(@rule, before, queue[at].update) } else { before },
  )
}

// Entries that a version skips make no difference to it.
proof fn Past.skip_to(self, queue: [Entry<Update>], start: Int, end: Int, leader: Size?) {
  require 0 <= start <= end <= queue.size,
    every i in start..end { not is_included(queue[i], leader) }
  claim identical(@value_after(queue, start, leader), @value_after(queue, end, leader))
}
