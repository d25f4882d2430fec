// One cell: the value that it shows, the updates that it may still have to replay, and at most one
// working version of that value. It knows a lane only as a number, and nothing of priorities.
//
// The functions that have a `proved require` are `internal`. If they were `pub`, every importer's
// release would have to prove much of the package again. One that has a claim does so anyway, so
// run slow/importers.sh after you change a proof.

part cell/spans, cell/drafts, cell/moving

import ./history {
  Rule, Entry, applied, apply_update, differ_only_in_skips, is_included, is_relabeled, is_stale,
  replayed, same_updates, without_skips, without_stale,
}
import ./skips { are_skips_true }
import ./stale { are_marks_true, closed_up, gaps_before, place }

// A cell may keep room for this many entries, so that a keystroke doesn't have to allocate.
const spare_room = 8

// What only proofs remember of a cell.
pub spec data Past<Value: Owned + Copy, Update: Owned> {
  rule: Rule<Value, Update>,
  initial: Value,

  // The entries that have left the queue.
  retired: List<Entry<Update>> = [],
}

pub type Cell<Value: Owned + Copy, Update: Owned> {
  pub readonly shown: Value,

  // Every update that may still have to be applied, in issue order. Those that were shown out of
  // turn stay here, to be replayed over the ones that they overtook.
  queue: List<Entry<Update>> = [],

  // The most entries that the queue had when it lost some, since it last gave back its room.
  longest: Size = 0,

  // The value before the queue. It's none while that's the same as `shown`, to save a copy.
  base: Value? = none,

  // Where the last shown entry of the queue ends, or 0 if there is none.
  shown_end: Size = 0,
  spans: List<Span> = [],
  draft: Draft<Value>? = none,
  pub readonly past: ProofOnly<Past<Value, Update>>,
}
  // The cell shows just the updates that have been shown, applied in issue order.
  claim identical(@shown, @past.value_after(@queue, @queue.size, none))
  claim identical(@base else @shown, @past.value_after(@queue, 0, none))
  claim every entry in @past.retired { entry.lane is none }
  claim @shown_end <= @queue.size
    and every i in @shown_end..@queue.size { @queue[i].lane is not none }
  claim @shown_end == 0 or @queue.get(@shown_end - 1) is some(entry) and entry.lane is none
  claim are_spans_of(@spans, @queue)
  claim are_marks_true(@queue)
  claim are_skips_true(@queue)
  claim @shown_end == 0 or @base is not none
  claim if @draft is some(draft) {
    draft.is_sound(@past, @queue) and any span in @spans { span.lane == draft.lane }
  }

pub fn Cell.new(take initial: Value, rule: ProofOnly<Rule<Value, Update>>) -> Cell<Value, Update> {
  claim identical(result.past.rule, rule) and identical(result.past.initial, old initial)
  claim result.history().size == 0

  Cell { past: proof_only(Past { rule, initial }), shown: initial }
}

// Whether every update that was filed has been shown or dropped.
pub fn Cell.is_settled(self) -> Bool {
  claim result == every entry in @history() { entry.lane is none }

  @spans.is_empty()
}

pub fn Cell.is_waiting_in(self, lane: Size) -> Bool {
  claim result == @waits_in(lane)

  @spans.any(span => span.lane == lane)
}

pub fn Cell.waiting_lanes(self) -> List<Size> {
  claim every lane: Size { result.has(lane) == @waits_in(lane) }

  @spans.map(span => span.lane)
}

// Whether any of the updates that wait in `lane` was filed under `origin`.
pub fn Cell.has_waiting(self, lane: Size, origin: Size) -> Bool {
  claim if @has_all_in(lane, origin) { result == @waits_under(origin) }

  span = @spans.first_where(other => other.lane == lane) else return false
  var at: Int = span.end - 1
  while at >= span.start {
    invariant at < span.end and every i, entry in @queue {
      if i > at and entry.lane == lane { entry.origin != origin }
    }

    decreases at

    stop =
      @queue[span.start..=at].find_last_where(entry => entry.origin == origin or entry.skip > 0)
    at = span.start + (stop else return false)
    if @queue[at].waits_under(origin) { return true }
    at = skips.previous(@queue, lane, at)
  }

  false
}

pub fn Cell.file(edit self, lane: Size, origin: Size, take update: Update) {
  claim identical(@history(), (old self).history() + [Entry { update: old update, lane, origin }])
  claim every other: Size {
    @waits_in(other) == (other == lane or (old self).waits_in(other))
  }

  claim if not (old self).waits_in(lane) { @steps_left(lane) == 1 }
  claim identical(@shown, old @shown) and identical(@past, old @past)
  claim @ready_lane()
    == if (old self).ready_lane() == lane { none } else { (old self).ready_lane() }

  start = @queue.size
  end = start + 1
  earlier = add_span(edit @spans, Span { lane, start, end })
  @queue.push(Entry { update, lane, origin, skip: skips.over(start - (earlier?.end else start)) })

  // The new update comes after all that a draft has applied, so no work is lost.
  if edit @draft is some(draft) and draft.lane == lane { draft.end = end }

  proof {
    if @draft is some(draft) {
      @past.same_value(old @queue, draft.lane, @queue, draft.lane, draft.at)
      @past.same_value(old @queue, draft.lane, @queue, draft.lane, draft.settled)
    }
  }
}

// Lets go of the first `count` entries, which have all been shown. `base` is the value after them,
// or none if no later entry has been shown.
inline fn Cell.retire(edit self, count: Size, take base: Value?) {
  proved require count <= @shown_end and not @has_draft()
  proved require every i in 0..count { @queue[i].lane is none }
  proved require if base is some(value) {
    identical(value, @past.value_after(@queue, count, none))
  } else {
    count == @shown_end
  }

  claim identical(@history(), (old self).history())
  claim every lane: Size { @waits_in(lane) == (old self).waits_in(lane) }
  claim identical(@shown, old @shown) and not @has_draft()
  claim identical(@past.rule, old @past.rule) and identical(@past.initial, old @past.initial)

  proof @past.skip_to(@queue, @shown_end, @queue.size, none)
  @past = proof_only(Past { ..@past, retired: @past.retired + @queue[..count] })
  size_before = @queue.size
  @queue.remove_range(0, count)
  prove identical(@past.retired + @queue, old @past.retired + old @queue)
  shift(edit @spans, count)

  // Only shown entries have left, so every span is whole.
  proof spans_shift(old @spans, @spans, old @queue, @queue, count)
  @shown_end -= count
  @base = base
  @give_back_room(size_before)
}

// A list keeps its room as it gets shorter. This waits until over half of the queue is gone, so it
// copies fewer entries than have left.
inline fn Cell.give_back_room(edit self, size_before: Size) {
  claim identical(self, Cell { ..old self, longest: @longest })

  @longest = max(@longest, size_before)
  if @longest > max(2 * @queue.size, spare_room) {
    @queue.shrink_to_fit()
    @spans.shrink_to_fit()
    @longest = @queue.size
  }
}

// Drops the waiting updates that were filed under `origin`, all of which wait in `lane`. If the
// newest one is a replacement for the others, it stays.
internal fn Cell.drop(edit self, lane: Size, origin: Size, is_replacing: Bool) {
  proved require @waits_in(lane) and not @has_draft() and @has_all_in(lane, origin)
  proved require if is_replacing {
    @history().last() is some(newest) and is_stale(newest, origin)
  }

  spec before = (old self).history()
  claim if is_replacing {
    newest = Entry { ..before[before.size - 1], has_replaced: true }
    identical(@history(), without_stale(before[..before.size - 1], origin) + [newest])
  } else {
    identical(@history(), without_stale(before, origin))
  }

  claim @has_lost_only_in(old self, lane) and if is_replacing { @waits_in(lane) }

  size = @queue.size
  end = if is_replacing { size - 1 } else { size }
  @remove(lane, origin, end)
  spec searched = @past.retired + (old @queue)[..end]
  spec left = without_stale(before[..searched.size], origin)
  proof {
    stale.keeps_retired(@past.retired, (old @queue)[..end], origin)
    stale.ignores_skips(searched, origin)
    history.is_without_skips(searched, before[..searched.size])
  }

  if is_replacing { @mark_newest() }
  proof history.is_without_skips(without_stale(searched, origin), @history()[..left.size])
  @retire_shown()
  @give_back_room(size)
}

// Removes the entries before `end` that wait under `origin`.
fn Cell.remove(edit self, lane: Size, origin: Size, end: Size) {
  proved require @waits_in(lane) and not @has_draft() and @has_all_in(lane, origin)
  proved require end <= @queue.size <= end + 1
  spec before = old @queue
  claim differ_only_in_skips(@queue, without_stale(before[..end], origin) + before[end..])
  claim identical(@past, old @past) and @has_lost_only_in(old self, lane)

  // Nothing that has to go is outside the lane's span.
  prove every i in 0..before.size {
    before[i].lane == @history()[@past.retired.size + i].lane
      and if is_stale(before[i], origin) { before[i].lane == lane }
  }

  span = @span_of(lane)
  start = stale.oldest(@queue, lane, span.start, span.end, origin) else return
  after = span.end_before(@queue, start)
  gaps = stale.remove_waiting(edit @queue, start, end, origin)
  @spans.retain(other => other.lane != lane)
  spec others = @spans
  prove are_other_spans(others, before, lane)
  close_up(edit @spans, gaps)
  spec moved = @spans
  @shown_end = closed_up(@shown_end, gaps)
  proof {
    stale.keeps_start(before, origin, end, start)
    stale.keeps_range(before, origin, end, lane, span.start, span.end)
  }

  left_end = skips.gather(edit @queue, lane, lane, after, start, closed_up(span.end, gaps))
  left = find_span(@queue, lane, span.start, left_end)
  if left is some(narrowed) { @spans.push(narrowed) }

  proof {
    stale.kept_is_filtered(before, origin, end, before.size)
    stale.keeps_marks(before, origin, end)
    @past.survives(before, origin, end, old @shown_end)
    spans_survive(others, moved, before, lane, origin, end)
    spec after_gaps = stale.kept(before, origin, end, before.size)
    @past.same_value(after_gaps, none, @queue, none, @queue.size)
    @past.same_value(after_gaps, none, @queue, none, 0)
    completes_spans(moved, left, @spans, @queue, lane)
  }
}

fn Cell.mark_newest(edit self) {
  proved require @queue.last() is some(newest)
    and not @has_draft()
    and every i in 0..@queue.size - 1 { not is_stale(@queue[i], newest.origin) }
  spec last = old @queue.size - 1
  claim identical(
    @queue,
    (old @queue)[..last] + [Entry { ..(old @queue)[last], has_replaced: true }],
  )
  claim identical(@past, old @past)
    and identical(@shown, old @shown)
    and @spans == old @spans
    and not @has_draft()

  @queue[@queue.size - 1].has_replaced = true
}

// If nothing that waits has been overtaken, the shown updates will never be replayed.
fn Cell.retire_shown(edit self) {
  proved require not @has_draft()
  claim identical(@history(), (old self).history())
  claim every lane: Size { @waits_in(lane) == (old self).waits_in(lane) }
  claim identical(@shown, old @shown) and not @has_draft()
  claim identical(@past.rule, old @past.rule) and identical(@past.initial, old @past.initial)

  if @shown_end > 0 and @spans.all(span => span.start >= @shown_end) { @retire(@shown_end, none) }
}

// An update that was filed under this lane is waiting here.
pub spec fn Cell.waits_under(self, origin: Size) -> Bool {
  any entry in @history() { is_stale(entry, origin) }
}

// Every waiting update that was filed under `origin` waits in `lane`.
pub spec fn Cell.has_all_in(self, lane: Size, origin: Size) -> Bool {
  every entry in @history() {
    if is_stale(entry, origin) { entry.lane == lane }
  }
}

// The cell shows the same value, has no draft, and waits in the same lanes, apart from this one.
pub spec fn Cell.has_lost_only_in(self, before: Cell<Value, Update>, lane: Size) -> Bool {
  identical(@shown, before.shown)
    and identical(@past.rule, before.past.rule)
    and identical(@past.initial, before.past.initial)
    and not @has_draft()
    and every other: Size { other == lane or @waits_in(other) == before.waits_in(other) }
}

// Every update that was filed to the cell and not dropped, in issue order.
pub spec fn Cell.history(self) -> [Entry<Update>] { without_skips(@past.retired + @queue) }

// The cell's value is just the shown updates of its history, applied in issue order.
pub proof fn Cell.shows_history(self) {
  spec all = @history()
  claim identical(@shown, replayed(@past.rule, @past.initial, all, all.size, none))

  same_updates(@past.rule, @past.initial, all.size, all, none, @past.retired + @queue, none)
}

pub spec fn Cell.waits_in(self, lane: Size) -> Bool {
  claim result == any entry in @history() { entry.lane == lane }

  any span in @spans { span.lane == lane }
}

// The value in a lane's version, after what was retired and the first `count` entries of the queue.
spec fn Past.value_after(self, queue: [Entry<Update>], count: Int, lane: Size?) -> Value {
  replayed(@rule, @initial, @retired + queue, @retired.size + count, lane)
}

// Two versions that include the same updates from the queue have the same value.
proof fn Past.same_value(
  self,
  a: [Entry<Update>],
  a_lane: Size?,
  b: [Entry<Update>],
  b_lane: Size?,
  count: Int,
) {
  require 0 <= count <= a.size, count <= b.size, every entry in @retired { entry.lane is none }
  require every i in 0..count {
    identical(a[i].update, b[i].update) and is_included(a[i], a_lane) == is_included(b[i], b_lane)
  }

  claim identical(@value_after(a, count, a_lane), @value_after(b, count, b_lane))

  same_updates(@rule, @initial, @retired.size + count, @retired + a, a_lane, @retired + b, b_lane)
}

// What the next entry does to a version's value.
proof fn Past.one_more(self, queue: [Entry<Update>], at: Int, lane: Size?) {
  require 0 <= at < queue.size

  spec before = @value_after(queue, at, lane)
  claim identical(
    @value_after(queue, at + 1, lane),
    if is_included(queue[at], lane) { applied(@rule, before, queue[at].update) } else { before },
  )
}

// Entries that a version skips make no difference to it.
proof fn Past.skip_to(self, queue: [Entry<Update>], start: Int, end: Int, lane: Size?) {
  require 0 <= start <= end <= queue.size, every i in start..end { not is_included(queue[i], lane) }
  claim identical(@value_after(queue, start, lane), @value_after(queue, end, lane))
}

// Dropping waiting updates changes neither the base nor what's shown, and the shown entries still
// end where `shown_end` goes.
proof fn Past.survives(self, queue: [Entry<Update>], origin: Size, end: Int, shown_end: Int) {
  require 0 <= shown_end <= queue.size,
    every i in shown_end..queue.size { queue[i].lane is not none }
  require shown_end == 0 or queue[shown_end - 1].lane is none

  spec after = stale.kept(queue, origin, end, queue.size)
  spec new_end = place(queue, origin, end, shown_end)
  claim identical(@value_after(after, 0, none), @value_after(queue, 0, none))
  claim identical(@value_after(after, after.size, none), @value_after(queue, queue.size, none))
  claim new_end <= after.size and every i in new_end..after.size { after[i].lane is not none }
  claim if shown_end == 0 { new_end == 0 } else { new_end > 0 and after[new_end - 1].lane is none }

  stale.keeps_shown(@rule, @initial, @retired, queue, origin, end, queue.size)
  stale.keeps_range(queue, origin, end, none, 0, shown_end)
  if shown_end > 0 {
    stale.keeps_entry(queue, origin, end, shown_end - 1, queue.size)
  }
}
