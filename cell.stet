// One cell: the value that it shows, the updates that it may still have to replay, and at most one
// working version of that value. It knows a lane only as a number, and nothing of priorities.
//
// The functions that have a `proved require` are `internal`. If they were `pub`, every importer's
// release would have to prove much of the package again. One that has a claim does so anyway, so
// run slow/importers.sh after you change a proof.

part cell/spans

import ./history {
  Rule, Entry, applied, apply_update, differ_only_in_skips, is_included, is_relabeled, is_stale,
  replayed, same_updates, without_skips, without_stale,
}
import ./skips { are_skips_true }
import ./stale { are_marks_true, closed_up, gaps_before, place }

// A cell may keep room for this many entries, so that a keystroke doesn't have to allocate.
const spare_room = 8

// A working version, which has the updates that are already shown and those of one lane.
type Draft<Value: Owned> {
  lane: Size,

  // `value` accounts for the queue up to `at`, and the draft is ready when that reaches `end`.
  value: Value,
  at: Size,
  end: Size,

  // How many entries come before the first that was skipped. Showing the draft retires those.
  settled: Size = 0,

  // The value after just those entries, if there are some and a later one was skipped.
  next_base: Value? = none,
}

// What only proofs remember of a cell.
pub spec data Past<Value: Owned + Copy, Update: Owned> {
  rule: Rule<Value, Update>,
  initial: Value,

  // The entries that have left the queue.
  retired: List<Entry<Update>> = [],
}

pub type Cell<Value: Owned + Copy, Update: Owned> {
  pub readonly shown: Value,

  // Every update that may still have to be applied, in issue order. Those that were shown out of
  // turn stay here, to be replayed over the ones that they overtook.
  queue: List<Entry<Update>> = [],

  // The most entries that the queue had when it lost some, since it last gave back its room.
  longest: Size = 0,

  // The value before the queue. It's none while that's the same as `shown`, to save a copy.
  base: Value? = none,

  // Where the last shown entry of the queue ends, or 0 if there is none.
  shown_end: Size = 0,
  spans: List<Span> = [],
  draft: Draft<Value>? = none,
  pub readonly past: ProofOnly<Past<Value, Update>>,
}
  // The cell shows just the updates that have been shown, applied in issue order.
  claim identical(@shown, @past.value_after(@queue, @queue.size, none))
  claim identical(@base else @shown, @past.value_after(@queue, 0, none))
  claim every entry in @past.retired { entry.lane is none }
  claim @shown_end <= @queue.size
    and every i in @shown_end..@queue.size { @queue[i].lane is not none }
  claim @shown_end == 0 or @queue.get(@shown_end - 1) is some(entry) and entry.lane is none
  claim are_spans_of(@spans, @queue)
  claim are_marks_true(@queue)
  claim are_skips_true(@queue)
  claim @shown_end == 0 or @base is not none
  claim if @draft is some(draft) {
    draft.is_sound(@past, @queue) and any span in @spans { span.lane == draft.lane }
  }

pub fn Cell.new(take initial: Value, rule: ProofOnly<Rule<Value, Update>>) -> Cell<Value, Update> {
  claim identical(result.past.rule, rule) and identical(result.past.initial, old initial)
  claim result.history().size == 0

  Cell { past: proof_only(Past { rule, initial }), shown: initial }
}

// Whether every update that was filed has been shown or dropped.
pub fn Cell.is_settled(self) -> Bool {
  claim result == every entry in @history() { entry.lane is none }

  @spans.is_empty()
}

pub fn Cell.is_waiting_in(self, lane: Size) -> Bool {
  claim result == @waits_in(lane)

  @spans.any(span => span.lane == lane)
}

pub fn Cell.waiting_lanes(self) -> List<Size> {
  claim every lane: Size { result.has(lane) == @waits_in(lane) }

  @spans.map(span => span.lane)
}

// Whether any of the updates that wait in `lane` was filed under `origin`.
pub fn Cell.has_waiting(self, lane: Size, origin: Size) -> Bool {
  claim if @has_all_in(lane, origin) { result == @waits_under(origin) }

  span = @spans.first_where(other => other.lane == lane) else return false
  var at: Int = span.end - 1
  while at >= span.start {
    invariant at < span.end and every i, entry in @queue {
      if i > at and entry.lane == lane { entry.origin != origin }
    }

    decreases at

    stop =
      @queue[span.start..=at].find_last_where(entry => entry.origin == origin or entry.skip > 0)
    at = span.start + (stop else return false)
    if @queue[at].waits_under(origin) { return true }
    at = skips.previous(@queue, lane, at)
  }

  false
}

// The lane whose draft is ready to be shown, if there is one.
pub fn Cell.ready_lane(self) -> Size? {
  claim if result is some(lane) { @waits_in(lane) }

  if @draft is some(draft) and draft.at == draft.end { draft.lane } else { none }
}

pub fn Cell.file(edit self, lane: Size, origin: Size, take update: Update) {
  claim identical(@history(), (old self).history() + [Entry { update: old update, lane, origin }])
  claim every other: Size {
    @waits_in(other) == (other == lane or (old self).waits_in(other))
  }

  claim if not (old self).waits_in(lane) { @steps_left(lane) == 1 }
  claim identical(@shown, old @shown) and identical(@past, old @past)
  claim @ready_lane()
    == if (old self).ready_lane() == lane { none } else { (old self).ready_lane() }

  start = @queue.size
  end = start + 1
  earlier = add_span(edit @spans, Span { lane, start, end })
  @queue.push(Entry { update, lane, origin, skip: skips.over(start - (earlier?.end else start)) })

  // The new update comes after all that a draft has applied, so no work is lost.
  if edit @draft is some(draft) and draft.lane == lane { draft.end = end }

  proof {
    if @draft is some(draft) {
      @past.same_value(old @queue, draft.lane, @queue, draft.lane, draft.at)
      @past.same_value(old @queue, draft.lane, @queue, draft.lane, draft.settled)
    }
  }
}

// Moves all that waits in one lane to another. A draft for either is kept, unless it has skipped
// an update of the other's.
internal fn Cell.move(edit self, source: Size, target: Size) {
  require source != target
  proved require @waits_in(source)
  claim @is_moved_from(old self, source, target)
  claim @is_as_ready_as(old self, source, target)
  claim @keeps_work_of(old self, source, target, target)
  claim (@ready_lane() == target)
    == ((old self).ready_lane() == source and not (old self).waits_in(target))

  span = @span_of(source)
  if edit @draft is some(draft) and (draft.lane == source or draft.lane == target) {
    other = if draft.lane == source { target } else { source }
    joining = @spans.first_where(known => known.lane == other)
    if joining is some(skipped) and skipped.start < draft.at {
      @draft = none
    } else {
      draft.lane = target
      if joining is some(ahead) { draft.end = max(draft.end, ahead.end) }
    }
  }

  @spans.retain(other => other.lane != source)
  spec others = @spans
  if add_span(edit @spans, Span { ..span, lane: target }) is some(joined) {
    join(edit @queue, span, joined)
  } else {
    relabel(edit @queue, span, target)
  }

  proof {
    spans_join(others, span, @spans, old @queue, @queue, target)
    @past.same_value(old @queue, none, @queue, none, @queue.size)
    @past.same_value(old @queue, none, @queue, none, 0)
    if @draft is some(draft) and old @draft is some(was) {
      @past.same_value(old @queue, was.lane, @queue, draft.lane, draft.at)
      @past.same_value(old @queue, was.lane, @queue, draft.lane, draft.settled)
    }
  }
}

// Moves the updates that wait in one span's lane to the other's.
fn join<Update: Owned>(edit queue: List<Entry<Update>>, source: Span, target: Span) {
  proved require source.covers(queue) and target.covers(queue) and source.lane != target.lane
  proved require are_skips_true(queue)
  claim is_relabeled(old queue, queue, source.lane, target.lane) and are_skips_true(queue)

  after = target.end_before(queue, source.start)
  next = target.first_from(queue, source.end)
  _ = skips.gather(edit queue, source.lane, target.lane, after, source.start, source.end)
  if next is some(at) { queue[at].skip = skips.over(at - source.end) }
}

// Changes the lane of every update that waits in the span's lane.
fn relabel<Update: Owned>(edit queue: List<Entry<Update>>, span: Span, lane: Size?) {
  proved require span.covers(queue)
  claim is_relabeled(old queue, queue, span.lane, lane)

  for at in span.start..span.end {
    if queue[at].lane == span.lane { queue[at].lane = lane }
  }
}

// Applies one update to the lane's draft. If the draft is another lane's, it's replaced.
internal fn Cell.step(edit self, lane: Size, rule: Rule<Value, Update>) {
  require @ready_lane() != lane
  proved require identical(rule, @past.rule) and @waits_in(lane)
  claim @looks_like(old self)
  claim @ready_lane() is none or @ready_lane() == lane
  claim @steps_left(lane) < (old self).steps_left(lane) and apply_update.calls.size == 1

  if @draft?.lane != lane { @draft = @new_draft(lane) }
  edit draft = @draft else panic("the cell has just been given a draft")
  draft.advance(@queue, rule, @past)
}

fn Cell.new_draft(self, lane: Size) -> Draft<Value> {
  proved require @waits_in(lane)
  claim result.lane == lane and result.at < result.end and result.is_sound(@past, @queue)
  claim if @draft?.lane != lane { @queue.size - result.at <= @steps_left(lane) }

  span = @span_of(lane)

  // If nothing has overtaken the lane, its updates can go on top of what's shown. That keeps the
  // cost of a keystroke the same however many came before it.
  if span.start >= @shown_end {
    proof {
      @past.skip_to(@queue, span.start, @queue.size, none)
      @past.same_value(@queue, none, @queue, lane, span.start)
    }

    return Draft { lane, value: @shown, at: span.start, end: span.end }
  }

  base = @base else panic("a cell keeps its base while its queue has a shown update")
  proof @past.same_value(@queue, none, @queue, lane, 0)
  Draft { lane, value: base, at: 0, end: max(span.end, @shown_end) }
}

// Skips the updates that wait in other lanes, and applies the next one.
fn Draft.advance<Value: Owned + Copy, Update: Owned>(
  edit self,
  queue: [Entry<Update>],
  rule: Rule<Value, Update>,
  past: ProofOnly<Past<Value, Update>>,
) {
  proved require identical(rule, past.rule) and @is_sound(past, queue) and @at < @end
  claim @is_sound(past, queue)
  claim @lane == old @lane and @at > old @at and apply_update.calls.size == 1

  // This stops in time, since the entry just before `end` is always one that the draft includes.
  while queue[@at].lane is some(other) and other != @lane {
    invariant @is_sound(past, queue) and old @at <= @at < @end

    proof past.one_more(queue, @at, @lane)
    if 0 < @settled == @at { @next_base = @value }
    @at += 1
  }

  proof past.one_more(queue, @at, @lane)
  apply_update(rule, edit @value, queue[@at].update)
  if @settled == @at { @settled += 1 }
  @at += 1
}

// Makes the lane's draft the value that's shown.
pub fn Cell.show(edit self, lane: Size) {
  require @ready_lane() == lane
  claim @is_moved_from(old self, lane, none) and @ready_lane() is none

  Draft { value, end, settled, next_base, .. } = @draft.take() else panic("the draft is ready")
  relabel(edit @queue, @span_of(lane), none)
  proof {
    @past.skip_to(old @queue, end, @queue.size, lane)
    @past.same_value(old @queue, lane, @queue, none, @queue.size)
    @past.same_value(old @queue, lane, @queue, none, settled)
    @past.same_value(old @queue, none, @queue, none, 0)
  }

  previous = replace(edit @shown, value)
  if @base is none { @base = previous }
  @shown_end = end
  @spans.retain(other => other.lane != lane)
  prove are_other_spans(@spans, old @queue, lane)
  prove are_spans_of(@spans, @queue)
  if settled > 0 { @retire(settled, next_base) }
}

// Lets go of the first `count` entries, which have all been shown. `base` is the value after them,
// or none if no later entry has been shown.
inline fn Cell.retire(edit self, count: Size, take base: Value?) {
  proved require count <= @shown_end and not @has_draft()
  proved require every i in 0..count { @queue[i].lane is none }
  proved require if base is some(value) {
    identical(value, @past.value_after(@queue, count, none))
  } else {
    count == @shown_end
  }

  claim identical(@history(), (old self).history())
  claim every lane: Size { @waits_in(lane) == (old self).waits_in(lane) }
  claim identical(@shown, old @shown) and not @has_draft()
  claim identical(@past.rule, old @past.rule) and identical(@past.initial, old @past.initial)

  proof @past.skip_to(@queue, @shown_end, @queue.size, none)
  @past = proof_only(Past { ..@past, retired: @past.retired + @queue[..count] })
  size_before = @queue.size
  @queue.remove_range(0, count)
  prove identical(@past.retired + @queue, old @past.retired + old @queue)
  shift(edit @spans, count)

  // Only shown entries have left, so every span is whole.
  proof spans_shift(old @spans, @spans, old @queue, @queue, count)
  @shown_end -= count
  @base = base
  @give_back_room(size_before)
}

// A list keeps its room as it gets shorter. This waits until over half of the queue is gone, so it
// copies fewer entries than have left.
inline fn Cell.give_back_room(edit self, size_before: Size) {
  claim identical(self, Cell { ..old self, longest: @longest })

  @longest = max(@longest, size_before)
  if @longest > max(2 * @queue.size, spare_room) {
    @queue.shrink_to_fit()
    @spans.shrink_to_fit()
    @longest = @queue.size
  }
}

pub fn Cell.discard_draft(edit self) {
  claim @looks_like(old self) and not @has_draft()

  @draft = none
}

// Drops the waiting updates that were filed under `origin`, all of which wait in `lane`. If the
// newest one is a replacement for the others, it stays.
internal fn Cell.drop(edit self, lane: Size, origin: Size, is_replacing: Bool) {
  proved require @waits_in(lane) and not @has_draft() and @has_all_in(lane, origin)
  proved require if is_replacing {
    @history().last() is some(newest) and is_stale(newest, origin)
  }

  spec before = (old self).history()
  claim if is_replacing {
    newest = Entry { ..before[before.size - 1], has_replaced: true }
    identical(@history(), without_stale(before[..before.size - 1], origin) + [newest])
  } else {
    identical(@history(), without_stale(before, origin))
  }

  claim @has_lost_only_in(old self, lane) and if is_replacing { @waits_in(lane) }

  size = @queue.size
  end = if is_replacing { size - 1 } else { size }
  @remove(lane, origin, end)
  spec searched = @past.retired + (old @queue)[..end]
  spec left = without_stale(before[..searched.size], origin)
  proof {
    stale.keeps_retired(@past.retired, (old @queue)[..end], origin)
    stale.ignores_skips(searched, origin)
    history.is_without_skips(searched, before[..searched.size])
  }

  if is_replacing { @mark_newest() }
  proof history.is_without_skips(without_stale(searched, origin), @history()[..left.size])
  @retire_shown()
  @give_back_room(size)
}

// Removes the entries before `end` that wait under `origin`.
fn Cell.remove(edit self, lane: Size, origin: Size, end: Size) {
  proved require @waits_in(lane) and not @has_draft() and @has_all_in(lane, origin)
  proved require end <= @queue.size <= end + 1
  spec before = old @queue
  claim differ_only_in_skips(@queue, without_stale(before[..end], origin) + before[end..])
  claim identical(@past, old @past) and @has_lost_only_in(old self, lane)

  // Nothing that has to go is outside the lane's span.
  prove every i in 0..before.size {
    before[i].lane == @history()[@past.retired.size + i].lane
      and if is_stale(before[i], origin) { before[i].lane == lane }
  }

  span = @span_of(lane)
  start = stale.oldest(@queue, lane, span.start, span.end, origin) else return
  after = span.end_before(@queue, start)
  gaps = stale.remove_waiting(edit @queue, start, end, origin)
  @spans.retain(other => other.lane != lane)
  spec others = @spans
  prove are_other_spans(others, before, lane)
  close_up(edit @spans, gaps)
  spec moved = @spans
  @shown_end = closed_up(@shown_end, gaps)
  proof {
    stale.keeps_start(before, origin, end, start)
    stale.keeps_range(before, origin, end, lane, span.start, span.end)
  }

  left_end = skips.gather(edit @queue, lane, lane, after, start, closed_up(span.end, gaps))
  left = find_span(@queue, lane, span.start, left_end)
  if left is some(narrowed) { @spans.push(narrowed) }

  proof {
    stale.kept_is_filtered(before, origin, end, before.size)
    stale.keeps_marks(before, origin, end)
    @past.survives(before, origin, end, old @shown_end)
    spans_survive(others, moved, before, lane, origin, end)
    spec after_gaps = stale.kept(before, origin, end, before.size)
    @past.same_value(after_gaps, none, @queue, none, @queue.size)
    @past.same_value(after_gaps, none, @queue, none, 0)
    completes_spans(moved, left, @spans, @queue, lane)
  }
}

fn Cell.mark_newest(edit self) {
  proved require @queue.last() is some(newest)
    and not @has_draft()
    and every i in 0..@queue.size - 1 { not is_stale(@queue[i], newest.origin) }
  spec last = old @queue.size - 1
  claim identical(
    @queue,
    (old @queue)[..last] + [Entry { ..(old @queue)[last], has_replaced: true }],
  )
  claim identical(@past, old @past)
    and identical(@shown, old @shown)
    and @spans == old @spans
    and not @has_draft()

  @queue[@queue.size - 1].has_replaced = true
}

// If nothing that waits has been overtaken, the shown updates will never be replayed.
fn Cell.retire_shown(edit self) {
  proved require not @has_draft()
  claim identical(@history(), (old self).history())
  claim every lane: Size { @waits_in(lane) == (old self).waits_in(lane) }
  claim identical(@shown, old @shown) and not @has_draft()
  claim identical(@past.rule, old @past.rule) and identical(@past.initial, old @past.initial)

  if @shown_end > 0 and @spans.all(span => span.start >= @shown_end) { @retire(@shown_end, none) }
}

pub spec fn Cell.has_draft(self) -> Bool { @draft is not none }

// An update that was filed under this lane is waiting here.
pub spec fn Cell.waits_under(self, origin: Size) -> Bool {
  any entry in @history() { is_stale(entry, origin) }
}

// Every waiting update that was filed under `origin` waits in `lane`.
pub spec fn Cell.has_all_in(self, lane: Size, origin: Size) -> Bool {
  every entry in @history() {
    if is_stale(entry, origin) { entry.lane == lane }
  }
}

// The cell shows the same value, has no draft, and waits in the same lanes, apart from this one.
pub spec fn Cell.has_lost_only_in(self, before: Cell<Value, Update>, lane: Size) -> Bool {
  identical(@shown, before.shown)
    and identical(@past.rule, before.past.rule)
    and identical(@past.initial, before.past.initial)
    and not @has_draft()
    and every other: Size { other == lane or @waits_in(other) == before.waits_in(other) }
}

// Every update that was filed to the cell and not dropped, in issue order.
pub spec fn Cell.history(self) -> [Entry<Update>] { without_skips(@past.retired + @queue) }

// The cell's value is just the shown updates of its history, applied in issue order.
pub proof fn Cell.shows_history(self) {
  spec all = @history()
  claim identical(@shown, replayed(@past.rule, @past.initial, all, all.size, none))

  same_updates(@past.rule, @past.initial, all.size, all, none, @past.retired + @queue, none)
}

pub spec fn Cell.waits_in(self, lane: Size) -> Bool {
  claim result == any entry in @history() { entry.lane == lane }

  any span in @spans { span.lane == lane }
}

// The lane has updates here that its draft hasn't got to.
pub spec fn Cell.is_unready_in(self, lane: Size) -> Bool {
  @waits_in(lane) and @ready_lane() != lane
}

// The lane's draft will be ready in at most this many steps, unless another lane's replaces it.
pub spec fn Cell.steps_left(self, lane: Size) -> Int {
  claim 0 <= result <= @queue.size
  claim if @is_unready_in(lane) { result > 0 }

  span = @spans.first_where(other => other.lane == lane) else return 0
  if @draft is some(draft) and draft.lane == lane { return @queue.size - draft.at }
  @queue.size - if span.start >= @shown_end { span.start } else { 0 }
}

// All that waited in the source lane now waits in the target, or has been shown if there's none.
pub spec fn Cell.is_moved_from(
  self,
  before: Cell<Value, Update>,
  source: Size,
  target: Size?,
) -> Bool {
  is_relabeled(before.history(), @history(), source, target)
    and identical(@past.rule, before.past.rule)
    and identical(@past.initial, before.past.initial)
    and (target is none or identical(@shown, before.shown))
    and every lane: Size {
      @waits_in(lane)
        == (lane != source and before.waits_in(lane) or target == lane and before.waits_in(source))
    }
}

// Every lane but these two is ready if it was before, and not otherwise.
pub spec fn Cell.is_as_ready_as(self, before: Cell<Value, Update>, a: Size, b: Size?) -> Bool {
  was = before.ready_lane()
  @ready_lane() == was or (@ready_lane() is none or @ready_lane() == b) and (was == a or was == b)
}

// Now that lanes `a` and `b` both wait in `joint`, any draft is just where it was, unless it's one
// of theirs and has skipped an update of the other's.
pub spec fn Cell.keeps_work_of(
  self,
  before: Cell<Value, Update>,
  a: Size,
  b: Size,
  joint: Size,
) -> Bool {
  opaque

  claim if identical(self, before) and b == joint and (a == b or not @waits_in(a)) { result }

  was = before.draft else return true
  is_joined = was.lane == a or was.lane == b
  other = if was.lane == a { b } else { a }
  is_joined and (any at, entry in before.queue { at < was.at and entry.lane == other })
    or @draft is some(draft)
      and draft.lane == (if is_joined { joint } else { was.lane })
      and draft.at == was.at
      and identical(draft.value, was.value)
}

// The two are alike, apart from any working version.
pub spec fn Cell.looks_like(self, other: Cell<Value, Update>) -> Bool {
  identical(@shown, other.shown)
    and identical(@past, other.past)
    and identical(@queue, other.queue)
    and @spans == other.spans
}

// The value in a lane's version, after what was retired and the first `count` entries of the queue.
spec fn Past.value_after(self, queue: [Entry<Update>], count: Int, lane: Size?) -> Value {
  replayed(@rule, @initial, @retired + queue, @retired.size + count, lane)
}

spec fn Draft.is_sound<Value: Owned + Copy, Update: Owned>(
  self,
  past: Past<Value, Update>,
  queue: [Entry<Update>],
) -> Bool {
  @settled <= @at <= @end <= queue.size
    and @end > 0
    and is_included(queue[@end - 1], @lane)
    and (every i in 0..@settled { is_included(queue[i], @lane) })
    and (every i in @end..queue.size { not is_included(queue[i], @lane) })
    and identical(@value, past.value_after(queue, @at, @lane))
    and (@next_base is not none) == (0 < @settled < @at)
    and if @next_base is some(base) { identical(base, past.value_after(queue, @settled, @lane)) }
}

// Two versions that include the same updates from the queue have the same value.
proof fn Past.same_value(
  self,
  a: [Entry<Update>],
  a_lane: Size?,
  b: [Entry<Update>],
  b_lane: Size?,
  count: Int,
) {
  require 0 <= count <= a.size, count <= b.size, every entry in @retired { entry.lane is none }
  require every i in 0..count {
    identical(a[i].update, b[i].update) and is_included(a[i], a_lane) == is_included(b[i], b_lane)
  }

  claim identical(@value_after(a, count, a_lane), @value_after(b, count, b_lane))

  same_updates(@rule, @initial, @retired.size + count, @retired + a, a_lane, @retired + b, b_lane)
}

// What the next entry does to a version's value.
proof fn Past.one_more(self, queue: [Entry<Update>], at: Int, lane: Size?) {
  require 0 <= at < queue.size

  spec before = @value_after(queue, at, lane)
  claim identical(
    @value_after(queue, at + 1, lane),
    if is_included(queue[at], lane) { applied(@rule, before, queue[at].update) } else { before },
  )
}

// Entries that a version skips make no difference to it.
proof fn Past.skip_to(self, queue: [Entry<Update>], start: Int, end: Int, lane: Size?) {
  require 0 <= start <= end <= queue.size, every i in start..end { not is_included(queue[i], lane) }
  claim identical(@value_after(queue, start, lane), @value_after(queue, end, lane))
}

// Dropping waiting updates changes neither the base nor what's shown, and the shown entries still
// end where `shown_end` goes.
proof fn Past.survives(self, queue: [Entry<Update>], origin: Size, end: Int, shown_end: Int) {
  require 0 <= shown_end <= queue.size,
    every i in shown_end..queue.size { queue[i].lane is not none }
  require shown_end == 0 or queue[shown_end - 1].lane is none

  spec after = stale.kept(queue, origin, end, queue.size)
  spec new_end = place(queue, origin, end, shown_end)
  claim identical(@value_after(after, 0, none), @value_after(queue, 0, none))
  claim identical(@value_after(after, after.size, none), @value_after(queue, queue.size, none))
  claim new_end <= after.size and every i in new_end..after.size { after[i].lane is not none }
  claim if shown_end == 0 { new_end == 0 } else { new_end > 0 and after[new_end - 1].lane is none }

  stale.keeps_shown(@rule, @initial, @retired, queue, origin, end, queue.size)
  stale.keeps_range(queue, origin, end, none, 0, shown_end)
  if shown_end > 0 {
    stale.keeps_entry(queue, origin, end, shown_end - 1, queue.size)
  }
}
