// What a tie does in a cell, which is to move one lane's waiting updates to another.

part of cell

// Moves all that waits in one lane to another. A draft for either is kept, unless it has skipped
// an update of the other's.
internal fn CellState.move(edit self, source: Size, target: Size) {
  require source != target
  proved require @waits_in(source)
  claim @is_moved_from(old self, source, target)
  claim @is_as_ready_as(old self, source, target)
  claim @keeps_work_of(old self, source, target, target)
  claim (@ready_lane() == target)
    == ((old self).ready_lane() == source and not (old self).waits_in(target))

  span = @span_of(source)
  if edit @draft is some(draft) and (draft.lane == source or draft.lane == target) {
    other = if draft.lane == source { target } else { source }
    joining = @spans.first_where(known => known.lane == other)
    if joining is some(skipped) and skipped.start < draft.at {
      @draft = none
    } else {
      draft.lane = target
      if joining is some(ahead) { draft.end = max(draft.end, ahead.end) }
    }
  }

  @spans.retain(other => other.lane != source)
  spec others = @spans
  if add_span(edit @spans, Span { ..span, lane: target }) is some(joined) {
    join(edit @queue, span, joined)
  } else {
    relabel(edit @queue, span, target)
  }

  proof {
    spans_join(others, span, @spans, old @queue, @queue, target)
    @past.same_value(old @queue, none, @queue, none, @queue.size)
    @past.same_value(old @queue, none, @queue, none, 0)
    if @draft is some(draft) and old @draft is some(was) {
      @past.same_value(old @queue, was.lane, @queue, draft.lane, draft.at)
      @past.same_value(old @queue, was.lane, @queue, draft.lane, draft.retirable)
    }
  }
}

// Moves the updates that wait in one span's lane to the other's.
fn join<Update: Owned>(edit queue: List<Entry<Update>>, source: Span, target: Span) {
  proved require source.fits(queue) and target.fits(queue) and source.lane != target.lane
  proved require are_skips_true(queue)
  claim is_relabeled(old queue, queue, source.lane, target.lane) and are_skips_true(queue)

  after = target.end_before(queue, source.start)
  next = target.first_from(queue, source.end)
  _ = skips.link(edit queue, source.lane, target.lane, after, source.start, source.end)
  if next is some(at) { queue[at].skip = skips.over(at - source.end) }
}

// Changes the lane of every update that waits in the span's lane.
fn relabel<Update: Owned>(edit queue: List<Entry<Update>>, span: Span, lane: Size?) {
  proved require span.fits(queue)
  claim is_relabeled(old queue, queue, span.lane, lane)

  for at in span.start..span.end {
    if queue[at].lane == span.lane { queue[at].lane = lane }
  }
}

// All that waited in the source lane now waits in the target, or has been shown if there's none.
pub spec fn CellState.is_moved_from(
  self,
  before: CellState<Value, Update>,
  source: Size,
  target: Size?,
) -> Bool {
  is_relabeled(before.history(), @history(), source, target)
    and identical(@past.rule, before.past.rule)
    and identical(@past.initial, before.past.initial)
    and (target is none or identical(@shown, before.shown))
    and every lane: Size {
      @waits_in(lane)
        == (lane != source and before.waits_in(lane) or target == lane and before.waits_in(source))
    }
}

// Every lane but these two is ready if it was before, and not otherwise.
pub spec fn CellState.is_as_ready_as(
  self,
  before: CellState<Value, Update>,
  a: Size,
  b: Size?,
) -> Bool {
  was = before.ready_lane()
  @ready_lane() == was or (@ready_lane() is none or @ready_lane() == b) and (was == a or was == b)
}

// Now that lanes `a` and `b` both wait in `joint`, any draft is just where it was, unless it's one
// of theirs and has skipped an update of the other's.
pub spec fn CellState.keeps_work_of(
  self,
  before: CellState<Value, Update>,
  a: Size,
  b: Size,
  joint: Size,
) -> Bool {
  opaque

  claim if identical(self, before) and b == joint and (a == b or not @waits_in(a)) { result }

  was = before.draft else return true
  is_joined = was.lane == a or was.lane == b
  other = if was.lane == a { b } else { a }
  is_joined and (any at, entry in before.queue { at < was.at and entry.lane == other })
    or @draft is some(draft)
      and draft.lane == (if is_joined { joint } else { was.lane })
      and draft.at == was.at
      and identical(draft.value, was.value)
}
