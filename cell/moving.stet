// What a tie does in a cell, which is to move one lane's waiting updates to another.

part of cell

// Moves all that waits in one lane to another. A draft for either is kept, unless it has skipped
// an update of the other's.
internal fn CellState.move(edit self, source: Size, target: Size) {
  require source != target
  proved require @waits_in(source)
  claim @is_moved_from(old self, [source], target)
  claim @is_as_ready_as(old self, source, target)
  claim @keeps_work_of(old self, source, target, target)
  claim (@ready_leader() == target)
    == ((old self).ready_leader() == source and not (old self).waits_in(target))

  span = @span_of(source)
  if edit @draft is some(draft) and (draft.leader == source or draft.leader == target) {
    other = if draft.leader == source { target } else { source }
    joining = @spans.first_where(known => known.leader == other)
    if joining is some(skipped) and skipped.start < draft.at {
      @draft = none
    } else {
      draft.leader = target
      if joining is some(ahead) { draft.end = max(draft.end, ahead.end) }
    }
  }

  @spans.retain(other => other.leader != source)
  spec others = @spans
  if add_span(edit @spans, Span { ..span, leader: target }) is some(joined) {
    join(edit @queue, span, joined)
  } else {
    relabel(edit @queue, span, target)
  }

  proof {
    spans_join(others, span, @spans, old @queue, @queue, target)
    @past.same_value(old @queue, none, @queue, none, @queue.size)
    @past.same_value(old @queue, none, @queue, none, 0)
    if @draft is some(draft) and old @draft is some(was) {
      @past.same_value(old @queue, was.leader, @queue, draft.leader, draft.at)
      @past.same_value(old @queue, was.leader, @queue, draft.leader, draft.retirable)
    }
  }
}

// Moves the updates that wait in one span's lane to the other's.
fn join<Update: Owned>(edit queue: List<Entry<Update>>, source: Span, target: Span) {
  proved require source.fits(queue) and target.fits(queue) and source.leader != target.leader
  proved require are_skips_true(queue)
  claim is_relabeled(old queue, queue, [source.leader], target.leader) and are_skips_true(queue)

  after = target.end_before(queue, source.start)
  next = target.first_from(queue, source.end)
  _ = skips.link(edit queue, source.leader, target.leader, after, source.start, source.end)
  if next is some(at) { queue[at].skip = skips.over(at - source.end) }
}

// Changes the lane of every update that waits in the span's lane.
fn relabel<Update: Owned>(edit queue: List<Entry<Update>>, span: Span, target: Size?) {
  proved require span.fits(queue)
  claim is_relabeled(old queue, queue, [span.leader], target)

  for at in span.start..span.end {
    if queue[at].leader == span.leader { queue[at].leader = target }
  }
}

// All that waited in the source lanes now waits in the target, or has been shown if there's none.
pub spec fn CellState.is_moved_from(
  self,
  before: CellState<Value, Update>,
  sources: [Size],
  target: Size?,
) -> Bool {
  is_relabeled(before.history(), @history(), sources, target)
    and identical(@past.rule, before.past.rule)
    and identical(@past.initial, before.past.initial)
    and (target is none or identical(@shown, before.shown))
    and every leader: Size {
      @waits_in(leader)
        == (not sources.has(leader) and before.waits_in(leader)
          or target == leader and before.waits_in_any(sources))
    }
}

// Every lane but these two is ready if it was before, and not otherwise.
pub spec fn CellState.is_as_ready_as(
  self,
  before: CellState<Value, Update>,
  a: Size,
  b: Size?,
) -> Bool {
  was = before.ready_leader()
  @ready_leader() == was
    or (@ready_leader() is none or @ready_leader() == b) and (was == a or was == b)
}

// Now that lanes `a` and `b` both wait in `joint`, any draft is just where it was, unless it's one
// of theirs and has skipped an update of the other's.
pub spec fn CellState.keeps_work_of(
  self,
  before: CellState<Value, Update>,
  a: Size,
  b: Size,
  joint: Size,
) -> Bool {
  opaque

  claim if identical(self, before) and b == joint and (a == b or not @waits_in(a)) { result }

  was = before.draft else return true
  is_joined = was.leader == a or was.leader == b
  other = if was.leader == a { b } else { a }
  is_joined and (any at, entry in before.queue { at < was.at and entry.leader == other })
    or @draft is some(draft)
      and draft.leader == (if is_joined { joint } else { was.leader })
      and draft.at == was.at
      and identical(draft.value, was.value)
}
