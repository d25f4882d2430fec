// Where each lane's waiting updates are in a cell's queue, so that no call has to search all of it.

part of cell

// The part of the queue from a lane's first waiting update to its last.
type Span { leader: Size, start: Size, end: Size }

fn CellState.span_of(self, leader: Size) -> Span {
  proved require @waits_in(leader)
  claim result.leader == leader and result.fits(@queue) and @spans.has(result)

  @spans.first_where(span => span.leader == leader)
    else panic("the lane has an update in this cell")
}

// Widens the lane's span to cover this one, or adds it if the lane has none. Returns what it had.
fn add_span(edit spans: List<Span>, span: Span) -> Span? {
  proved require have_own_leaders(spans)
  claim has_added(old spans, spans, span)
  claim result == (old spans).first_where(other => other.leader == span.leader)

  index = spans.find_where(other => other.leader == span.leader) else {
    spans.push(span)
    return none
  }

  known = spans[index]
  spans[index] = Span { ..span, start: min(known.start, span.start), end: max(known.end, span.end) }
  known
}

// The lane's span, if it has any updates left. They're all known to be within the range.
fn find_span<Update: Owned>(queue: [Entry<Update>], leader: Size, start: Size, end: Size) -> Span? {
  proved require start <= end <= queue.size
  proved require every i in 0..queue.size {
    if queue[i].leader == leader { start <= i < end }
  }

  claim if result is some(span) {
    span.leader == leader and span.fits(queue)
  } else {
    every entry in queue { entry.leader != leader }
  }

  first = try queue[start..end].find_where(entry => entry.leader == leader)
  last = try queue[start..end].find_last_where(entry => entry.leader == leader)
  Span { leader, start: start + first, end: start + last + 1 }
}

// Where the lane's first update from this position on is.
fn Span.first_from<Update: Owned>(self, queue: [Entry<Update>], at: Size) -> Size? {
  proved require @fits(queue)
  claim if result is some(first) {
    at <= first < queue.size and queue[first].leader == @leader
  } else {
    @end <= at
  }

  claim every i in at..(result else queue.size) { queue[i].leader != @leader }

  if at >= @end { return none }
  from = max(at, @start)
  from + try queue[from..@end].find_where(entry => entry.leader == @leader)
}

// Where the lane's updates before this position end, or the position itself if there are none.
fn Span.end_before<Update: Owned>(self, queue: [Entry<Update>], at: Size) -> Size {
  proved require @fits(queue) and are_skips_true(queue) and at <= queue.size
  claim min(at, @start) <= result <= at and every i in result..at { queue[i].leader != @leader }

  if at <= @start { return at }
  next = @first_from(queue, at) else return @end
  last = queue[..next - queue[next].skip].find_last_where(entry => entry.leader == @leader)
  (last else panic("the span starts with one of its lane's updates")) + 1
}

// Moves the spans forward, once `count` entries have left the front of the queue.
fn shift(edit spans: List<Span>, count: Size) {
  spec kept = spans
  for done, edit span in spans {
    // Just the spans that are done have moved.
    invariant every i in 0..kept.size {
      moved = if i < done { count } else { 0 }
      spans[i].leader == kept[i].leader
        and spans[i].start == kept[i].start - moved
        and spans[i].end == kept[i].end - moved
    }

    span.start -= count
    span.end -= count
  }
}

fn close_up(edit spans: List<Span>, gaps: [Size]) {
  proved require every span in spans {
    gaps_before(span.start, gaps) <= span.start and gaps_before(span.end, gaps) <= span.end
  }

  claim spans.size == old spans.size
    and every i, was in old spans { spans[i].is_closed_up(was, gaps) }

  for edit span in spans {
    span.start = closed_up(span.start, gaps)
    span.end = closed_up(span.end, gaps)
  }
}

// The span has all of its lane's waiting updates, and starts and ends with one.
spec fn Span.fits<Update: Owned>(self, queue: [Entry<Update>]) -> Bool {
  @start < @end <= queue.size
    and queue[@start].leader == @leader
    and queue[@end - 1].leader == @leader
    and every i in 0..queue.size {
      if queue[i].leader == @leader { @start <= i < @end }
    }
}

spec fn have_own_leaders(spans: [Span]) -> Bool {
  every j in 0..spans.size {
    every i in 0..j { spans[i].leader != spans[j].leader }
  }
}

// Each lane that has an update waiting has one span, and no other lane has any. Nor does the one
// that's left out, whose span is being worked out again.
spec fn are_spans_of<Update: Owned>(
  spans: [Span],
  queue: [Entry<Update>],
  left_out: Size?,
) -> Bool {
  (every span in spans { span.leader != left_out and span.fits(queue) })
    and have_own_leaders(spans)
    and every entry in queue {
      if entry.leader is some(leader) and leader != left_out {
        any span in spans { span.leader == leader }
      }
    }
}

// The lane's span has been widened to cover this one, or this one added if it had none.
spec fn has_added(before: [Span], after: [Span], span: Span) -> Bool {
  if every was in before { was.leader != span.leader } { return after == before + [span] }
  after.size == before.size and every i, was in before {
    after[i]
      == if was.leader == span.leader {
        Span { ..was, start: min(was.start, span.start), end: max(was.end, span.end) }
      } else {
        was
      }
  }
}

spec fn Span.is_closed_up(self, was: Span, gaps: [Size]) -> Bool {
  @leader == was.leader
    and @start == was.start - gaps_before(was.start, gaps)
    and @end == was.end - gaps_before(was.end, gaps)
}

// Once a lane's entries have moved to the target, adding its span to the target's fits the queue.
proof fn spans_join<Update: Owned>(
  others: [Span],
  moved: Span,
  spans: [Span],
  before: [Entry<Update>],
  after: [Entry<Update>],
  target: Size,
) {
  require are_spans_of(others, before, left_out: moved.leader) and moved.fits(before)
  require is_relabeled(before, after, [moved.leader], target)
  require has_added(others, spans, Span { ..moved, leader: target })
  claim are_spans_of(spans, after, left_out: none)
}

// Spans that are shifted still fit the queue, once the shown entries at its front are gone.
proof fn spans_shift<Update: Owned>(
  spans: [Span],
  moved: [Span],
  queue: [Entry<Update>],
  rest: [Entry<Update>],
  count: Size,
) {
  require are_spans_of(spans, queue, left_out: none)
    and count <= queue.size
    and identical(rest, queue[count..])
  require every i in 0..count { queue[i].leader is none }
  require moved.size == spans.size and every i, was in spans {
    moved[i].leader == was.leader
      and moved[i].start == was.start - count
      and moved[i].end == was.end - count
  }

  claim are_spans_of(moved, rest, left_out: none)
}

// A lane that loses nothing still has a span, whose ends move with their entries.
proof fn Span.survives<Update: Owned>(self, moved: Span, queue: [Entry<Update>], origin: Size) {
  require @fits(queue),
    every entry in queue { entry.leader != @leader or not is_stale(entry, origin) }
  require moved.leader == @leader,
    moved.start == place(queue, origin, @start),
    moved.end == place(queue, origin, @end)
  claim moved.fits(stale.kept(queue, origin, queue.size))

  stale.keeps_range(queue, origin, @leader, @start, @end)
}

proof fn spans_survive<Update: Owned>(
  spans: [Span],
  moved: [Span],
  queue: [Entry<Update>],
  leader: Size,
  origin: Size,
) {
  require are_spans_of(spans, queue, left_out: leader),
    every entry in queue {
      if is_stale(entry, origin) { entry.leader == leader }
    }

  require moved.size == spans.size and every i, was in spans {
    moved[i].leader == was.leader
      and moved[i].start == place(queue, origin, was.start)
      and moved[i].end == place(queue, origin, was.end)
  }

  spec after = stale.kept(queue, origin, queue.size)
  claim are_spans_of(moved, after, left_out: leader)

  prove every i in 0..spans.size { moved[i].fits(after) } by {
    spans[i].survives(moved[i], queue, origin)
  }
}

proof fn completes_spans<Update: Owned>(
  others: [Span],
  own: Span?,
  spans: [Span],
  queue: [Entry<Update>],
  leader: Size,
) {
  require are_spans_of(others, queue, left_out: leader)
  require if own is some(span) {
    span.leader == leader and span.fits(queue) and spans == others + [span]
  } else {
    spans == others and every entry in queue { entry.leader != leader }
  }

  claim are_spans_of(spans, queue, left_out: none)
}
