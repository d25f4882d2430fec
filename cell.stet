// One cell: the value that it shows, the updates that it may still have to replay, and at most one
// working version of that value. It knows a lane only as a number, and nothing of priorities.

// The caller's rule for what an update does to a value.
pub type Apply<Value, Update> = fn(edit Value, Update)

// `lane` is the lane that the update waits in, and is none once the update has been shown.
type Entry<Update: Owned> { update: Update, lane: Size? }

// The part of the queue from a lane's first waiting update to its last.
type Span { lane: Size, start: Size, end: Size }

// A working version, which has the updates that are already shown and those of one lane.
type Draft<Value: Owned> {
  lane: Size,

  // `value` accounts for the queue up to `at`, and the draft is ready when that reaches `end`.
  value: Value,
  at: Size,
  end: Size,

  // How many entries come before the first that was skipped. Showing the draft drops those.
  settled: Size = 0,

  // The value after just those entries, if there are some and a later one was skipped.
  next_base: Value? = none,
}

pub type Cell<Value: Owned + Copy, Update: Owned> {
  pub readonly shown: Value,

  // Every update from the oldest one that's still waiting, in issue order. Those that were shown
  // out of turn stay here, to be replayed over the ones that they overtook.
  queue: List<Entry<Update>> = [],

  // The value before the queue. It's none while that's the same as `shown`, to save a copy.
  base: Value? = none,

  // No entry from here on has been shown.
  shown_end: Size = 0,
  spans: List<Span> = [],
  draft: Draft<Value>? = none,
}

pub fn Cell.new(take initial: Value) -> Cell<Value, Update> { Cell { shown: initial } }

// Whether every update that was filed has been shown.
pub fn Cell.is_settled(self) -> Bool { @spans.is_empty() }

pub fn Cell.is_waiting_in(self, lane: Size) -> Bool { @spans.any(span => span.lane == lane) }

// The lane whose draft is ready to be shown, if there is one.
pub fn Cell.ready_lane(self) -> Size? {
  if @draft is some(draft) and draft.at == draft.end { draft.lane } else { none }
}

pub fn Cell.file(edit self, lane: Size, take update: Update) {
  @queue.push(Entry { update, lane })
  end = @queue.size
  add_span(edit @spans, Span { lane, start: end - 1, end })

  // The new update comes after all that a draft has applied, so no work is lost.
  if edit @draft is some(draft) and draft.lane == lane { draft.end = end }
}

// Moves all that waits in one lane to another. A draft for either would be incomplete, so it goes.
pub fn Cell.move(edit self, source: Size, target: Size) {
  require source != target

  span = @span_of(source)
  relabel(edit @queue, span, target)
  @spans.retain(other => other.lane != source)
  add_span(edit @spans, Span { ..span, lane: target })
  if @draft is some(draft) and (draft.lane == source or draft.lane == target) { @draft = none }
}

// Widens the lane's span to cover this one, or adds it if the lane has none.
fn add_span(edit spans: List<Span>, span: Span) {
  if edit spans.first_where(other => other.lane == span.lane) is some(known) {
    known.start = min(known.start, span.start)
    known.end = max(known.end, span.end)
  } else {
    spans.push(span)
  }
}

// Changes the lane of every update that waits in the span's lane.
fn relabel<Update: Owned>(edit queue: List<Entry<Update>>, span: Span, lane: Size?) {
  for at in span.start..span.end {
    if queue[at].lane == span.lane { queue[at].lane = lane }
  }
}

// Applies one update to the lane's draft. If the draft is another lane's, it's replaced.
pub fn Cell.step(edit self, lane: Size, apply: Apply<Value, Update>) {
  require @ready_lane() != lane

  if @draft?.lane != lane { @draft = @new_draft(lane) }
  edit draft = @draft else panic("the cell has just been given a draft")
  draft.advance(@queue, apply)
}

fn Cell.new_draft(self, lane: Size) -> Draft<Value> {
  span = @span_of(lane)

  // If nothing has overtaken the lane, its updates can go on top of what's shown. That keeps the
  // cost of a keystroke the same however many came before it.
  if span.start >= @shown_end {
    return Draft { lane, value: @shown, at: span.start, end: span.end }
  }

  base = @base else panic("a cell keeps its base while its queue has a shown update")
  Draft { lane, value: base, at: 0, end: max(span.end, @shown_end) }
}

fn Cell.span_of(self, lane: Size) -> Span {
  @spans.first_where(span => span.lane == lane) else panic("the lane has an update in this cell")
}

// Skips the updates that wait in other lanes, and applies the next one.
fn Draft.advance<Value: Owned + Copy, Update: Owned>(
  edit self,
  queue: [Entry<Update>],
  apply: Apply<Value, Update>,
) {
  while queue[@at].lane is some(other) and other != @lane {
    if 0 < @settled == @at { @next_base = @value }
    @at += 1
  }

  apply(edit @value, queue[@at].update)
  if @settled == @at { @settled += 1 }
  @at += 1
}

// Makes the lane's draft the value that's shown.
pub fn Cell.show(edit self, lane: Size) {
  require @ready_lane() == lane

  Draft { value, end, settled, next_base, .. } = @draft.take() else panic("the draft is ready")
  relabel(edit @queue, @span_of(lane), none)

  previous = replace(edit @shown, value)
  if settled > 0 { @base = next_base } else if @base is none { @base = previous }

  @queue.remove_range(0, settled)
  @shown_end = end - settled
  @spans.retain(other => other.lane != lane)
  for edit other in @spans {
    other.start -= settled
    other.end -= settled
  }
}
