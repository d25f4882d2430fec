// A cell's working version: building it an update at a time, and showing it.

part of cell

// A working version, which has the updates that are already shown and those of one lane.
type Draft<Value: Owned> {
  leader: Size,

  // `value` accounts for the queue up to `at`, and the draft is ready when that reaches `end`.
  value: Value,
  at: Size,
  end: Size,

  // How many entries come before the first that was skipped. Showing the draft retires those.
  retirable: Size = 0,

  // The value after just those entries, if there are some and a later one was skipped.
  next_base: Value? = none,
}

// The lane whose draft is ready to be shown, if there is one.
pub fn CellState.ready_leader(self) -> Size? {
  claim if result is some(leader) { @waits_in(leader) }

  if @draft is some(draft) and draft.at == draft.end { draft.leader } else { none }
}

// Applies one update to the lane's draft. If the draft is another lane's, it's replaced.
internal fn CellState.step(edit self, leader: Size, rule: Rule<Value, Update>) {
  require @ready_leader() != leader
  proved require identical(rule, @past.rule) and @waits_in(leader)
  claim @looks_like(old self)
  claim @ready_leader() is none or @ready_leader() == leader
  claim @steps_left(leader) < (old self).steps_left(leader) and apply_update.calls.size == 1

  if @draft?.leader != leader { @draft = @new_draft(leader) }
  edit draft = @draft else panic("the cell has just been given a draft")
  draft.advance(@queue, rule, @past)
}

fn CellState.new_draft(self, leader: Size) -> Draft<Value> {
  proved require @waits_in(leader)
  claim result.leader == leader and result.at < result.end and result.is_sound(@past, @queue)
  claim if @draft?.leader != leader { @queue.size - result.at <= @steps_left(leader) }

  span = @span_of(leader)

  // If nothing has overtaken the lane, its updates can go on top of what's shown. That keeps the
  // cost of a keystroke the same however many came before it.
  if span.start >= @shown_end {
    proof {
      @past.skip_to(@queue, span.start, @queue.size, none)
      @past.same_value(@queue, none, @queue, leader, span.start)
    }

    return Draft { leader, value: @shown, at: span.start, end: span.end }
  }

  base = @base else panic("a cell keeps its base while its queue has a shown update")
  proof @past.same_value(@queue, none, @queue, leader, 0)
  Draft { leader, value: base, at: 0, end: max(span.end, @shown_end) }
}

// Skips the updates that wait in other lanes, and applies the next one.
fn Draft.advance<Value: Owned + Copy, Update: Owned>(
  edit self,
  queue: [Entry<Update>],
  rule: Rule<Value, Update>,
  past: ProofOnly<Past<Value, Update>>,
) {
  proved require identical(rule, past.rule) and @is_sound(past, queue) and @at < @end
  claim @is_sound(past, queue)
  claim @leader == old @leader and @at > old @at and apply_update.calls.size == 1

  // This stops in time, since the entry just before `end` is always one that the draft includes.
  while queue[@at].leader is some(other) and other != @leader {
    invariant @is_sound(past, queue) and old @at <= @at < @end

    // An entry that's skipped leaves the value as it is.
    proof past.one_more(queue, @at, @leader)
    if 0 < @retirable == @at { @next_base = @value }
    @at += 1
  }

  // One that's included is applied to it.
  proof past.one_more(queue, @at, @leader)
  apply_update(rule, edit @value, queue[@at].update)
  if @retirable == @at { @retirable += 1 }
  @at += 1
}

// Makes the lane's draft the value that's shown.
pub fn CellState.show(edit self, leader: Size) {
  require @ready_leader() == leader
  claim @is_moved_from(old self, [leader], none) and @ready_leader() is none

  Draft { value, end, retirable, next_base, .. } = @draft.take() else panic("the draft is ready")
  relabel(edit @queue, @span_of(leader), none)
  proof {
    @past.skip_to(old @queue, end, @queue.size, leader)
    @past.same_value(old @queue, leader, @queue, none, @queue.size)
    @past.same_value(old @queue, leader, @queue, none, retirable)
    @past.same_value(old @queue, none, @queue, none, 0)
  }

  previous = replace(edit @shown, value)
  if @base is none { @base = previous }
  @shown_end = end
  @spans.retain(other => other.leader != leader)
  prove are_spans_of(@spans, old @queue, left_out: leader)
  prove are_spans_of(@spans, @queue, left_out: none)
  if retirable > 0 { @retire(retirable, next_base) }
}

pub fn CellState.discard_draft(edit self) {
  claim @looks_like(old self) and not @has_draft()

  @draft = none
}

pub spec fn CellState.has_draft(self) -> Bool { @draft is not none }

// The lane has updates here that its draft hasn't got to.
pub spec fn CellState.is_unready_in(self, leader: Size) -> Bool {
  @waits_in(leader) and @ready_leader() != leader
}

// The lane's draft will be ready in at most this many steps, unless another lane's replaces it.
pub spec fn CellState.steps_left(self, leader: Size) -> Int {
  claim 0 <= result <= @queue.size
  claim if @is_unready_in(leader) { result > 0 }

  span = @spans.first_where(other => other.leader == leader) else return 0
  if @draft is some(draft) and draft.leader == leader { return @queue.size - draft.at }
  @queue.size - if span.start >= @shown_end { span.start } else { 0 }
}

// The two are alike, apart from any working version.
pub spec fn CellState.looks_like(self, other: CellState<Value, Update>) -> Bool {
  identical(@shown, other.shown)
    and identical(@past, other.past)
    and identical(@queue, other.queue)
    and @spans == other.spans
}

spec fn Draft.is_sound<Value: Owned + Copy, Update: Owned>(
  self,
  past: Past<Value, Update>,
  queue: [Entry<Update>],
) -> Bool {
  @retirable <= @at <= @end <= queue.size
    and @end > 0
    and is_included(queue[@end - 1], @leader)
    and (every i in 0..@retirable { is_included(queue[i], @leader) })
    and (every i in @end..queue.size { not is_included(queue[i], @leader) })
    and identical(@value, past.value_after(queue, @at, @leader))
    and (@next_base is not none) == (0 < @retirable < @at)
    and if @next_base is some(base) {
      identical(base, past.value_after(queue, @retirable, @leader))
    }
}
