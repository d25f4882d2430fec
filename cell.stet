// One cell: the value that it shows, the updates that it may still have to replay, and at most one
// working version of that value. It knows nothing of priorities, and a lane only as a number. An
// `origin` is the lane that an update was filed under. A `leader` is the lane that it waits in,
// which may be another one if its origin is tied.
//
// The functions that have a `proved require` are `internal`. If they were `pub`, every importer's
// release would have to prove much of the package again. One that has a claim does so anyway, so
// run slow/importers.sh after you change a proof. An `internal` name can't be used from the folder
// above, which is why skips.stet and stale.stet aren't in cell/.

part cell/spans, cell/drafts, cell/moving, cell/dropping, cell/retiring

import ./history {
  Rule, Entry, applied, apply_update, is_included, is_relabeled, is_stale, replayed, same_updates,
  without_hints, without_stale,
}
import ./skips { are_skips_true }
import ./stale { are_marks_true, closed_up, differ_only_in_skips, gaps_before, place }

pub type CellState<Value: Owned + Copy, Update: Owned> {
  pub readonly shown: Value,

  // Every update that may still have to be applied, in issue order. Those that were shown out of
  // turn stay here, to be replayed over the ones that they overtook.
  queue: List<Entry<Update>> = [],

  // The most entries that the queue had when it lost some, since it last gave back its room.
  longest: Size = 0,

  // The value before the queue. It's none while that's the same as `shown`, to save a copy.
  base: Value? = none,

  // Where the last shown entry of the queue ends, or 0 if there is none.
  shown_end: Size = 0,
  spans: List<Span> = [],
  draft: Draft<Value>? = none,
  pub readonly past: ProofOnly<Past<Value, Update>>,
}
  // The cell shows just the updates that have been shown, applied in issue order.
  claim identical(@shown, @past.value_after(@queue, @queue.size, none))
  claim identical(@base else @shown, @past.value_after(@queue, 0, none))
  claim every entry in @past.retired { entry.leader is none }
  claim @shown_end <= @queue.size
    and every i in @shown_end..@queue.size { @queue[i].leader is not none }
  claim @shown_end == 0 or @queue.get(@shown_end - 1) is some(entry) and entry.leader is none
  claim are_spans_of(@spans, @queue, left_out: none)
  claim are_marks_true(@queue)
  claim are_skips_true(@queue)
  claim @shown_end == 0 or @base is not none
  claim if @draft is some(draft) {
    draft.is_sound(@past, @queue) and any span in @spans { span.leader == draft.leader }
  }

pub fn CellState.new(
  take initial: Value,
  rule: ProofOnly<Rule<Value, Update>>,
) -> CellState<Value, Update> {
  claim identical(result.past.rule, rule) and identical(result.past.initial, old initial)
  claim result.history().size == 0

  CellState { past: proof_only(Past { rule, initial }), shown: initial }
}

// Whether every update that was filed has been shown or dropped.
pub fn CellState.is_settled(self) -> Bool {
  claim result == every entry in @history() { entry.leader is none }

  @spans.is_empty()
}

pub fn CellState.is_waiting_in(self, leader: Size) -> Bool {
  claim result == @waits_in(leader)

  @spans.any(span => span.leader == leader)
}

pub fn CellState.waiting_leaders(self) -> List<Size> {
  claim every leader: Size { result.has(leader) == @waits_in(leader) }

  @spans.map(span => span.leader)
}

// Filing is measurably slower unless this is `inline`.
pub inline fn CellState.file(edit self, leader: Size, origin: Size, take update: Update) {
  claim identical(@history(), (old self).history() + [Entry { update: old update, leader, origin }])
  claim every other: Size {
    @waits_in(other) == (other == leader or (old self).waits_in(other))
  }

  claim if not (old self).waits_in(leader) { @steps_left(leader) == 1 }
  claim identical(@shown, old @shown) and identical(@past, old @past)
  claim @has_draft() == (old self).has_draft()
  claim @ready_leader()
    == if (old self).ready_leader() == leader { none } else { (old self).ready_leader() }

  start = @queue.size
  end = start + 1
  earlier = add_span(edit @spans, Span { leader, start, end })
  @queue.push(Entry { update, leader, origin, skip: skips.over(start - (earlier?.end else start)) })

  // The new update comes after all that a draft has applied, so no work is lost.
  if edit @draft is some(draft) and draft.leader == leader { draft.end = end }

  proof {
    if @draft is some(draft) {
      @past.same_value(old @queue, draft.leader, @queue, draft.leader, draft.at)
      @past.same_value(old @queue, draft.leader, @queue, draft.leader, draft.retirable)
    }
  }
}

// Every update that was filed to the cell and not dropped, in issue order.
pub spec fn CellState.history(self) -> [Entry<Update>] { without_hints(@past.retired + @queue) }

// The cell's value is just the shown updates of its history, applied in issue order.
pub proof fn CellState.shows_history(self) {
  spec all = @history()
  claim identical(@shown, replayed(@past.rule, @past.initial, all, all.size, none))

  // Hints make no difference to a value.
  same_updates(@past.rule, @past.initial, all.size, all, none, @past.retired + @queue, none)
}

pub spec fn CellState.waits_in(self, leader: Size) -> Bool {
  claim result == any entry in @history() { entry.leader == leader }

  any span in @spans { span.leader == leader }
}

pub spec fn CellState.waits_in_any(self, leaders: [Size]) -> Bool {
  any leader in leaders { @waits_in(leader) }
}
