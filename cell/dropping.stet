// What replacing and withdrawing do in a cell. stale.stet takes the entries out of the queue.

part of cell

// Whether any of the updates that wait in the leader's lane was filed under `origin`.
pub fn CellState.has_waiting(self, leader: Size, origin: Size) -> Bool {
  claim if @has_all_in(leader, origin) { result == @waits_under(origin) }

  span = @spans.first_where(other => other.leader == leader) else return false
  stale.newest(@queue, leader, span.start, span.end - 1, origin) is not none
}

// Drops the waiting updates that were filed under `origin`, all of which wait in the leader's lane.
internal fn CellState.drop(edit self, leader: Size, origin: Size) {
  proved require @waits_in(leader) and not @has_draft() and @has_all_in(leader, origin)
  claim identical(@history(), without_stale((old self).history(), origin))
  claim @has_lost_only_in(old self, leader)

  size = @queue.size
  @remove(leader, origin)
  proof {
    stale.keeps_retired(@past.retired, old @queue, origin)
    stale.ignores_hints(@past.retired + old @queue, origin)
    history.is_without_hints(without_stale(@past.retired + old @queue, origin), @history())
  }

  @retire_shown()
  @give_back_room(size)
}

// Drops those updates, and files one in their place.
internal fn CellState.replace(edit self, leader: Size, origin: Size, take update: Update) {
  proved require @waits_in(leader) and not @has_draft() and @has_all_in(leader, origin)
  spec newest = Entry { update: old update, leader, origin }
  claim identical(@history(), without_stale((old self).history(), origin) + [newest])
  claim @has_lost_only_in(old self, leader) and @waits_in(leader)
  claim @queue.last() is some(last) and last.has_replaced

  @drop(leader, origin)
  @file(leader, origin, update)
  @mark_newest()
}

// Takes the entries that wait under `origin` out of the queue, and fits the spans to what's left.
fn CellState.remove(edit self, leader: Size, origin: Size) {
  proved require @waits_in(leader) and not @has_draft() and @has_all_in(leader, origin)
  spec before = old @queue
  claim differ_only_in_skips(@queue, without_stale(before, origin))
  claim identical(@past, old @past) and @has_lost_only_in(old self, leader)

  // Nothing that has to go is outside the lane's span.
  proof @queue_is_in_history()
  span = @span_of(leader)
  start = stale.oldest(@queue, leader, span.start, span.end, origin) else return
  after = span.end_before(@queue, start)
  gaps = stale.remove_waiting(edit @queue, start, origin)
  @spans.retain(other => other.leader != leader)
  spec others = @spans
  prove are_spans_of(others, before, left_out: leader)
  close_up(edit @spans, gaps)
  spec moved = @spans
  @shown_end = closed_up(@shown_end, gaps)
  proof {
    stale.keeps_start(before, origin, start)
    stale.keeps_range(before, origin, leader, span.start, span.end)
  }

  left_end = skips.relink(edit @queue, leader, after, start, closed_up(span.end, gaps))
  left = find_span(@queue, leader, span.start, left_end)
  if left is some(narrowed) { @spans.push(narrowed) }

  proof {
    stale.kept_is_filtered(before, origin, before.size)
    stale.keeps_marks(before, origin)
    @past.survives(before, origin, old @shown_end)
    spans_survive(others, moved, before, leader, origin)
    spec after_gaps = stale.kept(before, origin, before.size)
    @past.same_value(after_gaps, none, @queue, none, @queue.size)
    @past.same_value(after_gaps, none, @queue, none, 0)
    completes_spans(moved, left, @spans, @queue, leader)
  }
}

// Tells later searches that nothing older waits under the newest entry's origin.
fn CellState.mark_newest(edit self) {
  proved require @queue.last() is some(newest)
    and not @has_draft()
    and every i in 0..@queue.size - 1 { not is_stale(@queue[i], newest.origin) }
  claim @queue.last() is some(last) and last.has_replaced
  claim identical(@history(), (old self).history())
  claim identical(@past, old @past)
    and identical(@shown, old @shown)
    and @spans == old @spans
    and not @has_draft()

  @queue[@queue.size - 1].has_replaced = true
}

// An update that was filed under this lane is waiting here.
pub spec fn CellState.waits_under(self, origin: Size) -> Bool {
  any entry in @history() { is_stale(entry, origin) }
}

// Every waiting update that was filed under `origin` waits in `leader`.
pub spec fn CellState.has_all_in(self, leader: Size, origin: Size) -> Bool {
  every entry in @history() {
    if is_stale(entry, origin) { entry.leader == leader }
  }
}

// The cell shows the same value, has no draft, and waits in the same lanes, apart from this one.
pub spec fn CellState.has_lost_only_in(
  self,
  before: CellState<Value, Update>,
  leader: Size,
) -> Bool {
  identical(@shown, before.shown)
    and identical(@past.rule, before.past.rule)
    and identical(@past.initial, before.past.initial)
    and not @has_draft()
    and every other: Size {
      other == leader or @waits_in(other) == before.waits_in(other)
    }
}

// Dropping waiting updates changes neither the base nor what's shown, and the shown entries still
// end where `shown_end` goes.
proof fn Past.survives(self, queue: [Entry<Update>], origin: Size, shown_end: Int) {
  require 0 <= shown_end <= queue.size,
    every i in shown_end..queue.size { queue[i].leader is not none }
  require shown_end == 0 or queue[shown_end - 1].leader is none

  spec after = stale.kept(queue, origin, queue.size)
  spec new_end = place(queue, origin, shown_end)
  claim identical(@value_after(after, 0, none), @value_after(queue, 0, none))
  claim identical(@value_after(after, after.size, none), @value_after(queue, queue.size, none))
  claim new_end <= after.size and every i in new_end..after.size { after[i].leader is not none }
  claim if shown_end == 0 {
    new_end == 0
  } else {
    new_end > 0 and after[new_end - 1].leader is none
  }

  stale.keeps_shown(@rule, @initial, @retired, queue, origin, queue.size)
  stale.keeps_range(queue, origin, none, 0, shown_end)
  if shown_end > 0 { stale.keeps_entry(queue, origin, shown_end - 1, queue.size) }
}

proof fn CellState.queue_is_in_history(self) {
  claim every i, entry in @queue {
    known = @history()[@past.retired.size + i]
    entry.leader == known.leader and entry.origin == known.origin
  }
}
