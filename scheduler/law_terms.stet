// The laws in proved.stet can't read a Scheduler's fields, so they use these terms. None of this is
// compiled.

part of deferred

internal spec fn Scheduler.waiting_count(self) -> Int { @waiting.size }

internal spec fn Scheduler.is_paused(self) -> Bool { @paused is not none }

internal spec fn Scheduler.is_paused_at(self, lane: Lane) -> Bool {
  @paused is some(paused) and @are_tied(paused, lane)
}

// An update that was filed to this very lane has waited for its `max_wait`.
internal spec fn Scheduler.has_overdue_in(self, lane: Lane, now: MonotonicTime) -> Bool {
  any filing in @waiting { filing.lane == lane and filing.rank.deadline <= now }
}

// An update that's filed to this lane at `filed_at` will have waited for its `max_wait` by `now`.
internal spec fn Scheduler.is_due_by(
  self,
  lane: Lane,
  filed_at: MonotonicTime,
  now: MonotonicTime,
) -> Bool {
  @lanes.get(lane.index) is some(own) and filed_at + own.max_wait <= now
}

// All that's waiting has a lower priority than this lane, and can wait beyond `now`.
internal spec fn Scheduler.is_most_urgent(self, lane: Lane, now: MonotonicTime) -> Bool {
  @lanes.get(lane.index) is some(own) and every filing in @waiting {
    filing.rank.priority < own.priority and now < filing.rank.deadline
  }
}

// An update is overdue at `now` that's older than all that waits in this lane, and due no later.
internal spec fn Scheduler.is_behind_overdue(self, lane: Lane, now: MonotonicTime) -> Bool {
  any late in @waiting {
    late.rank.deadline <= now and every own in @waiting {
      if @are_tied(own.lane, lane) {
        late.rank.deadline <= own.rank.deadline and late.rank.filed_after < own.rank.filed_after
      }
    }
  }
}

internal proof fn Scheduler.waits_its_turn(self, lane: Lane, now: MonotonicTime) {
  claim if @is_behind_overdue(lane, now) and not @is_paused_at(lane) {
    @has_overdue(now) and not (lane.index < @lanes.size and @goes_next(@leader_of(lane), now))
  }
}

internal spec fn Scheduler.is_untied(self, lane: Lane) -> Bool {
  lane.index < @lanes.size
    and every index, state in @lanes { (state.leader == lane.index) == (index == lane.index) }
}

internal spec fn Scheduler.paused_steps_left(self) -> Int {
  if @paused is some(lane) { @steps_left(lane.index) } else { 0 }
}

// Every cell equals all of its updates, applied in issue order.
internal spec fn Scheduler.is_in_issue_order(self) -> Bool {
  claim if every state in @cells { state.is_settled() } { result } by {
    prove every state in @cells {
      all = state.history()
      identical(state.shown, replayed(@rule, state.past.initial, all, all.size, none))
    } by {
      state.shows_history()
    }
  }

  every state in @cells {
    all = state.history()
    identical(state.shown, in_issue_order(@rule, state.past.initial, all, all.size))
  }
}

// The same, apart from the other's updates that waited under this lane.
internal spec fn Scheduler.has_all_but(self, other: Scheduler<Value, Update>, lane: Lane) -> Bool {
  identical(@rule, other.rule)
    and @cells.size == other.cells.size
    and every index, state in @cells {
      was = other.cells[index]
      left = without_stale(was.history(), lane.index)
      identical(state.past.initial, was.past.initial)
        and state.history().size == left.size
        and every at, entry in state.history() { identical(entry.update, left[at].update) }
    }
}
