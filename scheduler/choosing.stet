// Which lanes `work` and `settle` take. rank.stet has the order itself.

part of deferred

// The leader of the lanes that should go next, if anything is waiting.
fn Scheduler.next_leader(self, now: MonotonicTime) -> Size? {
  claim (result is none) == (@waiting.size == 0)
  claim if result is some(leader) {
    @lanes.get(leader)?.batch.rank is some(rank)
      and @goes_next(leader, now)
      and if @has_overdue(now) {
        rank.deadline <= now
      } else {
        now < rank.deadline and outranks_the_rest(@lanes, leader)
      }
  }

  ranks = @lanes.map(state => state.batch.rank)
  next = try rank.next(ranks, @paused_leader(), now)
  proof @ranks_speak_for_updates(ranks, next, now)
  proof ages_differ(@lanes, @waiting, @filed_count, next)
  next
}

// The leaders of the lanes that have to be shown to settle the cell.
fn Scheduler.needed_for(self, cell: Cell, now: MonotonicTime) -> List<Size> {
  proved require cell.index < @cells.size
  claim are_leaders(result, @lanes)
  claim every leader in 0..@lanes.size { result.has(leader) == @is_needed_for(leader, cell, now) }

  own = @cells[cell.index].waiting_leaders()
  rank.with_overdue(@lanes.map(state => state.batch.rank), @paused_leader(), own, now)
}

fn Scheduler.is_overdue(self, leader: Size, now: MonotonicTime) -> Bool {
  proved require leader < @lanes.size

  @lanes[leader].batch.rank is some(rank) and rank.is_overdue(now)
}

fn Scheduler.paused_leader(self) -> Size? {
  if @paused is some(lane) { @leader_of(lane) } else { none }
}

// The lane that the last slice worked on, given how it ended.
internal spec fn Scheduler.worked_on(self, outcome: Outcome) -> Lane? {
  if outcome is :shown(version) { version.lanes.first() } else { @paused }
}

internal spec fn Scheduler.has_overdue(self, now: MonotonicTime) -> Bool {
  any filing in @waiting { filing.rank.deadline <= now }
}

spec fn Scheduler.is_paused_and_overdue(self, now: MonotonicTime) -> Bool {
  @paused is some(lane)
    and any filing in @waiting { @are_tied(filing.lane, lane) and filing.rank.deadline <= now }
}

// Paused work that's now overdue keeps its turn. Otherwise the turn goes to the leader of an update
// with the best right, and of several such, to the one that leads the oldest update.
spec fn Scheduler.goes_next(self, leader: Size, now: MonotonicTime) -> Bool {
  opaque

  if @is_paused_and_overdue(now) {
    return @paused is some(lane) and is_led_by(@lanes, lane, leader)
  }

  (any best in @waiting {
    is_led_by(@lanes, best.lane, leader) and @has_best_right(best, now)
  })
    and any oldest in @waiting {
      is_led_by(@lanes, oldest.lane, leader) and @has_no_rival_before(oldest.rank.filed_after, now)
    }
}

// No update that has the best right, or is tied to one that does, was filed before this point.
spec fn Scheduler.has_no_rival_before(self, filed_after: Size, now: MonotonicTime) -> Bool {
  every rival in @waiting {
    if @has_best_right(rival, now) {
      every other in @waiting {
        if @are_tied(other.lane, rival.lane) { filed_after <= other.rank.filed_after }
      }
    }
  }
}

// The update has the earliest deadline if anything is overdue, and the highest priority if not.
spec fn Scheduler.has_best_right(self, filing: Filing, now: MonotonicTime) -> Bool {
  every other in @waiting {
    if @has_overdue(now) {
      filing.rank.deadline <= other.rank.deadline
    } else {
      filing.rank.priority >= other.rank.priority
    }
  }
}

// If a lane is paused, it's the one that goes next for as long as nothing is overdue.
internal spec fn Scheduler.will_resume(self) -> Bool {
  if @paused is some(lane) { outranks_the_rest(@lanes, lane.index) }
}

spec fn outranks_the_rest(lanes: [LaneState], leader: Size) -> Bool {
  lanes.get(leader)?.batch.rank is some(own) and every index, state in lanes {
    if index != leader and state.batch.rank is some(other) {
      other.priority < own.priority
        or other.priority == own.priority and other.filed_after > own.filed_after
    }
  }
}

// The cell waits in this leader's lane, or settling it would go ahead of that lane's overdue work.
spec fn Scheduler.is_needed_for(self, leader: Size, cell: Cell, now: MonotonicTime) -> Bool {
  leader < @lanes.size and cell.index < @cells.size and any own, state in @lanes {
    @cells[cell.index].waits_in(own)
      and (own == leader
        or would_overtake(
          own,
          state.batch.rank,
          leader,
          @lanes[leader].batch.rank,
          @paused_leader(),
          now,
        ))
  }
}

// What holds of the ranks that the lane was chosen by also holds of the updates behind them.
proof fn Scheduler.ranks_speak_for_updates(self, ranks: [Rank?], leader: Size, now: MonotonicTime) {
  require ranks.size == @lanes.size,
    every index, state in @lanes { ranks[index] == state.batch.rank }
  require if @paused is some(paused) and is_late(ranks[@leader_of(paused)], now) {
    leader == @leader_of(paused)
  } else {
    is_first_in_line(ranks, leader, now)
  }

  claim @goes_next(leader, now)
  claim @has_overdue(now) == is_late(ranks[leader], now)
  claim @is_paused_and_overdue(now)
    == (@paused is some(paused) and is_late(ranks[@leader_of(paused)], now))

  filings_give_deadline(@lanes, @waiting, leader, now)

  prove @has_overdue(now) == is_late(ranks[leader], now)

  // No update has a better right than the lane.
  prove if not @has_overdue(now) {
    ranks[leader] is some(rank)
      and every filing in @waiting { rank.priority >= filing.rank.priority }
  }

  prove if @has_overdue(now) and not @is_paused_and_overdue(now) {
    ranks[leader] is some(rank)
      and every filing in @waiting { rank.deadline <= filing.rank.deadline }
  }

  // The update with the best right is the one that gave the lane its deadline or its priority.
  prove if not @is_paused_and_overdue(now) {
    any best in @waiting {
      is_led_by(@lanes, best.lane, leader) and @has_best_right(best, now)
    }
  }

  // Any other with as good a right is in a batch that's no older, and so is all that's tied to it.
  prove if not @is_paused_and_overdue(now) and ranks[leader] is some(rank) {
    every rival in @waiting {
      if @has_best_right(rival, now) {
        ranks[@leader_of(rival.lane)] is some(other) and rank.filed_after <= other.filed_after
      }
    }
  }

  // The lane has its age from one of its updates.
  prove ranks[leader] is some(rank) and any oldest in @waiting {
    is_led_by(@lanes, oldest.lane, leader) and oldest.rank.filed_after == rank.filed_after
  }

  prove if not @is_paused_and_overdue(now) and ranks[leader] is some(rank) {
    @has_no_rival_before(rank.filed_after, now)
  }
}

// What the needed lanes have to do with the updates that are overdue.
proof fn Scheduler.needs_follow_deadlines(self, cell: Cell, now: MonotonicTime) {
  require cell.index < @cells.size
  claim @has_overdue(now) or every leader in 0..@lanes.size {
    if @is_needed_for(leader, cell, now) { @cells[cell.index].waits_in(leader) }
  }

  spec leaves_overdue = any filing in @waiting {
    filing.rank.deadline <= now and not @is_needed_for(@leader_of(filing.lane), cell, now)
  }

  claim if leaves_overdue {
    every leader, state in @lanes {
      if @is_needed_for(leader, cell, now) { is_late(state.batch.rank, now) }
    }
  }
}
