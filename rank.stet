// Decides which lane goes next. Tied lanes take their turn as one, so only leaders have ranks here,
// and a leader is known by its position in the list.

// What gives some waiting updates their place in line.
pub data Rank {
  priority: Int,

  // When the first of these becomes overdue.
  deadline: MonotonicTime,

  // How many updates had been filed before the oldest of these.
  filed_after: Size,
}

// The rank of two sets of updates that have to appear together. The second may be empty.
pub fn Rank.joined(self, waiting: Rank?) -> Rank {
  other = waiting else return self
  Rank {
    priority: max(@priority, other.priority),
    deadline: min(@deadline, other.deadline),
    filed_after: min(@filed_after, other.filed_after),
  }
}

pub fn Rank.is_overdue(self, now: MonotonicTime) -> Bool { now >= @deadline }

// Overdue work goes by deadline and not by priority, or an urgent lane that's always overdue would
// starve the rest. Among equals the older goes first, so they don't keep interrupting each other.
fn Rank.goes_before(self, other: Rank, now: MonotonicTime) -> Bool {
  if @is_overdue(now) or other.is_overdue(now) {
    if @deadline != other.deadline { return @deadline < other.deadline }
  } else if @priority != other.priority {
    return @priority > other.priority
  }

  @filed_after < other.filed_after
}

// Returns the position of the lane to work on. A lane with nothing waiting has no rank. `paused` is
// the lane that the last slice left unfinished, which keeps its turn if it's now overdue.
pub fn next(ranks: [Rank?], paused: Size?, now: MonotonicTime) -> Size? {
  require if paused is some(leader) { leader < ranks.size }
  claim (result is none) == ranks.all(rank => rank is none)
  claim if paused is some(leader) and is_late(ranks[leader], now) {
    result == leader
  } else {
    if result is some(best) { is_first_in_line(ranks, best, now) }
  }

  if paused is some(leader) and ranks[leader] is some(rank) and rank.is_overdue(now) {
    return leader
  }

  var best: (Size, Rank)? = none
  for leader, waiting in ranks {
    invariant (best is none) == every i in 0..leader { ranks[i] is none }
    invariant if best is some((at, chosen)) {
      at < leader
        and ranks[at] == chosen
        and every i in 0..leader { is_behind(ranks[i], chosen, now) }
    }

    rank = waiting else continue
    if best is some((_, chosen)) and not rank.goes_before(chosen, now) { continue }
    best = (leader, rank)
  }

  best?.0
}

// Returns the wanted lanes, and the overdue ones that `next` would take before any one of those.
internal fn with_overdue(
  ranks: [Rank?],
  paused: Size?,
  wanted: [Size],
  now: MonotonicTime,
) -> List<Size> {
  proved require every leader in wanted { leader < ranks.size }
  claim every j, leader in result {
    leader < ranks.size and every i in 0..j { result[i] < leader }
  }

  claim every leader in 0..ranks.size {
    result.has(leader) == any own in wanted {
      own == leader or would_overtake(own, ranks[own], leader, ranks[leader], paused, now)
    }
  }

  var leaders = List<Size>()
  for leader in 0..ranks.size {
    if wanted.any(other => other == leader or is_overdue_ahead(ranks, paused, leader, other, now)) {
      leaders.push(leader)
    }
  }

  leaders
}

fn is_overdue_ahead(
  ranks: [Rank?],
  paused: Size?,
  leader: Size,
  other: Size,
  now: MonotonicTime,
) -> Bool {
  rank = ranks[leader] else return false
  other_rank = ranks[other] else return false
  if not rank.is_overdue(now) or paused == other and other_rank.is_overdue(now) { return false }
  paused == leader or rank.goes_before(other_rank, now)
}

pub spec fn is_late(waiting: Rank?, now: MonotonicTime) -> Bool {
  waiting is some(rank) and rank.deadline <= now
}

// The whole order: overdue work by deadline, then the rest by priority, and equals by age.
spec fn is_behind(waiting: Rank?, chosen: Rank, now: MonotonicTime) -> Bool {
  rank = waiting else return true
  is_younger = rank.filed_after >= chosen.filed_after
  if chosen.deadline <= now {
    rank.deadline > chosen.deadline or rank.deadline == chosen.deadline and is_younger
  } else {
    now < rank.deadline
      and (rank.priority < chosen.priority or rank.priority == chosen.priority and is_younger)
  }
}

pub spec fn is_first_in_line(ranks: [Rank?], leader: Size, now: MonotonicTime) -> Bool {
  ranks.get(leader) is some(some(chosen)) and every rank in ranks { is_behind(rank, chosen, now) }
}

// Whether showing one lane while another waits would go ahead of overdue work.
pub spec fn would_overtake(
  shown: Size,
  shown_rank: Rank?,
  left: Size,
  left_rank: Rank?,
  paused: Size?,
  now: MonotonicTime,
) -> Bool {
  chosen = shown_rank else return false
  is_resumed = paused == shown and chosen.deadline <= now
  is_late(left_rank, now)
    and not is_resumed
    and (paused == left or not is_behind(left_rank, chosen, now))
}
