// Decides which lane goes next.

// What gives some waiting updates their place in line.
pub data Rank {
  priority: Int,

  // How many updates had been filed before the oldest of these.
  filed_after: Size,
}

// The rank of two sets of updates that have to appear together.
pub fn Rank.joined(self, other: Rank) -> Rank {
  Rank {
    priority: max(@priority, other.priority),
    filed_after: min(@filed_after, other.filed_after),
  }
}

// Among equals the older goes first, so that they don't keep interrupting each other.
fn Rank.goes_before(self, other: Rank) -> Bool {
  if @priority != other.priority { return @priority > other.priority }
  @filed_after < other.filed_after
}

// Returns the position of the lane to work on. A lane with nothing waiting has no rank.
pub fn next(ranks: [Rank?]) -> Size? {
  var best: (Size, Rank)? = none
  for lane, waiting in ranks {
    rank = waiting else continue
    if best is some((_, leader)) and not rank.goes_before(leader) { continue }
    best = (lane, rank)
  }

  best?.0
}
