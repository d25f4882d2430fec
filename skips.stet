// Follows and keeps each waiting entry's `skip`, by which a search goes from one of a lane's
// updates to the one before, however many keystrokes are between them.

import ./history { Entry }

// It's quicker to look at a few entries than to keep a skip over them.
internal const shortest = 8

// The skip over this many entries. A search just looks at any that it leaves out.
internal fn over(count: Size) -> u32 {
  claim result <= count

  if count < shortest { 0 } else { u32(min(count, Int(u32.max_value()))) }
}

// Where a search for the lane's entries looks next, once it has looked at this one.
internal fn previous<Update: Owned>(queue: [Entry<Update>], leader: Size, at: Size) -> Int {
  entry = queue[at]
  if entry.skip > 0 and entry.leader == leader { at - 1 - entry.skip } else { at - 1 }
}

// Moves a range's entries from the source lane to the target, and sets the skips of all that the
// target then has there. It has none between `after` and the range. Returns where the last one
// ends, or `after` if there's none.
internal fn link<Update: Owned>(
  edit queue: List<Entry<Update>>,
  source: Size,
  target: Size,
  after: Size,
  start: Size,
  end: Size,
) -> Size {
  proved require after <= start <= end <= queue.size
  proved require every i in after..start { queue[i].leader != target }
  claim is_linked(old queue, queue, source, target, start, end)
  claim after <= result <= end and every i in result..end { queue[i].leader != target }

  var last_end = after
  for at in start..end {
    // The range is done up to here.
    invariant is_linked(old queue, queue, source, target, start, at)
    invariant after <= last_end <= at and every i in last_end..at { queue[i].leader != target }

    edit entry = queue[at]
    leader = entry.leader else continue
    if leader != source and leader != target { continue }

    // Most of the target's own entries are next to each other, and it's quicker not to write those.
    if leader == source or at > last_end or entry.skip > 0 {
      entry.leader = target
      entry.skip = over(at - last_end)
    }

    last_end = at + 1
  }

  last_end
}

// Sets the skips of a lane's entries in a range, once some have been dropped. Each would otherwise
// still stop where a dropped one was, and later searches would go through the keystrokes before it.
// Linking a lane to itself moves nothing, so it does just that.
internal inline fn relink<Update: Owned>(
  edit queue: List<Entry<Update>>,
  leader: Size,
  after: Size,
  start: Size,
  end: Size,
) -> Size {
  proved require after <= start <= end <= queue.size
  proved require every i in after..start { queue[i].leader != leader }

  link(edit queue, leader, leader, after, start, end)
}

// Just the range's entries in the two lanes have changed, and none skips another of the target's.
pub spec fn is_linked<Update: Owned>(
  before: [Entry<Update>],
  after: [Entry<Update>],
  source: Size,
  target: Size,
  start: Size,
  end: Size,
) -> Bool {
  after.size == before.size and every j, was in before {
    if start <= j < end and (was.leader == source or was.leader == target) {
      identical(after[j], Entry { ..was, leader: target, skip: after[j].skip })
        and every i in 0..j {
          if after[i].leader == target { i < j - after[j].skip }
        }
    } else {
      identical(after[j], was)
    }
  }
}

// No waiting entry skips over another in its lane.
pub spec fn are_skips_true<Update: Owned>(queue: [Entry<Update>]) -> Bool {
  every j in 0..queue.size {
    every i in 0..j {
      if queue[j].leader is not none and queue[i].leader == queue[j].leader {
        i < j - queue[j].skip
      }
    }
  }
}
