// Takes the updates that wait under one lane out of a cell's queue, and says where the rest end up.

import ./history {
  Entry, Rule, differ_only_in_hints, is_stale, replayed, same_updates, without_hints, without_stale,
}
import ./skips { are_skips_true }

// Searches back from `from` to `start`, for an entry that waits under `origin`. It may skip those
// that aren't in the leader's lane.
internal inline fn newest<Update: Owned>(
  queue: [Entry<Update>],
  leader: Size,
  start: Size,
  from: Int,
  origin: Size,
) -> Size? {
  proved require from < queue.size and are_skips_true(queue)
  claim if result is some(last) { start <= last <= from and is_stale(queue[last], origin) }
  claim every i, entry in queue {
    if start <= i <= from and is_stale(entry, origin) and entry.leader == leader {
      result is some(last) and i <= last
    }
  }

  var at = from
  while at >= start {
    // The part that has been searched has none.
    invariant at <= from and every i, entry in queue {
      not (at < i <= from and is_stale(entry, origin) and entry.leader == leader)
    }

    decreases at

    if queue[at].waits_under(origin) { return at }
    if queue[at].skip > 0 {
      at = skips.previous(queue, leader, at)
    } else {
      // One scan gets past the entries that neither match nor skip, which is quicker than stepping.
      stop = queue[start..at].find_last_where(entry => entry.origin == origin or entry.skip > 0)
      at = start + try stop
    }
  }

  none
}

// The first entry that waits under `origin`, of the lane whose entries are from `start` to `end`.
internal fn oldest<Update: Owned>(
  queue: [Entry<Update>],
  leader: Size,
  start: Size,
  end: Size,
  origin: Size,
) -> Size? {
  proved require start <= end <= queue.size and are_marks_true(queue) and are_skips_true(queue)
  proved require every i, entry in queue {
    if is_stale(entry, origin) { entry.leader == leader and start <= i < end }
  }

  claim if result is some(first) { start <= first < end and is_stale(queue[first], origin) }
  claim every i in 0..(result else queue.size) { not is_stale(queue[i], origin) }

  var found = try newest(queue, leader, start, end - 1, origin)

  // A tied lane may have many more entries, and steady replacing mustn't go through them each time.
  while not queue[found].has_replaced {
    // What's been found is one of them, and each pass finds an older one.
    invariant start <= found < end and is_stale(queue[found], origin)
    decreases found

    found = newest(queue, leader, start, skips.previous(queue, leader, found), origin) else break
  }

  found
}

// Removes the entries that wait under `origin`, and returns where they were. None is before
// `start`, so that part of the queue is left alone, however long it is.
internal fn remove_waiting<Update: Owned>(
  edit queue: List<Entry<Update>>,
  start: Size,
  origin: Size,
) -> List<Size> {
  proved require start <= queue.size
  proved require every i in 0..start { not is_stale(queue[i], origin) }
  proved require are_skips_true(queue)
  spec before = old queue
  claim differ_only_in_skips(queue, kept(before, origin, before.size))
  claim are_skips_true(queue) and every i in 0..start { queue[i].leader == before[i].leader }
  claim every at in 0..=before.size { at - gaps_before(at, result) == place(before, origin, at) }

  var gaps = List<Size>()
  proof keeps_start(queue, origin, start)
  for at in start..queue.size {
    // The entries that stay have been moved to the front.
    invariant gaps.size <= at
      and differ_only_in_skips(queue[..at - gaps.size], kept(before, origin, at))
    invariant are_skips_true(queue[..at - gaps.size])

    // Nothing before `start` has changed.
    invariant start <= at - gaps.size
      and every i in 0..start { queue[i].leader == before[i].leader }

    // The gaps are in order, and say where each position so far ends up.
    invariant is_ascending(gaps) and every gap in gaps { gap < at }
    invariant every i in 0..=at { i - gaps_before(i, gaps) == place(before, origin, i) }
    invariant every i in at..queue.size { identical(queue[i], before[i]) }

    if queue[at].waits_under(origin) {
      gaps.push(at)
    } else {
      proof keeps_skip(before, origin, at)
      edit entry = queue[at]
      if entry.skip > 0 and entry.leader is not none {
        entry.skip -= u32(gaps_from(at - entry.skip, gaps))
      }

      queue.swap(at - gaps.size, at)
    }
  }

  queue.truncate(queue.size - gaps.size)
  gaps
}

// How many of the gaps are at this position or after it.
fn gaps_from(at: Int, gaps: [Size]) -> Size {
  proved require is_ascending(gaps)
  claim result == gaps.size - gaps_before(at, gaps)

  earlier = if gaps.find_last_where(gap => gap < at) is some(last) { last + 1 } else { 0 }
  gaps.size - earlier
}

spec fn is_ascending(gaps: [Size]) -> Bool {
  every j in 0..gaps.size {
    every i in 0..j { gaps[i] < gaps[j] }
  }
}

// Where a position ends up once the entries at `gaps` are gone.
internal fn closed_up(at: Size, gaps: [Size]) -> Size {
  proved require gaps_before(at, gaps) <= at
  claim result == at - gaps_before(at, gaps)

  at - gaps.count(gap => gap < at)
}

pub spec fn gaps_before(at: Int, gaps: [Size]) -> Int { gaps.count(gap => gap < at) }

pub spec fn differ_only_in_skips<Update: Owned>(a: [Entry<Update>], b: [Entry<Update>]) -> Bool {
  differ_only_in_hints(a, b) and every i in 0..a.size { a[i].has_replaced == b[i].has_replaced }
}

// Each entry that says it replaced others is the oldest that can be waiting under its origin.
pub spec fn are_marks_true<Update: Owned>(queue: [Entry<Update>]) -> Bool {
  every j in 0..queue.size {
    every i in 0..j {
      if queue[j].has_replaced { not is_stale(queue[i], queue[j].origin) }
    }
  }
}

pub spec fn stays<Update: Owned>(queue: [Entry<Update>], origin: Size, at: Int) -> Bool {
  0 <= at < queue.size and not is_stale(queue[at], origin)
}

// What's left of the first `count` entries.
pub spec fn kept<Update: Owned>(
  queue: [Entry<Update>],
  origin: Size,
  count: Int,
) -> [Entry<Update>] {
  claim result.size == place(queue, origin, count)
  decreases count

  if count <= 0 { return [] }
  earlier = kept(queue, origin, count - 1)
  if stays(queue, origin, count - 1) { earlier + [queue[count - 1]] } else { earlier }
}

// Where a position ends up, which is the number of entries before it that stay.
pub spec fn place<Update: Owned>(queue: [Entry<Update>], origin: Size, at: Int) -> Int {
  claim 0 <= result <= max(at, 0)
  decreases at

  if at <= 0 { return 0 }
  place(queue, origin, at - 1) + if stays(queue, origin, at - 1) { 1 } else { 0 }
}

pub proof fn keeps_start<Update: Owned>(queue: [Entry<Update>], origin: Size, count: Int) {
  require 0 <= count <= queue.size, every i in 0..count { not is_stale(queue[i], origin) }
  claim identical(kept(queue, origin, count), queue[..count])
  claim every i in 0..=count { place(queue, origin, i) == i }
  decreases count

  if count > 0 { keeps_start(queue, origin, count - 1) }
}

pub proof fn kept_is_filtered<Update: Owned>(queue: [Entry<Update>], origin: Size, count: Int) {
  require 0 <= count <= queue.size
  claim identical(kept(queue, origin, count), without_stale(queue[..count], origin))
  decreases count

  if count > 0 { kept_is_filtered(queue, origin, count - 1) }
}

// Where each entry that stays came from.
spec fn sources<Update: Owned>(queue: [Entry<Update>], origin: Size, count: Int) -> [Int] {
  decreases count

  if count <= 0 { return [] }
  earlier = sources(queue, origin, count - 1)
  if stays(queue, origin, count - 1) { earlier + [count - 1] } else { earlier }
}

// The entries that stay keep their order, and there are no others.
proof fn keeps_order<Update: Owned>(queue: [Entry<Update>], origin: Size, count: Int) {
  require 0 <= count <= queue.size

  spec after = kept(queue, origin, count)
  spec from = sources(queue, origin, count)
  claim from.size == after.size
  claim every j in 0..from.size {
    from[j] < count and stays(queue, origin, from[j]) and identical(after[j], queue[from[j]])
  }

  claim every j in 0..from.size {
    every i in 0..j { from[i] < from[j] }
  }

  claim every at in 0..=count {
    place(queue, origin, at) <= from.size
      and every j in 0..from.size { (j < place(queue, origin, at)) == (from[j] < at) }
  }

  decreases count

  if count > 0 { keeps_order(queue, origin, count - 1) }
}

// A range that had all of a lane's entries still has those that stay.
pub proof fn keeps_range<Update: Owned>(
  queue: [Entry<Update>],
  origin: Size,
  leader: Size?,
  from: Int,
  to: Int,
) {
  require 0 <= from <= to <= queue.size,
    every i, entry in queue {
      if entry.leader == leader { from <= i < to }
    }

  spec after = kept(queue, origin, queue.size)
  spec new_from = place(queue, origin, from)
  spec new_to = place(queue, origin, to)
  claim new_from <= new_to <= after.size
  claim every j, entry in after {
    if entry.leader == leader { new_from <= j < new_to }
  }

  keeps_order(queue, origin, queue.size)
}

// What's left of the entries that a waiting one skips still has none of its lane's.
proof fn keeps_skip<Update: Owned>(queue: [Entry<Update>], origin: Size, at: Int) {
  require 0 <= at < queue.size and are_skips_true(queue)

  spec from = place(queue, origin, max(at - queue[at].skip, 0))
  claim from <= place(queue, origin, at)
  claim every j, entry in kept(queue, origin, at) {
    if entry.leader is not none and entry.leader == queue[at].leader { j < from }
  }

  keeps_order(queue, origin, at)
}

pub proof fn keeps_marks<Update: Owned>(queue: [Entry<Update>], origin: Size) {
  require are_marks_true(queue)
  claim are_marks_true(kept(queue, origin, queue.size))

  keeps_order(queue, origin, queue.size)
}

// One entry that stays, and where it goes.
pub proof fn keeps_entry<Update: Owned>(queue: [Entry<Update>], origin: Size, at: Int, count: Int) {
  require stays(queue, origin, at), at < count

  spec to = place(queue, origin, at)
  claim to < place(queue, origin, count) and place(queue, origin, at + 1) == to + 1
  claim identical(kept(queue, origin, count)[to], queue[at])

  decreases count

  if count > at + 1 { keeps_entry(queue, origin, at, count - 1) }
}

// Waiting updates make no difference to the value that's shown.
pub proof fn keeps_shown<Value: Owned + Copy, Update: Owned>(
  rule: Rule<Value, Update>,
  initial: Value,
  retired: [Entry<Update>],
  queue: [Entry<Update>],
  origin: Size,
  count: Int,
) {
  require 0 <= count <= queue.size

  spec after = retired + kept(queue, origin, count)
  claim identical(
    replayed(rule, initial, after, after.size, none),
    replayed(rule, initial, retired + queue, retired.size + count, none),
  )

  decreases count

  if count > 0 {
    keeps_shown(rule, initial, retired, queue, origin, count - 1)
  }
}

pub proof fn keeps_retired<Update: Owned>(
  retired: [Entry<Update>],
  queue: [Entry<Update>],
  origin: Size,
) {
  require every entry in retired { entry.leader is none }
  claim identical(without_stale(retired + queue, origin), retired + without_stale(queue, origin))
}

// Hints make no difference to what's dropped.
pub proof fn ignores_hints<Update: Owned>(entries: [Entry<Update>], origin: Size) {
  claim identical(
    without_stale(without_hints(entries), origin),
    without_hints(without_stale(entries, origin)),
  )

  unfold without_hints(entries)
  unfold without_hints(without_stale(entries, origin))
}
