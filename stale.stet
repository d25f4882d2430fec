// Takes the updates that wait under one lane out of a cell's queue, and says where the rest end up.

import ./history { Entry, Rule, is_stale, replayed, same_updates, without_stale }

// No entry of the range that waits under `origin` comes before this. A tied lane's updates may make
// the range much longer, and steady replacing mustn't go through it all each time.
internal fn search_start<Update: Owned>(
  queue: [Entry<Update>],
  start: Size,
  end: Size,
  origin: Size,
) -> Size {
  proved require start <= end <= queue.size and are_marks_true(queue)
  claim start <= result <= end
  claim every i in start..result { not is_stale(queue[i], origin) }

  latest = queue[start..end].find_last_where(entry => entry.origin == origin and entry.has_replaced)
  start + (latest else 0)
}

// Removes the entries before `end` that wait under `origin`, and returns where they were. None is
// before `start`, so that part of the queue is left alone, however long it is.
internal fn remove_waiting<Update: Owned>(
  edit queue: List<Entry<Update>>,
  start: Size,
  end: Size,
  origin: Size,
) -> List<Size> {
  proved require start <= end <= queue.size
  proved require every i in 0..start { not is_stale(queue[i], origin) }
  spec before = old queue
  claim identical(queue, kept(before, origin, end, before.size))
  claim every at in 0..=before.size {
    at - gaps_before(at, result) == place(before, origin, end, at)
  }

  var gaps = List<Size>()
  proof keeps_start(queue, origin, end, start)
  for at in start..queue.size {
    // The entries that stay have been moved to the front.
    invariant identical(queue[..at - gaps.size], kept(before, origin, end, at))
    invariant every i in at..queue.size { identical(queue[i], before[i]) }

    if at < end and queue[at].waits_under(origin) {
      gaps.push(at)
    } else {
      queue.swap(at - gaps.size, at)
    }
  }

  queue.truncate(queue.size - gaps.size)
  gaps
}

// Where a position ends up once the entries at `gaps` are gone.
internal fn closed_up(at: Size, gaps: [Size]) -> Size {
  proved require gaps_before(at, gaps) <= at
  claim result == at - gaps_before(at, gaps)

  at - gaps.count(gap => gap < at)
}

pub spec fn gaps_before(at: Int, gaps: [Size]) -> Int { gaps.count(gap => gap < at) }

// Each entry that says it replaced others is the oldest that can be waiting under its origin.
pub spec fn are_marks_true<Update: Owned>(queue: [Entry<Update>]) -> Bool {
  every j in 0..queue.size {
    every i in 0..j {
      if queue[j].has_replaced { not is_stale(queue[i], queue[j].origin) }
    }
  }
}

pub spec fn stays<Update: Owned>(queue: [Entry<Update>], origin: Size, end: Int, at: Int) -> Bool {
  0 <= at < queue.size and (at >= end or not is_stale(queue[at], origin))
}

// What's left of the first `count` entries.
pub spec fn kept<Update: Owned>(
  queue: [Entry<Update>],
  origin: Size,
  end: Int,
  count: Int,
) -> [Entry<Update>] {
  claim result.size == place(queue, origin, end, count)
  decreases count

  if count <= 0 { return [] }
  earlier = kept(queue, origin, end, count - 1)
  if stays(queue, origin, end, count - 1) { earlier + [queue[count - 1]] } else { earlier }
}

// Where a position ends up, which is the number of entries before it that stay.
pub spec fn place<Update: Owned>(queue: [Entry<Update>], origin: Size, end: Int, at: Int) -> Int {
  claim 0 <= result <= max(at, 0)
  decreases at

  if at <= 0 { return 0 }
  place(queue, origin, end, at - 1) + if stays(queue, origin, end, at - 1) { 1 } else { 0 }
}

proof fn keeps_start<Update: Owned>(queue: [Entry<Update>], origin: Size, end: Int, count: Int) {
  require 0 <= count <= queue.size, every i in 0..count { not is_stale(queue[i], origin) }
  claim identical(kept(queue, origin, end, count), queue[..count])
  claim every i in 0..=count { place(queue, origin, end, i) == i }
  decreases count

  if count > 0 { keeps_start(queue, origin, end, count - 1) }
}

pub proof fn kept_is_filtered<Update: Owned>(
  queue: [Entry<Update>],
  origin: Size,
  end: Int,
  count: Int,
) {
  require 0 <= count <= queue.size, 0 <= end

  spec cut = min(end, count)
  claim identical(
    kept(queue, origin, end, count),
    without_stale(queue[..cut], origin) + queue[cut..count],
  )

  decreases count

  if count > 0 { kept_is_filtered(queue, origin, end, count - 1) }
}

// Where each entry that stays came from.
spec fn sources<Update: Owned>(
  queue: [Entry<Update>],
  origin: Size,
  end: Int,
  count: Int,
) -> [Int] {
  decreases count

  if count <= 0 { return [] }
  earlier = sources(queue, origin, end, count - 1)
  if stays(queue, origin, end, count - 1) { earlier + [count - 1] } else { earlier }
}

// The entries that stay keep their order, and there are no others.
proof fn keeps_order<Update: Owned>(queue: [Entry<Update>], origin: Size, end: Int, count: Int) {
  require 0 <= count <= queue.size

  spec after = kept(queue, origin, end, count)
  spec from = sources(queue, origin, end, count)
  claim from.size == after.size
  claim every j in 0..from.size {
    from[j] < count and stays(queue, origin, end, from[j]) and identical(after[j], queue[from[j]])
  }

  claim every j in 0..from.size {
    every i in 0..j { from[i] < from[j] }
  }

  claim every at in 0..=count {
    place(queue, origin, end, at) <= from.size
      and every j in 0..from.size { (j < place(queue, origin, end, at)) == (from[j] < at) }
  }

  decreases count

  if count > 0 { keeps_order(queue, origin, end, count - 1) }
}

// A range that had all of a lane's entries still has those that stay.
pub proof fn keeps_range<Update: Owned>(
  queue: [Entry<Update>],
  origin: Size,
  end: Int,
  lane: Size?,
  from: Int,
  to: Int,
) {
  require 0 <= from <= to <= queue.size,
    every i, entry in queue {
      if entry.lane == lane { from <= i < to }
    }

  spec after = kept(queue, origin, end, queue.size)
  spec new_from = place(queue, origin, end, from)
  spec new_to = place(queue, origin, end, to)
  claim new_from <= new_to <= after.size
  claim every j, entry in after {
    if entry.lane == lane { new_from <= j < new_to }
  }

  keeps_order(queue, origin, end, queue.size)
}

pub proof fn keeps_marks<Update: Owned>(queue: [Entry<Update>], origin: Size, end: Int) {
  require are_marks_true(queue)
  claim are_marks_true(kept(queue, origin, end, queue.size))

  keeps_order(queue, origin, end, queue.size)
}

// One entry that stays, and where it goes.
pub proof fn keeps_entry<Update: Owned>(
  queue: [Entry<Update>],
  origin: Size,
  end: Int,
  at: Int,
  count: Int,
) {
  require stays(queue, origin, end, at), at < count

  spec to = place(queue, origin, end, at)
  claim to < place(queue, origin, end, count) and place(queue, origin, end, at + 1) == to + 1
  claim identical(kept(queue, origin, end, count)[to], queue[at])

  decreases count

  if count > at + 1 { keeps_entry(queue, origin, end, at, count - 1) }
}

// Waiting updates make no difference to the value that's shown.
pub proof fn keeps_shown<Value: Owned + Copy, Update: Owned>(
  rule: Rule<Value, Update>,
  initial: Value,
  retired: [Entry<Update>],
  queue: [Entry<Update>],
  origin: Size,
  end: Int,
  count: Int,
) {
  require 0 <= count <= queue.size

  spec after = retired + kept(queue, origin, end, count)
  claim identical(
    replayed(rule, initial, after, after.size, none),
    replayed(rule, initial, retired + queue, retired.size + count, none),
  )

  decreases count

  if count > 0 {
    keeps_shown(rule, initial, retired, queue, origin, end, count - 1)
  }
}

pub proof fn keeps_retired<Update: Owned>(
  retired: [Entry<Update>],
  queue: [Entry<Update>],
  origin: Size,
) {
  require every entry in retired { entry.lane is none }
  claim identical(without_stale(retired + queue, origin), retired + without_stale(queue, origin))
}
