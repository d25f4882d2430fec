// What a cell's value should be, given every update that was filed to it and not dropped. The
// claims are written in these terms, and none of the spec functions is compiled.

// The caller's rule for what an update does to a value. `apply` is private, so other modules can
// only get at it through `apply_update`, whose calls the claims count.
pub type Rule<Value, Update> { apply: fn(edit Value, Update) }

pub fn Rule.new(take apply: fn(edit Value, Update)) -> Rule<Value, Update> {
  claim identical(result.apply, old apply)

  Rule { apply }
}

internal fn apply_update<Value: Owned + Copy, Update: Owned>(
  rule: Rule<Value, Update>,
  edit value: Value,
  update: Update,
) {
  rule.apply(edit value, update)
}

pub data Entry<Update: Owned> {
  update: Update,

  // The lane that the update waits in, which a tie can change. It's none once it has been shown.
  leader: Size?,

  // The lane that it was filed under.
  origin: Size,

  // The last two fields are hints, which only speed up a search. If this update replaced others,
  // no older one waits under its origin, so a search can stop here.
  has_replaced: Bool = false,

  // While it waits, this many entries just before it in the queue are known not to be its lane's.
  skip: u32 = 0,
}

// Whether the update was filed under this lane, and hasn't been shown.
pub fn Entry.waits_under(self, origin: Size) -> Bool { @leader is not none and @origin == origin }

internal fn applied<Value: Owned + Copy, Update: Owned>(
  rule: Rule<Value, Update>,
  value: Value,
  update: Update,
) -> Value {
  var next = copy value
  rule.apply(edit next, update)
  next
}

// A working version has the updates that were shown and those of one lane. With no lane, this
// describes the version that's shown.
pub spec fn is_included<Update: Owned>(entry: Entry<Update>, leader: Size?) -> Bool {
  entry.leader is none or entry.leader == leader
}

// The value after the first `count` entries, skipping those that the version doesn't include.
pub spec fn replayed<Value: Owned + Copy, Update: Owned>(
  rule: Rule<Value, Update>,
  initial: Value,
  entries: [Entry<Update>],
  count: Int,
  leader: Size?,
) -> Value {
  decreases count

  if not 0 < count <= entries.size { return initial }
  before = replayed(rule, initial, entries, count - 1, leader)
  entry = entries[count - 1]
  if is_included(entry, leader) { applied(rule, before, entry.update) } else { before }
}

// The value after the first `count` entries, whatever their lanes.
pub spec fn in_issue_order<Value: Owned + Copy, Update: Owned>(
  rule: Rule<Value, Update>,
  initial: Value,
  entries: [Entry<Update>],
  count: Int,
) -> Value {
  claim if every entry in entries { entry.leader is none } {
    identical(result, replayed(rule, initial, entries, count, none))
  }

  decreases count

  if not 0 < count <= entries.size { return initial }
  applied(rule, in_issue_order(rule, initial, entries, count - 1), entries[count - 1].update)
}

// Two versions that include the same updates have the same value.
pub proof fn same_updates<Value: Owned + Copy, Update: Owned>(
  rule: Rule<Value, Update>,
  initial: Value,
  count: Int,
  a: [Entry<Update>],
  a_leader: Size?,
  b: [Entry<Update>],
  b_leader: Size?,
) {
  require 0 <= count <= a.size, count <= b.size
  require every i in 0..count {
    identical(a[i].update, b[i].update)
      and is_included(a[i], a_leader) == is_included(b[i], b_leader)
  }

  claim identical(
    replayed(rule, initial, a, count, a_leader),
    replayed(rule, initial, b, count, b_leader),
  )
  decreases count

  if count > 0 {
    same_updates(rule, initial, count - 1, a, a_leader, b, b_leader)
  }
}

// `after` has the same updates as `before`, and just those in the sources have changed lanes.
pub spec fn is_relabeled<Update: Owned>(
  before: [Entry<Update>],
  after: [Entry<Update>],
  sources: [Size],
  target: Size?,
) -> Bool {
  after.size == before.size and every i in 0..before.size {
    identical(after[i].update, before[i].update)
      and after[i].origin == before[i].origin
      and after[i].has_replaced == before[i].has_replaced
      and after[i].leader
        == if before[i].leader is some(leader) and sources.has(leader) {
          target
        } else {
          before[i].leader
        }
  }
}

// A hint is about an entry's place in a queue, and is no part of a cell's history.
pub spec fn without_hints<Update: Owned>(entries: [Entry<Update>]) -> [Entry<Update>] {
  opaque

  claim differ_only_in_hints(entries, result) and have_no_hints(result)

  entries.map(entry => without_its_hints(entry))
}

// This is apart, with a claim of its own, so that it can be proved for updates that hold a
// function.
spec fn without_its_hints<Update: Owned>(entry: Entry<Update>) -> Entry<Update> {
  claim identical(result.update, entry.update)

  Entry { ..entry, has_replaced: false, skip: 0 }
}

pub proof fn is_without_hints<Update: Owned>(entries: [Entry<Update>], plain: [Entry<Update>]) {
  require differ_only_in_hints(entries, plain) and have_no_hints(plain)
  claim identical(plain, without_hints(entries))
}

pub spec fn differ_only_in_hints<Update: Owned>(a: [Entry<Update>], b: [Entry<Update>]) -> Bool {
  a.size == b.size and every i in 0..a.size {
    identical(a[i].update, b[i].update)
      and a[i].leader == b[i].leader
      and a[i].origin == b[i].origin
  }
}

spec fn have_no_hints<Update: Owned>(entries: [Entry<Update>]) -> Bool {
  every entry in entries { not entry.has_replaced and entry.skip == 0 }
}

// Whether replacing or withdrawing under this lane has to drop the entry.
pub spec fn is_stale<Update: Owned>(entry: Entry<Update>, origin: Size) -> Bool {
  entry.origin == origin and entry.leader is not none
}

pub spec fn without_stale<Update: Owned>(
  entries: [Entry<Update>],
  origin: Size,
) -> [Entry<Update>] {
  entries.filter(entry => not is_stale(entry, origin))
}

pub proof fn drops_nothing<Update: Owned>(entries: [Entry<Update>], origin: Size) {
  require every entry in entries { not is_stale(entry, origin) }
  claim identical(without_stale(entries, origin), entries)
}

spec fn shown_of<Update: Owned>(entries: [Entry<Update>]) -> [Entry<Update>] {
  entries.filter(entry => entry.leader is none)
}

// Dropping takes back nothing that has been shown, and doesn't reorder it.
pub proof fn takes_nothing_back<Update: Owned>(entries: [Entry<Update>], origin: Size) {
  claim identical(shown_of(without_stale(entries, origin)), shown_of(entries))
  decreases entries.size

  if entries.last() is some(last) {
    earlier = entries[..entries.size - 1]
    takes_nothing_back(earlier, origin)
  }
}
