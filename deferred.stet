// Lets urgent state updates appear ahead of earlier, slower ones across many cells, while the final
// state still honors the order in which they were issued.
//
// File updates to cells under lanes, and call `work` until it's idle. Each call builds part of a
// new version for one lane, and shows that version as soon as it's whole. If you need a cell's
// final value sooner, call `settle`.

pub module

part scheduler/batches, scheduler/changes, scheduler/choosing, scheduler/dropping
part scheduler/law_terms, scheduler/origins, scheduler/ranks, scheduler/ties, scheduler/versions

import ./cell { CellState }
import ./history { Entry, Rule, apply_update, in_issue_order, is_stale, replayed, without_stale }
import ./rank { Rank, is_first_in_line, is_late, would_overtake }

// This is as far as a Size counts. It would take centuries to file so many updates.
const max_filed_count = 1 << 56

// A Cell or a Lane only means something to the Scheduler that returned it.
pub type Cell { index: Size }
Cell is Equal

pub type Lane { index: Size }
Lane is Equal

// What a new version changed: each lane that it showed, with any that were tied to it, and each
// cell that got an update. Neither list has repeats, or any set order.
pub data Version { lanes: List<Lane>, cells: List<Cell> }

pub type Outcome = idle | paused | shown(Version)

// With less than zero, a new update would seem to have been overdue for longer than older ones.
type Wait = Duration where it >= 0s

// Tied lanes all use the batch of one of them, their leader. Any other lane is its own leader.
// An update's origin is the lane that it was filed under, and it waits in that one's leader.
type LaneState {
  priority: Int,
  max_wait: Wait,
  leader: Size,
  batch: Batch = Batch {},

  // The rank of just what was filed under this lane, for when one that's tied to it is withdrawn.
  own_rank: Rank? = none,
}

pub type Scheduler<Value: Owned + Copy, Update: Owned> {
  rule: Rule<Value, Update>,
  cells: List<CellState<Value, Update>> = [],
  lanes: List<LaneState> = [],
  filed_count: Size = 0,

  // The lane that the last slice left unfinished.
  paused: Lane? = none,

  // Every filing whose lane hasn't been shown or withdrawn since. That of a replaced update stays
  // here, since its replacement keeps its deadline and its turn.
  waiting: ProofOnly<List<Filing>> = proof_only([]),
}
  claim every state in @cells { identical(state.past.rule, @rule) }
  claim are_ties_sound(@lanes)
  // No waiting update is forgotten: its cell is in the batch of the lane that it waits in.
  claim every index, state in @cells {
    every leader: Size {
      if state.waits_in(leader) {
        leader < @lanes.size and @lanes[leader].batch.holds(Cell { index })
      }
    }
  }
  claim every leader, state in @lanes { state.batch.is_accurate(@cells, leader) }
  // The paused lane has work left, and only these three calls change which lane that is.
  claim if @paused is some(lane) {
    lane.index < @lanes.size and @lanes[@lanes[lane.index].leader].batch.rank is not none
  }
  claim every pub method except [work, withdraw, settle] { @paused == old @paused }
  // A batch's rank is just the highest priority, the earliest deadline and the oldest of its
  // updates.
  claim ranks_cover(@lanes, @waiting) and ranks_are_earned(@lanes, @waiting)
  // So is each lane's own rank, of just the updates that were filed under it.
  claim are_own_ranks_exact(@lanes, @waiting)
  // An update waits in the lane that leads its origin. A lane has a rank of its own just when an
  // update that was filed under it still waits.
  claim are_origins_sound(@cells, @lanes)
  claim are_numbered(@waiting, @filed_count)
  claim every method { keeps_settings(old @lanes, @lanes) }
  claim every pub method except [file, replace, withdraw, work, settle] { @waiting == old @waiting }

// `apply` says what an update does to a cell's value. It may be called several times for one
// update, on different values.
pub fn Scheduler.new(take apply: fn(edit Value, Update)) -> Scheduler<Value, Update> {
  claim never panics
  claim identical(result.rule, Rule<Value, Update>.new(old apply))
  claim result.cells.size == 0 and result.lanes.size == 0 and result.waiting.size == 0

  Scheduler { rule: Rule<Value, Update>.new(apply) }
}

pub fn Scheduler.add_cell(edit self, take initial: Value) -> Cell {
  claim never panics
  claim result.index == old @cells.size and identical(@cells[..result.index], old @cells)
  claim identical(@cells[result.index].past.initial, old initial) and @history(result).size == 0
  claim identical(@lanes, old @lanes)

  @cells.push(CellState<Value, Update>.new(initial, proof_only(@rule)))
  Cell { index: @cells.size - 1 }
}

// A lane with a higher priority goes first. Once one of its updates has waited for `max_wait`, a
// lane is overdue: it goes ahead of all that aren't, and can't be interrupted. A wait of less
// than zero counts as zero.
pub fn Scheduler.add_lane(edit self, priority: Int, max_wait: Duration) -> Lane {
  claim never panics
  claim result.index == old @lanes.size and identical(@lanes[..result.index], old @lanes)
  claim @leader_of(result) == result.index and identical(@cells, old @cells)
  claim @lanes[result.index].priority == priority
  claim @lanes[result.index].max_wait == if max_wait < 0s { 0s } else { max_wait }

  @lanes.push(LaneState { priority, max_wait: max(max_wait, 0s), leader: @lanes.size })
  Lane { index: @lanes.size - 1 }
}

// The cell's value in the latest version that was shown.
pub fn Scheduler.get(self, cell: Cell) -> read Value {
  claim never panics except [refuse]
  claim before refuse { cell.index >= @cells.size }
  spec all = @history(cell)
  spec past = @cells[cell.index].past

  // It's the updates that have been shown, applied in issue order.
  claim identical(result, replayed(past.rule, past.initial, all, all.size, none))

  // Once none is waiting, that's all of them.
  claim if @is_settled(cell) {
    identical(result, in_issue_order(past.rule, past.initial, all, all.size))
  }

  @check_cell(cell)

  // The cell's own claims say the same of its queue.
  proof @cells[cell.index].shows_history()
  @cells[cell.index].shown
}

// Whether every update that was filed to this cell has been shown or dropped.
pub fn Scheduler.is_settled(self, cell: Cell) -> Bool {
  claim never panics except [refuse]
  claim before refuse { cell.index >= @cells.size }
  claim result == every entry in @history(cell) { entry.leader is none }

  @check_cell(cell)
  @cells[cell.index].is_settled()
}

// Whether the lane, or one that's tied to it, has anything left to show.
pub fn Scheduler.is_waiting(self, lane: Lane) -> Bool {
  claim never panics except [refuse]
  claim before refuse { lane.index >= @lanes.size }
  claim result == @has_filing_in(lane)
  claim result == any state in @cells { state.waits_in(@leader_of(lane)) }

  @check_lane(lane)
  @lanes[@leader_of(lane)].batch.rank is not none
}

// Queues an update. Nothing is applied or shown until `work` or `settle` gets to its lane.
pub fn Scheduler.file(edit self, cell: Cell, lane: Lane, take update: Update, now: MonotonicTime) {
  claim never panics except [refuse]
  claim before refuse {
    cell.index >= old @cells.size
      or lane.index >= old @lanes.size
      or old @filed_count == max_filed_count
  }

  // The update goes at the end of its cell's history, waiting, and no other history changes.
  claim identical(
    @history(cell),
    (old self).history(cell)
      + [Entry { update: old update, leader: @leader_of(lane), origin: lane.index }],
  )

  claim every index, state in @cells {
    index == cell.index or identical(state, (old @cells)[index])
  }

  claim keeps_values(old @cells, @cells)
  claim every index, state in @lanes { state.leader == (old @lanes)[index].leader }

  // It waits with its lane's priority, until a deadline that's just `max_wait` away.
  claim @waiting == old @waiting + [(old self).filing(lane, now)]

  // Its lane will be overdue once it has waited for `max_wait`, if not before.
  claim is_late(@lanes[@leader_of(lane)].batch.rank, now + @lanes[lane.index].max_wait)
  claim postpones_nothing(old self, self)

  // If it's alone in its lane, one step will do, however much is waiting in other lanes.
  claim if not (old self).is_waiting(lane) { @steps_left(@leader_of(lane)) == 1 }

  @check_filing(cell, lane)
  spec filing = @filing(lane, now)
  leader = @leader_of(lane)
  rank_filing(edit @lanes, lane, now, @filed_count)
  edit state = @cells[cell.index]
  @lanes[leader].batch.add_cell(cell, state.is_waiting_in(leader), state.ready_leader() == leader)
  state.file(leader, lane.index, update)
  @filed_count += 1
  @waiting = proof_only(@waiting + [filing])
  proof {
    filing_keeps_origins(old @cells, @cells, old @lanes, @lanes, cell.index, lane.index)
    filing_keeps_own_ranks(old @lanes, old @waiting, @lanes, filing)
    filing_keeps_ranks(old @lanes, old @waiting, @lanes, filing, leader)
    batches_follow_cell(old @cells, @cells, old @lanes, @lanes, cell)
    ties_stay_sound(old @lanes, @lanes)
  }
}

// Files an update, and drops all those that were filed to this cell under this lane and still wait.
// The lane keeps its deadline and its turn, so steady replacing can't hold it back.
pub fn Scheduler.replace(
  edit self,
  cell: Cell,
  lane: Lane,
  take update: Update,
  now: MonotonicTime,
) {
  claim never panics except [refuse]
  claim before refuse {
    cell.index >= old @cells.size
      or lane.index >= old @lanes.size
      or old @filed_count == max_filed_count
  }

  // The cell's history loses just what waited under this lane, and the update goes at its end.
  spec newest = Entry { update: old update, leader: (old self).leader_of(lane), origin: lane.index }
  claim identical(@history(cell), without_stale((old self).history(cell), lane.index) + [newest])

  // The other cells are untouched, along with any paused work in them.
  claim every index, state in @cells {
    index == cell.index or identical(state, (old @cells)[index])
  }

  claim keeps_values(old @cells, @cells) and apply_update never called
  claim every index, state in @lanes { state.leader == (old @lanes)[index].leader }

  // Every lane is ranked just as `file` would have left it.
  claim @waiting == old @waiting + [(old self).filing(lane, now)]
  claim postpones_nothing(old self, self)

  @check_filing(cell, lane)

  // All that was filed under the lane waits in its leader's.
  proof @origins_follow_leader(lane)
  if @cells[cell.index].has_waiting(@leader_of(lane), lane.index) {
    @discard_draft(cell)
    @replace_waiting(cell, lane, update, now)
  } else {
    proof history.drops_nothing(@history(cell), lane.index)
    @file(cell, lane, update, now)
  }
}

// Drops every update that was filed under this lane and still waits, even if it's overdue. Returns
// the cells that lost one, once each. The lane's ties stay, and so do the tied lanes' updates.
pub fn Scheduler.withdraw(edit self, lane: Lane) -> List<Cell> {
  claim never panics except [refuse]
  claim before refuse { lane.index >= old @lanes.size }

  // Each history loses just what waited under this lane. The cells that had none of that are
  // untouched, along with any paused work in them.
  claim is_withdrawn_from(old @cells, @cells, result, lane.index)
  claim lists_just_those_under(result, old @cells, lane.index)
  claim if result.is_empty() { identical(self, old self) }
  claim keeps_values(old @cells, @cells) and apply_update never called
  claim @lanes.size == old @lanes.size
    and every index, state in @lanes { state.leader == (old @lanes)[index].leader }

  // Every lane is ranked by what's left.
  claim @waiting == filed_elsewhere(old @waiting, [lane])
  claim @paused
    == if old @paused is some(paused) and @has_filing_in(paused) { paused } else { none }

  @check_lane(lane)
  proof @origins_follow_leader(lane)
  if @lanes[lane.index].own_rank is none {
    proof filter_all(@waiting, filing => not [lane].has(filing.lane))
    return []
  }

  affected = @cells_under(lane)
  for done, cell in affected {
    invariant differs_only_in_drafts(old self, self) and @paused == old @paused
    invariant every index, state in @cells {
      if affected[..done].has(Cell { index }) {
        not state.has_draft()
      } else {
        identical(state, (old @cells)[index])
      }
    }

    @discard_draft(cell)
  }

  @drop_lane(lane, affected)
  affected
}

// Makes two lanes appear in the same version, along with any that are already tied to either. That
// covers what's waiting now and what's filed before they're shown, and then the tie ends.
pub fn Scheduler.tie(edit self, a: Lane, b: Lane) {
  claim never panics except [refuse]
  claim before refuse { max(a.index, b.index) >= old @lanes.size }
  spec first_before = (old self).leader_of(a)
  spec second_before = (old self).leader_of(b)

  // The two end up with one leader, which takes over the other's followers and waiting updates.
  claim @leader_of(a) == @leader_of(b)
  claim first_before == second_before and identical(self, old self)
    or is_merge_after(old self, self, [first_before], second_before)
    or is_merge_after(old self, self, [second_before], first_before)

  claim postpones_nothing(old self, self)

  // Every cell keeps its paused work, unless that skipped an update that's now to appear with it.
  claim every index, state in @cells {
    state.keeps_work_of((old @cells)[index], first_before, second_before, @leader_of(a))
  }

  @check_lane(a)
  @check_lane(b)
  first = @leader_of(a)
  second = @leader_of(b)
  if first == second { return }

  // Moving a batch visits each of its cells and lanes, so move the smaller.
  if @lanes[first].batch.size() < @lanes[second].batch.size() {
    @move_batch(first, second)
  } else {
    @move_batch(second, first)
  }
}

// Does one slice of work on the lane that should go next, and shows at most one version.
//
// It asks `should_pause` between updates, so it never pauses before it has applied one, and it
// never asks if the lane is overdue at `now`. Work that's paused is kept, except in the cells that
// lose an update, that another lane works on meanwhile, or where it skipped an update that's then
// tied to it.
pub fn Scheduler.work(edit self, now: MonotonicTime, should_pause: fn() -> Bool) -> Outcome {
  claim never panics

  // It's idle just when nothing waits, and then every update has been shown.
  claim (result is :idle) == (old @waiting.size == 0)
  claim if result is :idle {
    every state in @cells { state.is_settled() }
  }

  // Otherwise it works on the lane whose turn it is.
  claim if @worked_on(result) is some(lane) { (old self).goes_next(lane.index, now) }

  // A version adds all that waits in that lane and those tied to it, in every cell, and takes
  // nothing away. Unfinished work is never visible.
  claim if result is :shown(version) {
    version.lanes.first() is some(first)
      and is_version_after(old self, self, [first.index], version)
  } else {
    differs_only_in_drafts(old self, self)
  }

  // Overdue work is shown, without asking whether to pause.
  claim if (old self).has_overdue(now) { result is :shown(_) and wants_pause never called }

  // For other work, it asks between every two updates, and applies no more once the answer is yes.
  claim before apply_update {
    not wants_pause returned true
      and ((old self).has_overdue(now) or wants_pause.calls.size == apply_update.calls.size)
  }

  // It pauses just when it's told to, and the lane that it worked on is then the paused lane.
  claim (result is :paused) == (wants_pause returned true)
  claim (result is :paused) == (@paused is not none)

  // Every slice gets further. The first and last of these are weaker than the claims above, but
  // they're in the form that `finish` in proved.stet needs to show that all lanes finish.
  claim if result is :shown(_) { @waiting.size < old @waiting.size }
  claim if @paused is some(lane) {
    0 < @steps_left(lane.index) < (old self).steps_left(lane.index)
  }

  claim @will_resume()

  leader = @next_leader(now) else return :idle
  is_overdue = @is_overdue(leader, now)
  @paused = none
  while @lanes[leader].batch.unready.last() is some(cell) {
    invariant differs_only_in_drafts(old self, self) and @paused is none
    invariant touches_only(old @cells, @cells, leader)

    // The lane loses no ground.
    invariant @steps_left(leader) <= (old self).steps_left(leader)

    // The loop only goes on while the answer has been no.
    invariant not wants_pause returned true
    invariant if is_overdue {
      wants_pause never called
    } else {
      wants_pause.calls.size == apply_update.calls.size or @lanes[leader].batch.unready.is_empty()
    }

    decreases @steps_left(leader)

    @step(leader, cell)
    if not @lanes[leader].batch.unready.is_empty()
        and not is_overdue
        and wants_pause(should_pause) {
      @paused = Lane { index: leader }
      return :paused
    }
  }

  :shown(@show(leader))
}

// Shows all that waits in the cell, in one version and without pausing. If the cell is settled
// already, it does nothing and returns none.
//
// A lane appears whole, so the version has the cell's lanes and those tied to them, in all of their
// cells. Overdue work isn't overtaken, so it also has any that `work` would have shown before one
// of those. The rest goes on waiting.
pub fn Scheduler.settle(edit self, cell: Cell, now: MonotonicTime) -> Version? {
  claim terminates
  claim never panics except [refuse]
  claim before refuse { cell.index >= old @cells.size }

  // The cell ends up as its updates in issue order, and no cell gains or loses one.
  claim @is_settled_from(old self, cell) and @has_updates_of(old self)

  claim (result is none) == (old self).is_settled(cell)
  claim if result is none { identical(self, old self) and apply_update never called }

  // The version has just the lanes that it needs, each of them whole. The others keep their ranks.
  claim if result is some(version) {
    is_version_after(old self, self, (old self).needed_for(cell, now), version)
      and every index, was in old @lanes {
        version.lanes.has(Lane { index }) == (old self).is_needed_for(was.leader, cell, now)
      }
      and @paused
        == if old @paused is some(lane) and not version.lanes.has(lane) { lane } else { none }
  }

  // If it leaves overdue work waiting, then all that it showed was overdue too.
  claim if result is some(version) and @has_overdue(now) {
    every lane in version.lanes {
      is_late((old @lanes)[(old self).leader_of(lane)].batch.rank, now)
    }
  }

  // If nothing is overdue, it shows no lane that the cell doesn't wait for.
  claim if result is some(version) and not (old self).has_overdue(now) {
    every lane in version.lanes {
      (old @cells)[cell.index].waits_in((old self).leader_of(lane))
    }
  }

  @check_cell(cell)
  if @cells[cell.index].is_settled() { return none }
  proof @needs_follow_deadlines(cell, now)
  needed = @needed_for(cell, now)
  prove every leader: Size {
    if @cells[cell.index].waits_in(leader) { needed.has(leader) }
  }

  version = @show_together(needed)
  proof showing_settles(old self, self, needed, cell)

  // Overdue work that's left is in a lane that wasn't needed.
  prove if @has_overdue(now) {
    any filing in old @waiting {
      filing.rank.deadline <= now
        and not (old self).is_needed_for((old self).leader_of(filing.lane), cell, now)
    }
  }

  version
}

fn Scheduler.check_cell(self, cell: Cell) {
  if cell.index >= @cells.size { refuse(:unknown_cell) }
}

fn Scheduler.check_lane(self, lane: Lane) {
  if lane.index >= @lanes.size { refuse(:unknown_lane) }
}

// As this is `inline`, its callers need no guard on the count.
inline fn Scheduler.check_filing(self, cell: Cell, lane: Lane) {
  @check_cell(cell)
  @check_lane(lane)
  if @filed_count == max_filed_count { refuse(:too_many_updates) }
}

type Mistake = unknown_cell | unknown_lane | too_many_updates

// The public calls use this in place of a `require`. An importer that has to prove its guards
// couldn't prove one about private fields.
fn refuse(mistake: Mistake) -> never {
  match mistake {
    :unknown_cell => panic("the cell is from another scheduler")
    :unknown_lane => panic("the lane is from another scheduler")
    :too_many_updates => panic("2^56 updates have been filed")
  }
}
