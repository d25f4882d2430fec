// Lets urgent state updates appear ahead of earlier, slower ones across many cells, while the final
// state still honors the order in which they were issued.
//
// File updates to cells under lanes, and call `work` until it's idle. Each call builds part of a
// new version for one lane, and shows that version as soon as it's whole.

pub module

import ./cell as cells
import ./history { Rule }
import ./rank { Rank }

// A Cell or a Lane only means something to the Scheduler that returned it.
pub type Cell { index: Size }
Cell is Equal

pub type Lane { index: Size }
Lane is Equal

// What a new version changed: a lane with any that were tied to it, and each cell that got an
// update. Neither list has repeats, or any set order.
pub data Version { lanes: List<Lane>, cells: List<Cell> }

pub type Outcome = idle | paused | shown(Version)

// The updates that wait in a lane and in those tied to it, which will all appear in one version.
type Batch {
  // The other lanes that file their updates here.
  followers: List<Lane> = [],

  // This is none while nothing is waiting.
  rank: Rank? = none,
  cells: List<Cell> = [],

  // Those of `cells` whose drafts aren't ready. Work goes on with the last.
  unready: List<Cell> = [],
}

// Tied lanes all use the batch of one of them, their leader. Any other lane is its own leader.
// Cells only ever hear of leaders.
type LaneState { priority: Int, max_wait: Duration, leader: Size, batch: Batch = Batch {} }

pub type Scheduler<Value: Owned + Copy, Update: Owned> {
  rule: Rule<Value, Update>,
  cells: List<cells.Cell<Value, Update>> = [],
  lanes: List<LaneState> = [],
  filed_count: Size = 0,

  // The lane that the last slice left unfinished.
  paused: Lane? = none,
}
  claim every state in @cells { identical(state.past.rule, @rule) }

// `apply` says what an update does to a cell's value. It may be called several times for one
// update, on different values.
pub fn Scheduler.new(take apply: fn(edit Value, Update)) -> Scheduler<Value, Update> {
  Scheduler { rule: Rule { apply } }
}

pub fn Scheduler.add_cell(edit self, take initial: Value) -> Cell {
  @cells.push(cells.Cell<Value, Update>.new(initial, proof_only(@rule)))
  Cell { index: @cells.size - 1 }
}

// A lane with a higher priority goes first. Once one of its updates has waited for `max_wait`, a
// lane is overdue: it goes ahead of all that aren't, and can't be interrupted.
pub fn Scheduler.add_lane(edit self, priority: Int, max_wait: Duration) -> Lane {
  @lanes.push(LaneState { priority, max_wait, leader: @lanes.size })
  Lane { index: @lanes.size - 1 }
}

// The cell's value in the latest version that was shown.
pub fn Scheduler.get(self, cell: Cell) -> read Value { @cells[cell.index].shown }

// Whether every update that was filed to this cell has been shown.
pub fn Scheduler.is_settled(self, cell: Cell) -> Bool { @cells[cell.index].is_settled() }

// Whether the lane, or one that's tied to it, has anything left to show.
pub fn Scheduler.is_waiting(self, lane: Lane) -> Bool {
  @lanes[@leader_of(lane)].batch.rank is not none
}

fn Scheduler.leader_of(self, lane: Lane) -> Size { @lanes[lane.index].leader }

// Queues an update. Nothing is applied or shown until `work` gets to its lane.
pub fn Scheduler.file(edit self, cell: Cell, lane: Lane, take update: Update, now: MonotonicTime) {
  LaneState { priority, max_wait, .. } = @lanes[lane.index]
  rank = Rank { priority, deadline: now + max_wait, filed_after: @filed_count }
  leader = @leader_of(lane)
  edit state = @cells[cell.index]
  edit batch = @lanes[leader].batch
  batch.add_rank(rank)
  batch.add_cell(cell, state.is_waiting_in(leader), state.ready_lane() == leader)
  state.file(leader, update)
  @filed_count += 1
}

// Makes two lanes appear in the same version, along with any that are already tied to either. That
// covers what's waiting now and what's filed before they're shown, and then the tie ends.
pub fn Scheduler.tie(edit self, a: Lane, b: Lane) {
  first = @leader_of(a)
  second = @leader_of(b)
  if first == second { return }

  // The batch that moves loses its drafts, so move the smaller.
  if @lanes[first].batch.size() < @lanes[second].batch.size() {
    @move_batch(first, second)
  } else {
    @move_batch(second, first)
  }
}

fn Scheduler.move_batch(edit self, source: Size, target: Size) {
  moved = replace(edit @lanes[source].batch, Batch {})
  for lane in moved.followers + [Lane { index: source }] {
    @lanes[lane.index].leader = target
    @lanes[target].batch.followers.push(lane)
  }

  edit batch = @lanes[target].batch
  if moved.rank is some(rank) { batch.add_rank(rank) }
  for cell in moved.cells {
    edit state = @cells[cell.index]
    batch.add_cell(cell, state.is_waiting_in(target), state.ready_lane() == target)
    state.move(source, target)
  }
}

fn Batch.size(self) -> Int { @cells.size + @followers.size }

fn Batch.add_rank(edit self, rank: Rank) {
  @rank = if @rank is some(current) { current.joined(rank) } else { rank }
}

// Notes that a cell has more work for this batch, given how it stood before.
fn Batch.add_cell(edit self, cell: Cell, was_waiting: Bool, was_ready: Bool) {
  if not was_waiting { @cells.push(cell) }
  if not was_waiting or was_ready { @unready.push(cell) }
}

// Does one slice of work on the lane that should go next, and shows at most one version.
//
// It asks `should_pause` between updates, so it always applies at least one, and it never asks if
// the lane is overdue at `now`. Work that's paused is kept, except in the cells that another lane
// works on meanwhile.
pub fn Scheduler.work(edit self, now: MonotonicTime, should_pause: fn() -> Bool) -> Outcome {
  ranks = @lanes.map(state => state.batch.rank)
  lane = rank.next(ranks, @paused.map(paused => @leader_of(paused)), now) else return :idle
  is_overdue = ranks[lane] is some(chosen) and chosen.is_overdue(now)
  @paused = none
  loop {
    @step(lane)
    if @lanes[lane].batch.unready.is_empty() { return :shown(@show(lane)) }
    if not is_overdue and should_pause() {
      @paused = Lane { index: lane }
      return :paused
    }
  }
}

// Applies one update to the lane's working version.
fn Scheduler.step(edit self, lane: Size) {
  cell = @lanes[lane].batch.unready.last() else panic("a batch is shown as soon as it's ready")
  edit state = @cells[cell.index]

  // A cell has room for one draft, so another lane that had finished here has to come back.
  if state.ready_lane() is some(other) { @lanes[other].batch.unready.push(cell) }

  state.step(lane, @rule)
  if state.ready_lane() == lane { _ = @lanes[lane].batch.unready.pop() }
}

fn Scheduler.show(edit self, lane: Size) -> Version {
  batch = replace(edit @lanes[lane].batch, Batch {})
  for cell in batch.cells { @cells[cell.index].show(lane) }
  for follower in batch.followers { @lanes[follower.index].leader = follower.index }
  Version { lanes: [Lane { index: lane }] + batch.followers, cells: batch.cells }
}
