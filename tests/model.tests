// Compares the package with a plain model, which keeps every update forever and works out each
// value from scratch. It was written from SPEC.md and NOTES.md, and shares no code with the
// package.
import deferred { Cell, Lane, Scheduler }
import random

data Terms { priority: Int, max_wait: Duration }

// Two share a priority, two share a wait, and the waits aren't in order of priority.
const terms: List<Terms> = [
  Terms { priority: 3, max_wait: 40ms },
  Terms { priority: 2, max_wait: 90ms },
  Terms { priority: 2, max_wait: 20ms },
  Terms { priority: 1, max_wait: 90ms },
  Terms { priority: 0, max_wait: 1h },
]

const cell_count = 3

type CellNumber = Int where 0 <= it < cell_count
type LaneNumber = Int where 0 <= it < 5
type Few = Int where 1 <= it <= 4
type Action = file(CellNumber, LaneNumber) | tie(LaneNumber, LaneNumber) | work(Few) | wait(Few)

data Filed { number: Int, cell: Int, lane: Int, deadline: MonotonicTime, is_shown: Bool = false }

type Model {
  updates: List<Filed> = [],

  // For each lane, all the lanes that have to appear with it, in order.
  groups: List<List<Int>> = List.filled_by(terms.size, lane => [lane]),
  paused: Int? = none,
}

fn Model.value(self, cell: Int) -> List<Int> {
  @updates.filter(update => update.cell == cell and update.is_shown).map(update => update.number)
}

fn Model.waiting(self, lane: Int) -> List<Filed> {
  @updates.filter(update => not update.is_shown and @groups[lane].has(update.lane))
}

fn Model.is_overdue(self, lane: Int, now: MonotonicTime) -> Bool {
  @waiting(lane).any(update => update.deadline <= now)
}

// One of the lanes that should be worked on.
fn Model.next(self, now: MonotonicTime) -> Int? {
  if @paused is some(lane) and @is_overdue(lane, now) { return lane }
  waiting = @updates.filter(update => not update.is_shown)
  overdue = waiting.filter(update => update.deadline <= now)
  if overdue.map(update => update.deadline).min() is some(earliest) {
    return waiting.first_where(update => {
      @waiting(update.lane).any(other => other.deadline == earliest)
    })?.lane
  }

  highest = try waiting.map(update => terms[update.lane].priority).max()
  waiting.first_where(update => {
    @waiting(update.lane).any(other => terms[other.lane].priority == highest)
  })?.lane
}

fn Model.tie(edit self, a: Int, b: Int) {
  group = Set.of(@groups[a] + @groups[b]).keys().sorted()
  for lane in group { @groups[lane] = group }
}

fn Model.show(edit self, lane: Int) {
  group = copy @groups[lane]
  for edit update in @updates {
    if group.has(update.lane) { update.is_shown = true }
  }

  for member in group { @groups[member] = [member] }
  @paused = none
}

// A cell's value lists the numbers of the updates that were applied to it.
fn record(edit numbers: List<Int>, number: Int) { numbers.push(number) }

type Trial {
  real: Scheduler<List<Int>, Int>,
  cells: List<Cell>,
  lanes: List<Lane>,
  now: MonotonicTime,
  model: Model = Model {},
}

fn Trial.new() -> Trial {
  var real = Scheduler<List<Int>, Int>.new(record)
  cells = List.filled_by(cell_count, _ => real.add_cell([]))
  added = terms.map(lane => real.add_lane(lane.priority, lane.max_wait))
  Trial { real, cells, lanes: added, now: Clock.monotonic() }
}

fn Trial.act(edit self, action: Action) {
  match action {
    :file(cell, lane) => {
      number = @model.updates.size
      @real.file(@cells[cell], @lanes[lane], number, @now)
      @model.updates.push(Filed { number, cell, lane, deadline: @now + terms[lane].max_wait })
    }
    :tie(a, b) => {
      @real.tie(@lanes[a], @lanes[b])
      @model.tie(a, b)
    }
    :work(steps) => @work(steps)
    :wait(ticks) => @now += 10ms * ticks
  }

  for number, cell in @cells {
    expect @real.get(cell) == @model.value(number)
    expect @real.is_settled(cell) == @model.updates.all(it => it.cell != number or it.is_shown)
  }

  for number, lane in @lanes {
    expect @real.is_waiting(lane) == (@model.waiting(number).size > 0)
  }
}

fn Trial.work(edit self, steps: Int) {
  var asked = 0
  outcome = @real.work(@now, () => {
    asked += 1
    asked >= steps
  })

  lane = @model.next(@now) else {
    expect outcome == :idle
    return
  }

  if @model.is_overdue(lane, @now) { expect asked == 0 }
  if asked >= steps {
    expect asked == steps and outcome == :paused
    @model.paused = lane
    return
  }

  :shown(version) = outcome else panic("work that was never told to pause has to be shown")
  expect has_just(version.lanes, @model.groups[lane].map(member => @lanes[member]))
  expect has_just(version.cells, @model.waiting(lane).map(update => @cells[update.cell]))
  @model.show(lane)
}

// Whether `found` has each of the wanted items once, and no others.
fn has_just<T: Owned + Copy + Key>(found: [T], wanted: [T]) -> Bool {
  Set.of(found) == Set.of(wanted) and found.size == Set.of(wanted).size
}

// Finishes in the shortest slices. No lane needs more of them than there are updates.
fn Trial.finish(edit self) {
  for _ in 0..terms.size * @model.updates.size {
    if @model.next(@now) is none { break }
    @act(:work(1))
  }

  expect @real.work(@now, () => true) == :idle
  for number, cell in @cells {
    expect @real.get(cell) == @model.updates.filter(it => it.cell == number).map(it => it.number)
  }
}

test "every version is the one that the model gives" (actions: List<Action>) {
  var trial = Trial.new()
  for action in actions { trial.act(action) }
  trial.finish()
}

// In the lists above, time passes and lanes are tied so often that little is left to interrupt.
test "long runs with many interruptions agree with the model" (seed: Int) {
  var rng = random.new(seed), trial = Trial.new()
  for _ in 0..120 {
    trial.act(match rng.below(32) {
      0 => :tie(rng.below(terms.size), rng.below(terms.size))
      1 => :wait(1 + rng.below(2))
      2..=17 => :work(1 + rng.below(3))
      else => :file(rng.below(cell_count), rng.below(terms.size))
    })
  }

  trial.finish()
}
