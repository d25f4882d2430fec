// Compares the package with a plain model, which keeps every update that isn't dropped and works
// out each value from scratch. It was written from SPEC.md and NOTES.md, and shares no code with
// the package.
import deferred { Cell, Lane, Scheduler }
import random

data Settings { priority: Int, max_wait: Duration }

// Two share a priority, two share a wait, and the waits aren't in order of priority.
const usual_settings: List<Settings> = [
  Settings { priority: 3, max_wait: 40ms },
  Settings { priority: 2, max_wait: 90ms },
  Settings { priority: 2, max_wait: 20ms },
  Settings { priority: 1, max_wait: 90ms },
  Settings { priority: 0, max_wait: 1h },
]

// A lane with either of the first two is overdue as soon as anything is filed to it.
const waits: List<Duration> = [0s, -10ms, 10ms, 20ms, 90ms, 1h]

// This is taken modulo the number of cells, lanes or waits that there are.
type Pick = Int where 0 <= it < 12
type Priority = Int where -1 <= it <= 4
type Few = Int where 1 <= it <= 4

// Callers supply the time, and one that passes an event's timestamp can make it go back.
type Action =
  | add_cell
  | add_lane(Priority, Pick)
  | file(Pick, Pick)
  | replace(Pick, Pick)
  | withdraw(Pick)
  | tie(Pick, Pick)
  | work(Few)
  | settle(Pick)
  | wait(Few)
  | go_back(Few)

// A lower `turn` goes first among equals. It's the update's number, unless that replaced others.
data Filed {
  number: Int,
  cell: Int,
  lane: Int,
  deadline: MonotonicTime,
  turn: Int,
  is_shown: Bool = false,
}

type Model {
  settings: List<Settings> = [],
  updates: List<Filed> = [],
  filed_count: Int = 0,

  // For each lane, all the lanes that have to appear with it, in order.
  groups: List<List<Int>> = [],
  paused: Int? = none,
}

// Each cell starts with a value of its own, which no update has.
fn initial_value(cell: Int) -> List<Int> { [-1 - cell] }

fn Model.value(self, cell: Int) -> List<Int> {
  shown = @updates.filter(update => update.cell == cell and update.is_shown)
  initial_value(cell) + shown.map(update => update.number)
}

fn Model.waiting(self, lane: Int) -> List<Filed> {
  @updates.filter(update => not update.is_shown and @groups[lane].has(update.lane))
}

fn Model.is_overdue(self, lane: Int, now: MonotonicTime) -> Bool {
  @waiting(lane).any(update => update.deadline <= now)
}

// One of the lanes that should be worked on.
fn Model.next(self, now: MonotonicTime) -> Int? {
  if @paused is some(lane) and @is_overdue(lane, now) { return lane }
  waiting = @updates.filter(update => not update.is_shown).sorted_by(update => update.turn)
  overdue = waiting.filter(update => update.deadline <= now)
  if overdue.map(update => update.deadline).min() is some(earliest) {
    return waiting.first_where(update => {
      @waiting(update.lane).any(other => other.deadline == earliest)
    })?.lane
  }

  highest = try waiting.map(update => @settings[update.lane].priority).max()
  waiting.first_where(update => {
    @waiting(update.lane).any(other => @settings[other.lane].priority == highest)
  })?.lane
}

fn Model.file(edit self, cell: Int, lane: Int, now: MonotonicTime) {
  // It can't have been overdue before it was filed.
  deadline = max(now, now + @settings[lane].max_wait)
  @updates.push(Filed { number: @filed_count, cell, lane, deadline, turn: @filed_count })
  @filed_count += 1
}

fn Filed.is_stale(self, cell: Int, lane: Int) -> Bool {
  @cell == cell and @lane == lane and not @is_shown
}

fn Model.replace(edit self, cell: Int, lane: Int, now: MonotonicTime) {
  stale = @updates.filter(update => update.is_stale(cell, lane))
  @updates.retain(update => not update.is_stale(cell, lane))
  @file(cell, lane, now)
  edit newest = @updates[@updates.size - 1]
  for update in stale {
    newest.deadline = min(newest.deadline, update.deadline)
    newest.turn = min(newest.turn, update.turn)
  }
}

// Returns the cell of each update that was dropped.
fn Model.withdraw(edit self, lane: Int) -> List<Int> {
  stale = @updates.filter(update => update.lane == lane and not update.is_shown)
  @updates.retain(update => not stale.has(update))
  if @paused is some(paused) and @waiting(paused).is_empty() { @paused = none }
  stale.map(update => update.cell)
}

fn Model.tie(edit self, a: Int, b: Int) {
  group = Set.of(@groups[a] + @groups[b]).keys().sorted()
  for lane in group { @groups[lane] = group }
}

fn Model.show(edit self, lane: Int) {
  group = copy @groups[lane]
  for edit update in @updates {
    if group.has(update.lane) { update.is_shown = true }
  }

  for member in group { @groups[member] = [member] }
  if @paused is some(paused) and group.has(paused) { @paused = none }
}

// Shows one lane after another, overdue ones first, until the cell is settled. Returns those lanes,
// and the cell of each update that was shown.
fn Model.settle(edit self, cell: Int, now: MonotonicTime) -> (List<Int>, List<Int>) {
  var lanes = List<Int>(), cells = List<Int>()
  while @updates.first_where(it => it.cell == cell and not it.is_shown)?.lane is some(own) {
    lane = if @next(now) is some(next) and @is_overdue(next, now) { next } else { own }
    lanes += @groups[lane]
    cells += @waiting(lane).map(update => update.cell)
    @show(lane)
  }

  (lanes, cells)
}

// A cell's value lists the numbers of the updates that were applied to it.
fn record(edit numbers: List<Int>, number: Int) { numbers.push(number) }

type Trial {
  real: Scheduler<List<Int>, Int>,
  cells: List<Cell> = [],
  lanes: List<Lane> = [],
  now: MonotonicTime,
  model: Model = Model {},
}

fn Trial.empty() -> Trial {
  Trial { real: Scheduler<List<Int>, Int>.new(record), now: Clock.monotonic() }
}

// Three cells and five lanes.
fn Trial.usual() -> Trial {
  var trial = Trial.empty()
  for _ in 0..3 { trial.act(:add_cell) }
  for settings in usual_settings { trial.add_lane(settings) }
  trial
}

fn Trial.add_lane(edit self, settings: Settings) {
  @model.groups.push([@lanes.size])
  @model.settings.push(settings)
  @lanes.push(@real.add_lane(settings.priority, settings.max_wait))
}

fn Trial.file(edit self, cell: Int, lane: Int) {
  @real.file(@cells[cell], @lanes[lane], @model.filed_count, @now)
  @model.file(cell, lane, @now)
}

fn Trial.replace(edit self, cell: Int, lane: Int) {
  @real.replace(@cells[cell], @lanes[lane], @model.filed_count, @now)
  @model.replace(cell, lane, @now)
}

fn Trial.withdraw(edit self, lane: Int) {
  wanted = @model.withdraw(lane).map(cell => @cells[cell])
  expect has_just(@real.withdraw(@lanes[lane]), wanted)
}

fn Trial.tie(edit self, a: Int, b: Int) {
  @real.tie(@lanes[a], @lanes[b])
  @model.tie(a, b)
}

fn Trial.act(edit self, action: Action) {
  match action {
    :add_cell => @cells.push(@real.add_cell(initial_value(@cells.size)))
    :add_lane(priority, wait) =>
      @add_lane(Settings { priority, max_wait: waits[wait % waits.size] })
    :file(cell, lane) => if @cells.size > 0 and @lanes.size > 0 {
      @file(cell % @cells.size, lane % @lanes.size)
    }
    :replace(cell, lane) => if @cells.size > 0 and @lanes.size > 0 {
      @replace(cell % @cells.size, lane % @lanes.size)
    }
    :withdraw(lane) => if @lanes.size > 0 { @withdraw(lane % @lanes.size) }
    :tie(a, b) => if @lanes.size > 0 { @tie(a % @lanes.size, b % @lanes.size) }
    :work(steps) => @work(steps)
    :settle(cell) => if @cells.size > 0 { @settle(cell % @cells.size) }
    :wait(ticks) => @now += 10ms * ticks
    :go_back(ticks) => @now -= 10ms * ticks
  }

  for number, cell in @cells {
    expect @real.get(cell) == @model.value(number)
    expect @real.is_settled(cell) == @model.updates.all(it => it.cell != number or it.is_shown)
  }

  for number, lane in @lanes {
    expect @real.is_waiting(lane) == (@model.waiting(number).size > 0)
  }
}

fn Trial.work(edit self, steps: Int) {
  var asked = 0
  outcome = @real.work(@now, () => {
    asked += 1
    asked >= steps
  })

  lane = @model.next(@now) else {
    expect outcome == :idle
    return
  }

  if @model.is_overdue(lane, @now) { expect asked == 0 }
  if asked >= steps {
    expect asked == steps and outcome == :paused
    @model.paused = lane
    return
  }

  :shown(version) = outcome else panic("work that was never told to pause has to be shown")
  expect has_just(version.lanes, @model.groups[lane].map(member => @lanes[member]))
  expect has_just(version.cells, @model.waiting(lane).map(update => @cells[update.cell]))
  @model.show(lane)
  @model.paused = none
}

fn Trial.settle(edit self, cell: Int) {
  (lanes, cells) = @model.settle(cell, @now)
  outcome = @real.settle(@cells[cell], @now)
  expect (outcome is none) == lanes.is_empty()
  version = outcome else return
  expect has_just(version.lanes, lanes.map(lane => @lanes[lane]))
  expect has_just(version.cells, cells.map(number => @cells[number]))
}

// Whether `found` has each of the wanted items once, and no others.
fn has_just<T: Owned + Copy + Key>(found: [T], wanted: [T]) -> Bool {
  Set.of(found) == Set.of(wanted) and found.size == Set.of(wanted).size
}

// Finishes in the shortest slices. No lane needs more of them than there are updates.
fn Trial.finish(edit self) {
  for _ in 0..@lanes.size * @model.updates.size {
    if @model.next(@now) is none { break }
    @act(:work(1))
  }

  expect @real.work(@now, () => true) == :idle
  for number, cell in @cells {
    issued = @model.updates.filter(it => it.cell == number).map(it => it.number)
    expect @real.get(cell) == initial_value(number) + issued
  }
}

// How often a long run takes each action, relative to the others.
data Odds {
  add_cell: Int = 0,
  add_lane: Int = 0,
  file: Int = 0,
  replace: Int = 0,
  withdraw: Int = 0,
  tie: Int = 0,
  work: Int = 0,
  settle: Int = 0,
  wait: Int = 0,
  go_back: Int = 0,
}

// How many cells and lanes a long run picks from, and the most that one slice or one wait takes.
data Limits { cells: Int = 3, lanes: Int = 5, steps: Few = 2, ticks: Few = 2 }

fn draw(edit rng: random.Rng, odds: Odds, limits: Limits) -> Action {
  cell = rng.below(limits.cells)
  lane = rng.below(limits.lanes)
  choices: List<(Int, Action)> = [
    (odds.add_cell, :add_cell),
    (odds.add_lane, :add_lane(rng.below(6) - 1, rng.below(12))),
    (odds.file, :file(cell, lane)),
    (odds.replace, :replace(cell, lane)),
    (odds.withdraw, :withdraw(lane)),

    // A run that keeps to a few lanes may still tie them to any of the usual ones.
    (odds.tie, :tie(lane, rng.below(max(limits.lanes, usual_settings.size)))),
    (odds.work, :work(1 + rng.below(limits.steps))),
    (odds.settle, :settle(cell)),
    (odds.wait, :wait(1 + rng.below(limits.ticks))),
    (odds.go_back, :go_back(1)),
  ]

  var left = rng.below(choices.sum(choice => choice.0))
  for (weight, action) in choices {
    if left < weight { return action }
    left -= weight
  }

  panic("the weights add up to more than was drawn")
}

fn Trial.run(edit self, seed: Int, odds: Odds, limits: Limits) {
  var rng = random.new(seed)
  for _ in 0..120 { @act(draw(edit rng, odds, limits)) }
  @finish()
}

test "every version is the one that the model gives" (actions: List<Action>) {
  var trial = each(Trial.usual(), Trial.empty())
  for action in actions { trial.act(action) }
  trial.finish()
}

// In the lists above, time passes and lanes are tied so often that little is left to interrupt.
test "long runs with many interruptions agree with the model" (seed: Int) {
  var trial = Trial.usual()
  trial.run(seed, Odds { file: 14, tie: 1, work: 16, wait: 1 }, Limits { steps: 3 })
}

test "long runs that add lanes and cells as they go agree with the model" (seed: Int) {
  var trial = Trial.empty()
  odds = Odds { add_cell: 2, add_lane: 3, file: 13, tie: 2, work: 10, wait: 1, go_back: 1 }
  trial.run(seed, odds, Limits { cells: 12, lanes: 12, ticks: 4 })
}

// Nearly every slice here pauses, so most ties are made in the middle of work.
test "long runs that tie paused lanes agree with the model" (seed: Int) {
  var trial = Trial.usual()
  trial.run(seed, Odds { file: 11, tie: 5, work: 16 }, Limits { steps: 1 })
}

// With fewer cells and lanes, more of what's dropped is in paused work, in a tie or overtaken.
test "long runs that drop updates agree with the model" (seed: Int, cells: Few, lanes: Few) {
  var trial = Trial.usual()
  odds = Odds { file: 8, replace: 7, withdraw: 3, tie: 2, work: 10, wait: 1, go_back: 1 }
  trial.run(seed, odds, Limits { cells, lanes: lanes + 1 })
}

// A search only skips from one of a lane's updates to the next if there are many entries between.
test "long runs that drop updates among runs of keystrokes agree with the model" (seed: Int) {
  var rng = random.new(seed), trial = Trial.usual()
  for _ in 0..40 {
    lane = 1 + rng.below(4)
    match rng.below(16) {
      0..=1 => trial.act(:tie(lane, 1 + rng.below(4)))
      2..=3 => trial.act(:withdraw(lane))
      4..=5 => trial.act(:replace(0, lane))
      6..=11 => trial.act(:file(0, lane))
      12 => for _ in 0..rng.below(16) { trial.file(0, lane) }
      else => {
        for _ in 0..rng.below(16) { trial.file(0, 0) }
        trial.work(1000)
      }
    }
  }

  trial.finish()
}

// With more cells, a settled cell's lanes are seldom all that waits.
test "long runs that settle cells agree with the model" (seed: Int, more_cells: Few) {
  var trial = Trial.usual()
  for _ in 0..more_cells { trial.act(:add_cell) }
  odds = Odds { file: 14, replace: 3, withdraw: 1, tie: 1, work: 5, settle: 4, wait: 3, go_back: 1 }
  trial.run(seed, odds, Limits { cells: trial.cells.size, ticks: 4 })
}

// It only matters which lane was paused once that's overdue and another has an earlier deadline,
// which few generated runs get to.
test "whatever is done during a pause, the paused lane keeps its turn once it's overdue" {
  var trial = Trial.usual()
  if each(true, false) { trial.act(:tie(1, 3)) }
  for cell in 0..3 { trial.act(:file(cell, 1)) }
  trial.act(:work(1))
  trial.act(:file(0, 0))
  meanwhile: List<Action> = [:add_cell, :add_lane(4, 0), :file(3, 5), :tie(4, 1), :tie(2, 4)]
  for _ in 0..2 { trial.act(meanwhile[each(0..meanwhile.size)]) }
  for _ in 0..3 { trial.act(:wait(3)) }
  expect trial.model.next(trial.now) == 1
  trial.finish()
}
