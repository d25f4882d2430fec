// Rules about several calls. This file is only here for its proofs, and users can't import it.
import ./deferred { Cell, Lane, Outcome, Scheduler, Version }
import ./history { apply_update }

// Nothing is known of these answers, so the clock may stop or go back, and every slice may be as
// short as can be.
pub port Caller {
  now() -> MonotonicTime
  should_pause() -> Bool
}

// Once nothing more is filed, the lanes all finish, and every cell is then its updates applied in
// issue order.
pub fn finish(edit state: Scheduler<Int, Int>) {
  claim terminates
  claim never panics
  claim state.has_updates_of(old state) and state.is_in_issue_order()

  // The first slice is apart from the rest, since it may leave a paused lane for a newer update.
  if state.work(Caller.now(), () => Caller.should_pause()) is :idle { return }
  loop {
    invariant state.will_resume() and state.has_updates_of(old state)
    decreases (
      state.waiting_count(),
      if state.is_paused() { 0 } else { 1 },
      state.paused_steps_left(),
    )

    if state.work(Caller.now(), () => Caller.should_pause()) is :idle { return }
  }
}

// Unless something is overdue, the caller's own `should_pause` is asked between every two updates,
// and the slice pauses just when it says yes.
pub fn work_a_slice(edit state: Scheduler<Int, Int>, now: MonotonicTime) -> Outcome {
  claim (result is :paused) == (Caller.should_pause returned true)
  claim before apply_update {
    (old state).has_overdue(now) or Caller.should_pause.calls.size == apply_update.calls.size
  }

  state.work(now, () => Caller.should_pause())
}

// The next slice goes to a keystroke, however much less urgent work is waiting or half done, and
// that work doesn't have to appear with it.
pub fn press_key(
  edit state: Scheduler<Int, Int>,
  cell: Cell,
  typing: Lane,
  key: Int,
  pressed_at: MonotonicTime,
  now: MonotonicTime,
) -> Outcome {
  spec is_alone = (old state).is_most_urgent(typing, now) and (old state).is_untied(typing)
  claim if is_alone {
    state.worked_on(result) == typing and if result is :shown(version) { version.lanes == [typing] }
  }

  // If nothing else waits in its lane, that slice shows it, whatever `should_pause` says.
  claim if is_alone and not (old state).is_waiting(typing) { result is :shown(_) }

  state.file(cell, typing, key, pressed_at)
  outcome = state.work(now, () => Caller.should_pause())
  prove if is_alone { state.worked_on(outcome) == typing }
  prove if is_alone and outcome is :shown(version) {
    version.lanes[0] == typing and (version.lanes.size == 1 or version.lanes[1] == typing)
  }

  outcome
}

// Once an update is overdue, a lane that only then gets something to show can't go ahead of it,
// whatever that lane's priority and `max_wait`.
pub fn file_behind_overdue(
  edit state: Scheduler<Int, Int>,
  late: Lane,
  cell: Cell,
  newcomer: Lane,
  update: Int,
  filed_at: MonotonicTime,
  now: MonotonicTime,
) -> Outcome {
  spec is_behind = (old state).has_overdue_in(late, filed_at)
    and filed_at <= now
    and not (old state).is_waiting(newcomer)
  claim if is_behind {
    result is :shown(version) and not version.lanes.has(newcomer)
  }

  state.file(cell, newcomer, update, filed_at)
  prove if is_behind {
    state.is_behind_overdue(newcomer, now) and not state.is_paused_at(newcomer)
  }

  proof state.waits_its_turn(newcomer, now)
  state.work(now, () => Caller.should_pause())
}

pub data Replacement { cell: Cell, update: Int, at: MonotonicTime }

// However often an update is replaced, its lane is overdue once the first has waited `max_wait`.
pub fn replace_steadily(
  edit state: Scheduler<Int, Int>,
  lane: Lane,
  first: Replacement,
  later: [Replacement],
  now: MonotonicTime,
) {
  claim if (old state).is_due_by(lane, first.at, now) { state.has_overdue_in(lane, now) }

  state.replace(first.cell, lane, first.update, first.at)
  for next in later { state.replace(next.cell, lane, next.update, next.at) }
}

// Once a lane is withdrawn, finishing leaves every cell with just its other updates, in issue
// order.
pub fn withdraw_then_finish(edit state: Scheduler<Int, Int>, lane: Lane) {
  claim state.has_all_but(old state, lane) and state.is_in_issue_order()

  _ = state.withdraw(lane)
  finish(edit state)
}

pub type Change =
  | add_cell(Int)
  | add_lane(Int, Duration)
  | file(Cell, Lane, Int, MonotonicTime)
  | replace(Cell, Lane, Int, MonotonicTime)
  | withdraw(Lane)
  | tie(Lane, Lane)

fn make(edit state: Scheduler<Int, Int>, change: Change) {
  match change {
    :add_cell(initial) => _ = state.add_cell(initial)
    :add_lane(priority, max_wait) => _ = state.add_lane(priority, max_wait)
    :file(cell, other, update, at) => state.file(cell, other, update, at)
    :replace(cell, other, update, at) => state.replace(cell, other, update, at)
    :withdraw(other) => _ = state.withdraw(other)
    :tie(a, b) => state.tie(a, b)
  }
}

// Paused work that has become overdue is the next to be shown, whatever is done during the pause,
// short of withdrawing the lane that's overdue.
pub fn change_then_work(
  edit state: Scheduler<Int, Int>,
  lane: Lane,
  changes: [Change],
  now: MonotonicTime,
) -> Outcome {
  spec is_due = (old state).is_paused_at(lane)
    and (old state).has_overdue_in(lane, now)
    and not changes.has(:withdraw(lane))
  claim if is_due { result is :shown(version) and version.lanes.has(lane) }

  for change in changes {
    invariant if is_due { state.is_paused_at(lane) and state.has_overdue_in(lane, now) }

    make(edit state, change)
  }

  state.work(now, () => Caller.should_pause())
}

pub type Call = change(Change) | work(MonotonicTime) | settle(Cell, MonotonicTime)

spec fn Call.files_to(self, cell: Cell) -> Bool {
  match self {
    :change(:file(other, _, _, _)) | :change(:replace(other, _, _, _)) => other == cell
    else => false
  }
}

// A cell that was settled stays equal to its updates in issue order, until it's filed to or
// replaced in.
pub fn settle_then_go_on(
  edit state: Scheduler<Int, Int>,
  cell: Cell,
  now: MonotonicTime,
  calls: [Call],
) {
  spec is_left_alone = every call in calls { not call.files_to(cell) }
  claim if is_left_alone { state.is_settled_from(old state, cell) }

  _ = state.settle(cell, now)
  for call in calls { make_call(edit state, call, cell) }
}

fn make_call(edit state: Scheduler<Int, Int>, call: Call, cell: Cell) {
  spec is_left_alone = (old state).is_settled_from(old state, cell) and not call.files_to(cell)
  claim if is_left_alone { state.is_settled_from(old state, cell) }

  match call {
    :change(change) => make(edit state, change)
    :work(at) => _ = state.work(at, () => Caller.should_pause())
    :settle(other, at) => _ = state.settle(other, at)
  }
}

// Settling can't take a lane that has only just got something to show ahead of overdue work.
pub fn settle_behind_overdue(
  edit state: Scheduler<Int, Int>,
  late: Lane,
  cell: Cell,
  newcomer: Lane,
  update: Int,
  filed_at: MonotonicTime,
  now: MonotonicTime,
) -> Version? {
  spec is_behind = (old state).has_overdue_in(late, filed_at)
    and filed_at <= now
    and not (old state).is_waiting(newcomer)
  claim if is_behind { result is some(version) and version.lanes.has(late) }

  state.file(cell, newcomer, update, filed_at)
  state.settle(cell, now)
}
