// Rules about several calls. This file is only here for its proofs, and users can't import it.
import ./deferred { Scheduler }

// Nothing is known of these answers, so the clock may stop or go back, and every slice may be as
// short as can be.
pub port Caller {
  now() -> MonotonicTime
  should_pause() -> Bool
}

// Once nothing more is filed, the lanes all finish, and every cell is then its updates applied in
// issue order.
pub fn finish(edit state: Scheduler<Int, Int>) {
  claim terminates
  claim never panics
  claim state.has_updates_of(old state) and state.is_in_issue_order()

  // The first slice is apart from the rest, since it may leave a paused lane for a newer update.
  if state.work(Caller.now(), () => Caller.should_pause()) is :idle { return }
  loop {
    invariant state.will_resume() and state.has_updates_of(old state)
    decreases (
      state.waiting_count(),
      if state.is_paused() { 0 } else { 1 },
      state.paused_steps_left(),
    )

    if state.work(Caller.now(), () => Caller.should_pause()) is :idle { return }
  }
}
