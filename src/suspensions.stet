// Makes suspended passes valid in the background, once the clock reaches their times.
import tasks
import server/rules
import ./state { State, database }

const check_interval = 2s

// Each ending moves the revision on. This leaves the office time to learn of that and get its own
// request in, with a round trip of up to five seconds.
const pause_after_ending = 6s

// An ending edits three rows, and the store wants a change to keep under 10,000.
const batch_size = 3000

// Runs until it's canceled. It begins with those that fell due while the server was stopped.
pub fn run() {
  loop {
    has_ended_any = tasks.isolated(end_all_due) catch e {
      Log.line("can't end suspensions: {e}")
      false
    }

    pause = if has_ended_any { pause_after_ending } else { check_interval }
    if tasks.sleep(pause) is not :woke { return }
  }
}

// Returns whether there were any.
fn end_all_due() -> Bool {
  first_count = end_batch()
  if first_count == batch_size {
    while end_batch() == batch_size {}
  }

  first_count > 0
}

// Returns how many it ended.
fn end_batch() -> Size {
  if database.state().due_passes(Clock.now(), 1).is_empty() { return 0 }
  database.change(rules.no_caller(), (state, _) => end_by_clock(edit state))
}

// A change's `tx.now` won't do, since it can be ahead of a clock that has been set back.
fn end_by_clock(edit state: State) -> Size {
  claim before State.end_suspensions(_, now, _) { last Clock.now returned now }

  state.end_suspensions(Clock.now(), batch_size)
}
