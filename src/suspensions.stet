// Makes suspended passes valid in the background, once the clock reaches their times.
import tasks
import server/rules
import ./state { State, database }

// Each ending moves the revision on, so this leaves the office time to get its own requests in.
const check_interval = 2s

// An ending edits three rows, and the store wants a change to keep under 10,000.
const batch_size = 3000

// Runs until it's canceled. It begins with those that fell due while the server was stopped.
pub fn run() {
  loop {
    tasks.isolated(end_all_due) catch e { Log.line("can't end suspensions: {e}") }
    if tasks.sleep(check_interval) is not :woke { return }
  }
}

fn end_all_due() {
  while end_batch() == batch_size {}
}

// Returns how many it ended.
fn end_batch() -> Size {
  if database.state().due_passes(Clock.now(), 1).is_empty() { return 0 }
  database.change(rules.no_caller(), (state, _) => end_by_clock(edit state))
}

// A change's `tx.now` won't do, since it can be ahead of a clock that has been set back.
fn end_by_clock(edit state: State) -> Size {
  claim before State.end_suspensions(_, now, _) { last Clock.now returned now }

  state.end_suspensions(Clock.now(), batch_size)
}
