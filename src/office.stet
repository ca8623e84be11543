// Answers the pass office, which issues, blocks, suspends and unblocks passes.
import error
import server/rules
import server/saved_state
import server/store
import ./budget
import ./passes { Order, Revision }
import ./protocol { Reply }
import ./state { State, database }

// The sample office asks again after a second.
const max_wait = 500ms

// A raise stays below this, which leaves room for all the changes that could ever follow it.
const raise_limit: Revision = 1 << 62

// Waits while the publisher frees memory, and returns false if that takes too long.
fn wait_for_publisher() -> Bool {
  store.on_sync.wait_until(max_wait, () => not budget.needs_quiet(database.state()))
}

// Replies `saved` only once the changes are on disk.
pub fn set(seen: Revision, orders: [Order]) -> Reply {
  claim result is :saved(_) | :conflict(_) | :full | :try_later

  // **Saving.** SAVED means that these orders were applied, in a change that the store has synced.
  claim before State.apply(_, at, applied) { at == seen and applied == orders }
  claim if result is :saved(_) {
    State.apply returned true
      and any saved_state.Database<State>.change<Reply>(_, _, _) returned reply { reply == result }
  }

  if not orders.is_empty() and not wait_for_publisher() { return :try_later }
  if not budget.has_room_for(database.state(), orders) { return :full }
  database.change(rules.no_caller(), (state, _) => {
    was_applied = state.apply(seen, orders)
    if was_applied { Reply.saved(state.revision) } else { Reply.conflict(state.revision) }
  }) catch e {
    report_unsaved(e)
  }
}

// Replies `saved` only once the new revision is on disk.
pub fn raise(seen: Revision, wanted: Revision) -> Reply {
  claim result is :saved(_) | :conflict(_) | :full | :try_later | :bad_request
  claim (result is :bad_request) == not seen < wanted < 1 << 62

  claim before State.raise(_, at, to) { at == seen and to == wanted }
  claim if result is :saved(revision) {
    revision == wanted
      and State.raise returned true
      and any saved_state.Database<State>.change<Reply>(_, _, _) returned reply { reply == result }
  }

  if not seen < wanted < raise_limit { return :bad_request }
  database.change(rules.no_caller(), (state, _) => {
    was_raised = state.raise(seen, wanted)
    if was_raised { Reply.saved(state.revision) } else { Reply.conflict(state.revision) }
  }) catch e {
    report_unsaved(e)
  }
}

fn report_unsaved(failure: error.Error) -> Reply {
  Log.line("can't save the office's changes: {failure}")
  if failure.was_rejected() { :full } else { :try_later }
}
