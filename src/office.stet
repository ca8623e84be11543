// Answers the pass office, which issues, blocks, suspends and unblocks passes.
import error
import server/config
import server/rules
import server/saved_state
import server/store
import ./passes { Order, Revision }
import ./protocol { Reply }
import ./publisher
import ./state { State, database }

// The sample office asks again after a second.
const max_wait = 500ms

// A suspension takes about 60 bytes. One for this many passes fits in what a build has to spare.
const passes_per_spare_suspension = 10

// A raise stays below this, which leaves room for all the changes that could ever follow it.
const raise_limit: Revision = 1 << 62

fn needs_room(state: State, earlier: [Order], order: Order) -> Bool {
  if not state.is_issued(order.pass) { return true }
  order.until is not none
    and not state.is_suspended(order.pass)
    and state.suspension_count() >= state.pass_count() / passes_per_spare_suspension
    and not state.ignores(order, earlier)
}

// New passes and suspensions are refused while an edition can still be built, and a pass can still
// be blocked, even once the cache has filled.
fn has_room_for(state: State, orders: [Order]) -> Bool {
  (every at in 0..orders.size { not needs_room(state, orders[..at], orders[at]) })
    or config.has_memory_for_growth(publisher.reserve(state))
}

// Waits while the publisher frees memory, and returns false if that takes too long.
fn wait_for_publisher() -> Bool {
  store.on_sync.wait_until(max_wait, () => not publisher.needs_quiet(database.state()))
}

// Replies `saved` only once the changes are on disk.
pub fn set(seen: Revision, orders: [Order]) -> Reply {
  claim result is :saved(_) | :conflict(_) | :full | :try_later

  // **Saving.** SAVED means that these orders were applied, in a change that the store has synced.
  claim before State.apply(_, at, applied) { at == seen and applied == orders }
  claim if result is :saved(_) {
    State.apply returned true
      and any saved_state.Database<State>.change<Reply>(_, _, _) returned reply { reply == result }
  }

  if not orders.is_empty() and not wait_for_publisher() { return :try_later }
  if not has_room_for(database.state(), orders) { return :full }
  database.change(rules.no_caller(), (state, _) => {
    was_applied = state.apply(seen, orders)
    if was_applied { Reply.saved(state.revision) } else { Reply.conflict(state.revision) }
  }) catch e {
    report_unsaved(e)
  }
}

// Replies `saved` only once the new revision is on disk.
pub fn raise(seen: Revision, wanted: Revision) -> Reply {
  claim result is :saved(_) | :conflict(_) | :full | :try_later | :bad_request
  claim (result is :bad_request) == not seen < wanted < 1 << 62

  claim before State.raise(_, at, to) { at == seen and to == wanted }
  claim if result is :saved(revision) {
    revision == wanted
      and State.raise returned true
      and any saved_state.Database<State>.change<Reply>(_, _, _) returned reply { reply == result }
  }

  if not seen < wanted < raise_limit { return :bad_request }
  database.change(rules.no_caller(), (state, _) => {
    was_raised = state.raise(seen, wanted)
    if was_raised { Reply.saved(state.revision) } else { Reply.conflict(state.revision) }
  }) catch e {
    report_unsaved(e)
  }
}

fn report_unsaved(failure: error.Error) -> Reply {
  Log.line("can't save the office's changes: {failure}")
  if failure.was_rejected() { :full } else { :try_later }
}
