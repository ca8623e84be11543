// Answers the pass office, which issues, blocks and unblocks passes.
import server/rules
import ./passes { Change, Revision }
import ./protocol { Reply }
import ./state { database }

// Replies `saved` only once the changes are on disk.
pub fn set(seen: Revision, changes: [Change]) -> Reply {
  claim result is :saved(_) | :conflict(_) | :full | :try_later

  database.change(rules.no_caller(), (state, _) => {
    was_applied = state.apply(seen, changes)
    if was_applied { Reply.saved(state.revision) } else { Reply.conflict(state.revision) }
  }) catch e {
    Log.line("can't save the office's changes: {e}")
    if e.was_rejected() { :full } else { :try_later }
  }
}
