// The stored data, and the rules that every change to it has to follow.
import server/saved_state
import server/store
import ./passes { Change, Pass, Revision, Status }

const max_passes = 10_000_000

pub type State {
  pub readonly revision: Revision = 0,
  passes: store.Table<Pass, Status> = store.Table(max_rows: max_passes),
}

pub State is store.Tables

pub const database = saved_state.Database<State>.new()

pub State is saved_state.Stored {
  fn rules(before: State, after: State, edit tx: saved_state.Tx) {
    tx.guard_rule("the revision never goes back", after.revision >= before.revision)
  }
}

// Makes the changes in order, unless the list is no longer at the revision that the office saw.
// That stops a late copy of an old datagram from undoing a newer one.
pub fn State.apply(edit self, seen: Revision, changes: [Change]) -> Bool {
  claim result == (seen == old @revision)
  claim if not result { identical(self, old self) }

  if seen != @revision { return false }
  for change in changes {
    if @passes.get(change.pass) == change.status { continue }
    @passes.put(change.pass, change.status)
    @revision += 1
  }

  true
}
