// The stored data, and the rules that every change to it has to follow. The parts in state/ have
// the code for each table, and state/history.stet has the proofs about how they move on together.
part state/passes, state/suspensions, state/journal, state/editions, state/exceptions, state/history

import server/saved_state
import server/store
import ./editions { Built, Edition, Version }
import ./exceptions { corrected_status, latest_status }
import ./passes { Change, Order, Pass, Revision, Scope, Section, Status, Time, standing_after }

const max_passes = 10_000_000

// The changes that one request made.
data Batch { changes: List<Change> }

data SuspensionIndexes { end: store.Index<Time> }

SuspensionIndexes is store.Indexes<Pass, Time> {
  fn add_keys(edit self, _pass: Pass, until: Time) { @end.add(until) }
}

pub type State {
  pub readonly revision: Revision = 0,
  passes: store.Table<Pass, Status> = store.Table(max_rows: max_passes),

  // When each suspended pass is to become valid. Until then, it's blocked like any other.
  suspensions: store.Table<Pass, Time, store.InMemory, SuspensionIndexes> = store.Table(),

  editions: store.Table<Revision, Frozen<Edition>> = store.Table(),
  section_editions: store.Table<(Section, Revision), Frozen<Edition>> = store.Table(),

  // Every batch since the oldest edition of any scope, under the revision that it led to. Earlier
  // ones stay until they're trimmed.
  journal: store.Table<Revision, Batch> = store.Table(),
}

pub State is store.Tables

pub const database = saved_state.Database<State>.new()

pub fn State.new() -> State { State {} }

pub State is saved_state.Stored {
  fn rules(before: State, after: State, edit tx: saved_state.Tx) {
    tx.guard_rule("the revision never goes back", after.revision >= before.revision)

    are_fixed = after.editions.all_changes(
      before.editions,
      (_, was, now) => was is none or now is none,
    )
      and after.section_editions.all_changes(
        before.section_editions,
        (_, was, now) => was is none or now is none,
      )
    tx.guard_rule("an edition never changes", are_fixed)

    // **History.** This is proved of every change, even one that's added later.
    if not tx.skips_proof {
      proved require if before.is_valid() { after.is_valid() and after.follows(before) }
      proved require if before.blocks_the_suspended() { after.blocks_the_suspended() }
    }
  }
}
