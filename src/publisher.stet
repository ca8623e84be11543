// Builds a new edition in the background, whenever the newest one has fallen too far behind.
import cores
import tasks
import server/rules
import server/saved_state
import ./cascade
import ./editions { Edition }
import ./passes { Pass, Revision }
import ./state { State, database, max_backlog }

const check_interval = 5s

data Snapshot { revision: Revision, valid: List<Pass>, blocked: List<Pass> }

// Runs until it's canceled.
pub fn run() {
  while tasks.sleep(check_interval) is :woke {
    tasks.isolated(publish_if_due) catch e { Log.line("can't publish an edition: {e}") }
  }
}

// An empty list gets no edition, so that a server that's started on the wrong folder doesn't wipe
// the docks' lists, even if its revision is raised.
fn is_due(state: State) -> Bool {
  version = state.newest_version(:whole) else return state.pass_count() > 0

  // Building at half of the limit leaves docks time to move on before the old edition is given up.
  if version.revision - version.edition > max_backlog / 2 { return true }
  edition = state.edition_of(version) else panic("the backlog is within the limit")
  wrong = state.exceptions_of(version) else panic("the edition is there")
  not edition.is_short(wrong.size)
}

fn snapshot_if_due(state: State) -> Frozen<Snapshot>? {
  if not is_due(state) { return none }
  (valid, blocked) = state.passes_by_status()
  Frozen.of(Snapshot { revision: state.revision, valid, blocked })
}

fn build_if_due(state: State, seed: u32) -> (Revision, Frozen<Edition>)? {
  claim if succeeds and result is some((built_at, edition)) {
    built_at == state.revision and state.is_listed_by(:whole, edition)
  }

  snapshot = try try cores.compute(() => snapshot_if_due(state))
  edition = try cores.compute(
    () => Frozen.of(Edition(cascade.build(snapshot.valid, snapshot.blocked, seed)))
  )
  (snapshot.revision, edition)
}

// Requests are answered meanwhile. Whatever they change becomes the new edition's first exceptions.
fn publish_if_due() {
  // **Editions.** One is saved only under the revision of a list that it's wholly right for.
  claim before State.publish(_, scope, built_at, edition) {
    any saved_state.Database<State>.state(_) returned earlier {
      earlier.revision == built_at and earlier.is_listed_by(scope, edition)
    }
  }

  (built_at, edition) = build_if_due(database.state(), u32(Random.below(1 << 32))) else return
  database.change(rules.no_caller(), (state, _) => state.publish(:whole, built_at, edition))
  Log.line("published edition {built_at}, of {edition.cascade.bytes.size} bytes")
}
