// Builds a new edition of the list or a section in the background, whenever its newest one has
// fallen too far behind.
import cores
import tasks
import server/rules
import server/saved_state
import ./cascade
import ./editions { Built, Edition }
import ./passes { Pass, Revision, Scope, all_scopes }
import ./state { State, database, max_backlog }

const check_interval = 5s

data Snapshot { revision: Revision, due: List<Scope>, valid: List<Pass>, blocked: List<Pass> }

// Runs until it's canceled.
pub fn run() {
  while tasks.sleep(check_interval) is :woke {
    tasks.isolated(publish_if_due) catch e { Log.line("can't publish an edition: {e}") }
  }
}

// An empty list gets no edition, so that a server that's started on the wrong folder doesn't wipe
// the docks' lists, even if its revision is raised.
fn is_due(state: State, scope: Scope) -> Bool {
  version = state.newest_version(scope) else return state.pass_count() > 0

  // Building at half of the limit leaves docks time to move on before the old edition is given up.
  if version.revision - version.edition > max_backlog / 2 { return true }
  edition = state.edition_of(version) else panic("the backlog is within the limit")
  wrong = state.exceptions_of(version) else panic("the edition is there")

  // A section is built when it's halfway there, or a dock would meet 16 times as many waits.
  not edition.is_short(scope, if scope is :whole { wrong.size } else { 2 * wrong.size })
}

fn snapshot_if_due(state: State) -> Frozen<Snapshot>? {
  due = all_scopes().filter(scope => is_due(state, scope))
  if due.is_empty() { return none }
  (valid, blocked) = state.passes_by_status()
  Frozen.of(Snapshot { revision: state.revision, due, valid, blocked })
}

fn Snapshot.build(self, scope: Scope, seed: u32) -> Built {
  claim if succeeds {
    result.scope == scope and every pass: Pass {
      if scope.has(pass) and @valid.has(pass) != @blocked.has(pass) {
        (result.edition.cascade.status_of(pass) is :valid) == @valid.has(pass)
      }
    }
  }

  // The whole list is too long to copy again.
  built = if scope is :whole {
    cascade.build(@valid, @blocked, seed)
  } else {
    valid = @valid.filter(pass => scope.has(pass))
    cascade.build(valid, @blocked.filter(pass => scope.has(pass)), seed)
  }

  Built { scope, edition: Frozen.of(Edition(built)) }
}

fn build_if_due(state: State, seed: u32) -> (Revision, List<Built>)? {
  claim if succeeds and result is some((built_at, editions)) {
    built_at == state.revision
      and every built in editions { state.is_listed_by(built.scope, built.edition) }
  }

  snapshot = try try cores.compute(() => snapshot_if_due(state))

  // The revision and the passes are from the same state, however long the build then takes.
  prove snapshot.revision == state.revision
  prove (snapshot.valid, snapshot.blocked) == state.passes_by_status()

  editions = try cores.compute(() => snapshot.due.map(scope => snapshot.build(scope, seed)))
  (snapshot.revision, editions)
}

// Requests are answered meanwhile. Whatever they change becomes the new editions' first exceptions.
fn publish_if_due() {
  // **Editions.** One is saved only under the revision of a list that it's wholly right for.
  claim before State.publish(_, scope, built_at, edition) {
    any saved_state.Database<State>.state(_) returned earlier {
      earlier.revision == built_at and earlier.is_listed_by(scope, edition)
    }
  }

  (built_at, editions) = build_if_due(database.state(), u32(Random.below(1 << 32))) else return
  database.change(rules.no_caller(), (state, _) => state.publish_all(built_at, editions))

  for built in editions {
    size = built.edition.cascade.bytes.size
    match built.scope {
      :whole => Log.line("published edition {built_at}, of {size} bytes")
      :section(number) => Log.line("section {number} has edition {built_at}, of {size} bytes")
    }
  }
}
