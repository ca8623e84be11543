// Builds a new edition of the list or a section in the background, whenever its newest one has
// fallen too far behind.
import cores
import tasks
import server/rules
import server/saved_state
import server/store
import ./budget
import ./cascade
import ./editions { Built, Edition }
import ./passes { Pass, Revision, Scope, all_scopes }
import ./state { State, database, max_backlog }
import ./trimming

const check_interval = 5s

data Snapshot { due: List<Scope>, valid: List<Pass>, blocked: List<Pass> }

// A build normally runs on another thread, with a copy of its snapshot. One that runs in place
// takes half the memory, but requests wait for it.
type Method = on_a_copy | in_place

data NotEnoughMemory {}

// Runs until it's canceled.
pub fn run() {
  var has_failed = false
  loop {
    // An overgrown journal doesn't wait for the next check, unless the last one failed.
    _ = store.on_sync.wait_until(
      check_interval,
      () => not has_failed and budget.is_journal_overgrown(database.state()),
    )
    if tasks.is_canceled() { return }

    has_failed = false
    take_turn() catch e {
      Log.line("can't publish an edition: {e}")
      has_failed = true
    }
  }
}

fn take_turn() {
  if not budget.has_room_for_a_copy(database.state()) { return catch_up(:in_place) }

  tasks.isolated(() => catch_up(:on_a_copy)) catch tasks.StopReport { reason: :memory, .. } {
    catch_up(:in_place)
  }
}

// If the cut leaves the journal overgrown, this builds new editions, and the next turn's cut gives
// up the ones that they replace.
fn catch_up(method: Method) {
  trimming.cut_if_overgrown()
  publish_if_due(method)
  trimming.trim_journal()
}

// How many changes a scope's newest edition may be behind. Half of the limit leaves docks time to
// move on before that edition is given up. But an overgrown journal can't be cut until all of the
// editions have caught up.
fn allowed_backlog(state: State) -> u64 {
  if budget.is_journal_overgrown(state) { 0 } else { max_backlog / 2 }
}

// An empty list gets no edition, so that a server that's started on the wrong folder doesn't wipe
// the docks' lists, even if its revision is raised.
fn is_due(state: State, scope: Scope, backlog: u64) -> Bool {
  version = state.newest_version(scope) else return state.pass_count() > 0
  if version.revision - version.edition > backlog { return true }
  edition = state.edition_of(version) else panic("the backlog is within the limit")
  wrong = state.exceptions_of(version) else panic("the edition is there")

  // A section is built when it's halfway there, or a dock would meet 16 times as many waits.
  not edition.is_short(scope, if scope is :whole { wrong.size } else { 2 * wrong.size })
}

fn snapshot_if_due(state: State, backlog: u64) -> Snapshot? {
  claim if result is some(snapshot) {
    every built: Built {
      if snapshot.is_listed_by(built) { state.is_listed_by(built.scope, built.edition) }
    }
  }

  due = all_scopes().filter(scope => is_due(state, scope, backlog))
  if due.is_empty() { return none }
  (valid, blocked) = state.passes_by_status()
  Snapshot { due, valid, blocked }
}

spec fn Snapshot.is_listed_by(self, built: Built) -> Bool {
  every pass: Pass {
    if built.scope.has(pass) and @valid.has(pass) != @blocked.has(pass) {
      (built.edition.cascade.status_of(pass) is :valid) == @valid.has(pass)
    }
  }
}

fn Snapshot.build_section(self, scope: Scope, seed: u32) -> Built {
  claim if succeeds { @is_listed_by(result) }

  valid = @valid.filter(pass => scope.has(pass))
  built = cascade.build(valid, @blocked.filter(pass => scope.has(pass)), seed)
  Built { scope, edition: Frozen.of(Edition(built)) }
}

fn Snapshot.build(take self, seed: u32) -> List<Built> {
  claim if succeeds {
    every built in result { (old self).is_listed_by(built) }
  }

  sections = @due.filter(scope => scope is not :whole).map(scope => @build_section(scope, seed))
  if not @due.has(:whole) { return sections }

  // The whole list is built last, since that uses up the passes.
  whole = cascade.build(take @valid, take @blocked, seed)
  [Built { scope: :whole, edition: Frozen.of(Edition(whole)) }] + sections
}

fn build_if_due(state: State, seed: u32, method: Method) -> List<Built>? {
  claim if succeeds and result is some(editions) {
    every built in editions { state.is_listed_by(built.scope, built.edition) }
  }

  backlog = allowed_backlog(state)
  if method is :in_place {
    // Running out of memory here would end the server.
    _room = budget.set_aside_snapshot(state) else fail NotEnoughMemory {}
    return (try snapshot_if_due(state, backlog)).build(seed)
  }

  snapshot =
    try try cores.compute(() => Frozen.of(snapshot_if_due(state, backlog) else return none))
  editions = try cores.compute(() => (copy snapshot.value).build(seed))
  prove every built in editions { snapshot.is_listed_by(built) }
  editions
}

// Whatever requests change meanwhile becomes the new editions' first exceptions.
fn publish_if_due(method: Method) {
  // **Editions.** One is saved only under the revision of a list that it's wholly right for.
  claim before State.publish(_, scope, built_at, edition) {
    any saved_state.Database<State>.state(_) returned earlier {
      earlier.revision == built_at and earlier.is_listed_by(scope, edition)
    }
  }

  // The revision and the passes are from the same state, however long the build takes.
  source = database.state()
  built_at = source.revision
  editions = build_if_due(source, u32(Random.below(1 << 32)), method) else return
  database.change(rules.no_caller(), (state, _) => state.publish_all(built_at, editions))

  for built in editions {
    size = built.edition.cascade.bytes.size
    match built.scope {
      :whole => Log.line("published edition {built_at}, of {size} bytes")
      :section(number) => Log.line("section {number} has edition {built_at}, of {size} bytes")
    }
  }
}
