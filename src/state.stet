// The stored data, and the rules that every change to it has to follow.
import server/saved_state
import server/store
import ./editions { Edition, Version }
import ./exceptions
import ./passes { Change, Pass, Revision, Status }

const max_passes = 10_000_000

// Older editions are kept so that their docks can go on taking exceptions.
const max_editions = 16

// Exceptions are worked out from at most this many changes, which bounds the work for one request.
pub const max_backlog = 250_000

// The changes that one request made.
data Batch { changes: List<Change> }

pub type State {
  pub readonly revision: Revision = 0,
  passes: store.Table<Pass, Status> = store.Table(max_rows: max_passes),
  editions: store.Table<Revision, Frozen<Edition>> = store.Table(),

  // Every batch since the oldest edition, under the revision that it led to.
  journal: store.Table<Revision, Batch> = store.Table(),
}

pub State is store.Tables

pub const database = saved_state.Database<State>.new()

pub fn State.new() -> State { State {} }

pub State is saved_state.Stored {
  fn rules(before: State, after: State, edit tx: saved_state.Tx) {
    tx.guard_rule("the revision never goes back", after.revision >= before.revision)

    are_fixed =
      after.editions.all_changes(before.editions, (_, was, now) => was is none or now is none)
    tx.guard_rule("an edition never changes", are_fixed)
  }
}

// ## Passes

pub fn State.pass_count(self) -> Size { @passes.size() }

pub fn State.is_issued(self, pass: Pass) -> Bool { @passes.has(pass) }

// Makes the changes in order, unless the list is no longer at the revision that the office saw.
// That stops a late copy of an old datagram from undoing a newer one.
pub fn State.apply(edit self, seen: Revision, changes: [Change]) -> Bool {
  claim result == (seen == old @revision)
  claim if not result { identical(self, old self) }

  // So once a change is confirmed, no request that was sent before it can be applied.
  claim if result and not changes.is_empty() { @revision > seen }

  if seen != @revision { return false }
  if changes.is_empty() { return true }

  var made = List<Change>()
  for change in changes {
    if @passes.get(change.pass) == change.status { continue }
    @passes.put(change.pass, change.status)
    made.push(change)
  }

  @revision += u64(max(made.size, 1))
  if not made.is_empty() { @journal.insert(@revision, Batch { changes: made }) }
  true
}

// Returns the valid passes, and then the blocked ones.
pub fn State.passes_by_status(self) -> (List<Pass>, List<Pass>) {
  claim every pass: Pass { result.0.has(pass) == (@passes.get(pass) == Status.valid) }
  claim every pass: Pass { result.1.has(pass) == (@passes.get(pass) == Status.blocked) }

  var valid = List<Pass>(), blocked = List<Pass>()
  for row in @passes.all() {
    match row.value() {
      :valid => valid.push(row.key())
      :blocked => blocked.push(row.key())
    }
  }

  (valid, blocked)
}

// ## Editions

// Whether the edition gives the right answer for every pass that has been issued.
pub spec fn State.is_listed_by(self, edition: Edition) -> Bool {
  every pass: Pass {
    if @passes.row(pass) is some(status) { edition.cascade.status_of(pass) == status }
  }
}

// `edition` was built from the list at `built_at`, which may have changed since.
pub fn State.publish(edit self, built_at: Revision, take edition: Frozen<Edition>) {
  require built_at <= @revision

  @editions.insert(built_at, edition)

  for age, older in @editions.all().before(built_at).reversed().keys() {
    if age + 1 >= max_editions or @revision - older > max_backlog { @editions.remove(older) }
  }

  oldest = @editions.all().keys()[0]
  for revision in @journal.all().through(oldest).keys() { @journal.remove(revision) }
}

// The newest edition, brought up to date.
pub fn State.newest_version(self) -> Version? {
  edition = try @editions.all().reversed().limit(1).keys().first()
  Version { edition, revision: @revision }
}

// Returns none for a version that the server can't serve, such as one that a dock made up.
pub fn State.edition_of(self, version: Version) -> Frozen<Edition>? {
  if not version.edition <= version.revision <= @revision { return none }
  if version.revision - version.edition > max_backlog { return none }
  @editions.get(version.edition)
}

pub fn State.exceptions_of(self, version: Version) -> List<Pass>? {
  claim if result is some(passes) { exceptions.is_rising(passes) }

  edition = try @edition_of(version)
  var changes = List<Change>()
  for row in @journal.all().after(version.edition).through(version.revision) {
    changes.append(row.value().changes)
  }

  exceptions.after(edition.cascade, changes)
}
