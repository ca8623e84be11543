// The stored data, and the rules that every change to it has to follow.
part history

import server/saved_state
import server/store
import ./editions { Built, Edition, Version }
import ./exceptions { corrected_status, latest_status }
import ./passes { Change, Order, Pass, Revision, Scope, Section, Status, Time, standing_after }

const max_passes = 10_000_000

// Each scope's older editions are kept so that their docks can go on taking exceptions.
const max_editions = 16

// Exceptions are worked out from at most this many changes, which bounds the work for one request.
pub const max_backlog = 250_000

// The changes that one request made.
data Batch { changes: List<Change> }

data SuspensionIndexes { end: store.Index<Time> }

SuspensionIndexes is store.Indexes<Pass, Time> {
  fn add_keys(edit self, _pass: Pass, until: Time) { @end.add(until) }
}

pub type State {
  pub readonly revision: Revision = 0,
  passes: store.Table<Pass, Status> = store.Table(max_rows: max_passes),

  // When each suspended pass is to become valid. Until then, it's blocked like any other.
  suspensions: store.Table<Pass, Time, store.InMemory, SuspensionIndexes> = store.Table(),

  editions: store.Table<Revision, Frozen<Edition>> = store.Table(),
  section_editions: store.Table<(Section, Revision), Frozen<Edition>> = store.Table(),

  // Every batch since the oldest edition of any scope, under the revision that it led to. Earlier
  // ones stay until they're trimmed.
  journal: store.Table<Revision, Batch> = store.Table(),
}

pub State is store.Tables

pub const database = saved_state.Database<State>.new()

pub fn State.new() -> State { State {} }

pub State is saved_state.Stored {
  fn rules(before: State, after: State, edit tx: saved_state.Tx) {
    tx.guard_rule("the revision never goes back", after.revision >= before.revision)

    are_fixed = after.editions.all_changes(
      before.editions,
      (_, was, now) => was is none or now is none,
    )
      and after.section_editions.all_changes(
        before.section_editions,
        (_, was, now) => was is none or now is none,
      )
    tx.guard_rule("an edition never changes", are_fixed)

    // **History.** This is proved of every change, even one that's added later.
    if not tx.skips_proof {
      proved require if before.is_valid() { after.is_valid() and after.follows(before) }
      proved require if before.blocks_the_suspended() { after.blocks_the_suspended() }
    }
  }
}

// ## The journal

spec fn State.changes_at(self, revision: Revision) -> [Change] {
  if @journal.row(revision) is some(batch) { batch.changes } else { [] }
}

// The status that the journal gives a pass between two revisions, or none if it doesn't touch it.
spec fn State.journaled(self, since: Revision, until: Revision, pass: Pass) -> Status? {
  decreases until

  if until <= since { return none }
  latest_status(@changes_at(until), pass) else @journaled(since, until - 1, pass)
}

// Revisions that have no batch change nothing.
proof fn skip_gap(state: State, since: Revision, from: Revision, to: Revision, pass: Pass) {
  require since <= from <= to
  require every revision: Revision {
    if from < revision <= to { state.journal.row(revision) is none }
  }

  claim state.journaled(since, to, pass) == state.journaled(since, from, pass)
  decreases to

  if from < to { skip_gap(state, since, from, to - 1, pass) }
}

// How many revisions the journal covers. It has no more changes than that, beside its first batch.
pub fn State.journal_length(self) -> u64 {
  first = @journal.all().limit(1).keys().first() else return 0
  last = @journal.all().reversed().limit(1).keys().first() else panic("it has a first")
  last - first
}

// The first batches that no edition needs any more.
pub fn State.spent_batches(self, limit: Size) -> List<Revision> {
  claim every revision in result { revision == 0 or not @remembers(revision - 1) }

  oldest = @all_editions().min() else return []
  @journal.all().through(oldest).limit(limit).keys()
}

pub fn State.trim_journal(edit self, limit: Size) {
  claim identical(self, State { ..old self, journal: @journal })
  claim if (old self).is_valid() { @is_valid() and @follows(old self) }

  for revision in @spent_batches(limit) { @journal.remove(revision) }
}

// ## Passes

pub fn State.pass_count(self) -> Size { @passes.size() }

pub fn State.is_issued(self, pass: Pass) -> Bool { @passes.has(pass) }

// A pass's status, and the time when it's to become valid if it's suspended.
spec fn State.standing_of(self, pass: Pass) -> (Status?, Time?) {
  (@passes.row(pass), @suspensions.row(pass))
}

// Whether the pass has a block with no end, as a stolen one does.
fn State.is_blocked_for_good(self, pass: Pass) -> Bool {
  claim result == (@standing_of(pass) is (some(:blocked), none))

  @passes.get(pass) == Status.blocked and not @suspensions.has(pass)
}

// Whether the order is a suspension of such a pass, once the earlier orders have been carried out.
pub fn State.ignores(self, order: Order, earlier: [Order] = []) -> Bool {
  claim result
    == (order.until is not none
      and standing_after(earlier, order.pass, @standing_of(order.pass)) is (some(:blocked), none))

  if order.until is none { return false }

  // A suspension never makes or lifts a block that has no end, so the last plain order decides.
  for other in reverse earlier {
    if other.pass == order.pass and other.until is none { return other.status is :blocked }
  }

  @is_blocked_for_good(order.pass)
}

spec fn State.carries_out(self, orders: [Order], earlier: State) -> Bool {
  every pass: Pass {
    @standing_of(pass) == standing_after(orders, pass, earlier.standing_of(pass))
  }
}

// Carries out the orders in turn, unless the list is no longer at the revision that the office saw.
// That stops a late copy of an old datagram from undoing a newer one.
pub fn State.apply(edit self, seen: Revision, orders: [Order]) -> Bool {
  claim result == (seen == old @revision)
  claim if not result { identical(self, old self) }

  // So once a change is confirmed, no request that was sent before it can be applied.
  claim if result and not orders.is_empty() { @revision > seen }

  // **Changes.** Each pass gets the status and the time of its last order that isn't ignored, and
  // the rest keep theirs.
  claim if result { @carries_out(orders, old self) }

  // **Stolen passes.** Nothing but `valid` lifts a block that has no end, or gives it one.
  claim every pass: Pass {
    if (old self).is_blocked_for_good(pass) and not @is_blocked_for_good(pass) {
      any order in orders { order.pass == pass and order.status is :valid }
    }
  }

  // The journal gets a batch that does the same, and nothing else changes.
  claim if @revision > seen and result and (old @journal).row(@revision) is none {
    every pass: Pass {
      @passes.row(pass)
        == (latest_status(@changes_at(@revision), pass) else (old @passes).row(pass))
    }
  }

  claim @journal.differs_only_at(old @journal, @revision) and identical(@editions, old @editions)
  claim identical(@section_editions, old @section_editions)
  claim if orders.is_empty() { identical(self, old self) }

  claim if (old self).is_valid() { @is_valid() and @follows(old self) }

  if seen != @revision { return false }
  if orders.is_empty() { return true }

  var made = List<Change>()
  for done, order in orders {
    invariant @carries_out(orders[..done], old self)
    invariant every pass: Pass {
      @passes.row(pass) == (latest_status(made, pass) else (old @passes).row(pass))
    }

    if @ignores(order) { continue }
    match order.until {
      some(time) => @suspensions.put(order.pass, time)
      none => @suspensions.remove(order.pass)
    }

    if @passes.get(order.pass) == order.status { continue }
    @passes.put(order.pass, order.status)
    made.push(Change { pass: order.pass, status: order.status })
  }

  @revision += u64(max(made.size, 1))
  if not made.is_empty() { @journal.insert(@revision, Batch { changes: made }) }
  prove if (old self).is_valid() { @accounts_for(old self) } by {
    prove every pass: Pass { @journaled(seen, @revision - 1, pass) is none } by {
      skip_gap(self, seen, seen, @revision - 1, pass)
    }
  }

  true
}

// Skips to a higher revision, unless the list is no longer at the one that the office saw.
pub fn State.raise(edit self, seen: Revision, wanted: Revision) -> Bool {
  require seen < wanted
  claim result == (seen == old @revision)
  claim @revision == if result { wanted } else { old @revision }

  // **Raising.** No pass changes, and nor does an edition or the journal.
  claim identical(self, State { ..old self, revision: @revision })
  claim if (old self).is_valid() { @is_valid() and @follows(old self) }

  if seen != @revision { return false }
  @revision = wanted

  true
}

// Returns the valid passes, and then the blocked ones.
pub fn State.passes_by_status(self) -> (List<Pass>, List<Pass>) {
  claim every pass: Pass { result.0.has(pass) == (@passes.get(pass) == Status.valid) }
  claim every pass: Pass { result.1.has(pass) == (@passes.get(pass) == Status.blocked) }

  // Lists that grew as they went could take three times the memory.
  var valid = List<Pass>(), blocked = List<Pass>(), valid_count = 0
  for row in @passes.all() {
    if row.value() is :valid { valid_count += 1 }
  }

  valid.reserve_exact(valid_count)
  blocked.reserve_exact(@pass_count() - valid_count)
  for row in @passes.all() {
    match row.value() {
      :valid => valid.push(row.key())
      :blocked => blocked.push(row.key())
    }
  }

  (valid, blocked)
}

// ## Suspensions

pub fn State.suspension_count(self) -> Size { @suspensions.size() }

pub fn State.is_suspended(self, pass: Pass) -> Bool { @suspensions.has(pass) }

spec fn State.blocks_the_suspended(self) -> Bool {
  every pass: Pass {
    if @suspensions.row(pass) is not none { @passes.row(pass) == Status.blocked }
  }
}

pub proof fn a_new_state_blocks_the_suspended() { claim State {}.blocks_the_suspended() }

spec fn State.is_due(self, pass: Pass, now: Moment) -> Bool {
  @suspensions.row(pass) is some(until) and Int(until) * 1_000_000 <= now.micros()
}

// The suspended passes whose time has come, earliest first.
pub fn State.due_passes(self, now: Moment, limit: Size) -> List<Pass> {
  claim every pass in result { @is_due(pass, now) }
  claim if result.size < limit {
    every pass: Pass {
      if @is_due(pass, now) { result.has(pass) }
    }
  }

  if now < Moment.epoch() { return [] }

  // A clock that's beyond the last Time has reached them all.
  reached = Time.of(now.seconds()) else Time.max_value()
  @suspensions.all_by(it => it.end).through(reached).limit(limit).keys()
}

// Makes those passes valid, and returns how many there were.
pub fn State.end_suspensions(edit self, now: Moment, limit: Size) -> Size {
  // **Suspensions.** A pass is left as it was, unless its time has come. Then it may become valid.
  claim every pass: Pass {
    @standing_of(pass) == (old self).standing_of(pass)
      or ((old self).is_due(pass, now) and @standing_of(pass) is (some(:valid), none))
  }

  claim every pass: Pass {
    if (old self).is_blocked_for_good(pass) { @is_blocked_for_good(pass) }
  }

  // And no rider is left waiting, unless the limit was reached by ending others' suspensions.
  claim if result > 0 {
    any pass: Pass { (old self).is_due(pass, now) and not @is_due(pass, now) }
  }

  claim if result < limit {
    every pass: Pass { not @is_due(pass, now) }
  }

  claim if (old self).is_valid() { @is_valid() and @follows(old self) }

  due = @due_passes(now, limit)
  _ = @apply(@revision, due.map(pass => Order { pass, status: :valid }))
  due.size
}

// ## Editions

// Whether the edition gives the right answer for every pass in the scope that has been issued.
pub spec fn State.is_listed_by(self, scope: Scope, edition: Edition) -> Bool {
  every pass: Pass {
    if scope.has(pass) and @passes.row(pass) is some(status) {
      edition.cascade.status_of(pass) == status
    }
  }
}

spec fn State.edition_at(self, scope: Scope, built_at: Revision) -> Frozen<Edition>? {
  match scope {
    :whole => @editions.row(built_at)
    :section(number) => @section_editions.row((number, built_at))
  }
}

// The scope's editions, oldest first.
fn State.editions_in(self, scope: Scope) -> List<Revision> {
  claim every built_at: Revision { result.has(built_at) == @has_edition(scope, built_at) }
  claim exceptions.is_rising(result)

  match scope {
    :whole => @editions.all().keys()
    :section(number) => @section_editions.all().under(number).keys().map(key => key.1)
  }
}

// With none, it removes that edition.
fn State.put_edition(edit self, scope: Scope, built_at: Revision, take edition: Frozen<Edition>?) {
  claim every other_scope: Scope, other: Revision {
    @edition_at(other_scope, other)
      == if (other_scope, other) == (scope, built_at) {
        old edition
      } else {
        (old self).edition_at(other_scope, other)
      }
  }

  claim @revision == old @revision and identical(@passes, old @passes)
  claim identical(@journal, old @journal) and identical(@suspensions, old @suspensions)

  match (scope, edition) {
    (:whole, some(added)) => @editions.insert(built_at, added)
    (:whole, none) => @editions.remove(built_at)
    (:section(number), some(added)) => @section_editions.insert((number, built_at), added)
    (:section(number), none) => @section_editions.remove((number, built_at))
  }
}

// The revisions of all the editions that are kept.
fn State.all_editions(self) -> List<Revision> {
  claim every built_at: Revision { result.has(built_at) == @has_any_edition(built_at) }

  keys = @section_editions.all().keys()
  prove every key in keys { @has_edition(:section(key.0), key.1) }
  prove every built_at in @editions.all().keys() { @has_edition(:whole, built_at) }
  @editions.all().keys() + keys.map(key => key.1)
}

// `edition` was built from the list at `built_at`, which may have changed since.
pub fn State.publish(edit self, scope: Scope, built_at: Revision, take edition: Frozen<Edition>) {
  require built_at <= @revision

  // The journal may no longer have the changes that an older edition would need.
  require @all_editions().all(other => other <= built_at), not @editions_in(scope).has(built_at)
  claim @edition_at(scope, built_at) == old edition
  claim every other_scope: Scope, other: Revision {
    if (other_scope, other) != (scope, built_at) and @has_edition(other_scope, other) {
      (old self).has_edition(other_scope, other)
    }
  }

  claim @revision == old @revision and identical(@passes, old @passes)
  claim identical(@suspensions, old @suspensions)
  claim if (old self).is_valid() { @is_valid() and @follows(old self) }

  earlier = @editions_in(scope)
  @put_edition(scope, built_at, edition)
  for at, older in earlier {
    invariant @edition_at(scope, built_at) == old edition
    invariant every other_scope: Scope, other: Revision {
      (other_scope == scope and (other == built_at or not @has_edition(scope, other)))
        or @edition_at(other_scope, other) == (old self).edition_at(other_scope, other)
    }

    if earlier.size - at >= max_editions or @revision - older > max_backlog {
      @put_edition(scope, older, none)
    }
  }

  // The passes and the journal are as they were, so it's the editions that have to follow.
  prove @keeps_editions_of(old self)
}

// Keeps just the scope's newest edition, so that the journal can be trimmed as far as that.
pub fn State.give_up_older_editions(edit self, scope: Scope) {
  claim identical(@passes, old @passes) and identical(@suspensions, old @suspensions)
  claim if (old self).is_valid() { @is_valid() and @follows(old self) }

  newest = @newest_version(scope) else return
  for older in @editions_in(scope) {
    invariant every other_scope: Scope, other: Revision {
      (other_scope == scope and other < newest.edition and not @has_edition(scope, other))
        or @edition_at(other_scope, other) == (old self).edition_at(other_scope, other)
    }

    if older < newest.edition { @put_edition(scope, older, none) }
  }
}

pub fn State.publish_all(edit self, built_at: Revision, editions: [Built]) {
  claim identical(@passes, old @passes) and identical(@suspensions, old @suspensions)
  claim if (old self).is_valid() { @is_valid() and @follows(old self) }

  for built in editions {
    invariant if (old self).is_valid() { @is_valid() and @follows(old self) }

    spec before = self
    @publish(built.scope, built_at, built.edition)
    prove if (old self).is_valid() { @follows(old self) } by {
      following_carries_on(old self, before, self)
    }
  }
}

// The scope's newest edition, brought up to date.
pub fn State.newest_version(self, scope: Scope) -> Version? {
  claim (result is none) == not @has_edition_from(scope, 0)
  claim if result is some(newest) {
    newest.scope == scope
      and newest.revision == @revision
      and @has_edition(scope, newest.edition)
      and every other: Revision {
        if @has_edition(scope, other) { other <= newest.edition }
      }
  }

  edition = try @editions_in(scope).last()
  Version { scope, edition, revision: @revision }
}

// Returns none for a version that the server can't serve, such as one that a dock made up.
pub fn State.edition_of(self, version: Version) -> Frozen<Edition>? {
  claim result
    == if version.edition <= version.revision <= @revision
        and version.revision - version.edition <= 250_000 {
          @edition_at(version.scope, version.edition)
        } else {
          none
        }

  if not version.edition <= version.revision <= @revision { return none }
  if version.revision - version.edition > max_backlog { return none }
  match version.scope {
    :whole => @editions.get(version.edition)
    :section(number) => @section_editions.get((number, version.edition))
  }
}

// The version's passes whose status in the journal isn't the one that its cascade gives them.
pub spec fn State.exceptions_in(self, version: Version) -> [Pass] {
  edition = @edition_at(version.scope, version.edition) else return []
  exceptions.passes_below(
    1 << 64,
    pass => version.scope.has(pass)
      and @journaled(version.edition, version.revision, pass) is some(status)
      and status != edition.cascade.status_of(pass),
  )
}

pub fn State.exceptions_of(self, version: Version) -> List<Pass>? {
  claim if result is some(passes) { exceptions.is_rising(passes) }
  claim (result is none) == (@edition_of(version) is none)

  claim if result is some(wrong) { wrong == @exceptions_in(version) }

  // **Exceptions.** They correct the cascade by just the journal's changes in between.
  claim if result is some(wrong) and @edition_at(version.scope, version.edition) is some(built) {
    every pass: Pass {
      if version.scope.has(pass) {
        corrected_status(built.cascade, wrong, pass)
          == (@journaled(version.edition, version.revision, pass)
            else built.cascade.status_of(pass))
      }
    }
  }

  proof editions_begin_without_exceptions(self, Version { ..version, revision: version.edition })
  @exceptions_after(version.edition, [], version)
}

// Works the exceptions out from `known`, which are those of the same edition at `since`. So it
// reads only the changes after that.
pub fn State.exceptions_after(
  self,
  since: Revision,
  known: [Pass],
  version: Version,
) -> List<Pass>? {
  claim if result is some(passes) { exceptions.is_rising(passes) }
  claim (result is none) == (@edition_of(version) is none)
  claim if result is some(wrong)
      and version.edition <= since <= version.revision
      and known == @exceptions_in(Version { ..version, revision: since }) {
    wrong == @exceptions_in(version)
  }

  edition = try @edition_of(version)
  var wrong = Set.of(known)
  spec var reached = since
  for row in @journal.all().after(since).through(version.revision) {
    invariant since <= reached and (reached == since or reached <= version.revision)
    invariant every revision: Revision {
      _rest.rows_left().get(revision)
        == if reached < revision <= version.revision { @journal.row(revision) } else { none }
    }

    invariant every pass: Pass {
      wrong.has(pass)
        == if version.scope.has(pass) and @journaled(since, reached, pass) is some(status) {
          status != edition.cascade.status_of(pass)
        } else {
          known.has(pass)
        }
    }

    prove every revision: Revision {
      if reached < revision < row.key() { @journal.row(revision) is none }
    }

    prove every pass: Pass {
      (latest_status(@changes_at(row.key()), pass) else @journaled(since, reached, pass))
        == @journaled(since, row.key(), pass)
    } by {
      skip_gap(self, since, reached, row.key() - 1, pass)
    }

    exceptions.update(edit wrong, edition.cascade, version.scope, row.value().changes)
    spec reached = row.key()
  }

  sorted = wrong.keys().sorted()
  prove if version.edition <= since <= version.revision
      and known == @exceptions_in(Version { ..version, revision: since }) {
    sorted == @exceptions_in(version)
  } by {
    prove every pass: Pass { sorted.has(pass) == @exceptions_in(version).has(pass) } by {
      skip_gap(self, since, reached, version.revision, pass)
      journal_splits(self, version.edition, since, version.revision, pass)
    }

    exceptions.same_members(sorted, @exceptions_in(version))
  }

  sorted
}
