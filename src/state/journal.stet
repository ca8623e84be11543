// The changes since the oldest edition, from which exceptions are worked out.
part of state

spec fn State.changes_at(self, revision: Revision) -> [Change] {
  if @journal.row(revision) is some(batch) { batch.changes } else { [] }
}

// The status that the journal gives a pass between two revisions, or none if it doesn't touch it.
spec fn State.journaled(self, since: Revision, until: Revision, pass: Pass) -> Status? {
  decreases until

  if until <= since { return none }
  latest_status(@changes_at(until), pass) else @journaled(since, until - 1, pass)
}

// Revisions that have no batch change nothing.
proof fn skip_gap(state: State, since: Revision, from: Revision, to: Revision, pass: Pass) {
  require since <= from <= to
  require every revision: Revision {
    if from < revision <= to { state.journal.row(revision) is none }
  }

  claim state.journaled(since, to, pass) == state.journaled(since, from, pass)
  decreases to

  if from < to { skip_gap(state, since, from, to - 1, pass) }
}

// How many revisions the journal covers. It has no more changes than that, beside its first batch.
pub fn State.journal_length(self) -> u64 {
  first = @journal.all().limit(1).keys().first() else return 0
  last = @journal.all().reversed().limit(1).keys().first() else panic("it has a first")
  last - first
}

// The first batches that no edition needs any more.
pub fn State.spent_batches(self, limit: Size) -> List<Revision> {
  claim every revision in result { revision == 0 or not @remembers(revision - 1) }

  oldest = @all_editions().min() else return []
  @journal.all().through(oldest).limit(limit).keys()
}

pub fn State.trim_journal(edit self, limit: Size) {
  claim identical(self, State { ..old self, journal: @journal })
  claim if (old self).is_valid() { @is_valid() and @follows(old self) }

  for revision in @spent_batches(limit) { @journal.remove(revision) }
}
