// Works out a version's exceptions from the journal.
part of state

// The version's passes whose status in the journal isn't the one that its cascade gives them.
pub spec fn State.exceptions_in(self, version: Version) -> [Pass] {
  edition = @edition_at(version.scope, version.edition) else return []
  exceptions.passes_below(
    1 << 64,
    pass => version.scope.has(pass)
      and @journaled(version.edition, version.revision, pass) is some(status)
      and status != edition.cascade.status_of(pass),
  )
}

pub fn State.exceptions_of(self, version: Version) -> List<Pass>? {
  claim (result is none) == (@edition_of(version) is none)
  claim if result is some(wrong) { wrong == @exceptions_in(version) }

  // **Exceptions.** They correct the cascade by just the journal's changes in between.
  claim if result is some(wrong) and @edition_at(version.scope, version.edition) is some(built) {
    every pass: Pass {
      if version.scope.has(pass) {
        corrected_status(built.cascade, wrong, pass)
          == (@journaled(version.edition, version.revision, pass)
            else built.cascade.status_of(pass))
      }
    }
  }

  proof editions_begin_without_exceptions(self, Version { ..version, revision: version.edition })
  @exceptions_after(version.edition, [], version)
}

// Works the exceptions out from `known`, which are those of the same edition at `since`. So it
// reads only the changes after that.
pub fn State.exceptions_after(
  self,
  since: Revision,
  known: [Pass],
  version: Version,
) -> List<Pass>? {
  claim if result is some(passes) { exceptions.is_rising(passes) }
  claim (result is none) == (@edition_of(version) is none)
  claim if result is some(wrong)
      and version.edition <= since <= version.revision
      and known == @exceptions_in(Version { ..version, revision: since }) {
    wrong == @exceptions_in(version)
  }

  edition = try @edition_of(version)
  var wrong = Set.of(known)
  spec var reached = since
  for row in @journal.all().after(since).through(version.revision) {
    invariant since <= reached and (reached == since or reached <= version.revision)
    invariant every revision: Revision {
      _rest.rows_left().get(revision)
        == if reached < revision <= version.revision { @journal.row(revision) } else { none }
    }

    invariant every pass: Pass {
      wrong.has(pass)
        == if version.scope.has(pass) and @journaled(since, reached, pass) is some(status) {
          status != edition.cascade.status_of(pass)
        } else {
          known.has(pass)
        }
    }

    prove every revision: Revision {
      if reached < revision < row.key() { @journal.row(revision) is none }
    }

    prove every pass: Pass {
      (latest_status(@changes_at(row.key()), pass) else @journaled(since, reached, pass))
        == @journaled(since, row.key(), pass)
    } by {
      skip_gap(self, since, reached, row.key() - 1, pass)
    }

    exceptions.update(edit wrong, edition.cascade, version.scope, row.value().changes)
    spec reached = row.key()
  }

  sorted = wrong.keys().sorted()
  prove if version.edition <= since <= version.revision
      and known == @exceptions_in(Version { ..version, revision: since }) {
    sorted == @exceptions_in(version)
  } by {
    prove every pass: Pass { sorted.has(pass) == @exceptions_in(version).has(pass) } by {
      skip_gap(self, since, reached, version.revision, pass)
      journal_splits(self, version.edition, since, version.revision, pass)
    }

    exceptions.same_members(sorted, @exceptions_in(version))
  }

  sorted
}
