// How the stored data may move on, and what follows from that for the docks. None of this runs.
part of state

// ## One state and a later one

// Nothing is from a revision that the list hasn't reached.
spec fn State.is_valid(self) -> Bool {
  every revision: Revision {
    if revision > @revision {
      @journal.row(revision) is none and not @has_any_edition(revision)
    }
  }
}

spec fn State.has_edition(self, scope: Scope, built_at: Revision) -> Bool {
  @edition_at(scope, built_at) is not none
}

spec fn State.has_edition_from(self, scope: Scope, revision: Revision) -> Bool {
  any built_at: Revision { built_at >= revision and @has_edition(scope, built_at) }
}

spec fn State.has_any_edition(self, built_at: Revision) -> Bool {
  any scope: Scope { @has_edition(scope, built_at) }
}

spec fn State.has_no_editions(self) -> Bool {
  every scope: Scope, built_at: Revision { not @has_edition(scope, built_at) }
}

// The journal is only ever cut as far as the oldest edition of any scope.
spec fn State.remembers(self, since: Revision) -> Bool {
  @has_no_editions()
    or any scope: Scope, built_at: Revision { built_at <= since and @has_edition(scope, built_at) }
}

// In each scope, an edition is never altered, the newest is never given up, and a new one is newer
// than the rest. Nor is it from before where the journal was cut.
spec fn State.keeps_editions_of(self, earlier: State) -> Bool {
  (every scope: Scope, built_at: Revision {
    if @has_edition(scope, built_at) and earlier.has_edition_from(scope, built_at) {
      @edition_at(scope, built_at) == earlier.edition_at(scope, built_at)
    }
  })
    and (every scope: Scope, built_at: Revision {
      if earlier.has_edition(scope, built_at) { @has_edition_from(scope, built_at) }
    })
    and every since: Revision {
      if @remembers(since) { earlier.remembers(since) }
    }
}

// A batch is never altered, and is kept for as long as an edition needs it.
spec fn State.keeps_journal_of(self, earlier: State) -> Bool {
  every revision: Revision {
    if 0 < revision <= earlier.revision and @remembers(revision - 1) {
      @changes_at(revision) == earlier.changes_at(revision)
    }
  }
}

// The passes have changed by just what the journal says.
spec fn State.accounts_for(self, earlier: State) -> Bool {
  every pass: Pass {
    @passes.row(pass)
      == (@journaled(earlier.revision, @revision, pass) else earlier.passes.row(pass))
  }
}

pub spec fn State.follows(self, earlier: State) -> Bool {
  @revision >= earlier.revision
    and @keeps_editions_of(earlier)
    and @keeps_journal_of(earlier)
    and if @remembers(earlier.revision) or @revision == earlier.revision { @accounts_for(earlier) }
}

proof fn journals_agree(
  earlier: State,
  later: State,
  since: Revision,
  until: Revision,
  pass: Pass,
) {
  require later.keeps_journal_of(earlier), later.remembers(since), until <= earlier.revision
  claim later.journaled(since, until, pass) == earlier.journaled(since, until, pass)
  decreases until

  if since < until { journals_agree(earlier, later, since, until - 1, pass) }
}

proof fn journal_splits(
  state: State,
  since: Revision,
  middle: Revision,
  until: Revision,
  pass: Pass,
) {
  require since <= middle <= until
  claim state.journaled(since, until, pass)
    == (state.journaled(middle, until, pass) else state.journaled(since, middle, pass))
  decreases until

  if middle < until { journal_splits(state, since, middle, until - 1, pass) }
}

proof fn following_carries_on(first: State, second: State, third: State) {
  require second.follows(first), third.follows(second)
  claim third.follows(first)

  prove third.keeps_editions_of(first)

  if third.remembers(first.revision) {
    prove every pass: Pass {
      third.passes.row(pass)
        == (third.journaled(first.revision, third.revision, pass) else first.passes.row(pass))
    } by {
      journal_splits(third, first.revision, second.revision, third.revision, pass)
    }
  }
}

pub proof fn editions_begin_without_exceptions(state: State, version: Version) {
  claim if version.revision == version.edition { state.exceptions_in(version).size == 0 }

  if state.exceptions_in(version).first() is some(pass) {
    prove state.exceptions_in(version).has(pass)
  }
}

// A version stays the same for as long as it's served.
pub proof fn versions_never_change(earlier: State, later: State, version: Version) {
  require later.follows(earlier)
  require earlier.edition_of(version) is not none, later.edition_of(version) is not none
  claim later.edition_of(version) == earlier.edition_of(version)
  claim later.exceptions_in(version) == earlier.exceptions_in(version)

  // Both journals have the same batches between the version's edition and its revision.
  prove every pass: Pass {
    earlier.exceptions_in(version).has(pass) == later.exceptions_in(version).has(pass)
  } by {
    journals_agree(earlier, later, version.edition, version.revision, pass)
  }

  exceptions.same_members(earlier.exceptions_in(version), later.exceptions_in(version))
}

// ## A server's whole life

// The states that a server has saved, oldest first. `State.rules` proves that each follows the
// last, and `publish_if_due` that a new edition is right for an earlier one. It's the store's job
// to start each change from the last state, and to hand out no others.
pub spec fn is_history(states: [State]) -> Bool {
  states.size > 0
    and states[0].has_no_editions()
    and (every at in 1..states.size { states[at].follows(states[at - 1]) })
    and every at in 1..states.size {
      every scope: Scope, built_at: Revision {
        if states[at].edition_at(scope, built_at) is some(edition)
            and not states[at - 1].has_edition(scope, built_at) {
          any source in 0..at {
            states[source].revision == built_at and states[source].is_listed_by(scope, edition)
          }
        }
      }
    }
}

pub proof fn a_new_state_starts_a_history() { claim State {}.is_valid() and is_history([State {}]) }

proof fn later_states_follow(states: [State], earlier: Int, later: Int) {
  require is_history(states), 0 <= earlier <= later < states.size
  claim states[later].follows(states[earlier])
  decreases later

  if earlier < later {
    later_states_follow(states, earlier, later - 1)
    following_carries_on(states[earlier], states[later - 1], states[later])
  }
}

// **Rule 1.** An edition is right for every pass in its scope that had been issued at its revision.
pub proof fn editions_are_right(states: [State], now: Int, scope: Scope, built_at: Revision) {
  require is_history(states), 0 <= now < states.size
  claim if states[now].edition_at(scope, built_at) is some(edition) {
    any source in 0..now {
      states[source].revision == built_at and states[source].is_listed_by(scope, edition)
    }
  }

  decreases now

  if now > 0 and states[now - 1].has_edition(scope, built_at) {
    editions_are_right(states, now - 1, scope, built_at)
  }
}

// **Rule 2.** An edition and its exceptions give every pass in their scope the status that it
// had at their revision, however the list has moved on since.
pub proof fn versions_are_right(
  states: [State],
  then: Int,
  now: Int,
  version: Version,
  pass: Pass,
) {
  require is_history(states), 0 <= then <= now < states.size
  require version.revision == states[then].revision, version.scope.has(pass)
  claim if states[now].edition_of(version) is some(edition)
      and states[then].passes.row(pass) is some(status) {
    corrected_status(edition.cascade, states[now].exceptions_in(version), pass) == status
  }

  if states[now].edition_at(version.scope, version.edition) is some(edition)
      and version.edition <= version.revision {
    editions_are_right(states, now, version.scope, version.edition)
    later_states_follow(states, then, now)
    journals_agree(states[then], states[now], version.edition, version.revision, pass)
    prove every source in 0..now {
      if states[source].revision == version.edition {
        states[then].passes.row(pass)
          == (states[then].journaled(version.edition, version.revision, pass)
            else states[source].passes.row(pass))
      }
    } by {
      if source <= then {
        later_states_follow(states, source, then)
      } else {
        later_states_follow(states, then, source)
      }
    }
  }
}
