// The editions that are kept of each scope, and the versions that they can serve.
part of state

// Each scope's older editions are kept so that their docks can go on taking exceptions.
const max_editions = 16

// Exceptions are worked out from at most this many changes, which bounds the work for one request.
pub const max_backlog = 250_000

// Whether the edition gives the right answer for every pass in the scope that has been issued.
pub spec fn State.is_listed_by(self, scope: Scope, edition: Edition) -> Bool {
  every pass: Pass {
    if scope.has(pass) and @passes.row(pass) is some(status) {
      edition.cascade.status_of(pass) == status
    }
  }
}

spec fn State.edition_at(self, scope: Scope, built_at: Revision) -> Frozen<Edition>? {
  match scope {
    :whole => @editions.row(built_at)
    :section(number) => @section_editions.row((number, built_at))
  }
}

// The scope's editions, oldest first.
fn State.editions_in(self, scope: Scope) -> List<Revision> {
  claim every built_at: Revision { result.has(built_at) == @has_edition(scope, built_at) }
  claim exceptions.is_rising(result)

  match scope {
    :whole => @editions.all().keys()
    :section(number) => @section_editions.all().under(number).keys().map(key => key.1)
  }
}

// With none, it removes that edition.
fn State.put_edition(edit self, scope: Scope, built_at: Revision, take edition: Frozen<Edition>?) {
  claim every other_scope: Scope, other: Revision {
    @edition_at(other_scope, other)
      == if (other_scope, other) == (scope, built_at) {
        old edition
      } else {
        (old self).edition_at(other_scope, other)
      }
  }

  claim @revision == old @revision and identical(@passes, old @passes)
  claim identical(@journal, old @journal) and identical(@suspensions, old @suspensions)

  match (scope, edition) {
    (:whole, some(added)) => @editions.insert(built_at, added)
    (:whole, none) => @editions.remove(built_at)
    (:section(number), some(added)) => @section_editions.insert((number, built_at), added)
    (:section(number), none) => @section_editions.remove((number, built_at))
  }
}

// The revisions of all the editions that are kept.
fn State.all_editions(self) -> List<Revision> {
  claim every built_at: Revision { result.has(built_at) == @has_any_edition(built_at) }

  keys = @section_editions.all().keys()
  prove every key in keys { @has_edition(:section(key.0), key.1) }
  prove every built_at in @editions.all().keys() { @has_edition(:whole, built_at) }
  @editions.all().keys() + keys.map(key => key.1)
}

// `edition` was built from the list at `built_at`, which may have changed since.
pub fn State.publish(edit self, scope: Scope, built_at: Revision, take edition: Frozen<Edition>) {
  require built_at <= @revision

  // The journal may no longer have the changes that an older edition would need.
  require @all_editions().all(other => other <= built_at), not @editions_in(scope).has(built_at)
  claim @edition_at(scope, built_at) == old edition
  claim every other_scope: Scope, other: Revision {
    if (other_scope, other) != (scope, built_at) and @has_edition(other_scope, other) {
      (old self).has_edition(other_scope, other)
    }
  }

  claim @revision == old @revision and identical(@passes, old @passes)
  claim identical(@suspensions, old @suspensions)
  claim if (old self).is_valid() { @is_valid() and @follows(old self) }

  earlier = @editions_in(scope)
  @put_edition(scope, built_at, edition)
  for at, older in earlier {
    invariant @edition_at(scope, built_at) == old edition
    invariant every other_scope: Scope, other: Revision {
      (other_scope == scope and (other == built_at or not @has_edition(scope, other)))
        or @edition_at(other_scope, other) == (old self).edition_at(other_scope, other)
    }

    if earlier.size - at >= max_editions or @revision - older > max_backlog {
      @put_edition(scope, older, none)
    }
  }

  // The passes and the journal are as they were, so it's the editions that have to follow.
  prove @keeps_editions_of(old self)
}

// Keeps just the scope's newest edition, so that the journal can be trimmed as far as that.
pub fn State.give_up_older_editions(edit self, scope: Scope) {
  claim identical(@passes, old @passes) and identical(@suspensions, old @suspensions)
  claim if (old self).is_valid() { @is_valid() and @follows(old self) }

  newest = @newest_version(scope) else return
  for older in @editions_in(scope) {
    invariant every other_scope: Scope, other: Revision {
      (other_scope == scope and other < newest.edition and not @has_edition(scope, other))
        or @edition_at(other_scope, other) == (old self).edition_at(other_scope, other)
    }

    if older < newest.edition { @put_edition(scope, older, none) }
  }
}

pub fn State.publish_all(edit self, built_at: Revision, editions: [Built]) {
  claim identical(@passes, old @passes) and identical(@suspensions, old @suspensions)
  claim if (old self).is_valid() { @is_valid() and @follows(old self) }

  for built in editions {
    invariant if (old self).is_valid() { @is_valid() and @follows(old self) }

    spec before = self
    @publish(built.scope, built_at, built.edition)
    prove if (old self).is_valid() { @follows(old self) } by {
      following_carries_on(old self, before, self)
    }
  }
}

// The scope's newest edition, brought up to date.
pub fn State.newest_version(self, scope: Scope) -> Version? {
  claim (result is none) == not @has_edition_from(scope, 0)
  claim if result is some(newest) {
    newest.scope == scope
      and newest.revision == @revision
      and @has_edition(scope, newest.edition)
      and every other: Revision {
        if @has_edition(scope, other) { other <= newest.edition }
      }
  }

  edition = try @editions_in(scope).last()
  Version { scope, edition, revision: @revision }
}

// Returns none for a version that the server can't serve, such as one that a dock made up.
pub fn State.edition_of(self, version: Version) -> Frozen<Edition>? {
  claim result
    == if version.edition <= version.revision <= @revision
        and version.revision - version.edition <= 250_000 {
          @edition_at(version.scope, version.edition)
        } else {
          none
        }

  if not version.edition <= version.revision <= @revision { return none }
  if version.revision - version.edition > max_backlog { return none }
  match version.scope {
    :whole => @editions.get(version.edition)
    :section(number) => @section_editions.get((number, version.edition))
  }
}
