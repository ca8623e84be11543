import ./cascade
import ./passes { all_scopes }

fn State.set(edit self, orders: [Order]) { expect @apply(@revision, orders) }

fn State.issue(edit self, count: Size) {
  @set(List.filled_by(count, i => Order { pass: @revision + u64(i), status: :valid }))
}

fn State.build(self, scope: Scope) -> Frozen<Edition> {
  (valid, blocked) = @passes_by_status()
  built = cascade.build(
    valid.filter(pass => scope.has(pass)),
    blocked.filter(pass => scope.has(pass)),
    u32(@revision),
  )
  Frozen.of(Edition(built))
}

fn State.publish_now(edit self, scope: Scope = :whole) { @publish(scope, @revision, @build(scope)) }

type FewPasses = u8 where it < 12

fn section_of(pass: Pass) -> Scope {
  all_scopes().last_where(scope => scope.has(pass)) else panic("the whole list has it")
}

expect [1001, 1002, 1003, 3].map(pass => section_of(u64(pass)))
  == [Scope.section(3), :section(3), :section(14), :section(0)]

// The section that has the pass, or else the whole list.
fn scope_of(pass: FewPasses?) -> Scope {
  if pass is some(member) { section_of(member) } else { :whole }
}

type Step =
  | set(List<(FewPasses, Status)>)
  | raise(u8)
  | begin_build(FewPasses?)
  | finish_build
  | give_up(FewPasses?)
  | trim(u8)

test "every version that's served is right for every pass at its revision" (steps: List<Step>) {
  var state = State {}, list = Map<Pass, Status>(), history = Map<Revision, Map<Pass, Status>>()
  var building: (Scope, Revision, Frozen<Edition>)? = none
  history[0] = list
  for step in steps {
    match step {
      :set(pairs) => {
        state.set(pairs.map(((pass, status)) => Order { pass, status }))
        for (pass, status) in pairs { list[pass] = status }

        history[state.revision] = list
      }
      :raise(gap) => {
        expect state.raise(state.revision, state.revision + 1 + gap)
        history[state.revision] = list
      }
      :begin_build(pass) => {
        scope = scope_of(pass)
        building = (scope, state.revision, state.build(scope))
      }
      :give_up(pass) => state.give_up_older_editions(scope_of(pass))
      :trim(limit) => state.trim_journal(limit)
      :finish_build => {
        (scope, built_at, edition) = building.take() else continue
        if not state.editions_in(scope).has(built_at) { state.publish(scope, built_at, edition) }
      }
    }
  }

  editions = all_scopes().flat_map(scope => state.editions_in(scope).map(at => (scope, at)))
  for (scope, built_at) in editions {
    for revision, statuses in history {
      if revision < built_at { continue }
      version = Version { scope, edition: built_at, revision }
      edition = state.edition_of(version) else panic("it's kept")
      wrong = state.exceptions_of(version) else panic("it's kept")
      expect wrong.all(pass => scope.has(pass))
      for pass, status in statuses {
        if scope.has(pass) {
          expect (edition.cascade.status_of(pass) == status) != wrong.has(pass)
        }
      }
    }
  }
}

test "only the newest editions are kept, with the changes since the oldest" {
  var state = State {}
  for _ in 0..20 {
    state.issue(1)
    state.publish_now()
  }

  state.trim_journal(99)
  expect state.newest_version(:whole) == Version { scope: :whole, edition: 20, revision: 20 }
  expect state.editions.all().keys() == List.filled_by(16, i => u64(5 + i))
  expect state.journal.all().keys() == List.filled_by(15, i => u64(6 + i))
}

test "a section keeps its edition and the changes since, however many the others have" {
  var state = State {}
  state.issue(1)
  state.publish_now(:section(3))
  for _ in 0..20 {
    state.issue(1)
    state.publish_now()
    state.publish_now(:section(4))
  }

  state.trim_journal(99)
  expect state.editions_in(:section(3)) == [1] and state.editions_in(:section(5)).is_empty()
  expect state.editions_in(:section(4)) == List.filled_by(16, i => u64(6 + i))
  expect state.journal.all().keys() == List.filled_by(20, i => u64(2 + i))
}

test "without the older editions, the journal can be trimmed a part at a time to the newest" {
  var state = State {}
  for _ in 0..5 {
    state.issue(10)
    state.publish_now(:section(3))
    state.issue(10)
    state.publish_now()
  }

  expect state.journal_length() == 90
  for scope in all_scopes() { state.give_up_older_editions(scope) }

  expect state.editions_in(:section(3)) == [90] and state.editions_in(:whole) == [100]
  state.trim_journal(4)
  expect state.journal_length() == 50
  state.trim_journal(99)
  expect state.journal.all().keys() == [100] and state.spent_batches(1).is_empty()
}

test "an edition is given up once it's too far behind" {
  var state = State {}
  state.issue(1)
  state.publish_now()
  state.issue(max_backlog)
  state.publish_now()
  state.issue(1)
  expect state.edition_of(Version { scope: :whole, edition: 1, revision: 1 + max_backlog })
    is not none
  expect state.edition_of(Version { scope: :whole, edition: 1, revision: 2 + max_backlog }) is none

  state.publish_now()
  expect state.editions.all().keys() == [1 + max_backlog, 2 + max_backlog]
}

test "a version that never existed isn't served" {
  var state = State {}
  state.issue(2)
  state.publish_now()
  state.issue(1)
  (edition, revision) = each((0, 0), (1, 3), (2, 1), (2, 4), (3, 3))
  expect state.exceptions_of(Version {
    scope: :whole,
    edition: u64(edition),
    revision: u64(revision),
  }) is none
}

fn suspension(pass: Pass, until: Time) -> Order { Order { pass, status: :blocked, until } }

test "a suspension is kept until a later order for its pass replaces it" {
  var state = State {}
  state.set([suspension(1, 50), suspension(2, 50), suspension(3, 50), suspension(4, 50)])
  state.set([suspension(1, 40), Order { pass: 2, status: :valid }])
  state.set([suspension(3, 60), Order { pass: 3, status: :blocked }])
  expect state.suspensions.all().to_list() == [(1, 40), (4, 50)]
  expect state.passes_by_status() == ([2], [1, 3, 4])
}

test "suspensions end earliest first, and not a microsecond early" {
  var state = State {}
  state.set([
    suspension(1, 50),
    suspension(2, 0),
    suspension(3, 50),
    suspension(4, u32.max_value()),
  ])
  expect state.due_passes(Moment.epoch() - 1us, 9).is_empty()
  expect state.due_passes(Moment.from_seconds(50) - 1us, 9) == [2]
  expect state.due_passes(Moment.from_seconds(1 << 32), 9) == [2, 1, 3, 4]

  expect state.end_suspensions(Moment.from_seconds(50), 2) == 2 and state.revision == 6
  expect state.end_suspensions(Moment.from_seconds(50), 2) == 1 and state.revision == 7
  expect state.end_suspensions(Moment.from_seconds(50), 2) == 0 and state.revision == 7
  expect state.passes_by_status() == ([1, 2, 3], [4])
}

fn is_allowed(make_edit: fn(edit State)) -> Bool {
  var before = State {}
  before.issue(1)
  before.publish_now()
  before.publish_now(:section(0))

  var after = copy before, tx = saved_state.fake_tx("", Moment.epoch())
  make_edit(edit after)
  saved_state.run_rules(before, after, edit tx)
  tx.broken_rule is none
}

test "the rules refuse a change that would rewrite history" {
  expect is_allowed(state => state.issue(1))
  expect not is_allowed(state => { state.revision = 0 })
  expect not is_allowed(
    state => state.editions.put(1, Frozen.of(Edition(cascade.build([], [0], 0))))
  )
  expect not is_allowed(
    state => state.section_editions.put((0, 1), Frozen.of(Edition(cascade.build([], [0], 0))))
  )
}
