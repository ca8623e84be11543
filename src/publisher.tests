import ./passes { Order }

test "many changes call for a new edition, even if they make no exceptions" {
  var state = State()
  expect state.apply(0, [Order { pass: 0, status: :valid }])
  scope = each(Scope.whole, Scope.section(3))
  state.publish(scope, 1, Frozen.of(Edition(cascade.build([0], [], 0))))

  orders = List.filled_by(max_backlog / 2, i => Order { pass: u64(1 + i), status: :valid })
  expect state.apply(1, orders) and not is_due(state, scope, allowed_backlog(state))
  expect state.apply(state.revision, [Order { pass: 0, status: :blocked }])
  expect is_due(state, scope, allowed_backlog(state))
}

test "when no backlog is allowed, an edition is due after one change, and no sooner" {
  var state = State()
  expect state.apply(0, [Order { pass: 0, status: :valid }])
  scope = each(Scope.whole, Scope.section(3))
  state.publish(scope, 1, Frozen.of(Edition(cascade.build([0], [], 0))))

  expect not is_due(state, scope, 0)
  expect state.apply(1, [Order { pass: 1, status: :valid }]) and is_due(state, scope, 0)
}

test "a list that has only a whole edition gets its sections at the same revision" {
  var state = State()
  expect state.apply(0, [Order { pass: 0, status: :valid }])
  state.publish(:whole, 1, Frozen.of(Edition(cascade.build([0], [], 0))))

  method = each(Method.all)
  editions = build_if_due(state, 0, method) else panic("the sections are due")
  expect editions.map(built => built.scope) == all_scopes()[1..]
  state.publish_all(1, editions)
  expect build_if_due(state, 0, method) is none
}
