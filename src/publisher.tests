import ./passes { Change }

test "many changes call for a new edition, even if they make no exceptions" {
  var state = State()
  expect state.apply(0, [Change { pass: 0, status: :valid }])
  state.publish(:whole, 1, Frozen.of(Edition(cascade.build([0], [], 0))))

  changes = List.filled_by(max_backlog / 2, i => Change { pass: u64(1 + i), status: :valid })
  expect state.apply(1, changes) and not is_due(state)
  expect state.apply(state.revision, [Change { pass: 0, status: :blocked }]) and is_due(state)
}
