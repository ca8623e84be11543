// With few passes, two changes often name the same one.
type FewPasses = u8 where it < 12

fn to_changes(steps: [(FewPasses, Status)]) -> List<Change> {
  steps.map(((pass, status)) => Change { pass, status })
}

fn after(built: Cascade, changes: [Change]) -> List<Pass> {
  var wrong = Set<Pass>()
  for batch in changes.chunks(3) { update(edit wrong, built, :whole, batch) }

  wrong.keys().sorted()
}

test "the exceptions are the passes that the cascade now gets wrong" (
  steps: List<(FewPasses, Status)>,
  seed: u32,
) {
  built = cascade.build([0, 1, 2, 3], [4, 5], seed)
  latest = Map.of(to_changes(steps), change => (change.pass, change.status))
  wrong = latest.keys().filter(pass => latest[pass] != built.status_of(pass))
  expect after(built, to_changes(steps)) == wrong.sorted()
}

test "a pass that's blocked and then unblocked is no exception" {
  built = cascade.build([1, 2], [3], 0)
  expect after(built, to_changes([(2, :blocked), (1, :blocked), (2, :valid)])) == [1]
}

expect patch([], [1, 2]) == [1, 2]
expect patch([1, 2], []) == [1, 2]
expect patch([1, 2], [1, 2]) == []
expect patch([0, 3, 5, 9], [3, 4, 9, u64.max_value()]) == [0, 4, 5, u64.max_value()]

expect encode([1, 0x0203]) == [0, 0, 0, 0, 0, 0, 0, 1, 0, 0, 0, 0, 0, 0, 2, 3]
