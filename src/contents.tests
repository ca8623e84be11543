import ./cascade
import ./editions { Edition }
import ./passes { Order }

// Passes 1 to 3 are valid in edition 3. Then 2 is blocked, 1 is blocked, and 2 is unblocked.
fn sample() -> State {
  var state = State()
  expect state.apply(0, List.filled_by(3, i => Order { pass: u64(1 + i), status: :valid }))
  state.publish(:whole, 3, Frozen.of(Edition(cascade.build([1, 2, 3], [], 0))))
  expect state.apply(3, [Order { pass: 2, status: :blocked }])
  expect state.apply(4, [Order { pass: 1, status: :blocked }, Order { pass: 2, status: :valid }])
  state
}

fn at(revision: u64) -> Contents {
  work_out(sample(), Version { scope: :whole, edition: 3, revision })
    else panic("the sample has that version")
}

test "a version stays the same while the list moves on" {
  expect at(3).exceptions == [] and at(4).exceptions == [2] and at(6).exceptions == [1]
  expect Patch(at(4), at(6)).bytes == exceptions.encode([1, 2])
}

test "the digest is of the version's numbers, its cascade's hash and its exceptions" {
  numbers = exceptions.encode([3, 4])
  expected = sha256.sha256(concat([numbers, sha256.sha256([1]), exceptions.encode([2])]))
  expect at(4).has_digest(expected) and not at(6).has_digest(expected)
}
