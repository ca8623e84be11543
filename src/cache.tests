import ./cascade
import ./editions { Edition }
import ./passes { Order, Scope, Status }

with Cache = new()

// Passes 2 to 31 are each issued as blocked, at the revision of the same number.
fn sample() -> State {
  var state = State()
  expect state.apply(0, [Order { pass: 1, status: :valid }])
  state.publish(:whole, 1, Frozen.of(Edition(cascade.build([1], [], 0))))
  for pass in 2..32 {
    expect state.apply(state.revision, [Order { pass: u64(pass), status: :blocked }])
  }

  state
}

fn patch_for(dock: Sender, state: State, held: Int, wanted: Int) -> List<u8> {
  from = Version { scope: :whole, edition: 1, revision: u64(held) }
  to = Version { scope: :whole, edition: 1, revision: u64(wanted) }
  find_patch(state, from, to, dock)?.bytes else panic("the sample has those versions")
}

test "a dock may have 600 patches worked out in a minute, and then only gets cached ones" {
  state = sample()
  for held in 1..=20 {
    for wanted in 1..=30 {
      between = List.filled_by((wanted - held).abs(), i => u64(min(held, wanted) + 1 + i))
      expect patch_for(7, state, held, wanted) == exceptions.encode(between)
    }
  }

  expect patch_for(7, state, 21, 22) fails TooMuchWork {}
  expect patch_for(8, state, 21, 22) == exceptions.encode([22])
  expect patch_for(7, state, 21, 22) == exceptions.encode([22])
}

test "a section counts as a 32nd of a whole list" {
  var state = sample()
  state.publish(:section(0), 31, Frozen.of(Edition(cascade.build([], [], 0))))
  expect state.raise(31, 5000)
  for revision in 1..=30 {
    _ = find(state, Version { scope: :whole, edition: 1, revision: u64(revision) }, 7)
  }

  section = Version { scope: :section(0), edition: 31, revision: 31 }
  for later in 1..=30 * 32 {
    _ = find(state, Version { ..section, revision: 31 + u64(later) }, 7)
  }

  expect find(state, section, 7) fails TooMuchWork {}
}

test "a version is the same whichever milestones it's worked out from, or has left in the cache" (
  asked: List<(u8, u8, Bool)>,
) {
  var state = State()
  expect state.apply(0, [Order { pass: 1, status: :valid }])
  for scope in [Scope.whole, Scope.section(5)] {
    state.publish(scope, 1, Frozen.of(Edition(cascade.build([1], [], 0))))
  }

  // The changes and the versions are just before, at and after each milestone.
  for turn in 1..40 {
    expect state.raise(state.revision, u64(turn * near_stride - 1))
    for step in 0..3 {
      order = Order { pass: u64((7 * turn + step) % 50), status: Status.all[turn / 3 % 2] }
      expect state.apply(state.revision, [order])
    }
  }

  for dock, (turn, step, is_whole) in asked {
    revision = u64((1 + Int(turn) % 39) * near_stride - 1 + step % 4)
    version = Version { scope: if is_whole { :whole } else { :section(5) }, edition: 1, revision }
    expect find(state, version, u32(dock))?.exceptions == state.exceptions_of(version)
  }
}
