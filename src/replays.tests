const home = addr.Endpoint { address: :v4(0x0a00_0001), port: 5000 }

fn Ledger.request(self, sender: Sender, count: u64, may_be_late: Bool = true) -> Arrival {
  turn = Turn { challenge: @challenge_for(home), count }
  Arrival { sender, source: home, turn, fingerprint: count, may_be_late }
}

type Stride = Int where -70 <= it <= 70

test "a count is admitted once, and only a FETCH may be up to 64 behind the next" (
  steps: List<(Bool, Stride, Bool)>,
) {
  var ledger = new(), used = [List<Int>(), List<Int>()]
  for (is_office, stride, may_be_late) in steps {
    sender = if is_office { 0 } else { 1 }
    next = (used[sender].max() else -1) + 1
    count = u64.of(next + stride) else continue
    is_due = stride >= 0 or (may_be_late and stride >= -64 and not used[sender].has(Int(count)))
    expect (ledger.admit(ledger.request(u32(sender), count, may_be_late)) is :fresh) == is_due
    if is_due { used[sender].push(Int(count)) }
  }
}

test "a wild count doesn't use up a sender's counts" {
  var ledger = new()
  first = ledger.request(1, 0)
  expect ledger.admit(ledger.request(1, each(65_536, u64.max_value()))) == :stale(first.turn)
  expect ledger.admit(first) is :fresh
  expect ledger.admit(ledger.request(1, 65_536)) is :fresh
}

test "a challenge is good only for its own run, address and port" {
  var ledger = new()
  request = ledger.request(1, 0)
  for other in [
    new().request(1, 0),
    Arrival { ..request, source: addr.Endpoint { ..home, port: 5001 } },
    Arrival { ..request, source: addr.Endpoint { ..home, address: :v4(0x0a00_0002) } },
  ] {
    expect ledger.admit(other) is :stale(_)
  }

  expect ledger.windows.is_empty() and ledger.admit(request) is :fresh
}

test "however many docks come between, a dock keeps its turn and its copies stay stale" {
  var ledger = new()
  for count in 0..2 { expect ledger.admit(ledger.request(1, u64(count))) is :fresh }

  for dock in 2..250_000 { expect ledger.admit(ledger.request(u32(dock), 0)) is :fresh }

  expect ledger.admit(ledger.request(1, 0)) is :stale(_)
  expect ledger.admit(ledger.request(1, 2)) is :fresh
}
