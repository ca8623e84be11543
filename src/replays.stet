// Copying a request takes no key, so the server acts on each at most once. A request has to carry
// the challenge for its source, which is new whenever the server starts, and a count that its
// sender hasn't used since. So a few numbers for each sender stand for all that it has ever sent.
import addr
import sha256
import ./envelope { Sender, Turn }

// How far a FETCH's count may be behind the sender's next. There's a bit of a u64 for each.
const max_lateness = 64

// How many counts a request may skip. One wild count would otherwise use them all up.
const max_gap = 65_535

// What the server goes by to tell a request from a copy.
pub data Arrival {
  sender: Sender,
  source: addr.Endpoint,
  turn: Turn,
  fingerprint: u64,
  may_be_late: Bool,  // whether it still counts if the sender's later requests overtook it
}

pub type Verdict =
  | fresh
  | stale(next: Turn)  // The sender may ask again with this turn.
  | repeated           // It's a copy of the sender's latest, whose own reply may be on its way.

// ## One sender

// Bit n of `recent` is set if the count `next - 1 - n` has been used.
data Window { next: u64 = 0, recent: u64 = 0, latest_fingerprint: u64? = none }

fn Window.is_spent(self, count: u64) -> Bool {
  count < @next and (@next - count > max_lateness or ((@recent >> (@next - 1 - count)) & 1) == 1)
}

fn Window.allows(self, count: u64, may_be_late: Bool) -> Bool {
  if count >= @next { count - @next <= max_gap } else { may_be_late and not @is_spent(count) }
}

fn Window.spend(edit self, count: u64) {
  require not @is_spent(count)
  claim @next == max(old @next, count + 1)
  claim every other: u64 {
    @is_spent(other) == (other == count or (old self).is_spent(other) or other + 64 < @next)
  }

  if count >= @next {
    shift = count + 1 - @next
    @recent = if shift < max_lateness { @recent <<% shift } else { 0 }
    @next = count + 1
  }

  @recent |= 1 << (@next - 1 - count)
}

// ## All senders

pub shared port Turns = Ledger { admit }

// No sender is ever forgotten, so no dock can be crowded out. Only a key can add one.
pub type Ledger {
  seed: List<u8>,
  windows: Map<Sender, Window> = Map(),
  admitted: ProofOnly<List<(Sender, u64)>> = proof_only([]),  // every count that has been used
}
  claim every sender: Sender, count: u64 {
    if @admitted.has((sender, count)) { @window_of(sender).is_spent(count) }
  }

pub fn new() -> Ledger { Ledger { seed: Random.bytes(16) } }

fn Ledger.window_of(self, sender: Sender) -> Window { @windows.get(sender) else Window {} }

// The port is in it so that a copy that's sent from elsewhere, even behind the same gateway, can't
// get there first and take the reply.
fn Ledger.challenge_for(self, source: addr.Endpoint) -> u64 {
  claim result == @challenge_of(source)

  hash = sha256.sha256(concat([@seed, source.address.bytes(), source.port.be_bytes()]))
  hash.be64(0) else panic("a hash has 32 bytes")
}

spec fn Ledger.challenge_of(self, source: addr.Endpoint) -> u64? {
  sha256.sha256_of(@seed + source.address.bytes() + big_endian_bytes(source.port, 2)).be64(0)
}

pub fn Ledger.admit(edit self, arrival: Arrival) -> Verdict {
  spec id = (arrival.sender, arrival.turn.count)
  claim @admitted == if result is :fresh { old @admitted + [id] } else { old @admitted }
  claim @seed == old @seed

  // **Once.** A request is admitted only with this run's challenge for its source, and a count that
  // has never been used. Unless it may be late, that's above all that have been.
  claim if result is :fresh {
    arrival.turn.challenge == @challenge_of(arrival.source) and not (old @admitted).has(id)
  }

  claim if result is :fresh and not arrival.may_be_late {
    every count: u64 {
      if (old @admitted).has((arrival.sender, count)) { count < arrival.turn.count }
    }
  }

  // **No crowding out.** A sender's next turn is admitted, and only its own requests move that on.
  spec next = (old self).window_of(arrival.sender).next
  claim if result is :stale(turn) {
    turn.challenge == @challenge_of(arrival.source) and turn.count == next and turn != arrival.turn
  }

  claim (result is :repeated)
    == ((old self).window_of(arrival.sender).latest_fingerprint == arrival.fingerprint)

  claim every sender: Sender {
    (sender == arrival.sender and result is :fresh)
      or @window_of(sender) == (old self).window_of(sender)
  }

  var window = @window_of(arrival.sender)
  if window.latest_fingerprint == arrival.fingerprint { return :repeated }

  challenge = @challenge_for(arrival.source)
  count = arrival.turn.count
  if arrival.turn.challenge != challenge or not window.allows(count, arrival.may_be_late) {
    return :stale(Turn { challenge, count: window.next })
  }

  window.spend(count)
  window.latest_fingerprint = arrival.fingerprint
  @windows[arrival.sender] = window
  @admitted = proof_only(@admitted + [(arrival.sender, count)])
  :fresh
}
