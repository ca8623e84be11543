// A block is seven times as long as the request for it, and copying a request takes no key. So the
// server remembers the requests that it has sent blocks for, and answers few copies of them.
import server/rate
import ./envelope { Envelope }

// It takes this many other requests to make the server forget one. They come to more bytes than
// the largest download's blocks, so someone who has recorded that gains nothing by sending them.
const min_remembered = 100_000

// This is for a dock that lost a reply, and asks again in the same bytes. A request with a new
// serial never counts, so someone who uses this up can't hold up the dock's download.
const copies = rate.Rate { name: "copied requests", n: 60, per: 1m }

pub shared port Answered = Requests { add }

// The latest `limit` requests at least, and twice as many at most.
pub type Requests {
  limit: Size,
  newer: Set<u64> = Set(),
  older: Set<u64> = Set(),
  added: ProofOnly<List<u64>> = proof_only([]),  // all that there have been, oldest first
}
  claim every at, id in @added {
    if at >= @added.size - @newer.size { @newer.has(id) }
  }
  claim every at, id in @added {
    if at >= @added.size - @newer.size - @limit { @newer.has(id) or @older.has(id) }
  }
  claim every id: u64 {
    if @newer.has(id) or @older.has(id) { @added.has(id) }
  }

pub fn new(limit: Size = min_remembered) -> Requests { Requests { limit } }

// Returns false for a request that it remembers.
pub fn Requests.add(edit self, id: u64) -> Bool {
  claim @added == if result { old @added + [id] } else { old @added }
  claim @limit == old @limit

  // **Copies.** A request isn't taken for new again until `limit` others have been.
  claim every at, earlier in old @added {
    if earlier == id and at >= old @added.size - @limit { not result }
  }

  // And one that really is new is never taken for a copy.
  claim if not (old @added).has(id) { result }

  if @newer.has(id) or @older.has(id) { return false }
  if @newer.size >= @limit { @older = replace(edit @newer, Set()) }
  @newer.add(id)
  @added = proof_only(@added + [id])
  true
}

// Call this once for each block, just before it's sent.
pub fn may_send_block(request: Envelope) -> Bool {
  claim result == (Answered.add(request.fingerprint) returned true or rate.spend returned true)

  Answered.add(request.fingerprint) or rate.spend(copies, "{request.sender}", 1)
}
