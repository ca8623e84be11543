// How the server shares out its memory. No other module reads the limit, or asks what's free.
//
// The cache and the journal are each held to a share of the limit. The list may grow until only its
// *reserve* is free, which is what it takes to go on changing those passes and building editions.
import runtime
import server/config
import ./passes { Order }
import ./state { State }

// ## The cache and the journal

// Each gets the limit divided by this.
const cache_divisor = 16
const journal_divisor = 16

const max_cache_bytes = 128 << 20

// A change takes up to this much of the journal, if it's alone in its batch.
const bytes_per_change = 64

pub fn cache_bytes() -> Int {
  limit = runtime.read(:memory_limit) else return max_cache_bytes
  min(limit / cache_divisor, max_cache_bytes)
}

pub fn is_journal_overgrown(state: State) -> Bool {
  limit = runtime.read(:memory_limit) else return false
  state.journal_length() > limit / journal_divisor / bytes_per_change
}

// ## The reserve

// A build's snapshot takes 8 bytes for each pass, and 1 more for a section's passes and the
// cascades.
const snapshot_bytes_per_pass = 9

// A server that takes no more passes still takes a *spare* suspension for every ten that it has.
const passes_per_spare_suspension = 10
const bytes_per_suspension = 60

// This is for the journal, and the gaps that changes leave between rows. It was found by trial. A
// full server has a pass for about 80 bytes of its limit, so the journal's share is about 5 of it.
const slack_per_pass = 11

// It has room for just one snapshot, so a server that's down to its reserve may build in place.
const reserve_per_pass =
  snapshot_bytes_per_pass + bytes_per_suspension / passes_per_spare_suspension + slack_per_pass

const min_reserve = 1 << 20

// It counts the whole cache, which may be yet to fill.
fn reserve(state: State) -> Int {
  min_reserve + state.pass_count() * reserve_per_pass + cache_bytes()
}

// ## The office's changes

// Whether the order adds a pass, or a suspension beyond the spare ones.
fn needs_room(state: State, earlier: [Order], order: Order) -> Bool {
  if not state.is_issued(order.pass) { return true }
  order.until is not none
    and not state.is_suspended(order.pass)
    and state.suspension_count() >= state.pass_count() / passes_per_spare_suspension
    and not state.ignores(order, earlier)
}

// Orders that need room are taken only while the reserve is free.
pub fn has_room_for(state: State, orders: [Order]) -> Bool {
  (every at in 0..orders.size { not needs_room(state, orders[..at], orders[at]) })
    or config.has_memory_for_growth(reserve(state))
}

// A server has *plenty* to spare if this many reserves are free.
const reserves_in_plenty = 4

// Whether changes have to wait for the journal to be cut back. They'd add to it, and the store
// would keep a second copy of their rows for as long as the build held the first. Those copies
// leave gaps that count as used, so only a server with plenty to spare can afford them.
pub fn needs_quiet(state: State) -> Bool {
  is_journal_overgrown(state)
    and not config.has_memory_for_growth(reserves_in_plenty * reserve(state))
}

// ## Builds

// What the program's code and tasks take, which `has_memory_for_growth` doesn't count.
const runtime_bytes = 4 << 20

fn snapshot_bytes(state: State) -> Size { state.pass_count() * snapshot_bytes_per_pass }

// A build on another thread holds two snapshots: the one that's taken, and its own copy of that.
pub fn has_room_for_a_copy(state: State) -> Bool {
  config.has_memory_for_growth(2 * snapshot_bytes(state) + runtime_bytes)
}

// Sets aside the one snapshot that a build in place holds, or returns none if it won't fit. That
// may use the last quarter of the memory, which the runtime keeps from other tasks.
pub fn set_aside_snapshot(state: State) -> runtime.Reservation? {
  runtime.reserve(snapshot_bytes(state), is_lasting: false)
}
