// Remembers the contents of recent versions, since many docks ask about the same few. A version's
// contents never change, so nothing here goes stale.
import lru
import runtime
import server/rate
import ./contents { Contents }
import ./editions { Version }
import ./envelope { Sender }
import ./state { State }

const max_versions = 10_000

// About what an entry takes beside its exceptions.
const entry_overhead = 256

// The store refuses changes when memory is short, so the cache keeps to a small share of it.
pub fn max_bytes() -> Int {
  most = 128 << 20
  if runtime.read(:memory_limit) is some(limit) { min(limit / 16, most) } else { most }
}

// An update misses at most three times, so only a broken or stolen dock should reach this.
const misses = rate.Rate { name: "versions worked out", n: 60, per: 1m }

pub port Cache {
  get(version: Version) -> Frozen<Contents>?
    claim if result is some(found) { found.version == version }

  add(take found: Frozen<Contents>)
}

pub shared type Recent { versions: lru.Lru<Version, Frozen<Contents>> }
  claim lru.is_well_formed(@versions)
  claim every version: Version {
    if lru.value_of(@versions, version) is some(found) { found.version == version }
  }

pub fn new() -> Recent { Recent { versions: lru.Lru.new(max_versions, max_bytes()) } }

pub Recent is Cache {
  fn get(edit self, version: Version) -> Frozen<Contents>? { @versions.get(version) }

  fn add(edit self, take found: Frozen<Contents>) {
    version = found.version
    weight = entry_overhead + Int(found.exceptions_size())
    _ = @versions.put(version, found, weight)
  }
}

pub data TooMuchWork {}

// Whether all that the cache has returned was worked out from this state or an earlier one. That
// holds as long as nothing waits between getting a state from the store and using it.
pub spec fn is_no_newer_than(state: State) -> Bool {
  every Cache.get(_) returned cached {
    if cached is some(found) { state.follows(found.source) }
  }
}

// Returns none if the server can't serve that version.
pub fn find(state: State, version: Version, dock: Sender) -> Frozen<Contents>? fails TooMuchWork {
  claim if succeeds { (result is none) == (state.edition_of(version) is none) }
  claim if succeeds and result is some(found) {
    found.version == version and if is_no_newer_than(state) { found.are_in(state) }
  }

  claim fails == (rate.spend returned false)

  // This comes first because the cache may outlast an edition.
  if state.edition_of(version) is none { return none }
  if Cache.get(version) is some(found) {
    prove if state.follows(found.source) { found.are_in(state) } by {
      contents.contents_never_change(found, state)
    }

    return found
  }

  if not rate.spend(misses, "{dock}", 1) { fail TooMuchWork {} }
  found = Frozen.of(try contents.work_out(state, version))
  Cache.add(found)
  found
}
