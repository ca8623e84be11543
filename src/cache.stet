// Remembers the contents of recent versions, since many docks ask about the same few. A version's
// contents never change, so nothing here goes stale.
import lru
import server/rate
import ./contents { Contents }
import ./editions { Version }
import ./envelope { Sender }
import ./state { State }

const max_versions = 10_000
const max_bytes = 128 << 20

// An update misses at most three times, so only a broken or stolen dock should reach this.
const misses = rate.Rate { name: "versions worked out", n: 60, per: 1m }

pub shared port Cache = Recent { get, add }

pub type Recent { versions: lru.Lru<Version, Frozen<Contents>> }

pub fn new() -> Recent { Recent { versions: lru.Lru.new(max_versions, max_bytes) } }

pub fn Recent.get(edit self, version: Version) -> Frozen<Contents>? { @versions.get(version) }

pub fn Recent.add(edit self, take found: Frozen<Contents>) {
  version = found.version
  weight = found.exceptions_size()
  _ = @versions.put(version, found, weight)
}

pub data TooMuchWork {}

// Returns none if the server can't serve that version.
pub fn find(state: State, version: Version, dock: Sender) -> Frozen<Contents>? fails TooMuchWork {
  // This comes first because the cache may outlast an edition.
  if state.edition_of(version) is none { return none }
  if Cache.get(version) is some(found) { return found }

  if not rate.spend(misses, "{dock}", 1) { fail TooMuchWork {} }
  found = Frozen.of(try contents.work_out(state, version))
  Cache.add(found)
  found
}
