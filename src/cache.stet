// Remembers the contents of recent versions, since many docks ask about the same few, and the
// patches between them, since each is asked for a block at a time. A version's contents never
// change, so nothing here goes stale.
import lru
import server/rate
import ./budget
import ./contents { Contents, Patch }
import ./editions { Version }
import ./envelope { Sender }
import ./exceptions
import ./state { State }

const max_entries = 10_000

// About what an entry takes beside its passes.
const entry_overhead = 256

// Work is counted in sections. An update of 16 may look at each twice, if the list changes
// meanwhile, so with this a dock in sections can update as often as any other.
const whole_cost = 32

fn cost_of(version: Version) -> Int {
  if version.scope is :whole { whole_cost } else { 1 }
}

// An update misses at most three times, so only a broken or stolen dock should reach this.
const misses = rate.Rate { name: "versions worked out", n: 60 * whole_cost, per: 1m }

// An update needs one patch, which is far less work than a version.
const patch_misses = rate.Rate { name: "patches worked out", n: 600 * whole_cost, per: 1m }

// A version is worked out from the last *milestone* before it, which is cached for the docks that
// are near it. They're this many revisions apart, and are worked out from sparser ones in turn.
const near_stride = 1024
const far_stride = 16 * near_stride

pub port Cache {
  get(version: Version) -> Frozen<Contents>?
    claim if result is some(found) { found.version == version }

  add(take found: Frozen<Contents>)

  get_patch(held: Version, wanted: Version) -> Frozen<Patch>?
    claim if result is some(found) { found.held == held and found.wanted == wanted }

  add_patch(take found: Frozen<Patch>)
}

pub shared type Recent {
  versions: lru.Lru<Version, Frozen<Contents>>,
  patches: lru.Lru<(Version, Version), Frozen<Patch>>,
}
  claim lru.is_well_formed(@versions) and lru.is_well_formed(@patches)
  claim every version: Version {
    if lru.value_of(@versions, version) is some(found) { found.version == version }
  }
  claim every ends: (Version, Version) {
    if lru.value_of(@patches, ends) is some(found) { (found.held, found.wanted) == ends }
  }

pub fn new() -> Recent {
  half = budget.cache_bytes() / 2
  Recent { versions: lru.Lru.new(max_entries, half), patches: lru.Lru.new(max_entries, half) }
}

pub Recent is Cache {
  fn get(edit self, version: Version) -> Frozen<Contents>? { @versions.get(version) }

  fn add(edit self, take found: Frozen<Contents>) {
    version = found.version
    weight = entry_overhead + Int(found.exceptions_size())
    _ = @versions.put(version, found, weight)
  }

  fn get_patch(edit self, held: Version, wanted: Version) -> Frozen<Patch>? {
    @patches.get((held, wanted))
  }

  fn add_patch(edit self, take found: Frozen<Patch>) {
    ends = (found.held, found.wanted)
    weight = entry_overhead + found.bytes.size
    _ = @patches.put(ends, found, weight)
  }
}

pub data TooMuchWork {}

// Whether all that the cache has returned was worked out from this state or an earlier one. That
// holds as long as nothing waits between getting a state from the store and using it.
pub spec fn is_no_newer_than(state: State) -> Bool {
  (every Cache.get(_) returned cached {
    if cached is some(found) { found.are_no_newer_than(state) }
  })
    and every Cache.get_patch(_, _) returned cached {
      if cached is some(found) {
        found.before.are_no_newer_than(state) and found.after.are_no_newer_than(state)
      }
    }
}

// Returns none if the server can't serve that version.
pub fn find(state: State, version: Version, dock: Sender) -> Frozen<Contents>? fails TooMuchWork {
  claim if succeeds { (result is none) == (state.edition_of(version) is none) }
  claim if succeeds and result is some(found) {
    found.version == version and if is_no_newer_than(state) { found.are_in(state) }
  }

  claim fails == (rate.spend returned false)

  // This comes first because the cache may outlast an edition.
  if state.edition_of(version) is none { return none }
  if Cache.get(version) is some(found) { return found }

  if not rate.spend(misses, "{dock}", cost_of(version)) { fail TooMuchWork {} }
  far = find_milestone(state, version, far_stride, none)
  near = find_milestone(state, version, near_stride, far)
  work_out(state, version, near)
}

// The last milestone before a version, or none if that's the edition itself.
fn find_milestone(
  state: State,
  version: Version,
  stride: u64,
  base: Frozen<Contents>?,
) -> Frozen<Contents>? {
  gap = version.revision - version.edition
  if gap <= stride { return none }
  milestone = Version { ..version, revision: version.edition + (gap - 1) / stride * stride }
  Cache.get(milestone) else work_out(state, milestone, base)
}

fn work_out(state: State, version: Version, base: Frozen<Contents>?) -> Frozen<Contents>? {
  found = Frozen.of(try contents.work_out(state, version, base))
  Cache.add(found)
  found
}

// Returns none if the server can't serve both versions.
pub fn find_patch(state: State, held: Version, wanted: Version, dock: Sender) -> Frozen<Patch>?
    fails TooMuchWork {
  claim if succeeds {
    (result is none) == (state.edition_of(held) is none or state.edition_of(wanted) is none)
  }

  claim if succeeds and is_no_newer_than(state) and result is some(found) {
    found.bytes == exceptions.encoded(
      exceptions.differences(state.exceptions_in(held), state.exceptions_in(wanted))
    )
  }

  claim fails == (rate.spend returned false)

  if state.edition_of(held) is none or state.edition_of(wanted) is none { return none }
  if Cache.get_patch(held, wanted) is some(found) { return found }

  if not rate.spend(patch_misses, "{dock}", cost_of(wanted)) { fail TooMuchWork {} }
  found = Frozen.of(Patch(try find(state, held, dock), try find(state, wanted, dock)))
  Cache.add_patch(found)
  found
}
