// Answers the docks. A dock checks in and is offered a download, fetches its blocks, and then asks
// whether it may switch. It does that for its whole list, or for one section at a time.
//
// None of the ports that these functions list can wait. If one did, another request could put a
// newer state's contents in the cache, and their claims would no longer apply.
import server/rate
import ./cache
import ./contents { Contents, is_digest_of }
import ./downloads { bytes_of, is_served, memory_of, size_of }
import ./editions { Digest, Version }
import ./envelope { Sender }
import ./passes { Revision, Scope }
import ./plan
import ./protocol { CheckIn, Offer, Part, Reply }
import ./state { State, editions_begin_without_exceptions }
import ./tickets { Download, Stamper, Ticket }
import ./exceptions

// A block and its envelope fit the smallest datagram that every IPv4 host accepts.
const block_size = 512

// The dock that sent a request.
pub data Dock { number: Sender, stamper: Stamper }

// ## Checking in

// The memory that an offer takes, beside what the dock already holds.
pub spec fn memory_for(offer: Offer) -> Int {
  has_cascade = offer.ticket.download.held is none
  offer.exceptions_size + if has_cascade { offer.cascade_size } else { offer.patch_size }
}

// The version that the dock says it has.
spec fn version_named(request: CheckIn) -> Version {
  scope: Scope = if request.subject is :section(number, _) { :section(number) } else { :whole }
  Version { scope, edition: request.holding.edition, revision: request.holding.revision }
}

// The lowest revision that will do. A whole list has to reach the present one.
fn goal_of(state: State, request: CheckIn) -> Revision {
  claim result == least_revision(state, request)

  match request.subject {
    :whole => max(request.holding.revision, state.revision)
    :section(_, goal) => max(request.holding.revision, goal)
  }
}

spec fn least_revision(state: State, request: CheckIn) -> Revision {
  goal = if request.subject is :section(_, stated) { stated } else { state.revision }
  if goal < request.holding.revision { request.holding.revision } else { goal }
}

// Whether this is the scope's newest edition, either up to date or just as it was built, and has
// reached the goal.
pub spec fn is_fresh(state: State, scope: Scope, goal: Revision, version: Version) -> Bool {
  is_served(state, version)
    and state.newest_version(scope) == Version { ..version, revision: state.revision }
    and version.revision >= goal
    and (version.revision == state.revision or version.revision == version.edition)
}

// Whether the dock could use this download: the newest edition, or a patch to the list that it has.
spec fn suits(state: State, request: CheckIn, download: Download) -> Bool {
  named = version_named(request)
  match download.held {
    none => is_fresh(state, named.scope, least_revision(state, request), download.version)
    some(revision) => download.version.revision == state.revision
      and is_served(state, download.version)
      and named == Version { ..download.version, revision }
      and is_digest_of(state, named, request.holding.digest)
  }
}

// Whether an offer gives the real sizes of its download.
pub spec fn is_accurate(state: State, offer: Offer) -> Bool {
  download = offer.ticket.download
  offer.cascade_size == bytes_of(state, download, :cascade).size
    and offer.patch_size == bytes_of(state, download, :patch).size
    and offer.exceptions_size == 8 * state.exceptions_in(download.version).size
}

// A dock's memory has a share for each list that it holds, and one for a download.
spec fn shares(scope: Scope) -> Int {
  if scope is :whole { 2 } else { 17 }
}

// Whether this much memory is what README.md asks for, with every cascade that the scope has.
pub spec fn is_advised(state: State, scope: Scope, memory: Int) -> Bool {
  every version: Version {
    if version.scope == scope and state.edition_of(version) is some(edition) {
      size = edition.cascade.bytes.size
      if scope is :whole { 2 * memory >= 5 * size + 2 * 1024 } else { memory >= 20 * size + 4000 }
    }
  }
}

// Whether a dock with this much memory in all has what's advised, and one share of it is free.
spec fn is_well_off(state: State, request: CheckIn, memory: Int) -> Bool {
  scope = version_named(request).scope
  request.free_memory <= memory <= shares(scope) * request.free_memory
    and is_advised(state, scope, memory)
}

// NOTES.md's rule for when exceptions are long.
spec fn has_long_exceptions(state: State, version: Version) -> Bool {
  edition = state.edition_of(version) else return false
  count = state.exceptions_in(version).size
  size = edition.cascade.bytes.size
  if version.scope is :whole {
    count > 64 and 32 * count > size
  } else {
    6 * (8 * count - 224) > size
  }
}

// Whether the version's exceptions call for a new edition, and the dock has room for a cascade but
// not for that version in every share.
pub spec fn is_worth_waiting(state: State, free_memory: u32, version: Version) -> Bool {
  edition = state.edition_of(version) else return false
  has_long_exceptions(state, version)
    and edition.cascade.bytes.size <= free_memory < shares(version.scope) * size_of(state, version)
}

// Whether the scope has no edition from the goal or later, and its newest can't be served or is
// about to be replaced. So the next edition ends the wait, however the list changes.
pub spec fn awaits_edition(state: State, scope: Scope, goal: Revision, free_memory: u32) -> Bool {
  newest = state.newest_version(scope) else return true
  not (goal <= newest.edition <= state.revision)
    and (not is_served(state, newest) or is_worth_waiting(state, free_memory, newest))
}

pub fn check_in(state: State, dock: Dock, request: CheckIn) -> Reply
    uses cache.Cache, rate.Rates, Log {
  spec named = version_named(request)
  spec least = least_revision(state, request)

  // **Memory.** No download is offered that won't fit in the memory that the dock stated.
  claim if succeeds and result is :offer(offer) { memory_for(offer) <= request.free_memory }

  // **Up to date.** A dock is told so exactly when it has the digest of a version that has reached
  // its goal.
  claim if succeeds and cache.is_no_newer_than(state) {
    (result is :current)
      == (named.revision >= least and is_digest_of(state, named, request.holding.digest))
  }

  // **Going back.** Whatever the server has lost, it offers no lower revision than the dock's own.
  // `confirm` activates only what was offered.
  claim if succeeds and result is :offer(offer) {
    offer.ticket.download.version.revision >= named.revision
  }

  claim (succeeds and result is :ahead(_, _)) == (least > state.revision)
  claim if succeeds and result is :ahead(stated, present) {
    stated == least and present == state.revision
  }

  // An offer is of what was asked about, and reaches the goal. So a whole list is as it is now.
  claim if succeeds and result is :offer(offer) {
    offer.ticket.download.version.scope == named.scope
      and least <= offer.ticket.download.version.revision <= state.revision
  }

  // **Offers.** The download suits the dock and really fits, and its ticket works.
  claim if succeeds and cache.is_no_newer_than(state) and result is :offer(offer) {
    suits(state, request, offer.ticket.download)
      and memory_of(state, offer.ticket.download) <= request.free_memory
      and is_accurate(state, offer)
      and dock.stamper.has_stamped(offer.ticket)
  }

  // **No dead ends.** Such a dock is never refused, and what it's offered takes at most one share.
  claim if succeeds and cache.is_no_newer_than(state) {
    every memory: Int {
      if is_well_off(state, request, memory) {
        result is not :no_room(_)
          and if result is :offer(offer) {
            shares(named.scope) * size_of(state, offer.ticket.download.version) <= memory
          }
      }
    }
  }

  // **Refusals.** A dock is turned away only if nothing that suits it would fit, if the newest
  // edition can't be served or is about to be replaced, or if it has used up its share of the work.
  claim if succeeds and cache.is_no_newer_than(state) and result is :no_room(_) {
    every download: Download {
      if suits(state, request, download) { memory_of(state, download) > request.free_memory }
    }
  }

  claim if succeeds {
    result is :current | :ahead(_, _) | :offer(_) | :no_room(_) | :try_later
  }

  claim if succeeds and cache.is_no_newer_than(state) and result is :try_later {
    awaits_edition(state, named.scope, least, request.free_memory)
  }

  claim fails == (rate.spend returned false)

  goal = goal_of(state, request)
  if goal > state.revision { return :ahead(goal, state.revision) }
  held = recognize(state, dock, request.held(), request.holding.digest)
  if held is some(old_list) and old_list.version.revision == goal { return :current }

  (newest, fresh) =
    find_fresh(state, dock, request.scope(), goal, request.free_memory) else return :try_later
  correction = if held is some(old_list) { correct(state, dock, old_list, newest) } else { none }
  match plan.choose(request.free_memory, fresh, correction) {
    :no_room(needed) => :no_room(u32(needed))
    :fresh => :offer(offer_fresh(dock, newest, fresh))
    :correction => {
      chosen = correction else panic("only a correction that exists is chosen")
      version = Version { ..request.held(), revision: state.revision }
      :offer(Offer {
        ticket: dock.stamper.issue(Download { version, held: request.holding.revision }),
        cascade_size: 0,
        patch_size: chosen.patch_size,
        exceptions_size: chosen.new_exceptions_size,
      })
    }
  }
}

// A dock whose copy is damaged, or whose edition has been given up, counts as holding nothing.
pub fn recognize(state: State, dock: Dock, version: Version, digest: Digest) -> Frozen<Contents>? {
  claim if succeeds and result is some(found) {
    found.version == version and is_served(state, version)
  }

  claim if succeeds and cache.is_no_newer_than(state) {
    (result is not none) == is_digest_of(state, version, digest)
      and if result is some(found) { found.are_in(state) }
  }

  claim fails == (rate.spend returned false)

  held = try cache.find(state, version, dock.number)
  if held.has_digest(digest) { held } else { none }
}

// Whether it's the smallest version of its edition that has reached the goal.
pub spec fn is_smallest(state: State, goal: Revision, version: Version) -> Bool {
  version.edition < goal or state.exceptions_in(version).size == 0
}

pub spec fn describes(state: State, version: Version, fresh: plan.Fresh) -> Bool {
  edition = state.edition_of(version) else return false
  fresh.cascade_size == edition.cascade.bytes.size
    and fresh.exceptions_size == 8 * state.exceptions_in(version).size
    and fresh.is_short != has_long_exceptions(state, version)
}

// The newest edition, at the goal or later. Returns none if the dock has to wait for the next.
pub fn find_fresh(
  state: State,
  dock: Dock,
  scope: Scope,
  goal: Revision,
  free_memory: u32,
) -> (Version, plan.Fresh)? {
  proved require goal <= state.revision
  claim if succeeds and result is some((version, _)) {
    version.scope == scope and is_fresh(state, scope, goal, version)
  }

  claim if succeeds and cache.is_no_newer_than(state) {
    match result {
      none => awaits_edition(state, scope, goal, free_memory)
      some((version, fresh)) => is_smallest(state, goal, version)
        and describes(state, version, fresh)
        and not is_worth_waiting(state, free_memory, version)
    }
  }

  claim fails == (rate.spend returned false)

  // There's no version to offer until the first edition is built, or just after a flood of changes.
  var version = try state.newest_version(scope)

  // Otherwise a list that changes quickly could make every edition's exceptions long in turn.
  if version.edition >= goal { version.revision = version.edition }

  proof editions_begin_without_exceptions(state, version)
  newest = try cache.find(state, version, dock.number)
  edition = state.edition_of(version) else panic("that version was just found")
  fresh = plan.Fresh {
    cascade_size: newest.cascade_size,
    exceptions_size: newest.exceptions_size(),
    is_short: edition.is_short(scope, newest.exceptions.size),
  }

  if plan.should_wait(free_memory, fresh, scope.count()) { none } else { (version, fresh) }
}

pub fn offer_fresh(dock: Dock, version: Version, fresh: plan.Fresh) -> Offer {
  Offer {
    ticket: dock.stamper.issue(Download { version, held: none }),
    cascade_size: fresh.cascade_size,
    patch_size: fresh.exceptions_size,
    exceptions_size: fresh.exceptions_size,
  }
}

// Returns none if the dock's edition is too far behind to correct.
fn correct(state: State, dock: Dock, held: Contents, newest: Version) -> plan.Correction? {
  version = Version { ..held.version, revision: state.revision }
  edition = try state.edition_of(version)
  wanted = try cache.find(state, version, dock.number)
  patch = try cache.find_patch(state, held.version, version, dock.number)
  plan.Correction {
    patch_size: u32(patch.bytes.size),
    old_exceptions_size: held.exceptions_size(),
    new_exceptions_size: wanted.exceptions_size(),
    stays_short: edition.is_short(version.scope, wanted.exceptions.size),
    has_newer_edition: newest.edition > version.edition,
  }
}

// ## Downloading

pub fn fetch(state: State, dock: Dock, ticket: Ticket, part: Part, index: u32) -> Reply
    uses cache.Cache, rate.Rates, Log {
  claim if succeeds and result is :block(_) { dock.stamper.has_stamped(ticket) }

  // **Blocks.** A good ticket gets every block of its download, and nothing else.
  spec whole = bytes_of(state, ticket.download, part)
  spec start = 512 * index
  claim if succeeds and cache.is_no_newer_than(state) {
    if result is :block(bytes) {
      start < whole.size and bytes == whole[start..min(start + 512, whole.size)]
    } else {
      start >= whole.size or not dock.stamper.has_stamped(ticket)
    }
  }

  claim fails == (rate.spend returned false)

  download = dock.stamper.redeem(ticket) else return :gone
  version = download.version
  match part {
    // The memory for a cascade was only checked if one was offered.
    :cascade if download.held is not none => :bad_request
    :cascade => {
      edition = state.edition_of(version) else return :gone
      block_of(edition.cascade.bytes, index)
    }
    :patch => {
      // An edition has no exceptions at the revision that it was built from.
      held_version = Version { ..version, revision: download.held else version.edition }
      spec wanted = state.exceptions_in(version)
      spec changed = exceptions.differences(state.exceptions_in(held_version), wanted)
      prove if download.held is none { changed == wanted } by {
        exceptions.same_members(changed, wanted)
      }

      patch = cache.find_patch(state, held_version, version, dock.number) else return :gone
      block_of(patch.bytes, index)
    }
  }
}

fn block_of(bytes: [u8], index: u32) -> Reply {
  start = Int(index) * block_size
  if start >= bytes.size { return :bad_request }
  :block(bytes[start..].first_items(block_size))
}

pub fn confirm(state: State, dock: Dock, ticket: Ticket, digest: Digest) -> Reply
    uses cache.Cache, rate.Rates, Log {
  // **Activation.** A dock is told to switch only to the version that it was offered, and only if
  // the digest of what it has put together is that version's.
  claim if succeeds and result is :activate(version) {
    dock.stamper.has_stamped(ticket)
      and ticket.download.version == version
      and any cache.find(_, asked, _) returned some(found) {
        asked == version and found.has_digest(digest)
      }
  }

  // That digest covers every byte of the version, and a dock that has it is always told to switch.
  claim if succeeds and cache.is_no_newer_than(state) {
    (result is :activate(_))
      == (dock.stamper.has_stamped(ticket) and is_digest_of(state, ticket.download.version, digest))
  }

  claim fails == (rate.spend returned false)

  download = dock.stamper.redeem(ticket) else return :gone
  expected = cache.find(state, download.version, dock.number) else return :gone
  if expected.has_digest(digest) { :activate(download.version) } else { :mismatch }
}
