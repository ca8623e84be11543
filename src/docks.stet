// Answers the docks. A dock checks in and is offered a download, fetches its blocks, and then asks
// whether it may switch.
//
// None of the ports that these functions list can wait. If one did, another request could put a
// newer state's contents in the cache, and their claims would no longer apply.
import server/rate
import ./cache
import ./contents { Contents, is_digest_of }
import ./downloads { bytes_of, is_served, memory_of, size_of }
import ./editions { Digest, Version }
import ./envelope { Sender }
import ./plan
import ./protocol { CheckIn, Offer, Part, Reply }
import ./state { State }
import ./tickets { Download, Stamper, Ticket }
import ./exceptions

// A block and its envelope fit the smallest datagram that every IPv4 host accepts.
const block_size = 512

// The dock that sent a request.
pub data Dock { number: Sender, stamper: Stamper }

// ## Checking in

// The memory that an offer takes, beside what the dock already holds.
spec fn memory_for(offer: Offer) -> Int {
  is_fresh = offer.ticket.download.held is none
  offer.exceptions_size + if is_fresh { offer.cascade_size } else { offer.patch_size }
}

// Whether the dock could use this download: the newest edition, or a patch to the list that it has.
spec fn suits(state: State, request: CheckIn, download: Download) -> Bool {
  download.version.revision == state.revision
    and is_served(state, download.version)
    and match download.held {
      none => state.newest_version(:whole) == download.version
      some(revision) => request.held == Version { ..download.version, revision }
        and is_digest_of(state, request.held, request.digest)
    }
}

// Whether an offer gives the real sizes of its download.
spec fn is_accurate(state: State, offer: Offer) -> Bool {
  download = offer.ticket.download
  offer.cascade_size == bytes_of(state, download, :cascade).size
    and offer.patch_size == bytes_of(state, download, :patch).size
    and offer.exceptions_size == 8 * state.exceptions_in(download.version).size
}

// Whether a dock with this much memory in all has what README.md asks for, and is using at most
// half of it.
spec fn is_well_off(state: State, request: CheckIn, memory: Int) -> Bool {
  request.free_memory <= memory <= 2 * request.free_memory and every version: Version {
    if state.edition_of(version) is some(edition) {
      2 * memory >= 5 * edition.cascade.bytes.size + 2 * 1024
    }
  }
}

// Whether the version's exceptions call for a new edition, and the dock has room for a cascade but
// not for that version twice over.
spec fn is_worth_waiting(state: State, request: CheckIn, version: Version) -> Bool {
  edition = state.edition_of(version) else return false
  not edition.is_short(:whole, state.exceptions_in(version).size)
    and edition.cascade.bytes.size <= request.free_memory < 2 * size_of(state, version)
}

pub fn check_in(state: State, dock: Dock, request: CheckIn) -> Reply
    uses cache.Cache, rate.Rates, Log {
  // **Memory.** No download is offered that won't fit in the memory that the dock stated.
  claim if succeeds and result is :offer(offer) { memory_for(offer) <= request.free_memory }

  // **Up to date.** A dock is told so exactly when it has the digest of a version at this revision.
  claim if succeeds and cache.is_no_newer_than(state) {
    (result is :current)
      == (request.held.revision == state.revision
        and is_digest_of(state, request.held, request.digest))
  }

  // **Going back.** Whatever the server has lost, it offers no lower revision than the dock's own.
  // `confirm` activates only what was offered.
  claim if succeeds and result is :offer(offer) {
    offer.ticket.download.version.revision >= request.held.revision
  }

  claim (succeeds and result is :ahead(_)) == (request.held.revision > state.revision)
  claim if succeeds and result is :ahead(revision) { revision == state.revision }

  // An offer is always of the list as it is now.
  claim if succeeds and result is :offer(offer) {
    offer.ticket.download.version.revision == state.revision
  }

  // **Offers.** The download suits the dock and really fits, and its ticket works.
  claim if succeeds and cache.is_no_newer_than(state) and result is :offer(offer) {
    suits(state, request, offer.ticket.download)
      and memory_of(state, offer.ticket.download) <= request.free_memory
      and is_accurate(state, offer)
      and dock.stamper.has_stamped(offer.ticket)
  }

  // **No dead ends.** Such a dock is never refused, and its next list takes at most half as well.
  claim if succeeds and cache.is_no_newer_than(state) {
    every memory: Int {
      if is_well_off(state, request, memory) {
        result is not :no_room(_)
          and if result is :offer(offer) {
            2 * size_of(state, offer.ticket.download.version) <= memory
          }
      }
    }
  }

  // **Refusals.** A dock is turned away only if nothing that suits it would fit, if the newest
  // edition can't be served or is about to be replaced, or if it has used up its share of the work.
  claim if succeeds and cache.is_no_newer_than(state) and result is :no_room(_) {
    every download: Download {
      if suits(state, request, download) { memory_of(state, download) > request.free_memory }
    }
  }

  claim if succeeds {
    result is :current | :ahead(_) | :offer(_) | :no_room(_) | :try_later
  }

  claim if succeeds and cache.is_no_newer_than(state) and result is :try_later {
    if state.newest_version(:whole) is some(version) and is_served(state, version) {
      is_worth_waiting(state, request, version)
    }
  }

  claim fails == (rate.spend returned false)

  if request.held.revision > state.revision { return :ahead(state.revision) }
  held = recognize(state, dock, request)
  if held is some(old_list) and old_list.version.revision == state.revision { return :current }

  // There's no version to offer until the first edition is built, or just after a flood of changes.
  newest_version = state.newest_version(:whole) else return :try_later
  newest = cache.find(state, newest_version, dock.number) else return :try_later
  edition = state.edition_of(newest_version) else panic("that version was just found")
  fresh = plan.Fresh {
    cascade_size: newest.cascade_size,
    exceptions_size: newest.exceptions_size(),
    is_short: edition.is_short(:whole, newest.exceptions.size),
  }

  if plan.should_wait(request.free_memory, fresh) { return :try_later }

  correction = if held is some(old_list) {
    correct(state, dock, old_list, newest_version)
  } else {
    none
  }

  match plan.choose(request.free_memory, fresh, correction) {
    :no_room(needed) => :no_room(u32(needed))
    :fresh => :offer(Offer {
      ticket: dock.stamper.issue(Download { version: newest_version, held: none }),
      cascade_size: fresh.cascade_size,
      patch_size: fresh.exceptions_size,
      exceptions_size: fresh.exceptions_size,
    })
    :correction => {
      chosen = correction else panic("only a correction that exists is chosen")
      version = Version { edition: request.held.edition, revision: state.revision }
      :offer(Offer {
        ticket: dock.stamper.issue(Download { version, held: request.held.revision }),
        cascade_size: 0,
        patch_size: chosen.patch_size,
        exceptions_size: chosen.new_exceptions_size,
      })
    }
  }
}

// A dock whose copy is damaged, or whose edition has been given up, counts as holding nothing.
fn recognize(state: State, dock: Dock, request: CheckIn) -> Frozen<Contents>? {
  held = try cache.find(state, request.held, dock.number)
  if held.has_digest(request.digest) { held } else { none }
}

// Returns none if the dock's edition is too far behind to correct.
fn correct(state: State, dock: Dock, held: Contents, newest: Version) -> plan.Correction? {
  version = Version { edition: held.version.edition, revision: state.revision }
  edition = try state.edition_of(version)
  wanted = try cache.find(state, version, dock.number)
  patch = try cache.find_patch(state, held.version, version, dock.number)
  plan.Correction {
    patch_size: u32(patch.bytes.size),
    old_exceptions_size: held.exceptions_size(),
    new_exceptions_size: wanted.exceptions_size(),
    stays_short: edition.is_short(:whole, wanted.exceptions.size),
    has_newer_edition: newest.edition > version.edition,
  }
}

// ## Downloading

pub fn fetch(state: State, dock: Dock, ticket: Ticket, part: Part, index: u32) -> Reply
    uses cache.Cache, rate.Rates, Log {
  claim if succeeds and result is :block(_) { dock.stamper.has_stamped(ticket) }

  // **Blocks.** A good ticket gets every block of its download, and nothing else.
  spec whole = bytes_of(state, ticket.download, part)
  spec start = 512 * index
  claim if succeeds and cache.is_no_newer_than(state) {
    if result is :block(bytes) {
      start < whole.size and bytes == whole[start..min(start + 512, whole.size)]
    } else {
      start >= whole.size or not dock.stamper.has_stamped(ticket)
    }
  }

  claim fails == (rate.spend returned false)

  download = dock.stamper.redeem(ticket) else return :gone
  version = download.version
  match part {
    // The memory for a cascade was only checked if one was offered.
    :cascade if download.held is not none => :bad_request
    :cascade => {
      edition = state.edition_of(version) else return :gone
      block_of(edition.cascade.bytes, index)
    }
    :patch => {
      // An edition has no exceptions at the revision that it was built from.
      held_version = Version { ..version, revision: download.held else version.edition }
      spec wanted = state.exceptions_in(version)
      spec changed = exceptions.differences(state.exceptions_in(held_version), wanted)
      prove if download.held is none { changed == wanted } by {
        exceptions.same_members(changed, wanted)
      }

      patch = cache.find_patch(state, held_version, version, dock.number) else return :gone
      block_of(patch.bytes, index)
    }
  }
}

fn block_of(bytes: [u8], index: u32) -> Reply {
  start = Int(index) * block_size
  if start >= bytes.size { return :bad_request }
  :block(bytes[start..].first_items(block_size))
}

pub fn confirm(state: State, dock: Dock, ticket: Ticket, digest: Digest) -> Reply
    uses cache.Cache, rate.Rates, Log {
  // **Activation.** A dock is told to switch only to the version that it was offered, and only if
  // the digest of what it has put together is that version's.
  claim if succeeds and result is :activate(version) {
    dock.stamper.has_stamped(ticket)
      and ticket.download.version == version
      and any cache.find(_, asked, _) returned some(found) {
        asked == version and found.has_digest(digest)
      }
  }

  // That digest covers every byte of the version, and a dock that has it is always told to switch.
  claim if succeeds and cache.is_no_newer_than(state) {
    (result is :activate(_))
      == (dock.stamper.has_stamped(ticket) and is_digest_of(state, ticket.download.version, digest))
  }

  claim fails == (rate.spend returned false)

  download = dock.stamper.redeem(ticket) else return :gone
  expected = cache.find(state, download.version, dock.number) else return :gone
  if expected.has_digest(digest) { :activate(download.version) } else { :mismatch }
}
