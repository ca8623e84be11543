// Answers what a dock asks about all 16 of its sections at once. As in docks.stet, none of the
// ports that these functions list can wait.
import server/rate
import ./cache
import ./contents { is_digest_of }
import ./docks { Dock, awaits_edition, is_accurate, is_advised, is_fresh, memory_for }
import ./downloads { is_served, size_of }
import ./editions { Version }
import ./exceptions
import ./passes { Revision, Section, section_count }
import ./protocol { Holding, Offer, Reply }
import ./state { State }

// ## Beginning an update

fn highest_revision(holdings: [Holding; section_count]) -> Revision {
  claim every holding in holdings { holding.revision <= result }
  claim any holding in holdings { holding.revision == result }

  holdings.map(holding => holding.revision).max() else panic("there are 16")
}

// Whether the section is intact, and its edition needs just the same exceptions now.
spec fn is_up_to_date(state: State, section: Section, holding: Holding) -> Bool {
  held = Version { scope: :section(section), edition: holding.edition, revision: holding.revision }
  now = Version { ..held, revision: state.revision }
  is_digest_of(state, held, holding.digest)
    and is_served(state, now)
    and state.exceptions_in(held) == state.exceptions_in(now)
}

fn is_behind(state: State, dock: Dock, section: Section, holding: Holding) -> Bool {
  claim if succeeds and cache.is_no_newer_than(state) {
    result != is_up_to_date(state, section, holding)
  }

  claim fails == (rate.spend returned false)

  held = holding.version(:section(section))
  if docks.recognize(state, dock, held, holding.digest) is none { return true }
  now = Version { ..held, revision: state.revision }
  patch = cache.find_patch(state, held, now, dock.number) else return true
  proof exceptions.no_differences(state.exceptions_in(held), state.exceptions_in(now))
  not patch.bytes.is_empty()
}

pub fn survey(state: State, dock: Dock, holdings: [Holding; section_count]) -> Reply
    uses cache.Cache, rate.Rates, Log {
  // **Ahead.** One section is enough. Otherwise the goal is at least as high as them all.
  claim (succeeds and result is :ahead(_, _))
    == any holding in holdings { holding.revision > state.revision }

  claim if succeeds {
    result is :ahead(_, revision) | :behind(revision, _) and revision == state.revision
  }

  // **Left alone.** A section is told to take the goal as its revision exactly when that's true.
  claim if succeeds and cache.is_no_newer_than(state) and result is :behind(_, sections) {
    every section: Section {
      sections[section] != is_up_to_date(state, section, holdings[section])
    }
  }

  claim fails == (rate.spend returned false)

  highest = highest_revision(holdings)
  if highest > state.revision { return :ahead(highest, state.revision) }
  var sections = [true; section_count]
  for section, holding in holdings {
    sections[section] = is_behind(state, dock, u8(section), holding)
  }

  :behind(state.revision, sections)
}

// ## A dock that has no sections yet

// Whether the offer is of the section's newest edition, gives its real sizes, and has a good
// ticket.
spec fn is_first_offer(
  state: State,
  dock: Dock,
  section: Section,
  goal: Revision,
  offer: Offer,
) -> Bool {
  offer.ticket.download.held is none
    and is_fresh(state, :section(section), goal, offer.ticket.download.version)
    and is_accurate(state, offer)
    and dock.stamper.has_stamped(offer.ticket)
}

spec fn are_fresh(state: State, goal: Revision, versions: [Version; 16]) -> Bool {
  every section: Section { is_fresh(state, :section(section), goal, versions[section]) }
}

spec fn is_advised_for_all(state: State, memory: Int) -> Bool {
  every section: Section { is_advised(state, :section(section), memory) }
}

// Returns none if the dock has to wait for the section's next edition.
fn first_offer(
  state: State,
  dock: Dock,
  section: Section,
  goal: Revision,
  free_memory: u32,
) -> Offer? {
  proved require goal <= state.revision
  claim if succeeds and result is some(offer) { offer.ticket.download.held is none }
  claim if succeeds and cache.is_no_newer_than(state) {
    match result {
      none => awaits_edition(state, :section(section), goal, free_memory)
      some(offer) => is_first_offer(state, dock, section, goal, offer)
    }
  }

  // No other version that would do is smaller.
  claim if succeeds and cache.is_no_newer_than(state) and result is some(offer) {
    every version: Version {
      if is_fresh(state, :section(section), goal, version) {
        memory_for(offer) <= size_of(state, version)
      }
    }
  }

  claim if succeeds and cache.is_no_newer_than(state) and result is some(offer) {
    every memory: Int {
      if is_advised_for_all(state, memory)
          and (memory == free_memory or memory_for(offer) <= free_memory <= memory) {
        17 * memory_for(offer) <= memory
      }
    }
  }

  claim fails == (rate.spend returned false)

  (version, fresh) = try docks.find_fresh(state, dock, :section(section), goal, free_memory)
  docks.offer_fresh(dock, version, fresh)
}

// Offers all 16 at once, so that changes to the list can't make them outgrow the memory partway.
pub fn start(state: State, dock: Dock, free_memory: u32, goal: Revision) -> Reply
    uses cache.Cache, rate.Rates, Log {
  claim if succeeds {
    result is :ahead(_, _) | :offers(_) | :no_room(_) | :try_later
  }

  claim (succeeds and result is :ahead(_, _)) == (goal > state.revision)

  // **Memory.** They fit together.
  claim if succeeds and result is :offers(offers) {
    offers.size == 16 and offers.sum(offer => memory_for(offer)) <= free_memory
  }

  claim if succeeds and cache.is_no_newer_than(state) and result is :offers(offers) {
    every section: Section { is_first_offer(state, dock, section, goal, offers[section]) }
  }

  // **No dead ends.** An empty dock with the memory that's advised isn't refused, and none of the
  // sections that such a dock is offered takes more than a 17th.
  claim if succeeds and cache.is_no_newer_than(state) and is_advised_for_all(state, free_memory) {
    result is not :no_room(_)
  }

  claim if succeeds and cache.is_no_newer_than(state) and result is :offers(offers) {
    every memory: Int {
      if memory >= free_memory and is_advised_for_all(state, memory) {
        every offer in offers { 17 * memory_for(offer) <= memory }
      }
    }
  }

  // **Refusals.** It's turned away only if no 16 would fit, or a section awaits its next edition.
  claim if succeeds and cache.is_no_newer_than(state) and result is :no_room(_) {
    every versions: [Version; 16] {
      if are_fresh(state, goal, versions) {
        versions.sum(version => size_of(state, version)) > free_memory
      }
    }
  }

  claim if succeeds and cache.is_no_newer_than(state) and result is :try_later {
    any section: Section { awaits_edition(state, :section(section), goal, free_memory) }
  }

  claim fails == (rate.spend returned false)

  if goal > state.revision { return :ahead(goal, state.revision) }
  var offers = List<Offer>(), needed = 0
  for section in 0..section_count {
    invariant if cache.is_no_newer_than(state) and is_advised_for_all(state, free_memory) {
      17 * needed <= section * free_memory
    }

    invariant if cache.is_no_newer_than(state) {
      every versions: [Version; 16] {
        if are_fresh(state, goal, versions) {
          needed <= versions[..section].sum(version => size_of(state, version))
        }
      }
    }

    offer = first_offer(state, dock, u8(section), goal, free_memory) else return :try_later
    needed += Int(offer.cascade_size) + offer.exceptions_size
    offers.push(offer)
  }

  if needed <= free_memory { :offers(offers) } else { :no_room(u32(needed)) }
}

// **Rule 10.** `start` and `check_in` keep each section within a 17th of the memory that's advised.
// So a 17th is always free, which is what `check_in` needs in order never to say NO_ROOM.
pub proof fn a_share_stays_free(sizes: [Int], memory: Int) {
  require sizes.size == 16, every size in sizes { 17 * size <= memory }
  claim memory <= 17 * (memory - sizes.sum())
}
