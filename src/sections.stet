// Answers what a dock asks about all 16 of its sections at once. As in docks.stet, none of the
// ports that these functions list can wait.
import server/rate
import ./cache
import ./contents { is_digest_of }
import ./docks { Dock, awaits_edition, is_accurate, is_advised, is_fresh, memory_for }
import ./downloads { is_served, size_of }
import ./editions { Version }
import ./exceptions
import ./passes { Revision, Section, section_count }
import ./protocol { Holding, Offer, Reply }
import ./state { State }

// ## Beginning an update

pub fn highest_revision(holdings: [Holding; section_count]) -> Revision {
  claim every holding in holdings { holding.revision <= result }
  claim any holding in holdings { holding.revision == result }

  holdings.map(holding => holding.revision).max() else panic("there are 16")
}

// Whether the section is intact, and its edition needs just the same exceptions now.
spec fn is_up_to_date(state: State, section: Section, holding: Holding) -> Bool {
  held = Version { scope: :section(section), edition: holding.edition, revision: holding.revision }
  now = Version { ..held, revision: state.revision }
  is_digest_of(state, held, holding.digest)
    and is_served(state, now)
    and state.exceptions_in(held) == state.exceptions_in(now)
}

fn is_behind(state: State, dock: Dock, section: Section, holding: Holding) -> Bool {
  claim if succeeds and cache.is_no_newer_than(state) {
    result != is_up_to_date(state, section, holding)
  }

  claim fails == (rate.spend returned false)

  held = Version { scope: :section(section), edition: holding.edition, revision: holding.revision }
  if docks.recognize(state, dock, held, holding.digest) is none { return true }
  now = Version { ..held, revision: state.revision }
  patch = cache.find_patch(state, held, now, dock.number) else return true
  proof exceptions.no_differences(state.exceptions_in(held), state.exceptions_in(now))
  not patch.bytes.is_empty()
}

pub fn survey(state: State, dock: Dock, holdings: [Holding; section_count]) -> Reply
    uses cache.Cache, rate.Rates, Log {
  // **Ahead.** One section is enough. Otherwise the goal is at least as high as them all.
  claim (succeeds and result is :ahead(_))
    == any holding in holdings { holding.revision > state.revision }

  claim if succeeds {
    result is :ahead(revision) | :behind(revision, _) and revision == state.revision
  }

  // **Left alone.** A section is told to take the goal as its revision exactly when that's true.
  claim if succeeds and cache.is_no_newer_than(state) and result is :behind(_, sections) {
    every section: Section {
      sections[section] != is_up_to_date(state, section, holdings[section])
    }
  }

  claim fails == (rate.spend returned false)

  if highest_revision(holdings) > state.revision { return :ahead(state.revision) }
  var sections = [true; section_count]
  for section, holding in holdings {
    sections[section] = is_behind(state, dock, u8(section), holding)
  }

  :behind(state.revision, sections)
}

// ## A dock that has no sections yet

// Offers all 16 at once, so that changes to the list can't make them outgrow the memory partway.
pub fn start(state: State, dock: Dock, free_memory: u32, goal: Revision) -> Reply
    uses cache.Cache, rate.Rates, Log {
  claim if succeeds { result is :ahead(_) | :offers(_) | :no_room(_) | :try_later }
  claim (succeeds and result is :ahead(_)) == (goal > state.revision)

  // **Memory.** They fit together.
  claim if succeeds and result is :offers(offers) {
    offers.size == 16 and offers.sum(offer => memory_for(offer)) <= free_memory
  }

  claim fails == (rate.spend returned false)

  if goal > state.revision { return :ahead(state.revision) }
  var offers = List<Offer>(), needed = 0
  for section in 0..section_count {
    (version, fresh) =
      docks.find_fresh(state, dock, :section(u8(section)), goal, free_memory) else return :try_later
    offers.push(docks.offer_fresh(dock, version, fresh))
    needed += fresh.memory()
  }

  if needed <= free_memory { :offers(offers) } else { :no_room(u32(needed)) }
}
