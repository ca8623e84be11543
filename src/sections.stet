// Answers what a dock asks about all 16 of its sections at once. As in docks.stet, none of the
// ports that these functions list can wait.
import server/rate
import ./cache
import ./contents { is_digest_of }
import ./docks { Dock }
import ./downloads { is_served }
import ./editions { Version }
import ./passes { Revision, Section, section_count }
import ./protocol { Holding, Reply }
import ./state { State }

// ## Beginning an update

pub fn highest_revision(holdings: [Holding; section_count]) -> Revision {
  claim every holding in holdings { holding.revision <= result }
  claim any holding in holdings { holding.revision == result }

  holdings.map(holding => holding.revision).max() else panic("there are 16")
}

// Whether the section is intact, and its edition needs just the same exceptions now.
spec fn is_up_to_date(state: State, section: Section, holding: Holding) -> Bool {
  held = Version { scope: :section(section), edition: holding.edition, revision: holding.revision }
  now = Version { ..held, revision: state.revision }
  is_digest_of(state, held, holding.digest)
    and is_served(state, now)
    and state.exceptions_in(held) == state.exceptions_in(now)
}

fn is_behind(state: State, dock: Dock, section: Section, holding: Holding) -> Bool {
  claim if succeeds and cache.is_no_newer_than(state) {
    result != is_up_to_date(state, section, holding)
  }

  claim fails == (rate.spend returned false)

  held = Version { scope: :section(section), edition: holding.edition, revision: holding.revision }
  if docks.recognize(state, dock, held, holding.digest) is none { return true }
  now = Version { ..held, revision: state.revision }
  patch = cache.find_patch(state, held, now, dock.number) else return true
  not patch.bytes.is_empty()
}

pub fn survey(state: State, dock: Dock, holdings: [Holding; section_count]) -> Reply
    uses cache.Cache, rate.Rates, Log {
  // **Ahead.** One section is enough. Otherwise the goal is at least as high as them all.
  claim (succeeds and result is :ahead(_))
    == any holding in holdings { holding.revision > state.revision }

  claim if succeeds {
    result is :ahead(revision) | :behind(revision, _) and revision == state.revision
  }

  // **Left alone.** A section takes the goal as its revision exactly when it's already right for
  // it.
  claim if succeeds and cache.is_no_newer_than(state) and result is :behind(_, sections) {
    every section: Section {
      sections[section] != is_up_to_date(state, section, holdings[section])
    }
  }

  claim fails == (rate.spend returned false)

  if highest_revision(holdings) > state.revision { return :ahead(state.revision) }
  var sections = [true; section_count]
  for section, holding in holdings {
    sections[section] = is_behind(state, dock, u8(section), holding)
  }

  :behind(state.revision, sections)
}
