// Docks that keep their lists in sections.
import server/scenarios { checkpoint, power_loss, start, wait }
import ../clients {
  PassList, ahead, bad_request, blocked, cascade_part, current, dock, gone, mismatch, no_room,
  office, section_dock, section_of, try_later, valid,
}
import ../kinds
import ../main { with_server }
import ./setup { change, city, passes, passes_in, publish, restart, revision_now, with_sections }

with scenarios, clients.Tap = clients.Recording {}, clients.Counts = clients.CountsByName {}

test "a section takes exceptions and then a fresh cascade, and the others keep their editions" {
  with_sections(city, 8192, holder => {
    expect holder.check_in(5, 2500) == current
    change(passes_in(5, 1, blocked))
    offer = holder.renew(5, 2501)
    expect (offer.revision, offer.cascade_size, offer.patch_size) == (2501, 0, 8)
    expect holder.knows(passes_in(5, 1, blocked))

    change(passes_in(5, 50, blocked))
    _ = publish()
    expect holder.renew(5, 2550).edition == 2550 and holder.knows(passes_in(5, 50, blocked))
    expect section_dock(8).get_offer(6, 2550).edition == 2500
  })
}

test "a section's ticket is good only for that section, and for its whole download" {
  with_sections(city, 8192, holder => {
    offer = section_dock(7).get_offer(5, 2500)
    whole = dock(7).get_offer()
    for misused in [
      clients.Offer { ..offer, section: [6] },
      clients.Offer { ..offer, section: [] },
      clients.Offer { ..whole, section: [0] },
    ] {
      expect dock(7).fetch(misused, cascade_part, 0) == gone
      expect dock(7).confirm(misused, holder.sections[5]) == gone
    }

    expect dock(8).fetch(offer, cascade_part, 0) == gone
    expect dock(7).fetch(clients.Offer { ..offer, section: [16] }, cascade_part, 0) == bad_request
    expect dock(7).confirm(offer, holder.sections[6]) == mismatch
    expect dock(7).confirm(offer, holder.sections[5])?.kind == kinds.activate
  })
}

test "a dock waits for just one edition of a section, however quickly that changes" {
  with_sections(passes(0, 5000, valid), 4020, holder => {
    change(passes_in(5, 100, blocked))
    expect holder.check_in(5, 5100) == try_later
    expect section_dock(8, memory: 17 * 801).get_offer(5, 5100).exceptions_size == 800

    _ = publish()
    change(passes_in(5, 200, blocked))
    offer = holder.renew(5, 5100)
    expect (offer.edition, offer.revision) == (5100, 5100)
    expect holder.knows(passes_in(5, 100, blocked)) and holder.check_in(5, 5100) == current
  })
}

test "a section with no room is refused only if nothing fits, and doesn't hold up the others" {
  with_sections(city, 8192, holder => {
    holder.memory = holder.size() + 16
    change(passes_in(5, 2, blocked) + passes_in(6, 1, blocked))
    expect holder.check_in(5, 2503) == no_room(32)
    expect holder.renew(6, 2503).patch_size == 8
    holder.memory = holder.size() + 32
    expect holder.renew(5, 2503).patch_size == 16
  })
}

test "a section isn't moved back, even if it's damaged or its goal is too low" {
  with_sections(city, 8192, holder => {
    change(passes_in(5, 1, blocked))
    holder.renew(5, 2501)
    holder.sections[5].exceptions = []
    expect holder.renew(5, 0).revision == 2501
    expect holder.check_in(5, 2502) == ahead(2501)
    holder.sections[5].revision = 2502
    expect holder.check_in(5, 0) == ahead(2501)
  })
}

test "a survey names just the sections that have changed or are damaged" {
  with_sections(city, 8192, holder => {
    expect holder.begin() == (2500, [])

    // Section 9 ends up as it was.
    change(passes_in(5, 1, blocked) + passes_in(9, 1, blocked))
    change(passes_in(9, 1, valid))
    holder.sections[12].cascade[10] ^= 1
    expect holder.update() is [changed, damaged]
      and (changed.section, changed.cascade_size) == ([5], 0)
      and damaged.section == [12]
      and damaged.cascade_size > 0

    expect holder.sections.all(list => list.revision == 2503) and holder.begin() == (2503, [])
    expect holder.knows(passes_in(5, 1, blocked) + passes_in(9, 1, valid) + city[100..])
  })
}

test "a dock is ahead if any one of its sections is" {
  with_sections(city, 8192, holder => {
    since = checkpoint()
    holder.sections[each(0, 15)].revision = 2501
    expect holder.survey() == ahead(2500)
    expect since.log_lines() is [line] and line.contains("dock 7 is ahead: it has revision 2501,")
  })
}

test "a dock whose goal is ahead is told so, and is logged with that goal" {
  with_server(() => {
    change([(1, valid), (2, valid), (3, blocked)])
    since = checkpoint()
    expect section_dock(7, memory: 8192).ask_to_start(9) == ahead(3)

    // The log would otherwise wait a minute before it named another.
    restart()
    no_list = [u8(0); 48]
    check_in = concat([u32(8192).be_bytes(), no_list, [0], u64(12).be_bytes()])
    expect dock(8).client.call(kinds.check_in, check_in) == ahead(3)
    expect since.log_lines().filter(line => line.contains("ahead")) is [first, second]
      and first.contains("dock 7 is ahead: it has revision 9, and the server has 3")
      and second.contains("dock 8 is ahead: it has revision 12, and the server has 3")
  })
}

test "a dock in sections can update every second, though every section keeps changing" {
  with_sections(passes(0, 1000, valid), 100_000, holder => {
    one_of_each = List.filled_by(16, section => passes_in(u8(section), 1, valid)[0].0)
    for second in 0..70 {
      changes = one_of_each.map(pass => (pass, if second % 2 == 0 { blocked } else { valid }))
      change(changes)
      (goal, behind) = holder.begin()
      for section in behind {
        change([(u64(1000 + second), valid)])
        holder.renew(section, goal)
      }

      expect behind.size == 16 and holder.knows(changes)
      wait(1s)
    }
  })
}

test "a dock starts on sections only if all 16 fit, and gets them however the list then changes" {
  with_server(() => {
    expect section_dock().ask_to_start(0) == try_later
    change(passes(0, 100, valid))
    _ = publish()
    change(passes(0, 2, blocked))
    expect section_dock(memory: 31).ask_to_start(102) == no_room(32)
    expect section_dock().ask_to_start(103) == ahead(102)

    var holder = section_dock(memory: 32)
    offers = holder.get_offers(102)
    change(city)
    _ = publish()
    power_loss()
    start([])
    for offer in offers { holder.finish(offer) }

    expect holder.knows(passes(0, 2, blocked) + passes(2, 98, valid))
  })
}

type SectionStep =
  | set(from: u8, count: u8, is_blocked: Bool)
  | burst(section: u8, count: u8, is_blocked: Bool)
  | raise(is_large: Bool)
  | pause
  | restart
  | begin
  | check_in
  | finish

// No section here has a cascade of over 200 bytes, so 8,000 bytes are as much as is advised.
test "whatever happens, a dock's sections are right at their revisions, and never lack room" (
  steps: List<SectionStep>,
) {
  with_sections(passes(0, 300, valid), 8000, holder => {
    var list = Map.of_pairs(passes(0, 300, valid)), lists = Map.of_pairs([(u64(300), list)])
    var goal: u64 = 300, behind = List<u8>(), pending: clients.Offer? = none
    last_steps = [SectionStep.begin, :pause] + List.filled(16, SectionStep.finish)
    for step in steps.first_items(12) + last_steps {
      var changes = List<(u64, u8)>()
      match step {
        :set(from, count, is_blocked) => {
          changes = passes(from, count, if is_blocked { blocked } else { valid })
        }
        :burst(section, count, is_blocked) => {
          changes = passes_in(section % 16, count, if is_blocked { blocked } else { valid })
        }
        :raise(is_large) => {
          seen = revision_now()
          expect office().raise(seen, seen + if is_large { 300_000 } else { 5 })?.kind
            == kinds.saved
        }
        :pause => wait(6s)
        :restart => restart()
        :begin => {
          (began, named) = holder.begin()
          goal = began
          behind = named
          pending = none
        }
        :check_in | :finish => {
          if pending is none and behind.last() is some(section) {
            if holder.check_in(section, goal) == try_later { wait(6s) }
            pending = holder.get_offer(section, goal)
          }

          if step is :finish and pending.take() is some(offer) {
            if holder.part(offer.section[0]).confirm(offer, PassList {}) == gone { continue }
            holder.finish(offer)
            _ = behind.pop()
          }
        }
      }

      change(changes)
      for (pass, status) in changes { list[pass] = status }

      lists[revision_now()] = list
      for section, held in holder.sections {
        expect held.cascade.size <= 200 and (behind.has(u8(section)) or held.revision >= goal)
        expect lists[held.revision].all(
          (pass, status) => section_of(pass) != section or held.status_of(pass) == status
        )
      }
    }

    expect behind.is_empty() and holder.knows(list.map((pass, status) => (pass, status)))
  })
}
