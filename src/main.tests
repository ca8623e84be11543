// These tests run the real main on a simulated network, disk and clock.
import tasks
import server/scenarios { checkpoint, power_loss, send_sigterm, set_disk_fault, start, wait }
import ./clients {
  Client, PassList, Recorded, Tap, Counts, ahead, bad_request, blocked, cascade_part, client,
  conflict, current, dock, forbidden, gone, mismatch, no_room, office, patch_part, saved,
  section_dock, section_of, try_later, valid,
}
import ./kinds

with scenarios, Tap = clients.Recording {}, Counts = clients.CountsByName {}

fn with_server(scene: fn()) {
  scenarios.run(
    main,
    settings: ["PASS_SECRET={clients.secret}", "--listen", "127.0.0.1:8090"],
    scene,
  )
}

// The server is killed, and so has no chance to save anything more. Its disk stays as it is.
fn restart() {
  scenarios.kill()
  start([])
}

// ## The office

test "the revision counts the changes that made a difference" {
  with_server(() => {
    expect office().set(0, [(7, valid), (8, blocked)]) == saved(2)
    expect office().set(2, [(7, valid), (8, valid)]) == saved(3)
    expect office().set(3, []) == saved(3)
  })
}

test "a late copy of an old request doesn't unblock a pass" {
  with_server(() => {
    expect office().set(0, [(7, valid)]) == saved(1)
    expect office().set(1, [(7, blocked)]) == saved(2)
    expect office().set(0, [(7, valid)]) == conflict(2)
    expect office().set(2, [(7, blocked), (8, valid)]) == saved(3)
  })
}

test "a request that was held up doesn't undo a later one, even if that made no difference" {
  with_server(() => {
    expect office().set(0, [(7, blocked)]) == saved(1)
    expect office().set(1, [(7, blocked)]) == saved(2)
    expect office().set(1, [(7, valid)]) == conflict(2)
  })
}

test "a recorded request doesn't undo a later one after a power failure" {
  with_server(() => {
    expect office().set(0, [(7, valid)]) == saved(1)
    unblock = recorded(kinds.set).last() else panic("it was just sent")
    expect office().set(1, [(7, blocked)]) == saved(2)
    power_loss()
    start([])
    expect unblock.play()[1] == kinds.challenge

    _ = publish()
    var holder = dock()
    expect holder.update().revision == 2 and holder.knows([(7, blocked)])
  })
}

test "when two clerks write at once, one is told to try again" {
  with_server(() => {
    replies = simulate(only: [], () => tasks.map_index(2, i => office("clerk-{i}")
      .set(0, [(u64(i), valid)])))
    expect replies.has(saved(1)) and replies.has(conflict(1))
  })
}

test "a malformed request changes nothing" {
  with_server(() => {
    expect office().set(0, [(7, valid), (8, 2)]) == bad_request
    expect office().set(0, List.filled_by(129, i => (u64(i), valid))) == bad_request
    expect office().call(kinds.set, [0; 12]) == bad_request
    expect office().call(kinds.unknown, []) == bad_request
    expect office().call(kinds.saved, [0; 8]) is none
    expect office().set(0, List.filled_by(128, i => (u64(i), valid))) == saved(128)
  })
}

test "a change that can't be saved isn't confirmed" {
  with_server(() => {
    set_disk_fault(:full)
    expect office().set(0, [(7, valid)]) == try_later
    expect office().raise(0, 500) == try_later
    set_disk_fault(:ok)
    expect office().set(0, [(7, valid)]) == saved(1)
  })
}

test "whatever fails, a request is saved whole or not at all, and a confirmed one is kept" {
  with_server(() => {
    reply = simulate(() => office().set(0, [(7, valid), (8, blocked)]))
    power_loss()
    start([])
    found = office("auditor").set(0, [])
    expect found == conflict(2) or (found == saved(0) and reply != saved(2))
  })
}

// ## Editions

fn passes(from: Int, count: Size, status: u8) -> List<(u64, u8)> {
  List.filled_by(count, i => (u64(from + i), status))
}

// Lets the server build an edition if one is due, and returns the log lines of those that it built.
fn publish() -> List<Text> {
  since = checkpoint()
  wait(6s)
  since.log_lines().filter(line => line.contains("published"))
}

test "an edition is built for the first passes, and again when its exceptions grow long" {
  with_server(() => {
    expect publish().is_empty()
    expect office().set(0, passes(0, 100, valid)) == saved(100)
    expect publish() is [first] and first.contains("edition 100,")

    expect office().set(100, passes(0, 64, blocked)) == saved(164)
    expect publish().is_empty()
    expect office().set(164, passes(64, 1, blocked)) == saved(165)
    expect publish() is [second] and second.contains("edition 165,")
  })
}

// The first passes in a section, counting from 0.
fn passes_in(section: u8, count: Size, status: u8) -> List<(u64, u8)> {
  passes(0, 32 * count + 200, status).filter(((pass, _)) => section_of(pass) == section)[..count]
}

test "a section gets an edition of its own when its exceptions are halfway to long" {
  with_server(() => {
    began = checkpoint()
    change(passes(0, 1000, valid))
    _ = publish()
    expect began.log_lines().count(line => line.contains("has edition 1000,")) == 16

    since = checkpoint()
    change(passes_in(5, 14, blocked))
    _ = publish()
    change(passes_in(5, 15, blocked))
    _ = publish()
    expect since.log_lines() is [line] and line.contains("section 5 has edition 1015,")
  })
}

test "an edition that couldn't be saved is built again" {
  with_server(() => {
    expect office().set(0, [(7, valid)]) == saved(1)
    set_disk_fault(:full)
    expect publish().is_empty()
    set_disk_fault(:ok)
    expect publish().size == 1
  })
}

// ## Checking in

fn revision_now() -> u64 { office().set(0, [])?.body.be64(0) else panic("no revision") }

// Makes changes that are sure to be saved, whatever the revision is.
fn change(changes: [(u64, u8)]) {
  for batch in changes.chunks(128) {
    expect office().set(revision_now(), batch)?.kind == kinds.saved
  }
}

// Passes 0 to 99 are valid in edition 100, whose cascade is the single byte 1.
fn with_simple_edition(scene: fn()) {
  with_server(() => {
    change(passes(0, 100, valid))
    expect publish().size == 1
    scene()
  })
}

const simple_edition = PassList { edition: 100, revision: 100, cascade: [1] }

test "a dock has to wait for the first edition" {
  with_server(() => {
    expect dock().check_in() == try_later
    change([(7, valid)])
    expect dock().check_in() == try_later
    _ = publish()
    expect dock().get_offer().edition == 1
  })
}

test "a new dock is offered the cascade and its exceptions, only if they both fit" {
  with_simple_edition(() => {
    change(passes(0, 2, blocked))
    expect dock(memory: 16).check_in() == no_room(17)
    offer = dock(memory: 17).get_offer()
    expect (offer.edition, offer.revision) == (100, 102)
    expect (offer.cascade_size, offer.patch_size, offer.exceptions_size) == (1, 16, 16)
  })
}

test "a dock that has an edition is offered just the exceptions that have changed" {
  with_simple_edition(() => {
    var holder = dock()
    holder.active = simple_edition
    expect holder.check_in() == current

    change(passes(0, 2, blocked))
    holder.active = PassList { ..simple_edition, revision: 102, exceptions: [0, 1] }
    expect holder.check_in() == current

    change([(50, blocked)])
    offer = holder.get_offer()
    expect (offer.cascade_size, offer.patch_size, offer.exceptions_size) == (0, 8, 24)
  })
}

test "a dock whose list is damaged or unknown is offered a fresh one" {
  with_simple_edition(() => {
    var holder = dock()
    holder.active = each(
      PassList { ..simple_edition, cascade: [0] },
      PassList { ..simple_edition, exceptions: [3] },
      PassList { ..simple_edition, edition: 99 },
      PassList { ..simple_edition, revision: 99 },
    )
    expect holder.get_offer().cascade_size == 1
  })
}

// ## Downloading

// Enough for a cascade of two blocks.
const city = passes(0, 1500, valid) + passes(1500, 1000, blocked)

fn with_city(scene: fn()) {
  with_server(() => {
    change(city)
    expect publish().size == 1
    scene()
  })
}

test "a dock takes a cascade, then exceptions, and then a fresh cascade" {
  with_city(() => {
    var holder = dock()
    expect holder.update().cascade_size > 512 and holder.knows(city)
    expect holder.check_in() == current

    news = [(0, blocked), (1500, valid)] + passes(5000, 10, valid) + passes(6000, 10, blocked)
    change(news)
    expect holder.update().cascade_size == 0
    expect holder.knows(news) and holder.knows(city[1..1500]) and holder.knows(city[1501..])

    change(passes(0, 200, blocked))
    expect publish().size == 1
    expect holder.update().cascade_size > 0 and holder.active.exceptions.is_empty()
    expect holder.knows(passes(0, 200, blocked)) and holder.knows(news)
  })
}

test "a dock isn't told to activate what's incomplete, damaged or mixed" {
  with_city(() => {
    old_list = dock().download(dock().get_offer())
    change(passes(0, 100, blocked))
    expect publish().size == 1
    change([(500, blocked)])

    offer = dock().get_offer()
    whole = dock().download(offer)
    for broken in [
      PassList { ..whole, cascade: whole.cascade[..512] },
      PassList { ..whole, cascade: concat([old_list.cascade[..512], whole.cascade[512..]]) },
      PassList { ..whole, cascade: concat([whole.cascade[512..], whole.cascade[..512]]) },
      PassList { ..whole, cascade: old_list.cascade },
      PassList { ..whole, exceptions: [] },
      PassList { ..whole, exceptions: [501] },
      old_list,
    ] {
      expect dock().confirm(offer, broken) == mismatch
    }

    expect dock().confirm(offer, whole)?.kind == kinds.activate
  })
}

test "a ticket is good only for its own dock, and for what was offered" {
  with_simple_edition(() => {
    var holder = dock()
    fresh = holder.update()
    expect dock(2).fetch(fresh, cascade_part, 0) == gone
    expect dock(2).confirm(fresh, simple_edition) == gone
    expect holder.fetch(fresh, cascade_part, each(1, u32.max_value())) == bad_request
    expect holder.fetch(fresh, patch_part, 0) == bad_request
    expect holder.fetch(fresh, 2, 0) == bad_request

    change([(1, blocked)])
    expect holder.fetch(holder.get_offer(), cascade_part, 0) == bad_request
  })
}

test "a dock that makes the server work too hard has to wait, and others don't" {
  with_simple_edition(() => {
    change(passes(1000, 100, valid))
    var greedy = dock()
    replies = List.filled_by(70, i => {
      greedy.active = PassList { ..simple_edition, revision: u64(100 + i), cascade: [] }
      greedy.check_in()?.kind
    })

    // Its first check-in also works out the newest version.
    expect replies
      == List.filled_by(70, i => some(if i < 59 { kinds.offer } else { kinds.try_later }))
    expect dock(2).get_offer().revision == 200
    wait(1m)
    expect greedy.get_offer().revision == 200
  })
}

// ## While other things happen

test "a download outlasts changes, a new edition and a power failure" {
  with_city(() => {
    change([(3, blocked)])
    var holder = dock()
    offer = holder.get_offer()

    change(passes(100, 200, blocked))
    expect publish().size == 1
    power_loss()
    start([])

    holder.finish(offer)
    expect holder.knows([(3, blocked)]) and holder.knows(city[4..])
    holder.update()
    expect holder.knows(passes(100, 200, blocked))
  })
}

test "a pass that's blocked while an edition is built is among its first exceptions" {
  with_server(() => {
    change(passes(0, 100, valid))

    // The build begins 5 seconds after the start, when this change is still on its way to the disk.
    wait(4s)
    set_disk_fault(:slow(1500ms))
    expect office().set(100, [(7, blocked)]) == saved(101)
    set_disk_fault(:ok)
    wait(3s)

    var holder = dock()
    holder.update()
    expect holder.active == PassList { ..simple_edition, revision: 101, exceptions: [7] }
  })
}

test "a dock whose edition has been given up starts afresh" {
  with_simple_edition(() => {
    var holder = dock()
    offer = holder.update()
    for round in 0..16 {
      change(passes(0, 100, if round % 2 == 0 { blocked } else { valid }))
      expect publish().size == 1
    }

    expect holder.fetch(offer, cascade_part, 0) == gone
    expect holder.confirm(offer, holder.active) == gone
    expect holder.update().edition == 1700
  })
}

test "a dock with no room for a second cascade takes exceptions until it's full" {
  with_city(() => {
    var holder = dock()
    holder.update()
    holder.memory = holder.active.size() + 64
    change(passes(0, 100, blocked))
    expect publish().size == 1
    expect holder.check_in()?.kind == kinds.no_room

    change(passes(4, 96, valid))
    expect holder.update().cascade_size == 0 and holder.knows(passes(0, 4, blocked))
  })
}

// Checks in until it's not told to try later, and takes what's offered.
fn catch_up(edit holder: clients.Dock) {
  for _ in 0..10 {
    if holder.check_in() != try_later { break }
    wait(1s)
  }

  holder.update()
}

test "a dock that checks in just after a burst of changes can still take the next edition" {
  with_server(() => {
    change(passes(0, 10_000, valid) + passes(10_000, 10_000, blocked))
    _ = publish()
    var holder = dock()
    holder.update()
    holder.memory = holder.active.cascade.size * 5 / 2 + 1024

    // Their exceptions would fit, but would leave no room for a second cascade.
    burst = passes(0, holder.active.cascade.size / 10, blocked)
    change(burst)
    if each(false, true) { holder.active = PassList {} }
    catch_up(edit holder)
    expect holder.knows(burst)

    _ = publish()
    change(passes(9000, 60, blocked))
    catch_up(edit holder)
    expect holder.knows(burst) and holder.knows(passes(9000, 60, blocked))
  })
}

test "docks that update while the office writes each get the list at one revision" {
  with_simple_edition(() => {
    (lists, _) = simulate(
      only: [],
      () => tasks.all(
        () => tasks.map_index(3, i => {
          var holder = dock(u32(1 + i))
          wait(100ms * i)
          holder.update()
          holder.active
        }),
        () => {
          for i in 0..3 {
            expect office().set(100 + u64(i), [(u64(i), blocked)]) == saved(101 + u64(i))
          }
        },
      ),
    )

    for list in lists {
      for pass in 0..100 {
        expect list.status_of(u64(pass)) == if 100 + pass < list.revision { blocked } else { valid }
      }
    }
  })
}

test "whatever fails while an edition is published, docks end up with the right list" {
  with_simple_edition(() => {
    var holder = dock()
    holder.update()
    change(passes(0, 70, blocked))
    simulate(() => wait(6s))

    change([(80, blocked)])
    wait(6s)
    expect holder.update().cascade_size > 0
    expect holder.knows(passes(0, 70, blocked) + [(79, valid), (80, blocked), (81, valid)])
  })
}

type Step = set(from: u8, count: u8, is_blocked: Bool) | pause | restart | check_in | finish

test "whatever happens in between, a dock activates the list as it was offered" (
  steps: List<Step>,
  spare_memory: u16,
) {
  with_simple_edition(() => {
    var list = Map.of_pairs(passes(0, 100, valid)), holder = dock(memory: spare_memory)
    var pending: (clients.Offer, Map<u64, u8>)? = none
    for step in steps.first_items(12) + [Step.check_in, Step.finish] {
      match step {
        :set(from, count, is_blocked) => {
          changes = passes(from, count, if is_blocked { blocked } else { valid })
          change(changes)
          for (pass, status) in changes { list[pass] = status }
        }
        :pause => wait(6s)
        :restart => {
          power_loss()
          start([])
        }
        :check_in => {
          var answer = holder.check_in() else panic("no reply")
          if answer == try_later {
            expect publish().size == 1
            answer = holder.check_in() else panic("no reply")
          }

          if answer == current {
            expect list.all((pass, status) => holder.knows([(pass, status)]))
          }

          has_nothing_to_fetch = answer == current or answer.kind == kinds.no_room
          pending = if has_nothing_to_fetch { none } else { (clients.read_offer(answer), list) }
        }
        :finish => {
          (offer, offered) = pending.take() else continue
          holder.finish(offer)
          expect offered.all((pass, status) => holder.knows([(pass, status)]))
        }
      }
    }
  })
}

// ## Restores

type Backup = Map<Text, List<u8>>

fn back_up() -> Backup { scenarios.main_host().edit_disk(disk => disk.files) }

fn restore(backup: Backup) {
  scenarios.kill()
  scenarios.main_host().edit_disk(disk => { disk.files = backup })
  start([])
}

// The server has gone back to revision 1000, from before passes 1 to 10 were blocked. The scene is
// given dock 7, which has revision 1012.
fn with_lost_changes(scene: fn(edit clients.Dock)) {
  with_server(() => {
    var holder = dock(7)
    change(passes(1, 1000, valid))
    _ = publish()
    expect holder.update().revision == 1000
    backup = back_up()

    expect office().set(1000, passes(1, 11, blocked)) == saved(1011)
    expect office().set(1011, [(11, valid)]) == saved(1012)
    expect holder.update().revision == 1012
    restore(backup)
    scene(edit holder)
  })
}

test "a dock that's ahead of a restored server keeps its list" {
  with_lost_changes(holder => {
    expect holder.check_in() == ahead(1000)
    expect dock(8).get_offer().revision == 1000

    expect office().set(1000, passes(1, 10, blocked)) == saved(1010)
    expect holder.check_in() == ahead(1010)

    // Once the server has reached the dock's revision, its list wins.
    expect office().set(1010, passes(20, 2, blocked)) == saved(1012)
    holder.update()
    expect holder.knows(passes(1, 10, blocked) + passes(20, 2, blocked))
  })
}

test "a dock keeps its list when the server is started on an empty folder" {
  with_lost_changes(holder => {
    restore(Map())
    expect holder.check_in() == ahead(0)
    change([(1, valid)])
    expect publish().size == 1
    expect holder.check_in() == ahead(1)
    expect dock(8).get_offer().revision == 1
  })
}

test "a dock that's ahead is told so, whatever else it says" {
  with_simple_edition(() => {
    var holder = dock(memory: each(1, 100_000))
    holder.active = PassList { ..simple_edition, revision: each(101, u64.max_value()) }
    holder.active.edition = each(0, 100, 101)
    expect holder.check_in() == ahead(100)
  })
}

test "docks that are ahead are logged, once a minute in all" {
  with_lost_changes(holder => {
    since = checkpoint()
    other = clients.Dock { ..dock(9), active: holder.active }
    for _ in 0..5 {
      expect holder.check_in() == ahead(1000) and other.check_in() == ahead(1000)
      wait(10s)
    }

    wait(10s)
    expect other.check_in() == ahead(1000)
    expect since.log_lines().filter(line => line.contains("ahead")) is [first, second]
      and first.contains("dock 7 is ahead: it has revision 1012, and the server has 1000")
      and second.contains("dock 9 ")
  })
}

test "raising the revision lets a dock that was ahead update again" {
  with_lost_changes(holder => {
    expect office().set(1000, passes(1, 10, blocked)) == saved(1010)
    expect office().raise(1010, 1_000_000) == saved(1_000_000)
    power_loss()
    start([])
    expect office().set(0, []) == conflict(1_000_000)

    var newcomer = dock(8)
    expect publish().size == 1
    expect holder.update().revision == 1_000_000 and newcomer.update().revision == 1_000_000
    list = passes(1, 10, blocked) + passes(11, 990, valid)
    expect holder.knows(list) and newcomer.knows(list)

    expect office().raise(1010, 2_000_000) == conflict(1_000_000)
    for wanted in [u64(1_000_000), 5, 1 << 62, u64.max_value()] {
      expect office().raise(1_000_000, wanted) == bad_request
      expect holder.client.raise(1_000_000, wanted) == forbidden
    }

    expect holder.client.raise(1_000_000, 2_000_000) == forbidden
    expect office().set(1_000_000, [(12, blocked)]) == saved(1_000_001)
    expect holder.update().revision == 1_000_001 and holder.knows([(12, blocked), (13, valid)])
  })
}

test "a raise of any size changes no pass's answer" {
  with_simple_edition(() => {
    change([(7, blocked)])
    var holder = dock()
    holder.update()

    wanted: u64 = each(102, 125_101, 250_100, 250_101, (1 << 62) - 1)
    expect office().raise(101, wanted) == saved(wanted)
    catch_up(edit holder)
    expect holder.active.revision == wanted
    expect holder.knows(passes(0, 7, valid) + [(7, blocked)] + passes(8, 92, valid))

    _ = publish()
    expect office().set(wanted, [(8, blocked)]) == saved(wanted + 1)
    holder.update()
    expect holder.knows(passes(7, 2, blocked) + passes(9, 91, valid))
  })
}

test "raising an empty list's revision doesn't wipe the docks' lists" {
  with_lost_changes(holder => {
    restore(Map())
    expect office().raise(0, 1_000_000) == saved(1_000_000)
    expect publish().is_empty()
    expect holder.check_in() == try_later
  })
}

test "whatever fails, a raise that's confirmed is kept" {
  with_server(() => {
    reply = simulate(() => office().raise(0, 500))
    power_loss()
    start([])
    found = office("auditor").set(0, [])
    expect found == conflict(500) or (found == saved(0) and reply != saved(500))
  })
}

test "of a raise and a change that come at once, one is told to try again" {
  with_server(() => {
    replies = simulate(
      only: [],
      () => tasks.all(() => office("a").raise(0, 500), () => office("b").set(0, [(7, valid)])),
    )
    expect replies == (saved(500), conflict(500)) or replies == (conflict(1), saved(1))
  })
}

// ## Sections

// The scene is given dock 7, which has every section of the list.
fn with_sections(list: [(u64, u8)], memory: Int, scene: fn(edit clients.SectionDock)) {
  with_server(() => {
    change(list)
    _ = publish()
    var holder = section_dock(7, memory)
    holder.start()
    expect holder.knows(list)
    scene(edit holder)
  })
}

test "a section takes exceptions and then a fresh cascade, and the others keep their editions" {
  with_sections(city, 8192, holder => {
    expect holder.check_in(5, 2500) == current
    change(passes_in(5, 1, blocked))
    offer = holder.renew(5, 2501)
    expect (offer.revision, offer.cascade_size, offer.patch_size) == (2501, 0, 8)
    expect holder.knows(passes_in(5, 1, blocked))

    change(passes_in(5, 50, blocked))
    _ = publish()
    expect holder.renew(5, 2550).edition == 2550 and holder.knows(passes_in(5, 50, blocked))
    expect section_dock(8).get_offer(6, 2550).edition == 2500
  })
}

test "a section's ticket is good only for that section, and for its whole download" {
  with_sections(city, 8192, holder => {
    offer = section_dock(7).get_offer(5, 2500)
    whole = dock(7).get_offer()
    for misused in [
      clients.Offer { ..offer, section: [6] },
      clients.Offer { ..offer, section: [] },
      clients.Offer { ..whole, section: [0] },
    ] {
      expect dock(7).fetch(misused, cascade_part, 0) == gone
      expect dock(7).confirm(misused, holder.sections[5]) == gone
    }

    expect dock(8).fetch(offer, cascade_part, 0) == gone
    expect dock(7).fetch(clients.Offer { ..offer, section: [16] }, cascade_part, 0) == bad_request
    expect dock(7).confirm(offer, holder.sections[6]) == mismatch
    expect dock(7).confirm(offer, holder.sections[5])?.kind == kinds.activate
  })
}

test "a dock waits for just one edition of a section, however quickly that changes" {
  with_sections(passes(0, 5000, valid), 4020, holder => {
    change(passes_in(5, 100, blocked))
    expect holder.check_in(5, 5100) == try_later
    expect section_dock(8, memory: 17 * 801).get_offer(5, 5100).exceptions_size == 800

    _ = publish()
    change(passes_in(5, 200, blocked))
    offer = holder.renew(5, 5100)
    expect (offer.edition, offer.revision) == (5100, 5100)
    expect holder.knows(passes_in(5, 100, blocked)) and holder.check_in(5, 5100) == current
  })
}

test "a section with no room is refused only if nothing fits, and doesn't hold up the others" {
  with_sections(city, 8192, holder => {
    holder.memory = holder.size() + 16
    change(passes_in(5, 2, blocked) + passes_in(6, 1, blocked))
    expect holder.check_in(5, 2503) == no_room(32)
    expect holder.renew(6, 2503).patch_size == 8
    holder.memory = holder.size() + 32
    expect holder.renew(5, 2503).patch_size == 16
  })
}

test "a section isn't moved back, even if it's damaged or its goal is too low" {
  with_sections(city, 8192, holder => {
    change(passes_in(5, 1, blocked))
    holder.renew(5, 2501)
    holder.sections[5].exceptions = []
    expect holder.renew(5, 0).revision == 2501
    expect holder.check_in(5, 2502) == ahead(2501)
    holder.sections[5].revision = 2502
    expect holder.check_in(5, 0) == ahead(2501)
  })
}

test "a survey names just the sections that have changed or are damaged" {
  with_sections(city, 8192, holder => {
    expect holder.begin() == (2500, [])

    // Section 9 ends up as it was.
    change(passes_in(5, 1, blocked) + passes_in(9, 1, blocked))
    change(passes_in(9, 1, valid))
    holder.sections[12].cascade[10] ^= 1
    expect holder.update() is [changed, damaged]
      and (changed.section, changed.cascade_size) == ([5], 0)
      and damaged.section == [12]
      and damaged.cascade_size > 0

    expect holder.sections.all(list => list.revision == 2503) and holder.begin() == (2503, [])
    expect holder.knows(passes_in(5, 1, blocked) + passes_in(9, 1, valid) + city[100..])
  })
}

test "a dock is ahead if any one of its sections is" {
  with_sections(city, 8192, holder => {
    since = checkpoint()
    holder.sections[each(0, 15)].revision = 2501
    expect holder.survey() == ahead(2500)
    expect since.log_lines() is [line] and line.contains("dock 7 is ahead: it has revision 2501,")
  })
}

test "a dock whose goal is ahead is told so, and is logged with that goal" {
  with_server(() => {
    change([(1, valid), (2, valid), (3, blocked)])
    since = checkpoint()
    expect section_dock(7, memory: 8192).ask_to_start(9) == ahead(3)

    // The log would otherwise wait a minute before it named another.
    restart()
    no_list = [u8(0); 48]
    check_in = concat([u32(8192).be_bytes(), no_list, [0], u64(12).be_bytes()])
    expect dock(8).client.call(kinds.check_in, check_in) == ahead(3)
    expect since.log_lines().filter(line => line.contains("ahead")) is [first, second]
      and first.contains("dock 7 is ahead: it has revision 9, and the server has 3")
      and second.contains("dock 8 is ahead: it has revision 12, and the server has 3")
  })
}

test "a dock in sections can update every second, though every section keeps changing" {
  with_sections(passes(0, 1000, valid), 100_000, holder => {
    one_of_each = List.filled_by(16, section => passes_in(u8(section), 1, valid)[0].0)
    for second in 0..70 {
      changes = one_of_each.map(pass => (pass, if second % 2 == 0 { blocked } else { valid }))
      change(changes)
      (goal, behind) = holder.begin()
      for section in behind {
        change([(u64(1000 + second), valid)])
        holder.renew(section, goal)
      }

      expect behind.size == 16 and holder.knows(changes)
      wait(1s)
    }
  })
}

test "a dock starts on sections only if all 16 fit, and gets them however the list then changes" {
  with_server(() => {
    expect section_dock().ask_to_start(0) == try_later
    change(passes(0, 100, valid))
    _ = publish()
    change(passes(0, 2, blocked))
    expect section_dock(memory: 31).ask_to_start(102) == no_room(32)
    expect section_dock().ask_to_start(103) == ahead(102)

    var holder = section_dock(memory: 32)
    offers = holder.get_offers(102)
    change(city)
    _ = publish()
    power_loss()
    start([])
    for offer in offers { holder.finish(offer) }

    expect holder.knows(passes(0, 2, blocked) + passes(2, 98, valid))
  })
}

type SectionStep =
  | set(from: u8, count: u8, is_blocked: Bool)
  | burst(section: u8, count: u8, is_blocked: Bool)
  | raise(is_large: Bool)
  | pause
  | restart
  | begin
  | check_in
  | finish

// No section here has a cascade of over 200 bytes, so 8,000 bytes are as much as is advised.
test "whatever happens, a dock's sections are right at their revisions, and never lack room" (
  steps: List<SectionStep>,
) {
  with_sections(passes(0, 300, valid), 8000, holder => {
    var list = Map.of_pairs(passes(0, 300, valid)), lists = Map.of_pairs([(u64(300), list)])
    var goal: u64 = 300, behind = List<u8>(), pending: clients.Offer? = none
    last_steps = [SectionStep.begin, :pause] + List.filled(16, SectionStep.finish)
    for step in steps.first_items(12) + last_steps {
      var changes = List<(u64, u8)>()
      match step {
        :set(from, count, is_blocked) => {
          changes = passes(from, count, if is_blocked { blocked } else { valid })
        }
        :burst(section, count, is_blocked) => {
          changes = passes_in(section % 16, count, if is_blocked { blocked } else { valid })
        }
        :raise(is_large) => {
          seen = revision_now()
          expect office().raise(seen, seen + if is_large { 300_000 } else { 5 })?.kind
            == kinds.saved
        }
        :pause => wait(6s)
        :restart => restart()
        :begin => {
          (began, named) = holder.begin()
          goal = began
          behind = named
          pending = none
        }
        :check_in | :finish => {
          if pending is none and behind.last() is some(section) {
            if holder.check_in(section, goal) == try_later { wait(6s) }
            pending = holder.get_offer(section, goal)
          }

          if step is :finish and pending.take() is some(offer) {
            if holder.part(offer.section[0]).confirm(offer, PassList {}) == gone { continue }
            holder.finish(offer)
            _ = behind.pop()
          }
        }
      }

      change(changes)
      for (pass, status) in changes { list[pass] = status }

      lists[revision_now()] = list
      for section, held in holder.sections {
        expect held.cascade.size <= 200 and (behind.has(u8(section)) or held.revision >= goal)
        expect lists[held.revision].all(
          (pass, status) => section_of(pass) != section or held.status_of(pass) == status
        )
      }
    }

    expect behind.is_empty() and holder.knows(list.map((pass, status) => (pass, status)))
  })
}

// ## Suspensions

// The time on the server's clock, that many seconds from now.
fn in_seconds(count: Int) -> u32 { u32(Clock.now().seconds() + count) }

fn wait_until(time: u32) { wait(Moment.from_seconds(time) - Clock.now()) }

// Whether a new dock is given that revision, and those answers.
fn list_is(revision: u64, list: [(u64, u8)]) -> Bool {
  var holder = dock(99)
  catch_up(edit holder)
  holder.active.revision == revision and holder.knows(list)
}

test "a suspension blocks a pass at once, and issues it if it's new" {
  with_simple_edition(() => {
    expect office().suspend(100, [(7, in_seconds(60)), (500, u32.max_value())]) == saved(102)
    var holder = dock()
    holder.update()
    expect holder.knows([(7, blocked), (500, blocked), (8, valid)])

    // New times change nothing for a dock, but still shut out a request that was held up.
    expect office().suspend(102, [(7, in_seconds(90)), (500, in_seconds(90))]) == saved(103)
    expect office().suspend(102, [(7, 0)]) == conflict(103)
    expect holder.update().patch_size == 0
  })
}

test "a suspension has to be whole, and to come from the office" {
  with_server(() => {
    for size in 0..4 {
      body = concat([[u8(0); 8], u64(9).be_bytes(), [2], List.filled(size, u8(0))])
      expect office().call(kinds.set, body) == bad_request
    }

    expect office().set(0, [(9, 3)]) == bad_request
    expect dock(7).client.suspend(0, [(9, in_seconds(60))]) == forbidden
    expect office().suspend(0, List.filled_by(90, i => (u64(i), in_seconds(60)))) == saved(90)
  })
}

test "docks of both sorts learn of a suspension and of its end, like any other change" {
  with_sections([(1001, valid), (1002, valid), (1003, blocked)], 8192, sectioned => {
    var whole = dock(8, memory: 8192)
    whole.update()
    end = in_seconds(60)
    expect office().suspend(3, [(1002, end)]) == saved(4)
    expect whole.update() is clients.Offer { cascade_size: 0, patch_size: 8, .. }
    expect sectioned.update() is [clients.Offer { cascade_size: 0, patch_size: 8, .. }]
    expect whole.knows([(1002, blocked)]) and sectioned.knows([(1002, blocked)])

    wait_until(end - 1)
    expect revision_now() == 4
    wait_until(end + 10)
    expect whole.update().revision == 5 and sectioned.update() is [offer] and offer.revision == 5
    list: [(u64, u8)] = [(1001, valid), (1002, valid), (1003, blocked)]
    expect whole.knows(list) and sectioned.knows(list)
  })
}

test "suspending a pass again moves its time either way" {
  with_server(() => {
    change(passes(1, 2, valid))
    end = in_seconds(30)
    expect office().suspend(2, [(1, end), (2, end + 60)]) == saved(4)
    expect office().suspend(4, [(1, end + 30), (2, end)]) == saved(5)
    wait_until(end + 10)
    expect list_is(6, [(1, blocked), (2, valid)])
    wait_until(end + 40)
    expect list_is(7, passes(1, 2, valid))
    wait_until(end + 70)
    expect revision_now() == 7
  })
}

test "nothing happens at a suspension's time once the office has given the pass a plain status" {
  with_server(() => {
    change([(1, valid)])
    end = in_seconds(30)
    status = each(valid, blocked)
    expect office().suspend(1, [(1, end)]) == saved(2)
    expect office().set(2, [(1, status)]) == saved(3)
    expect list_is(3, [(1, status)])
    wait_until(end + 10)
    expect list_is(3, [(1, status)])
  })
}

test "a suspension doesn't lift a block that has no end" {
  restart_at = each("never", "before", "after")
  with_sections([(1, valid), (7, blocked)], 8192, sectioned => {
    end = in_seconds(30)
    if restart_at == "before" { restart() }
    expect office().suspend(2, [(7, end)]) == saved(3)
    if restart_at == "after" { restart() }

    wait_until(end + 10)
    sectioned.update()
    expect list_is(3, [(7, blocked)]) and sectioned.knows([(7, blocked)])

    expect office().set(3, [(7, valid)]) == saved(4)
    sectioned.update()
    expect list_is(4, [(7, valid)]) and sectioned.knows([(7, valid)])
  })
}

test "suspensions last through a restart, and those that fell due meanwhile end once" {
  with_server(() => {
    change(passes(1, 2, valid))
    end = in_seconds(30)
    expect office().suspend(2, [(1, end), (2, end + 3600)]) == saved(4)
    scenarios.kill()
    wait_until(end + 5)
    for _ in 0..2 {
      start([])
      wait(10s)
      expect list_is(5, [(1, valid), (2, blocked)])
      power_loss()
    }

    start([])
    wait_until(end + 3610)
    expect list_is(6, passes(1, 2, valid))
  })
}

test "a time that has passed is due at once" {
  with_server(() => {
    change([(9, valid)])
    expect office().suspend(1, [(9, each(0, in_seconds(-1)))]) == saved(2)
    wait(10s)
    expect list_is(3, [(9, valid)])
  })
}

test "a suspension follows the clock when that's set back or forward" {
  with_server(() => {
    change([(1, valid)])
    scenarios.move_clock(-50s)
    expect office().suspend(1, [(1, in_seconds(30)), (2, in_seconds(0))]) == saved(3)
    expect office().suspend(3, [(3, in_seconds(86_400))]) == saved(4)
    wait(28s)
    expect list_is(5, [(1, blocked), (2, valid), (3, blocked)])

    scenarios.move_clock(24h)
    wait(10s)
    expect list_is(7, passes(1, 3, valid))
    scenarios.move_clock(-48h)
    wait(10s)
    expect list_is(7, passes(1, 3, valid))
  })
}

test "an ending that couldn't be saved is tried again" {
  with_simple_edition(() => {
    expect office().suspend(100, [(7, in_seconds(5))]) == saved(101)
    set_disk_fault(:full)
    wait(20s)
    expect list_is(101, [(7, blocked)])
    set_disk_fault(:ok)
    wait(10s)
    expect list_is(102, [(7, valid)])
  })
}

test "whatever fails, a suspension that's due ends once, and no other does" {
  with_simple_edition(() => {
    expect office().suspend(100, [(7, in_seconds(2)), (8, in_seconds(86_400))]) == saved(102)
    simulate(() => wait(4s))
    power_loss()
    start([])
    wait(10s)
    expect list_is(103, [(7, valid), (8, blocked)])
  })
}

test "a block that's on its way to the disk isn't undone by the suspension that it replaces" {
  with_simple_edition(() => {
    end = in_seconds(10)
    expect office().suspend(100, [(7, end)]) == saved(101)
    wait_until(end - 1)
    set_disk_fault(:slow(5s))
    _ = if each(false, true) {
      office().set(101, [(7, blocked)])
    } else {
      office().suspend(101, [(7, end + 3600)])
    }

    set_disk_fault(:ok)
    wait(20s)
    expect list_is(102, [(7, blocked)])
  })
}

test "clerks and docks carry on while suspensions end every second" {
  with_simple_edition(() => {
    expect office().suspend(100, List.filled_by(6, i => (u64(i), in_seconds(i)))) == saved(106)
    simulate(only: [], () => tasks.map_index(2, clerk => {
      var seen: u64 = 106, holder = dock(u32(1 + clerk))
      for turn in 0..3 {
        order = [(u64(2 * turn + clerk), blocked)]
        loop {
          answer = office("clerk-{clerk}").set(seen, order) else panic("no reply")
          seen = answer.body.be64(0) else panic("no revision")
          if answer == saved(seen) { break }
        }

        holder.update()
        expect holder.knows(order)
        wait(2s)
      }
    }))

    wait(10s)
    expect list_is(revision_now(), passes(0, 6, blocked) + passes(6, 94, valid))
  })
}

test "an office on a slow link gets a block in while suspensions end every second" {
  round_trip = each(500ms, 2s, 3s, 4s, 5s)
  with_server(() => {
    expect office().suspend(0, List.filled_by(90, i => (u64(i), in_seconds(i)))) == saved(90)
    wait(each(1s, 4s))

    var seen: u64 = 0, tries = 0
    loop {
      answer = office().set(seen, [(500, blocked)]) else panic("no reply")
      seen = answer.body.be64(0) else panic("no revision")
      if answer == saved(seen) { break }
      tries += 1
      expect tries < 10
      wait(round_trip)
    }
  })
}

type OfficeStep = set(pass: u8, is_blocked: Bool) | suspend(pass: u8, turns: u8) | restart | pause

// Each step takes a turn of 20 seconds, and suspensions end in the middle of one.
test "whatever the office does, the list is what it would be if the office kept a diary" (
  steps: List<OfficeStep>,
) {
  with_simple_edition(() => {
    var list = passes(0, 4, valid), diary = Map<u64, u32>(), revision: u64 = 100
    stolen = OfficeStep.set(0, is_blocked: true)
    for step in [stolen] + steps.first_items(10) {
      turn_end = in_seconds(20)
      match step {
        :set(number, is_blocked) => {
          (pass, status) = (u64(number % 4), if is_blocked { blocked } else { valid })
          revision += 1
          expect office().set(revision - 1, [(pass, status)]) == saved(revision)
          list[number % 4].1 = status
          diary.swap_remove(pass)
        }
        :suspend(number, turns) => {
          (pass, end) = (u64(number % 4), in_seconds(20 * (turns % 5) - 10))
          revision += 1
          expect office().suspend(revision - 1, [(pass, end)]) == saved(revision)
          if list[number % 4].1 == valid or diary.has(pass) { diary[pass] = end }
          list[number % 4].1 = blocked
        }
        :restart => restart()
        :pause => {}
      }

      wait_until(turn_end)
      for edit entry in list {
        if diary.get(entry.0) is some(end) and end <= turn_end {
          diary.swap_remove(entry.0)
          entry.1 = valid
          revision += 1
        }
      }

      expect list_is(revision, list)
    }
  })
}

// ## Keys

test "a dock can't change a pass, even in the office's name" {
  with_server(() => {
    expect dock().client.set(0, [(7, valid)]) == forbidden
    expect Client { ..dock().client, sender: 0 }.set(0, [(7, valid)]) is none
    expect office().set(0, []) == saved(0)
  })
}

test "the secret is never logged or saved" {
  with_server(() => {
    since = checkpoint()
    change([(7, valid)])
    _ = publish()
    var holder = dock()
    holder.update()
    expect Client { ..dock().client, sender: 0 }.set(1, [(7, blocked)]) is none
    set_disk_fault(:full)
    expect office().set(1, [(7, blocked)]) == try_later
    set_disk_fault(:ok)
    power_loss()
    start([])

    expect since.places_reached("published") == [:log]
    expect since.places_reached(clients.secret).is_empty()
    expect scenarios.count_writes_containing(clients.secret) == 0
  })
}

test "the office can't act as a dock" {
  with_simple_edition(() => {
    expect clients.Dock { ..dock(), client: office() }.check_in() == forbidden
    expect clients.SectionDock { ..section_dock(), client: office() }.survey() == forbidden
    expect clients.SectionDock { ..section_dock(), client: office() }.ask_to_start(0) == forbidden
  })
}

test "any signed request gets a reply that's no longer than itself" (
  sender: u32,
  kind: u8,
  filler: u8,
  size: u8,
) {
  with_simple_edition(() => {
    body = List.filled(each(Int(size), 8, 16, 45, 46, 52, 61, 72, 73, 768, 832), filler)
    answer = client("anyone", sender).call(kind % 8, body) else panic("no reply")
    expect answer.body.size <= body.size
  })
}

test "a datagram that's damaged or cut short gets no reply" {
  with_server(() => {
    expect office().set(0, []) == saved(0)
    request = office().seal(kinds.set, [0; 8])
    for at in 0..request.size {
      var damaged = copy request
      damaged[at] ^= 1
      expect office().send(damaged).is_empty()
      expect office().send(request[..at]).is_empty()
    }

    reply = office().send(request)
    expect reply[1] == kinds.saved
    expect office().send(reply).is_empty()
  })
}

// ## Floods

fn fetch_request(holder: clients.Dock, offer: clients.Offer) -> List<u8> {
  holder.client.seal(kinds.fetch, concat([offer.ticket, [cascade_part], u32(0).be_bytes()]))
}

// Sends a datagram many times at once, each from another port, and counts the longer replies.
fn blocks_for_copies(datagram: [u8], count: Size) -> Size {
  tasks
    .map_index(count, i => client("copier-{i}", 9).send(datagram))
    .count(reply => reply.size > datagram.size)
}

test "copies of a request draw no blocks, and don't hold up the dock even if they arrive first" {
  with_city(() => {
    var holder = dock()
    request = fetch_request(holder, holder.get_offer())
    expect blocks_for_copies(request, 100) == 0
    expect holder.client.send(request).size == 542
    expect holder.client.send(request).is_empty()

    holder.update()
    expect holder.knows(city)
    wait(2m)
    expect blocks_for_copies(request, 100) == 0
    expect holder.client.ask(request)?.kind == kinds.challenge
  })
}

test "a dock can have 64 FETCHes on their way, and each draws one block in any order" {
  with_city(() => {
    offer = dock().get_offer()
    requests = List.filled_by(64, _ => fetch_request(dock(), offer)).reversed()
    expect requests.all(request => dock().client.ask(request)?.kind == kinds.block)
    expect requests.all(request => dock().client.ask(request)?.kind != kinds.block)
  })
}

test "a download goes on when the dock's port changes" {
  with_city(() => {
    var holder = dock()
    offer = holder.get_offer()
    holder.client.name = "another-port"
    holder.finish(offer)
    expect holder.knows(city)
  })
}

// ## Recorded requests

fn recorded(kind: u8) -> List<Recorded> { Tap.all().filter(request => request.bytes[1] == kind) }

test "recorded FETCHes draw no blocks after a restart" {
  with_city(() => {
    offer = dock().get_offer()
    for _ in 0..100 {
      expect dock().fetch(offer, cascade_part, 0)?.kind == kinds.block
    }

    power_loss()
    start([])
    expect recorded(kinds.fetch).count(request => request.play().size > request.bytes.size) == 0
  })
}

// For a minute, the office changes a pass ten times a second, and a copy follows each change.
fn update_among_copies(edit holder: clients.Dock, copies: [Recorded]) {
  began = Clock.monotonic()
  tasks.all(
    () => {
      for i in 1..=20 {
        wait(began + 3s * i - Clock.monotonic())
        holder.update()
      }
    },
    () => {
      for i in 0..600 {
        seen = 100 + u64(i)
        expect office().set(seen, [(7, u8(1 - i % 2))]) == saved(seen + 1)
        _ = copies[i % copies.size].play("copier")
        wait(began + 100ms * (i + 1) - Clock.monotonic())
      }
    },
  )
}

test "copies of a check-in don't hold up the dock while the list changes" {
  with_simple_edition(() => {
    var holder = dock(7)
    holder.update()
    update_among_copies(edit holder, recorded(kinds.check_in).last_items(1))
  })
}

test "1,000 different check-ins that are played after a restart don't hold up the dock" {
  with_simple_edition(() => {
    var holder = dock(7)
    for _ in 0..1000 { _ = holder.get_offer() }

    power_loss()
    start([])
    update_among_copies(edit holder, recorded(kinds.check_in))
  })
}

test "the office's recorded requests don't undo a restore" {
  with_lost_changes(_ => {
    for request in recorded(kinds.set) { _ = request.play() }

    expect office().set(1000, []) == saved(1000)
  })
}

test "a request that was refused isn't applied when the list reaches the revision that it named" {
  with_lost_changes(_ => {
    expect office().set(1012, [(1, valid)]) == conflict(1000)
    refused = recorded(kinds.set).last() else panic("it was just sent")
    expect office().set(1000, passes(1, 12, blocked)) == saved(1012)
    _ = refused.play()
    expect office().set(1012, []) == saved(1012)
  })
}

test "a request that was held up until a later one had been answered isn't applied" {
  with_simple_edition(() => {
    held_up = office().seal(kinds.set, concat([u64(101).be_bytes(), u64(7).be_bytes(), [valid]]))
    expect office().set(100, [(7, blocked)]) == saved(101)
    expect office().ask(held_up)?.kind == kinds.challenge
    expect office().set(101, []) == saved(101)
  })
}

test "a copy that arrives while a change is being saved doesn't get the office another answer" {
  with_simple_edition(() => {
    set_disk_fault(:slow(3s))
    request = office().seal(kinds.set, concat([u64(100).be_bytes(), u64(7).be_bytes(), [blocked]]))
    expect office().send(request).is_empty()
    expect office().ask(request) == saved(101)
  })
}

type Event = change(seen: u8) | raise | update(is_first_dock: Bool) | restart | restore | play

// Whatever they were, and wherever they come from, the server doesn't take up their content.
fn play_everything() {
  before = office().set(0, [])
  for request in Tap.all() {
    for reply in [request.play(), request.play("copier")] {
      expect reply.is_empty() or (reply[1] == kinds.challenge and reply.size <= request.bytes.size)
    }
  }

  expect office().set(0, []) == before
}

test "whatever happens in between, no request is acted on twice" (events: List<Event>) {
  with_simple_edition(() => {
    backup = back_up()
    for event in events.first_items(6) + [Event.play] {
      match event {
        :change(seen) => _ = office().set(100 + u64(seen % 4), [(7, seen % 2)])
        :raise => _ = office().raise(100, 102)
        :update(is_first_dock) => dock(if is_first_dock { 1 } else { 2 }).update()
        :restart => restart()
        :restore => restore(backup)
        :play => play_everything()
      }
    }
  })
}

test "docks in sections update while the list changes, and their requests can't be played again" {
  set_time_limit(120s)
  list = List.filled_by(200_000, i => (u64(i + 1), if (i + 1) % 20 == 0 { blocked } else { valid }))
  with_sections(list, 100_000, first => {
    var holders = [first, section_dock(8)]
    holders[1].start()
    drawn = List.filled_by(600, i => list[i * 331])
    changes = drawn.map(((pass, status)) => (pass, 1 - status))
    began = Clock.monotonic()
    tasks.all(
      () => tasks.each(edit holders, (_, holder) => {
        for i in 1..=20 {
          wait(began + 3s * i - Clock.monotonic())
          holder.update()
          reached = holder.sections.map(held => held.revision).min() else panic("there are 16")
          expect holder.knows(changes[..Int(reached) - 200_000]) and reached >= 200_000 + 29 * i
        }
      }),
      () => {
        for i, made in changes {
          expect office().set(200_000 + u64(i), [made]) == saved(200_001 + u64(i))
          wait(began + 100ms * (i + 1) - Clock.monotonic())
        }
      },
    )

    for _ in 0..2 {
      for request in Tap.all() {
        if request.source == "dock-7" { expect request.play().size <= 46 }
      }

      restart()
    }
  })
}

// ## Starting and stopping

test "the server doesn't start with a short secret" {
  scenarios.run(main, autostart: false, settings: ["PASS_SECRET=short"], () => {
    expect scenarios.start_command("--listen 127.0.0.1:8090").wait_for_exit(1s) == 2
  })
}

test "the server stops promptly when it's told to" {
  with_server(() => {
    expect office().set(0, [(7, valid)]) == saved(1)
    since = checkpoint()
    send_sigterm()
    expect since.exit_codes() == [0] and checkpoint().at - since.at < 1000
  })
}
