// What someone can do with the wrong key, with no key, or with copies of requests.
import tasks
import server/scenarios { checkpoint, power_loss, set_disk_fault, start, wait }
import ../clients {
  Client, Recorded, Tap, blocked, cascade_part, client, conflict, dock, forbidden, office, saved,
  section_dock, try_later, valid,
}
import ../kinds
import ../main { with_server }
import ./setup {
  back_up, change, city, passes, publish, recorded, restart, restore, with_city, with_lost_changes,
  with_sections, with_simple_edition,
}

with scenarios, clients.Tap = clients.Recording {}, clients.Counts = clients.CountsByName {}

fn fetch_request(holder: clients.Dock, offer: clients.Offer) -> List<u8> {
  holder.client.seal(kinds.fetch, concat([offer.ticket, [cascade_part], u32(0).be_bytes()]))
}

// Sends a datagram many times at once, each from another port, and counts the longer replies.
fn blocks_for_copies(datagram: [u8], count: Size) -> Size {
  tasks
    .map_index(count, i => client("copier-{i}", 9).send(datagram))
    .count(reply => reply.size > datagram.size)
}

// For a minute, the office changes a pass ten times a second, and a copy follows each change.
fn update_among_copies(edit holder: clients.Dock, copies: [Recorded]) {
  began = Clock.monotonic()
  tasks.all(
    () => {
      for i in 1..=20 {
        wait(began + 3s * i - Clock.monotonic())
        holder.update()
      }
    },
    () => {
      for i in 0..600 {
        seen = 100 + u64(i)
        expect office().set(seen, [(7, u8(1 - i % 2))]) == saved(seen + 1)
        _ = copies[i % copies.size].play("copier")
        wait(began + 100ms * (i + 1) - Clock.monotonic())
      }
    },
  )
}

// Whatever they were, and wherever they come from, the server doesn't take up their content.
fn play_everything() {
  before = office().set(0, [])
  for request in Tap.all() {
    for reply in [request.play(), request.play("copier")] {
      expect reply.is_empty() or (reply[1] == kinds.challenge and reply.size <= request.bytes.size)
    }
  }

  expect office().set(0, []) == before
}

// ## Keys

test "a dock can't change a pass, even in the office's name" {
  with_server(() => {
    expect dock().client.set(0, [(7, valid)]) == forbidden
    expect Client { ..dock().client, sender: 0 }.set(0, [(7, valid)]) is none
    expect office().set(0, []) == saved(0)
  })
}

test "the secret is never logged or saved" {
  with_server(() => {
    since = checkpoint()
    change([(7, valid)])
    _ = publish()
    var holder = dock()
    holder.update()
    expect Client { ..dock().client, sender: 0 }.set(1, [(7, blocked)]) is none
    set_disk_fault(:full)
    expect office().set(1, [(7, blocked)]) == try_later
    set_disk_fault(:ok)
    power_loss()
    start([])

    expect since.places_reached("published") == [:log]
    expect since.places_reached(clients.secret).is_empty()
    expect scenarios.count_writes_containing(clients.secret) == 0
  })
}

test "the office can't act as a dock" {
  with_simple_edition(() => {
    expect clients.Dock { ..dock(), client: office() }.check_in() == forbidden
    expect clients.SectionDock { ..section_dock(), client: office() }.survey() == forbidden
    expect clients.SectionDock { ..section_dock(), client: office() }.ask_to_start(0) == forbidden
  })
}

test "any signed request gets a reply that's no longer than itself" (
  sender: u32,
  kind: u8,
  filler: u8,
  size: u8,
) {
  with_simple_edition(() => {
    body = List.filled(each(Int(size), 8, 16, 45, 46, 52, 61, 72, 73, 768, 832), filler)
    answer = client("anyone", sender).call(kind % 8, body) else panic("no reply")
    expect answer.body.size <= body.size
  })
}

test "a datagram that's damaged or cut short gets no reply" {
  with_server(() => {
    expect office().set(0, []) == saved(0)
    request = office().seal(kinds.set, [0; 8])
    for at in 0..request.size {
      var damaged = copy request
      damaged[at] ^= 1
      expect office().send(damaged).is_empty()
      expect office().send(request[..at]).is_empty()
    }

    reply = office().send(request)
    expect reply[1] == kinds.saved
    expect office().send(reply).is_empty()
  })
}

// ## Floods

test "copies of a request draw no blocks, and don't hold up the dock even if they arrive first" {
  with_city(() => {
    var holder = dock()
    request = fetch_request(holder, holder.get_offer())
    expect blocks_for_copies(request, 100) == 0
    expect holder.client.send(request).size == 542
    expect holder.client.send(request).is_empty()

    holder.update()
    expect holder.knows(city)
    wait(2m)
    expect blocks_for_copies(request, 100) == 0
    expect holder.client.ask(request)?.kind == kinds.challenge
  })
}

test "a dock can have 64 FETCHes on their way, and each draws one block in any order" {
  with_city(() => {
    offer = dock().get_offer()
    requests = List.filled_by(64, _ => fetch_request(dock(), offer)).reversed()
    expect requests.all(request => dock().client.ask(request)?.kind == kinds.block)
    expect requests.all(request => dock().client.ask(request)?.kind != kinds.block)
  })
}

test "a download goes on when the dock's port changes" {
  with_city(() => {
    var holder = dock()
    offer = holder.get_offer()
    holder.client.name = "another-port"
    holder.finish(offer)
    expect holder.knows(city)
  })
}

// ## Recorded requests

test "recorded FETCHes draw no blocks after a restart" {
  with_city(() => {
    offer = dock().get_offer()
    for _ in 0..100 {
      expect dock().fetch(offer, cascade_part, 0)?.kind == kinds.block
    }

    power_loss()
    start([])
    expect recorded(kinds.fetch).count(request => request.play().size > request.bytes.size) == 0
  })
}

test "copies of a check-in don't hold up the dock while the list changes" {
  with_simple_edition(() => {
    var holder = dock(7)
    holder.update()
    update_among_copies(edit holder, recorded(kinds.check_in).last_items(1))
  })
}

test "1,000 different check-ins that are played after a restart don't hold up the dock" {
  with_simple_edition(() => {
    var holder = dock(7)
    for _ in 0..1000 { _ = holder.get_offer() }

    power_loss()
    start([])
    update_among_copies(edit holder, recorded(kinds.check_in))
  })
}

test "the office's recorded requests don't undo a restore" {
  with_lost_changes(_ => {
    for request in recorded(kinds.set) { _ = request.play() }

    expect office().set(1000, []) == saved(1000)
  })
}

test "a request that was refused isn't applied when the list reaches the revision that it named" {
  with_lost_changes(_ => {
    expect office().set(1012, [(1, valid)]) == conflict(1000)
    refused = recorded(kinds.set).last() else panic("it was just sent")
    expect office().set(1000, passes(1, 12, blocked)) == saved(1012)
    _ = refused.play()
    expect office().set(1012, []) == saved(1012)
  })
}

test "a request that was held up until a later one had been answered isn't applied" {
  with_simple_edition(() => {
    held_up = office().seal(kinds.set, concat([u64(101).be_bytes(), u64(7).be_bytes(), [valid]]))
    expect office().set(100, [(7, blocked)]) == saved(101)
    expect office().ask(held_up)?.kind == kinds.challenge
    expect office().set(101, []) == saved(101)
  })
}

test "a copy that arrives while a change is being saved doesn't get the office another answer" {
  with_simple_edition(() => {
    set_disk_fault(:slow(3s))
    request = office().seal(kinds.set, concat([u64(100).be_bytes(), u64(7).be_bytes(), [blocked]]))
    expect office().send(request).is_empty()
    expect office().ask(request) == saved(101)
  })
}

type Event = change(seen: u8) | raise | update(is_first_dock: Bool) | restart | restore | play

test "whatever happens in between, no request is acted on twice" (events: List<Event>) {
  with_simple_edition(() => {
    backup = back_up()
    for event in events.first_items(6) + [Event.play] {
      match event {
        :change(seen) => _ = office().set(100 + u64(seen % 4), [(7, seen % 2)])
        :raise => _ = office().raise(100, 102)
        :update(is_first_dock) => dock(if is_first_dock { 1 } else { 2 }).update()
        :restart => restart()
        :restore => restore(backup)
        :play => play_everything()
      }
    }
  })
}

test "docks in sections update while the list changes, and their requests can't be played again" {
  set_time_limit(120s)
  list = List.filled_by(200_000, i => (u64(i + 1), if (i + 1) % 20 == 0 { blocked } else { valid }))
  with_sections(list, 100_000, first => {
    var holders = [first, section_dock(8)]
    holders[1].start()
    drawn = List.filled_by(600, i => list[i * 331])
    changes = drawn.map(((pass, status)) => (pass, 1 - status))
    began = Clock.monotonic()
    tasks.all(
      () => tasks.each(edit holders, (_, holder) => {
        for i in 1..=20 {
          wait(began + 3s * i - Clock.monotonic())
          holder.update()
          reached = holder.sections.map(held => held.revision).min() else panic("there are 16")
          expect holder.knows(changes[..Int(reached) - 200_000]) and reached >= 200_000 + 29 * i
        }
      }),
      () => {
        for i, made in changes {
          expect office().set(200_000 + u64(i), [made]) == saved(200_001 + u64(i))
          wait(began + 100ms * (i + 1) - Clock.monotonic())
        }
      },
    )

    for _ in 0..2 {
      for request in Tap.all() {
        if request.source == "dock-7" { expect request.play().size <= 46 }
      }

      restart()
    }
  })
}
