// Docks that keep a whole list.
import tasks
import server/scenarios { power_loss, set_disk_fault, start, wait }
import ../clients {
  PassList, bad_request, blocked, cascade_part, current, dock, gone, mismatch, no_room, office,
  patch_part, saved, try_later, valid,
}
import ../kinds
import ../main { with_server }
import ./setup {
  catch_up, change, city, passes, publish, simple_edition, with_city, with_simple_edition,
}

with scenarios, clients.Tap = clients.Recording {}, clients.Counts = clients.CountsByName {}

// ## Checking in

test "a dock has to wait for the first edition" {
  with_server(() => {
    expect dock().check_in() == try_later
    change([(7, valid)])
    expect dock().check_in() == try_later
    _ = publish()
    expect dock().get_offer().edition == 1
  })
}

test "a new dock is offered the cascade and its exceptions, only if they both fit" {
  with_simple_edition(() => {
    change(passes(0, 2, blocked))
    expect dock(memory: 16).check_in() == no_room(17)
    offer = dock(memory: 17).get_offer()
    expect (offer.edition, offer.revision) == (100, 102)
    expect (offer.cascade_size, offer.patch_size, offer.exceptions_size) == (1, 16, 16)
  })
}

test "a dock that has an edition is offered just the exceptions that have changed" {
  with_simple_edition(() => {
    var holder = dock()
    holder.active = simple_edition
    expect holder.check_in() == current

    change(passes(0, 2, blocked))
    holder.active = PassList { ..simple_edition, revision: 102, exceptions: [0, 1] }
    expect holder.check_in() == current

    change([(50, blocked)])
    offer = holder.get_offer()
    expect (offer.cascade_size, offer.patch_size, offer.exceptions_size) == (0, 8, 24)
  })
}

test "a dock whose list is damaged or unknown is offered a fresh one" {
  with_simple_edition(() => {
    var holder = dock()
    holder.active = each(
      PassList { ..simple_edition, cascade: [0] },
      PassList { ..simple_edition, exceptions: [3] },
      PassList { ..simple_edition, edition: 99 },
      PassList { ..simple_edition, revision: 99 },
    )
    expect holder.get_offer().cascade_size == 1
  })
}

// ## Downloading

test "a dock takes a cascade, then exceptions, and then a fresh cascade" {
  with_city(() => {
    var holder = dock()
    expect holder.update().cascade_size > 512 and holder.knows(city)
    expect holder.check_in() == current

    news = [(0, blocked), (1500, valid)] + passes(5000, 10, valid) + passes(6000, 10, blocked)
    change(news)
    expect holder.update().cascade_size == 0
    expect holder.knows(news) and holder.knows(city[1..1500]) and holder.knows(city[1501..])

    change(passes(0, 200, blocked))
    expect publish().size == 1
    expect holder.update().cascade_size > 0 and holder.active.exceptions.is_empty()
    expect holder.knows(passes(0, 200, blocked)) and holder.knows(news)
  })
}

test "a dock isn't told to activate what's incomplete, damaged or mixed" {
  with_city(() => {
    old_list = dock().download(dock().get_offer())
    change(passes(0, 100, blocked))
    expect publish().size == 1
    change([(500, blocked)])

    offer = dock().get_offer()
    whole = dock().download(offer)
    for broken in [
      PassList { ..whole, cascade: whole.cascade[..512] },
      PassList { ..whole, cascade: concat([old_list.cascade[..512], whole.cascade[512..]]) },
      PassList { ..whole, cascade: concat([whole.cascade[512..], whole.cascade[..512]]) },
      PassList { ..whole, cascade: old_list.cascade },
      PassList { ..whole, exceptions: [] },
      PassList { ..whole, exceptions: [501] },
      old_list,
    ] {
      expect dock().confirm(offer, broken) == mismatch
    }

    expect dock().confirm(offer, whole)?.kind == kinds.activate
  })
}

test "a ticket is good only for its own dock, and for what was offered" {
  with_simple_edition(() => {
    var holder = dock()
    fresh = holder.update()
    expect dock(2).fetch(fresh, cascade_part, 0) == gone
    expect dock(2).confirm(fresh, simple_edition) == gone
    expect holder.fetch(fresh, cascade_part, each(1, u32.max_value())) == bad_request
    expect holder.fetch(fresh, patch_part, 0) == bad_request
    expect holder.fetch(fresh, 2, 0) == bad_request

    change([(1, blocked)])
    expect holder.fetch(holder.get_offer(), cascade_part, 0) == bad_request
  })
}

test "a dock that makes the server work too hard has to wait, and others don't" {
  with_simple_edition(() => {
    change(passes(1000, 100, valid))
    var greedy = dock()
    replies = List.filled_by(70, i => {
      greedy.active = PassList { ..simple_edition, revision: u64(100 + i), cascade: [] }
      greedy.check_in()?.kind
    })

    // Its first check-in also works out the newest version.
    expect replies
      == List.filled_by(70, i => some(if i < 59 { kinds.offer } else { kinds.try_later }))
    expect dock(2).get_offer().revision == 200
    wait(1m)
    expect greedy.get_offer().revision == 200
  })
}

// ## While other things happen

test "a download outlasts changes, a new edition and a power failure" {
  with_city(() => {
    change([(3, blocked)])
    var holder = dock()
    offer = holder.get_offer()

    change(passes(100, 200, blocked))
    expect publish().size == 1
    power_loss()
    start([])

    holder.finish(offer)
    expect holder.knows([(3, blocked)]) and holder.knows(city[4..])
    holder.update()
    expect holder.knows(passes(100, 200, blocked))
  })
}

test "a pass that's blocked while an edition is built is among its first exceptions" {
  with_server(() => {
    change(passes(0, 100, valid))

    // The build begins 5 seconds after the start, when this change is still on its way to the disk.
    wait(4s)
    set_disk_fault(:slow(1500ms))
    expect office().set(100, [(7, blocked)]) == saved(101)
    set_disk_fault(:ok)
    wait(3s)

    var holder = dock()
    holder.update()
    expect holder.active == PassList { ..simple_edition, revision: 101, exceptions: [7] }
  })
}

test "a dock whose edition has been given up starts afresh" {
  with_simple_edition(() => {
    var holder = dock()
    offer = holder.update()
    for round in 0..16 {
      change(passes(0, 100, if round % 2 == 0 { blocked } else { valid }))
      expect publish().size == 1
    }

    expect holder.fetch(offer, cascade_part, 0) == gone
    expect holder.confirm(offer, holder.active) == gone
    expect holder.update().edition == 1700
  })
}

test "a dock with no room for a second cascade takes exceptions until it's full" {
  with_city(() => {
    var holder = dock()
    holder.update()
    holder.memory = holder.active.size() + 64
    change(passes(0, 100, blocked))
    expect publish().size == 1
    expect holder.check_in()?.kind == kinds.no_room

    change(passes(4, 96, valid))
    expect holder.update().cascade_size == 0 and holder.knows(passes(0, 4, blocked))
  })
}

test "a dock that checks in just after a burst of changes can still take the next edition" {
  with_server(() => {
    change(passes(0, 10_000, valid) + passes(10_000, 10_000, blocked))
    _ = publish()
    var holder = dock()
    holder.update()
    holder.memory = holder.active.cascade.size * 5 / 2 + 1024

    // Their exceptions would fit, but would leave no room for a second cascade.
    burst = passes(0, holder.active.cascade.size / 10, blocked)
    change(burst)
    if each(false, true) { holder.active = PassList {} }
    catch_up(edit holder)
    expect holder.knows(burst)

    _ = publish()
    change(passes(9000, 60, blocked))
    catch_up(edit holder)
    expect holder.knows(burst) and holder.knows(passes(9000, 60, blocked))
  })
}

test "docks that update while the office writes each get the list at one revision" {
  with_simple_edition(() => {
    (lists, _) = simulate(
      only: [],
      () => tasks.all(
        () => tasks.map_index(3, i => {
          var holder = dock(u32(1 + i))
          wait(100ms * i)
          holder.update()
          holder.active
        }),
        () => {
          for i in 0..3 {
            expect office().set(100 + u64(i), [(u64(i), blocked)]) == saved(101 + u64(i))
          }
        },
      ),
    )

    for list in lists {
      for pass in 0..100 {
        expect list.status_of(u64(pass)) == if 100 + pass < list.revision { blocked } else { valid }
      }
    }
  })
}

test "whatever fails while an edition is published, docks end up with the right list" {
  with_simple_edition(() => {
    var holder = dock()
    holder.update()
    change(passes(0, 70, blocked))
    simulate(() => wait(6s))

    change([(80, blocked)])
    wait(6s)
    expect holder.update().cascade_size > 0
    expect holder.knows(passes(0, 70, blocked) + [(79, valid), (80, blocked), (81, valid)])
  })
}

type Step = set(from: u8, count: u8, is_blocked: Bool) | pause | restart | check_in | finish

test "whatever happens in between, a dock activates the list as it was offered" (
  steps: List<Step>,
  spare_memory: u16,
) {
  with_simple_edition(() => {
    var list = Map.of_pairs(passes(0, 100, valid)), holder = dock(memory: spare_memory)
    var pending: (clients.Offer, Map<u64, u8>)? = none
    for step in steps.first_items(12) + [Step.check_in, Step.finish] {
      match step {
        :set(from, count, is_blocked) => {
          changes = passes(from, count, if is_blocked { blocked } else { valid })
          change(changes)
          for (pass, status) in changes { list[pass] = status }
        }
        :pause => wait(6s)
        :restart => {
          power_loss()
          start([])
        }
        :check_in => {
          var answer = holder.check_in() else panic("no reply")
          if answer == try_later {
            expect publish().size == 1
            answer = holder.check_in() else panic("no reply")
          }

          if answer == current {
            expect list.all((pass, status) => holder.knows([(pass, status)]))
          }

          has_nothing_to_fetch = answer == current or answer.kind == kinds.no_room
          pending = if has_nothing_to_fetch { none } else { (clients.read_offer(answer), list) }
        }
        :finish => {
          (offer, offered) = pending.take() else continue
          holder.finish(offer)
          expect offered.all((pass, status) => holder.knows([(pass, status)]))
        }
      }
    }
  })
}
