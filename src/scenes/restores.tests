// Docks that are ahead of a restored server, and raising its revision.
import tasks
import server/scenarios { checkpoint, power_loss, start, wait }
import ../clients {
  PassList, ahead, bad_request, blocked, conflict, dock, forbidden, office, saved, try_later, valid,
}
import ../main { with_server }
import ./setup {
  catch_up, change, passes, publish, restore, simple_edition, with_lost_changes,
  with_simple_edition,
}

with scenarios, clients.Tap = clients.Recording {}, clients.Counts = clients.CountsByName {}

test "a dock that's ahead of a restored server keeps its list" {
  with_lost_changes(holder => {
    expect holder.check_in() == ahead(1000)
    expect dock(8).get_offer().revision == 1000

    expect office().set(1000, passes(1, 10, blocked)) == saved(1010)
    expect holder.check_in() == ahead(1010)

    // Once the server has reached the dock's revision, its list wins.
    expect office().set(1010, passes(20, 2, blocked)) == saved(1012)
    holder.update()
    expect holder.knows(passes(1, 10, blocked) + passes(20, 2, blocked))
  })
}

test "a dock keeps its list when the server is started on an empty folder" {
  with_lost_changes(holder => {
    restore(Map())
    expect holder.check_in() == ahead(0)
    change([(1, valid)])
    expect publish().size == 1
    expect holder.check_in() == ahead(1)
    expect dock(8).get_offer().revision == 1
  })
}

test "a dock that's ahead is told so, whatever else it says" {
  with_simple_edition(() => {
    var holder = dock(memory: each(1, 100_000))
    holder.active = PassList { ..simple_edition, revision: each(101, u64.max_value()) }
    holder.active.edition = each(0, 100, 101)
    expect holder.check_in() == ahead(100)
  })
}

test "docks that are ahead are logged, once a minute in all" {
  with_lost_changes(holder => {
    since = checkpoint()
    other = clients.Dock { ..dock(9), active: holder.active }
    for _ in 0..5 {
      expect holder.check_in() == ahead(1000) and other.check_in() == ahead(1000)
      wait(10s)
    }

    wait(10s)
    expect other.check_in() == ahead(1000)
    expect since.log_lines().filter(line => line.contains("ahead")) is [first, second]
      and first.contains("dock 7 is ahead: it has revision 1012, and the server has 1000")
      and second.contains("dock 9 ")
  })
}

test "raising the revision lets a dock that was ahead update again" {
  with_lost_changes(holder => {
    expect office().set(1000, passes(1, 10, blocked)) == saved(1010)
    expect office().raise(1010, 1_000_000) == saved(1_000_000)
    power_loss()
    start([])
    expect office().set(0, []) == conflict(1_000_000)

    var newcomer = dock(8)
    expect publish().size == 1
    expect holder.update().revision == 1_000_000 and newcomer.update().revision == 1_000_000
    list = passes(1, 10, blocked) + passes(11, 990, valid)
    expect holder.knows(list) and newcomer.knows(list)

    expect office().raise(1010, 2_000_000) == conflict(1_000_000)
    for wanted in [u64(1_000_000), 5, 1 << 62, u64.max_value()] {
      expect office().raise(1_000_000, wanted) == bad_request
      expect holder.client.raise(1_000_000, wanted) == forbidden
    }

    expect holder.client.raise(1_000_000, 2_000_000) == forbidden
    expect office().set(1_000_000, [(12, blocked)]) == saved(1_000_001)
    expect holder.update().revision == 1_000_001 and holder.knows([(12, blocked), (13, valid)])
  })
}

test "a raise of any size changes no pass's answer" {
  with_simple_edition(() => {
    change([(7, blocked)])
    var holder = dock()
    holder.update()

    wanted: u64 = each(102, 125_101, 250_100, 250_101, (1 << 62) - 1)
    expect office().raise(101, wanted) == saved(wanted)
    catch_up(edit holder)
    expect holder.active.revision == wanted
    expect holder.knows(passes(0, 7, valid) + [(7, blocked)] + passes(8, 92, valid))

    _ = publish()
    expect office().set(wanted, [(8, blocked)]) == saved(wanted + 1)
    holder.update()
    expect holder.knows(passes(7, 2, blocked) + passes(9, 91, valid))
  })
}

test "raising an empty list's revision doesn't wipe the docks' lists" {
  with_lost_changes(holder => {
    restore(Map())
    expect office().raise(0, 1_000_000) == saved(1_000_000)
    expect publish().is_empty()
    expect holder.check_in() == try_later
  })
}

test "whatever fails, a raise that's confirmed is kept" {
  with_server(() => {
    reply = simulate(() => office().raise(0, 500))
    power_loss()
    start([])
    found = office("auditor").set(0, [])
    expect found == conflict(500) or (found == saved(0) and reply != saved(500))
  })
}

test "of a raise and a change that come at once, one is told to try again" {
  with_server(() => {
    replies = simulate(
      only: [],
      () => tasks.all(() => office("a").raise(0, 500), () => office("b").set(0, [(7, valid)])),
    )
    expect replies == (saved(500), conflict(500)) or replies == (conflict(1), saved(1))
  })
}
