// Blocks that end at a time.
import tasks
import server/scenarios { power_loss, set_disk_fault, start, wait }
import ../clients { bad_request, blocked, conflict, dock, forbidden, office, saved, valid }
import ../kinds
import ../main { with_server }
import ./setup {
  catch_up, change, passes, restart, revision_now, with_sections, with_simple_edition,
}

with scenarios, clients.Tap = clients.Recording {}, clients.Counts = clients.CountsByName {}

// The time on the server's clock, that many seconds from now.
fn in_seconds(count: Int) -> u32 { u32(Clock.now().seconds() + count) }

fn wait_until(time: u32) { wait(Moment.from_seconds(time) - Clock.now()) }

// Whether a new dock is given that revision, and those answers.
fn list_is(revision: u64, list: [(u64, u8)]) -> Bool {
  var holder = dock(99)
  catch_up(edit holder)
  holder.active.revision == revision and holder.knows(list)
}

test "a suspension blocks a pass at once, and issues it if it's new" {
  with_simple_edition(() => {
    expect office().suspend(100, [(7, in_seconds(60)), (500, u32.max_value())]) == saved(102)
    var holder = dock()
    holder.update()
    expect holder.knows([(7, blocked), (500, blocked), (8, valid)])

    // New times change nothing for a dock, but still shut out a request that was held up.
    expect office().suspend(102, [(7, in_seconds(90)), (500, in_seconds(90))]) == saved(103)
    expect office().suspend(102, [(7, 0)]) == conflict(103)
    expect holder.update().patch_size == 0
  })
}

test "a suspension has to be whole, and to come from the office" {
  with_server(() => {
    for size in 0..4 {
      body = concat([[u8(0); 8], u64(9).be_bytes(), [2], List.filled(size, u8(0))])
      expect office().call(kinds.set, body) == bad_request
    }

    expect office().set(0, [(9, 3)]) == bad_request
    expect dock(7).client.suspend(0, [(9, in_seconds(60))]) == forbidden
    expect office().suspend(0, List.filled_by(90, i => (u64(i), in_seconds(60)))) == saved(90)
  })
}

test "docks of both sorts learn of a suspension and of its end, like any other change" {
  with_sections([(1001, valid), (1002, valid), (1003, blocked)], 8192, sectioned => {
    var whole = dock(8, memory: 8192)
    whole.update()
    end = in_seconds(60)
    expect office().suspend(3, [(1002, end)]) == saved(4)
    expect whole.update() is clients.Offer { cascade_size: 0, patch_size: 8, .. }
    expect sectioned.update() is [clients.Offer { cascade_size: 0, patch_size: 8, .. }]
    expect whole.knows([(1002, blocked)]) and sectioned.knows([(1002, blocked)])

    wait_until(end - 1)
    expect revision_now() == 4
    wait_until(end + 10)
    expect whole.update().revision == 5 and sectioned.update() is [offer] and offer.revision == 5
    list: [(u64, u8)] = [(1001, valid), (1002, valid), (1003, blocked)]
    expect whole.knows(list) and sectioned.knows(list)
  })
}

test "suspending a pass again moves its time either way" {
  with_server(() => {
    change(passes(1, 2, valid))
    end = in_seconds(30)
    expect office().suspend(2, [(1, end), (2, end + 60)]) == saved(4)
    expect office().suspend(4, [(1, end + 30), (2, end)]) == saved(5)
    wait_until(end + 10)
    expect list_is(6, [(1, blocked), (2, valid)])
    wait_until(end + 40)
    expect list_is(7, passes(1, 2, valid))
    wait_until(end + 70)
    expect revision_now() == 7
  })
}

test "nothing happens at a suspension's time once the office has given the pass a plain status" {
  with_server(() => {
    change([(1, valid)])
    end = in_seconds(30)
    status = each(valid, blocked)
    expect office().suspend(1, [(1, end)]) == saved(2)
    expect office().set(2, [(1, status)]) == saved(3)
    expect list_is(3, [(1, status)])
    wait_until(end + 10)
    expect list_is(3, [(1, status)])
  })
}

test "a suspension doesn't lift a block that has no end" {
  restart_at = each("never", "before", "after")
  with_sections([(1, valid), (7, blocked)], 8192, sectioned => {
    end = in_seconds(30)
    if restart_at == "before" { restart() }
    expect office().suspend(2, [(7, end)]) == saved(3)
    if restart_at == "after" { restart() }

    wait_until(end + 10)
    sectioned.update()
    expect list_is(3, [(7, blocked)]) and sectioned.knows([(7, blocked)])

    expect office().set(3, [(7, valid)]) == saved(4)
    sectioned.update()
    expect list_is(4, [(7, valid)]) and sectioned.knows([(7, valid)])
  })
}

test "suspensions last through a restart, and those that fell due meanwhile end once" {
  with_server(() => {
    change(passes(1, 2, valid))
    end = in_seconds(30)
    expect office().suspend(2, [(1, end), (2, end + 3600)]) == saved(4)
    scenarios.kill()
    wait_until(end + 5)
    for _ in 0..2 {
      start([])
      wait(10s)
      expect list_is(5, [(1, valid), (2, blocked)])
      power_loss()
    }

    start([])
    wait_until(end + 3610)
    expect list_is(6, passes(1, 2, valid))
  })
}

test "a time that has passed is due at once" {
  with_server(() => {
    change([(9, valid)])
    expect office().suspend(1, [(9, each(0, in_seconds(-1)))]) == saved(2)
    wait(10s)
    expect list_is(3, [(9, valid)])
  })
}

test "a suspension follows the clock when that's set back or forward" {
  with_server(() => {
    change([(1, valid)])
    scenarios.move_clock(-50s)
    expect office().suspend(1, [(1, in_seconds(30)), (2, in_seconds(0))]) == saved(3)
    expect office().suspend(3, [(3, in_seconds(86_400))]) == saved(4)
    wait(28s)
    expect list_is(5, [(1, blocked), (2, valid), (3, blocked)])

    scenarios.move_clock(24h)
    wait(10s)
    expect list_is(7, passes(1, 3, valid))
    scenarios.move_clock(-48h)
    wait(10s)
    expect list_is(7, passes(1, 3, valid))
  })
}

test "an ending that couldn't be saved is tried again" {
  with_simple_edition(() => {
    expect office().suspend(100, [(7, in_seconds(5))]) == saved(101)
    set_disk_fault(:full)
    wait(20s)
    expect list_is(101, [(7, blocked)])
    set_disk_fault(:ok)
    wait(10s)
    expect list_is(102, [(7, valid)])
  })
}

test "whatever fails, a suspension that's due ends once, and no other does" {
  with_simple_edition(() => {
    expect office().suspend(100, [(7, in_seconds(2)), (8, in_seconds(86_400))]) == saved(102)
    simulate(() => wait(4s))
    power_loss()
    start([])
    wait(10s)
    expect list_is(103, [(7, valid), (8, blocked)])
  })
}

test "a block that's on its way to the disk isn't undone by the suspension that it replaces" {
  with_simple_edition(() => {
    end = in_seconds(10)
    expect office().suspend(100, [(7, end)]) == saved(101)
    wait_until(end - 1)
    set_disk_fault(:slow(5s))
    _ = if each(false, true) {
      office().set(101, [(7, blocked)])
    } else {
      office().suspend(101, [(7, end + 3600)])
    }

    set_disk_fault(:ok)
    wait(20s)
    expect list_is(102, [(7, blocked)])
  })
}

test "clerks and docks carry on while suspensions end every second" {
  with_simple_edition(() => {
    expect office().suspend(100, List.filled_by(6, i => (u64(i), in_seconds(i)))) == saved(106)
    simulate(only: [], () => tasks.map_index(2, clerk => {
      var seen: u64 = 106, holder = dock(u32(1 + clerk))
      for turn in 0..3 {
        order = [(u64(2 * turn + clerk), blocked)]
        loop {
          answer = office("clerk-{clerk}").set(seen, order) else panic("no reply")
          seen = answer.body.be64(0) else panic("no revision")
          if answer == saved(seen) { break }
        }

        holder.update()
        expect holder.knows(order)
        wait(2s)
      }
    }))

    wait(10s)
    expect list_is(revision_now(), passes(0, 6, blocked) + passes(6, 94, valid))
  })
}

test "an office on a slow link gets a block in while suspensions end every second" {
  round_trip = each(500ms, 2s, 3s, 4s, 5s)
  with_server(() => {
    expect office().suspend(0, List.filled_by(90, i => (u64(i), in_seconds(i)))) == saved(90)
    wait(each(1s, 4s))

    var seen: u64 = 0, tries = 0
    loop {
      answer = office().set(seen, [(500, blocked)]) else panic("no reply")
      seen = answer.body.be64(0) else panic("no revision")
      if answer == saved(seen) { break }
      tries += 1
      expect tries < 10
      wait(round_trip)
    }
  })
}

type OfficeStep = set(pass: u8, is_blocked: Bool) | suspend(pass: u8, turns: u8) | restart | pause

// Each step takes a turn of 20 seconds, and suspensions end in the middle of one.
test "whatever the office does, the list is what it would be if the office kept a diary" (
  steps: List<OfficeStep>,
) {
  with_simple_edition(() => {
    var list = passes(0, 4, valid), diary = Map<u64, u32>(), revision: u64 = 100
    stolen = OfficeStep.set(0, is_blocked: true)
    for step in [stolen] + steps.first_items(10) {
      turn_end = in_seconds(20)
      match step {
        :set(number, is_blocked) => {
          (pass, status) = (u64(number % 4), if is_blocked { blocked } else { valid })
          revision += 1
          expect office().set(revision - 1, [(pass, status)]) == saved(revision)
          list[number % 4].1 = status
          diary.swap_remove(pass)
        }
        :suspend(number, turns) => {
          (pass, end) = (u64(number % 4), in_seconds(20 * (turns % 5) - 10))
          revision += 1
          expect office().suspend(revision - 1, [(pass, end)]) == saved(revision)
          if list[number % 4].1 == valid or diary.has(pass) { diary[pass] = end }
          list[number % 4].1 = blocked
        }
        :restart => restart()
        :pause => {}
      }

      wait_until(turn_end)
      for edit entry in list {
        if diary.get(entry.0) is some(end) and end <= turn_end {
          diary.swap_remove(entry.0)
          entry.1 = valid
          revision += 1
        }
      }

      expect list_is(revision, list)
    }
  })
}
