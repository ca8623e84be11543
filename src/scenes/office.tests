// The office's changes, and what it's told of them.
import tasks
import server/scenarios { power_loss, set_disk_fault, start }
import ../clients { bad_request, blocked, conflict, dock, office, saved, try_later, valid }
import ../kinds
import ../main { with_server }
import ./setup { publish, recorded }

with scenarios, clients.Tap = clients.Recording {}, clients.Counts = clients.CountsByName {}

test "the revision counts the changes that made a difference" {
  with_server(() => {
    expect office().set(0, [(7, valid), (8, blocked)]) == saved(2)
    expect office().set(2, [(7, valid), (8, valid)]) == saved(3)
    expect office().set(3, []) == saved(3)
  })
}

test "a late copy of an old request doesn't unblock a pass" {
  with_server(() => {
    expect office().set(0, [(7, valid)]) == saved(1)
    expect office().set(1, [(7, blocked)]) == saved(2)
    expect office().set(0, [(7, valid)]) == conflict(2)
    expect office().set(2, [(7, blocked), (8, valid)]) == saved(3)
  })
}

test "a request that was held up doesn't undo a later one, even if that made no difference" {
  with_server(() => {
    expect office().set(0, [(7, blocked)]) == saved(1)
    expect office().set(1, [(7, blocked)]) == saved(2)
    expect office().set(1, [(7, valid)]) == conflict(2)
  })
}

test "a recorded request doesn't undo a later one after a power failure" {
  with_server(() => {
    expect office().set(0, [(7, valid)]) == saved(1)
    unblock = recorded(kinds.set).last() else panic("it was just sent")
    expect office().set(1, [(7, blocked)]) == saved(2)
    power_loss()
    start([])
    expect unblock.play()[1] == kinds.challenge

    _ = publish()
    var holder = dock()
    expect holder.update().revision == 2 and holder.knows([(7, blocked)])
  })
}

test "when two clerks write at once, one is told to try again" {
  with_server(() => {
    replies = simulate(only: [], () => tasks.map_index(2, i => office("clerk-{i}")
      .set(0, [(u64(i), valid)])))
    expect replies.has(saved(1)) and replies.has(conflict(1))
  })
}

test "a malformed request changes nothing" {
  with_server(() => {
    expect office().set(0, [(7, valid), (8, 2)]) == bad_request
    expect office().set(0, List.filled_by(129, i => (u64(i), valid))) == bad_request
    expect office().call(kinds.set, [0; 12]) == bad_request
    expect office().call(kinds.unknown, []) == bad_request
    expect office().call(kinds.saved, [0; 8]) is none
    expect office().set(0, List.filled_by(128, i => (u64(i), valid))) == saved(128)
  })
}

test "a change that can't be saved isn't confirmed" {
  with_server(() => {
    set_disk_fault(:full)
    expect office().set(0, [(7, valid)]) == try_later
    expect office().raise(0, 500) == try_later
    set_disk_fault(:ok)
    expect office().set(0, [(7, valid)]) == saved(1)
  })
}

test "whatever fails, a request is saved whole or not at all, and a confirmed one is kept" {
  with_server(() => {
    reply = simulate(() => office().set(0, [(7, valid), (8, blocked)]))
    power_loss()
    start([])
    found = office("auditor").set(0, [])
    expect found == conflict(2) or (found == saved(0) and reply != saved(2))
  })
}
