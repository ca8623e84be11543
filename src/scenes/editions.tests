// When editions are built.
import server/scenarios { checkpoint, set_disk_fault }
import ../clients { blocked, office, saved, valid }
import ../main { with_server }
import ./setup { change, passes, passes_in, publish }

with scenarios, clients.Tap = clients.Recording {}, clients.Counts = clients.CountsByName {}

test "an edition is built for the first passes, and again when its exceptions grow long" {
  with_server(() => {
    expect publish().is_empty()
    expect office().set(0, passes(0, 100, valid)) == saved(100)
    expect publish() is [first] and first.contains("edition 100,")

    expect office().set(100, passes(0, 64, blocked)) == saved(164)
    expect publish().is_empty()
    expect office().set(164, passes(64, 1, blocked)) == saved(165)
    expect publish() is [second] and second.contains("edition 165,")
  })
}

test "a section gets an edition of its own when its exceptions are halfway to long" {
  with_server(() => {
    began = checkpoint()
    change(passes(0, 1000, valid))
    _ = publish()
    expect began.log_lines().count(line => line.contains("has edition 1000,")) == 16

    since = checkpoint()
    change(passes_in(5, 14, blocked))
    _ = publish()
    change(passes_in(5, 15, blocked))
    _ = publish()
    expect since.log_lines() is [line] and line.contains("section 5 has edition 1015,")
  })
}

test "an edition that couldn't be saved is built again" {
  with_server(() => {
    expect office().set(0, [(7, valid)]) == saved(1)
    set_disk_fault(:full)
    expect publish().is_empty()
    set_disk_fault(:ok)
    expect publish().size == 1
  })
}
