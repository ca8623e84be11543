// What the scenes in this folder share.
import server/scenarios { checkpoint, start, wait }
import ../clients {
  PassList, Recorded, Tap, blocked, dock, office, saved, section_dock, section_of, try_later, valid,
}
import ../kinds
import ../main { with_server }

// ## Lists

pub fn passes(from: Int, count: Size, status: u8) -> List<(u64, u8)> {
  List.filled_by(count, i => (u64(from + i), status))
}

// The first passes in a section, counting from 0.
pub fn passes_in(section: u8, count: Size, status: u8) -> List<(u64, u8)> {
  passes(0, 32 * count + 200, status).filter(((pass, _)) => section_of(pass) == section)[..count]
}

// Enough for a cascade of two blocks.
pub const city = passes(0, 1500, valid) + passes(1500, 1000, blocked)

pub const simple_edition = PassList { edition: 100, revision: 100, cascade: [1] }

// ## The office and the docks

pub fn revision_now() -> u64 { office().set(0, [])?.body.be64(0) else panic("no revision") }

// Makes changes that are sure to be saved, whatever the revision is.
pub fn change(changes: [(u64, u8)]) {
  for batch in changes.chunks(128) {
    expect office().set(revision_now(), batch)?.kind == kinds.saved
  }
}

// Lets the server build an edition if one is due, and returns the log lines of those that it built.
pub fn publish() -> List<Text> {
  since = checkpoint()
  wait(6s)
  since.log_lines().filter(line => line.contains("published"))
}

// Checks in until it's not told to try later, and takes what's offered.
pub fn catch_up(edit holder: clients.Dock) {
  for _ in 0..10 {
    if holder.check_in() != try_later { break }
    wait(1s)
  }

  holder.update()
}

pub fn recorded(kind: u8) -> List<Recorded> {
  Tap.all().filter(request => request.bytes[1] == kind)
}

// ## Restarts and restores

// The server is killed, and so has no chance to save anything more. Its disk stays as it is.
pub fn restart() {
  scenarios.kill()
  start([])
}

pub type Backup = Map<Text, List<u8>>

pub fn back_up() -> Backup { scenarios.main_host().edit_disk(disk => disk.files) }

pub fn restore(backup: Backup) {
  scenarios.kill()
  scenarios.main_host().edit_disk(disk => { disk.files = backup })
  start([])
}

// ## Servers that a scene can begin with

// Passes 0 to 99 are valid in edition 100, whose cascade is the single byte 1.
pub fn with_simple_edition(scene: fn()) {
  with_server(() => {
    change(passes(0, 100, valid))
    expect publish().size == 1
    scene()
  })
}

pub fn with_city(scene: fn()) {
  with_server(() => {
    change(city)
    expect publish().size == 1
    scene()
  })
}

// The scene is given dock 7, which has every section of the list.
pub fn with_sections(list: [(u64, u8)], memory: Int, scene: fn(edit clients.SectionDock)) {
  with_server(() => {
    change(list)
    _ = publish()
    var holder = section_dock(7, memory)
    holder.start()
    expect holder.knows(list)
    scene(edit holder)
  })
}

// The server has gone back to revision 1000, from before passes 1 to 10 were blocked. The scene is
// given dock 7, which has revision 1012.
pub fn with_lost_changes(scene: fn(edit clients.Dock)) {
  with_server(() => {
    var holder = dock(7)
    change(passes(1, 1000, valid))
    _ = publish()
    expect holder.update().revision == 1000
    backup = back_up()

    expect office().set(1000, passes(1, 11, blocked)) == saved(1011)
    expect office().set(1011, [(11, valid)]) == saved(1012)
    expect holder.update().revision == 1012
    restore(backup)
    scene(edit holder)
  })
}
