// PASS_SECRET=… passlist --listen HOST:PORT [--data DIR]
//
// A UDP server that delivers a list of valid and blocked passes to bike docks.
import cli
import net
import serving
import settings
import system
import tasks
import server/config
import server/saved_state
import ./cache { Cache }
import ./envelope { Keyring }
import ./office
import ./publisher
import ./replays { Turns }
import ./state { database }
import ./suspensions
import ./talk
import ./trimming

// There's no other way to send a datagram or to change the list, so the claims on `handle_datagram`
// and `end_by_clock` cover the whole server.
claim never uses Udp except [net.listen_udp, Udp.receive, Udp.close, talk.handle_datagram]
claim never uses office.set except [talk.handle_datagram]
claim never uses state.State.apply except [office.set, state.State.end_suspensions]
claim never uses state.State.end_suspensions except [suspensions.end_by_clock]
claim never uses office.raise except [talk.handle_datagram]
claim never uses state.State.raise except [office.raise]

// Nor is there another way to add an edition, or to save anything.
claim never uses saved_state.Database.change except [
  office.set,
  office.raise,
  publisher.publish_if_due,
  trimming.give_up_older_editions,
  trimming.trim_journal,
  suspensions.end_batch,
]

claim never uses state.State.publish except [publisher.publish_if_due]

const min_secret_size = 32

data Options is cli.Cli {
  listen: net.Address,  // where the docks and the office send their datagrams
  data: cli.File?,      // the folder that holds the list (data by default)
}

fn read_keyring() -> Keyring {
  if settings.secret("PASS_SECRET") is some(secret) and secret.expose().size >= min_secret_size {
    return Keyring(secret.expose())
  }

  fail config.invalid("PASS_SECRET", "has to be at least {min_secret_size} random characters")
}

fn run(address: net.Address, keyring: Keyring) {
  _serving = serving.begin()
  socket = net.listen_udp(address.host, address.port)
  Console.line("listening on {address}")
  was_told_to_stop = tasks.cancel_when(
    () => {
      tasks.cancel_when(
        () => talk.serve(socket, keyring),
        () => tasks.all(publisher.run, suspensions.run),
      )
      tasks.is_canceled()
    },
    () => { _ = Signal.wait_for_term() },
  )
  if not was_told_to_stop { fail config.exit_error(1, "the socket failed") }
}

// The exit code is 2 for a bad setting, 3 if the data is in use, 4 if it's damaged, and 1 for any
// other failure.
fn main() {
  system.private_file_modes()  // so that this machine's other users can't read what it saves
  options = cli.read<Options>("passlist")
  keyring = read_keyring()
  data: Path = options.data?.path() else "data"
  with saved_state.Store = database.open_in(data, saved_state.Options {}),
      Cache = cache.new(),
      Turns = replays.new() {
    database.upkeep().run(() => run(options.listen, keyring))
  }
}
