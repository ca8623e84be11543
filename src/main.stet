// passlist --listen HOST:PORT [--data DIR]
//
// A UDP server that delivers a list of valid and blocked passes to bike docks.
import cli
import net
import serving
import system
import tasks
import server/config
import server/saved_state
import ./state { database }
import ./talk

data Options is cli.Cli {
  listen: net.Address,  // where the docks and the office send their datagrams
  data: cli.File?,      // the folder that holds the list (data by default)
}

fn run(address: net.Address) {
  _serving = serving.begin()
  socket = net.listen_udp(address.host, address.port)
  Console.line("listening on {address}")
  was_told_to_stop = tasks.cancel_when(
    () => {
      talk.serve(socket)
      tasks.is_canceled()
    },
    () => { _ = Signal.wait_for_term() },
  )
  if not was_told_to_stop { fail config.exit_error(1, "the socket failed") }
}

// The exit code is 2 for a bad setting, 3 if the data is in use, 4 if it's damaged, and 1 for any
// other failure.
fn main() {
  system.private_file_modes()  // so that this machine's other users can't read what it saves
  options = cli.read<Options>("passlist")
  data: Path = options.data?.path() else "data"
  with saved_state.Store = database.open_in(data, saved_state.Options {}) {
    database.upkeep().run(() => run(options.listen))
  }
}
