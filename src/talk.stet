// Receives datagrams, and answers each request with one reply. A client that hears nothing asks
// again, so the server never has to resend.
import net
import tasks
import ./office
import ./protocol { Reply, Request }

// The most that IPv6 is sure to carry in one packet. A longer datagram is dropped.
const max_datagram_size = 1232

data Datagram { peer: net.Peer, bytes: List<u8> }

// Returns when it's canceled, or if the socket fails.
pub fn serve(socket: net.Socket) {
  tasks.workers<Datagram>(
    limits: tasks.request_limits,
    () => next_datagram(socket),
    datagram => handle_datagram(socket, datagram),
  )
}

fn next_datagram(socket: net.Socket) -> tasks.Next<Datagram> {
  var bytes = List<u8>()
  match Udp.receive(socket, edit bytes, max_datagram_size) {
    :ok(_, peer) => :ok(Datagram { peer, bytes })
    :refused | :timed_out => :not_yet
    :closed | :canceled | :malformed => :done
  }
}

fn handle_datagram(socket: net.Socket, datagram: Datagram) {
  kind = datagram.bytes.first() else return

  // Two servers that answered each other's replies would never stop.
  if kind >= protocol.first_reply_kind { return }
  reply = respond(protocol.parse(kind, datagram.bytes[1..]))
  _ = Udp.reply(socket, datagram.peer, concat([[reply.kind()], reply.body()]))
}

fn respond(request: Request?) -> Reply {
  match request else return :bad_request {
    :set(seen, changes) => office.set(seen, changes)
  }
}
