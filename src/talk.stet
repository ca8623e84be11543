// Receives datagrams, and answers each request at most once. A client that hears nothing asks
// again, so the server never has to resend.
import net
import tasks
import server/rate
import ./cache
import ./docks { Dock }
import ./envelope { Envelope, Keyring, Sender }
import ./exceptions
import ./office
import ./passes { Revision }
import ./protocol { Reply }
import ./replays { Arrival, Turns }
import ./sections
import ./state { database }
import ./tickets { Stamper }

// The most that IPv6 is sure to carry in one packet. A longer datagram is dropped.
const max_datagram_size = 1232

const office_sender: Sender = 0

// After a restore, every dock may be ahead at once.
const warnings = rate.Rate { name: "warnings of lost changes", n: 1, per: 1m }

data Datagram { peer: net.Peer, bytes: List<u8> }

// Returns when it's canceled, or if the socket fails.
pub fn serve(socket: net.Socket, keyring: Keyring) {
  tasks.workers<Datagram>(
    limits: tasks.request_limits,
    () => next_datagram(socket),
    datagram => handle_datagram(socket, keyring, datagram),
  )
}

fn next_datagram(socket: net.Socket) -> tasks.Next<Datagram> {
  var bytes = List<u8>()
  match Udp.receive(socket, edit bytes, max_datagram_size) {
    :ok(_, peer) => :ok(Datagram { peer, bytes })
    :refused | :timed_out => :not_yet
    :closed | :canceled | :malformed => :done
  }
}

spec fn is_source(dock: Dock, keyring: Keyring, datagram: Datagram) -> Bool {
  keyring.is_signed(datagram.bytes, dock.number)
    and datagram.peer.endpoint() is some(source)
    and dock.stamper.is_for(keyring, dock.number, source.address)
}

// Whether this very datagram has been admitted, which happens to a request at most once.
spec fn is_admitted(datagram: Datagram) -> Bool {
  any Turns.admit(arrival) returned verdict {
    verdict is :fresh
      and datagram.peer.endpoint() == arrival.source
      and datagram.bytes.be32(2) == arrival.sender
      and datagram.bytes.be64(14) == arrival.turn.challenge
      and datagram.bytes.be64(22) == arrival.turn.count
      and arrival.may_be_late == (datagram.bytes.get(1) == 0x03)
  }
}

fn handle_datagram(socket: net.Socket, keyring: Keyring, datagram: Datagram) {
  // **Floods.** A reply is never longer than its request, unless it's a block. That takes a ticket,
  // which was sent to the same address, and a request that isn't a copy.
  claim before Udp.reply(_, _, bytes) {
    bytes.size <= datagram.bytes.size or (docks.fetch returned :block(_) and is_admitted(datagram))
  }

  // **Copies.** Only a request that's admitted is looked into, so no other can change the list or
  // use up anyone's allowance.
  claim before respond(_, _) { is_admitted(datagram) }
  claim before office.set(_, _) { is_admitted(datagram) }
  claim before office.raise(_, _) { is_admitted(datagram) }
  claim before rate.spend(_, _, _) { is_admitted(datagram) }

  // And it takes the sender's own key to use up its turn.
  claim before Turns.admit(arrival) {
    keyring.is_signed(datagram.bytes, arrival.sender)
      and datagram.bytes.be64(datagram.bytes.size - 16) == arrival.fingerprint
  }

  claim Udp.reply.calls.size <= 1

  // A reply goes only to where a genuine request came from.
  claim before Udp.reply(_, peer, _) {
    peer == datagram.peer and any sender: Sender { keyring.is_signed(datagram.bytes, sender) }
  }

  // **Addresses.** Tickets are issued and checked with the key of that dock at that address.
  claim before docks.check_in(_, dock, _) { is_source(dock, keyring, datagram) }
  claim before sections.start(_, dock, _, _) { is_source(dock, keyring, datagram) }
  claim before docks.fetch(_, dock, _, _, _) { is_source(dock, keyring, datagram) }
  claim before docks.confirm(_, dock, _, _) { is_source(dock, keyring, datagram) }

  // **The office.** The list is changed only for a request that was signed with the office's key.
  claim before office.set(_, _) { keyring.is_signed(datagram.bytes, 0) }
  claim before office.raise(_, _) { keyring.is_signed(datagram.bytes, 0) }

  received = envelope.open(keyring, datagram.bytes) else return
  source = datagram.peer.endpoint() else panic("a UDP sender has an address")
  arrival = Arrival {
    sender: received.sender,
    source,
    turn: received.turn,
    fingerprint: received.fingerprint,
    may_be_late: protocol.may_be_late(received.kind),
  }

  reply = match Turns.admit(arrival) {
    :fresh => {
      stamper = Stamper(keyring, received.sender, source.address)
      respond(received, stamper) catch cache.TooMuchWork(_) { Reply.try_later }
    }
    :stale(turn) => Reply.challenge(turn)

    // A challenge could overtake the reply to a change that's still being saved. If every request
    // were copied, the office would then never see one.
    :repeated => return
  }

  _ = Udp.reply(socket, datagram.peer, received.seal_reply(reply.kind(), reply.body()))
}

fn respond(received: Envelope, stamper: Stamper) -> Reply {
  claim if received.sender != office_sender {
    office.set never called and office.raise never called
  }

  claim if succeeds {
    if result is :block(_) {
      docks.fetch returned :block(_)
    } else {
      result.body().size <= received.body.size
    }
  }

  // **Work.** What takes longer as the exceptions grow is done only out of a dock's allowance.
  claim before state.State.exceptions_after(_, _, _, _) { rate.spend returned true }
  claim before exceptions.patch(_, _) { rate.spend returned true }
  claim before exceptions.encode(_) { rate.spend returned true }

  request = protocol.parse(received.kind, received.body) else return :bad_request
  if received.sender == office_sender {
    return match request {
      :set(seen, orders) => office.set(seen, orders)
      :raise(seen, wanted) => office.raise(seen, wanted)
      :check_in(_) | :fetch(_, _, _) | :confirm(_, _) | :survey(_) | :start(_, _) => :forbidden
    }
  }

  dock = Dock { number: received.sender, stamper }
  reply = match request {
    :check_in(check_in) => docks.check_in(database.state(), dock, check_in)
    :fetch(ticket, part, index) => docks.fetch(database.state(), dock, ticket, part, index)
    :confirm(ticket, digest) => docks.confirm(database.state(), dock, ticket, digest)
    :survey(holdings) => sections.survey(database.state(), dock, holdings)
    :start(free_memory, goal) => sections.start(database.state(), dock, free_memory, goal)
    :set(_, _) | :raise(_, _) => Reply.forbidden
  }

  if reply is :ahead(stated, present) { warn_of_lost_changes(dock, stated, present) }
  reply
}

fn warn_of_lost_changes(dock: Dock, stated: Revision, present: Revision) {
  if rate.spend(warnings, "all docks", 1) {
    Log.line("dock {dock.number} is ahead: it has revision {stated}, and the server has {present}")
  }
}
