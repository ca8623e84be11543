// Clients for the scenes. They write and read bytes as PROTOCOL.md says, with none of the server's
// code, so that a slip there can't be matched by one here.
import server/scenarios { udp_connect_to, write_bytes }

pub const valid: u8 = 0
pub const blocked: u8 = 1

pub data Answer { kind: u8, body: List<u8> = [] }

pub fn saved(revision: u64) -> Answer { Answer { kind: 0x81, body: concat([revision.be_bytes()]) } }

pub fn conflict(revision: u64) -> Answer { Answer { ..saved(revision), kind: 0x82 } }

pub const try_later = Answer { kind: 0xf0 }
pub const bad_request = Answer { kind: 0xf1 }

// Each name has a UDP port of its own.
pub data Client { name: Text }

pub fn office(name: Str = "office") -> Client { Client { name } }

// Returns the next datagram that arrives, which is empty if none does.
pub fn Client.send(self, datagram: [u8]) -> List<u8> {
  udp_connect_to(@name, 8090)
  write_bytes(@name, datagram, 2s).bytes()
}

pub fn Client.call(self, kind: u8, body: [u8]) -> Answer? {
  reply = @send(concat([[kind], body]))
  Answer { kind: try reply.first(), body: reply[1..] }
}

pub fn Client.set(self, seen: u64, changes: [(u64, u8)]) -> Answer? {
  var body = concat([seen.be_bytes()])
  for (pass, status) in changes {
    body.put_be64(pass)
    body.push(status)
  }

  @call(0x01, body)
}
