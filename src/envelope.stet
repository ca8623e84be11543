// The header and the tag around each message. A tag shows who sent a datagram, and that it arrived
// undamaged.
import sha256

const format: u8 = 2
const request_header_size = 30
const tag_size = 16

// Kinds from this one up are replies.
const first_reply_kind: u8 = 0x80

// The office is 0, and each dock has another number.
pub type Sender = u32

// What shows that a request is new. replays.stet hands these out, and checks them.
pub data Turn { challenge: u64, count: u64 }

// The server's one secret, from which each sender's key is derived. A stolen dock gives away only
// its own key.
pub type Keyring { secret: List<u8> }

pub fn Keyring.new(secret: [u8]) -> Keyring { Keyring { secret } }

fn Keyring.key_of(self, sender: Sender) -> [u8; 32] {
  sha256.hmac_bytes(@secret, concat(["sender", sender.be_bytes()]))
}

// Unlike its own key, this one is never given to the dock.
pub fn Keyring.ticket_key(self, dock: Sender, address: [u8]) -> [u8; 32] {
  claim result == @key_for_tickets(dock, address)

  sha256.hmac_bytes(@secret, concat(["ticket", dock.be_bytes(), address]))
}

pub spec fn Keyring.key_for_tickets(self, dock: Sender, address: [u8]) -> [u8] {
  sha256.hmac_of(@secret, "ticket".bytes + big_endian_bytes(dock, 4) + address)
}

// Whether a datagram is a request from `sender`, with the tag that PROTOCOL.md calls for.
pub spec fn Keyring.is_signed(self, datagram: [u8], sender: Sender) -> Bool {
  if datagram.size < 46 { return false }
  key = sha256.hmac_of(@secret, "sender".bytes + big_endian_bytes(sender, 4))
  tag_start = datagram.size - 16
  datagram[0] == 2
    and datagram[1] < 0x80
    and datagram.be32(2) == sender
    and datagram[tag_start..] == sha256.hmac_of(key, datagram[..tag_start])[..16]
}

// A request whose tag was right. Only `open` can make one.
pub type Envelope {
  pub readonly kind: u8,
  pub readonly sender: Sender,
  pub readonly turn: Turn,
  pub readonly body: [u8],

  // This is the same for every copy of a request, and next to never for two different ones.
  pub readonly fingerprint: u64,
  serial: u64,
  tag: [u8],
  key: [u8; 32],
}

// Returns none for anything but a genuine request. Such a datagram mustn't be answered, since its
// source address may be forged, and two servers that answered each other would never stop.
pub fn open(keyring: Keyring, datagram: [u8]) -> Envelope? {
  claim every sender: Sender {
    (result?.sender == sender) == keyring.is_signed(datagram, sender)
  }

  claim if result is some(request) {
    request.kind == datagram[1]
      and request.body == datagram[30..datagram.size - 16]
      and datagram.be64(14) == request.turn.challenge
      and datagram.be64(22) == request.turn.count
      and datagram.be64(datagram.size - 16) == request.fingerprint
  }

  if datagram.size < request_header_size + tag_size or datagram[0] != format { return none }
  kind = datagram[1]
  if kind >= first_reply_kind { return none }

  sender = try datagram.be32(2)
  key = keyring.key_of(sender)
  message = datagram[..datagram.size - tag_size]
  tag = datagram[message.size..]
  if not sha256.constant_time_eq(tag, sha256.hmac_bytes(key, message)[..tag_size]) { return none }
  Envelope {
    kind,
    sender,
    turn: Turn { challenge: try datagram.be64(14), count: try datagram.be64(22) },
    body: message[request_header_size..],
    fingerprint: try tag.be64(0),
    serial: try datagram.be64(6),
    tag,
    key,
  }
}

// The reply's tag covers the request's, so it can't be taken for the answer to any other request.
pub fn Envelope.seal_reply(self, kind: u8, body: [u8]) -> List<u8> {
  // The key goes into nothing but the tag.
  spec message = [2, kind] + big_endian_bytes(@sender, 4) + big_endian_bytes(@serial, 8) + body
  claim result == message + sha256.hmac_of(@key, message + @tag)[..16]

  var datagram: List<u8> = [format, kind]
  datagram.put_be32(@sender)
  datagram.put_be64(@serial)
  datagram.extend(body)
  tag = sha256.hmac_bytes(@key, concat([datagram, @tag]))
  datagram.extend(tag[..tag_size])
  datagram
}
