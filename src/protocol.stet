// The requests and replies, and their bytes. PROTOCOL.md describes them for a client's author.
import cursor
import ./editions { Digest, Version }
import ./envelope { Turn }
import ./passes { Order, Revision, Scope, Section, Status, section_count }
import ./tickets { Download, Ticket }

// A request with this many fits the smallest packet that IPv6 allows, if few are suspensions.
const max_orders = 128

// In a SET, this takes the place of a status, and a time follows it.
const suspension_code = 2

const ticket_size = 40

// This makes a START as long as its reply, which is 16 offers.
const start_padding = 820

// What a dock says that it has, of its whole list or of one section.
pub data Holding { edition: Revision, revision: Revision, digest: Digest }

pub fn Holding.version(self, scope: Scope) -> Version {
  Version { scope, edition: @edition, revision: @revision }
}

// What a check-in is for. A section has to reach its update's goal, and a whole list the present.
pub type Subject = whole | section(number: Section, goal: Revision)

pub data CheckIn { free_memory: u32, holding: Holding, subject: Subject }

pub fn CheckIn.scope(self) -> Scope {
  match @subject {
    :whole => :whole
    :section(number, _) => :section(number)
  }
}

pub fn CheckIn.held(self) -> Version { @holding.version(@scope()) }

// `exceptions_size` is that of the whole list, once it's patched.
pub data Offer { ticket: Ticket, cascade_size: u32, patch_size: u32, exceptions_size: u32 }

pub type Part = cascade | patch

pub type Request =
  | set(seen: Revision, orders: List<Order>)
  | raise(seen: Revision, wanted: Revision)
  | check_in(CheckIn)
  | fetch(Ticket, Part, index: u32)
  | confirm(Ticket, Digest)
  | survey([Holding; section_count])
  | start(free_memory: u32, goal: Revision)

pub type Reply =
  | saved(Revision)
  | conflict(Revision)
  | full
  | current
  | ahead(stated: Revision, present: Revision)  // What the dock stated is just for the log.
  | offer(Offer)
  | offers(List<Offer>)
  | no_room(needed: u32)
  | block(List<u8>)
  | activate(Version)
  | mismatch
  | gone
  | behind(goal: Revision, sections: [Bool; section_count])
  | try_later
  | bad_request
  | forbidden
  | challenge(Turn)

data Malformed {}

// Several FETCHes may be on their way at once. Any other request lapses once it's overtaken.
pub fn may_be_late(kind: u8) -> Bool { kind == 0x03 }

pub fn parse(kind: u8, body: [u8]) -> Request? {
  // Each request is as long as its longest reply, apart from a block.
  claim if result is some(:set(_, _) | :raise(_, _)) { body.size >= 8 }
  claim if result is some(:check_in(_) | :confirm(_, _) | :survey(_)) { body.size >= 52 }
  claim if result is some(:start(_, _)) { body.size >= 16 * 52 }

  var fields = cursor.new(body)
  request = read_request(kind, edit fields) catch _ { return none }
  if fields.is_at_end() { request } else { none }
}

fn read_request(kind: u8, edit fields: cursor.Cursor) -> Request {
  match kind {
    0x01 => :set(fields.be64(), read_orders(edit fields))
    0x02 => :check_in(read_check_in(edit fields))
    0x03 => {
      ticket = fields.bytes(ticket_size)
      part = read_part(edit fields)
      index = fields.be32()
      :fetch(decode_ticket(ticket, read_scope(edit fields)), part, index)
    }
    0x04 => {
      ticket = fields.bytes(ticket_size)
      digest: Digest = read_array(edit fields)
      :confirm(decode_ticket(ticket, read_scope(edit fields)), digest)
    }
    0x05 => :raise(fields.be64(), fields.be64())
    0x06 => :survey(read_holdings(edit fields))
    0x07 => {
      request = Request.start(fields.be32(), fields.be64())
      _ = fields.bytes(start_padding)
      request
    }
    else => fail Malformed {}
  }
}

fn read_orders(edit fields: cursor.Cursor) -> List<Order> {
  var orders = List<Order>()
  while not fields.is_at_end() and orders.size < max_orders { orders.push(read_order(edit fields)) }

  orders
}

fn read_order(edit fields: cursor.Cursor) -> Order {
  pass = fields.be64()
  code = fields.u8()
  if code == suspension_code {
    return Order { pass, status: :blocked, until: fields.be32() }
  }

  Order { pass, status: Status.of_code(code) else fail Malformed {} }
}

fn read_check_in(edit fields: cursor.Cursor) -> CheckIn {
  free_memory = fields.be32()
  holding = read_holding(edit fields)
  subject: Subject = match read_scope(edit fields) {
    :whole => :whole
    :section(number) => :section(number, fields.be64())
  }

  CheckIn { free_memory, holding, subject }
}

fn read_holding(edit fields: cursor.Cursor) -> Holding {
  claim if succeeds { fields.rest.size == (old fields.rest).size - 48 }

  Holding { edition: fields.be64(), revision: fields.be64(), digest: read_array(edit fields) }
}

fn read_holdings(edit fields: cursor.Cursor) -> [Holding; section_count] {
  claim if succeeds { fields.rest.size == (old fields.rest).size - 16 * 48 }

  var holdings = [Holding { edition: 0, revision: 0, digest: [0; 32] }; section_count]
  for at in 0..section_count {
    invariant fields.rest.size == (old fields.rest).size - at * 48

    holdings[at] = read_holding(edit fields)
  }

  holdings
}

// A request for a section is one for the whole list, followed by the section's number.
fn read_scope(edit fields: cursor.Cursor) -> Scope {
  if fields.is_at_end() { :whole } else { :section(Section.of(fields.u8()) else fail Malformed {}) }
}

// A ticket's bytes leave out its scope, which comes at the end of the request.
fn decode_ticket(bytes: [u8], scope: Scope) -> Ticket {
  var fields = cursor.new(bytes)
  version = Version { scope, edition: fields.be64(), revision: fields.be64() }
  held = fields.be64()
  download = Download { version, held: if held == 0 { none } else { held } }
  Ticket { download, stamp: read_array(edit fields) }
}

fn read_part(edit fields: cursor.Cursor) -> Part {
  match fields.u8() {
    0 => :cascade
    1 => :patch
    else => fail Malformed {}
  }
}

fn read_array<n>(edit fields: cursor.Cursor) -> [u8; n] {
  claim if succeeds { fields.rest.size == (old fields.rest).size - n }

  var bytes = [u8(0); n]
  for at in 0..n { bytes[at] = fields.u8() }

  bytes
}

pub fn Reply.kind(self) -> u8 {
  match self {
    :saved(_) => 0x81
    :conflict(_) => 0x82
    :full => 0x83
    :current => 0x84
    :offer(_) => 0x85
    :no_room(_) => 0x86
    :block(_) => 0x87
    :activate(_) => 0x88
    :mismatch => 0x89
    :gone => 0x8a
    :ahead(_, _) => 0x8b
    :behind(_, _) => 0x8c
    :offers(_) => 0x8d
    :try_later => 0xf0
    :bad_request => 0xf1
    :forbidden => 0xf2
    :challenge(_) => 0xf3
  }
}

fn Offer.write(self, edit body: List<u8>) {
  claim body.size == (old body).size + 52

  body.extend(@ticket.download.encode())
  body.extend(@ticket.stamp)
  body.put_be32(@cascade_size)
  body.put_be32(@patch_size)
  body.put_be32(@exceptions_size)
}

pub fn Reply.body(self) -> List<u8> {
  claim result.size <= match self {
    :block(bytes) => bytes.size
    :offer(_) => 52
    :offers(offers) => 52 * offers.size
    :behind(_, _) => 24
    :activate(_) | :challenge(_) => 16
    :saved(_) | :conflict(_) | :ahead(_, _) | :no_room(_) => 8
    :full | :current | :mismatch | :gone | :try_later | :bad_request | :forbidden => 0
  }

  var body = List<u8>()
  match self {
    :saved(revision) | :conflict(revision) | :ahead(_, revision) => body.put_be64(revision)
    :offer(offer) => offer.write(edit body)
    :offers(offers) => {
      for offer in offers { offer.write(edit body) }
    }
    :no_room(needed) => body.put_be32(needed)
    :block(bytes) => body.extend(bytes)
    :activate(version) => {
      body.put_be64(version.edition)
      body.put_be64(version.revision)
    }
    :behind(goal, sections) => {
      body.put_be64(goal)
      for is_behind in sections {
        body.push(if is_behind { 1 } else { 0 })
      }
    }
    :challenge(turn) => {
      body.put_be64(turn.challenge)
      body.put_be64(turn.count)
    }
    :full | :current | :mismatch | :gone | :try_later | :bad_request | :forbidden => {}
  }

  body
}
