// The requests and replies, and their bytes. PROTOCOL.md describes them for a client's author.
import cursor
import ./passes { Change, Revision, Status }

// A request with this many fits the smallest packet that IPv6 allows.
const max_changes = 128

pub type Request = | set(seen: Revision, changes: List<Change>)

pub type Reply = saved(Revision) | conflict(Revision) | full | try_later | bad_request | forbidden

data Malformed {}

pub fn parse(kind: u8, body: [u8]) -> Request? {
  var fields = cursor.new(body)
  request = read_request(kind, edit fields) catch _ { return none }
  if fields.is_at_end() { request } else { none }
}

fn read_request(kind: u8, edit fields: cursor.Cursor) -> Request {
  match kind {
    0x01 => :set(fields.be64(), read_changes(edit fields))
    else => fail Malformed {}
  }
}

fn read_changes(edit fields: cursor.Cursor) -> List<Change> {
  var changes = List<Change>()
  while not fields.is_at_end() and changes.size < max_changes {
    pass = fields.be64()
    status = Status.of_code(fields.u8()) else fail Malformed {}
    changes.push(Change { pass, status })
  }

  changes
}

pub fn Reply.kind(self) -> u8 {
  match self {
    :saved(_) => 0x81
    :conflict(_) => 0x82
    :full => 0x83
    :try_later => 0xf0
    :bad_request => 0xf1
    :forbidden => 0xf2
  }
}

pub fn Reply.body(self) -> List<u8> {
  var body = List<u8>()
  match self {
    :saved(revision) | :conflict(revision) => body.put_be64(revision)
    :full | :try_later | :bad_request | :forbidden => {}
  }

  body
}
