// A ticket is the server's permission for one download. The dock shows it with each request, so the
// server remembers nothing about downloads, and one can go on after a restart.
//
// A ticket works only for the dock and the address that it was sent to. So the memory check can't
// be skipped, and blocks can't be aimed at an address that never asked for them.
import addr
import sha256
import ./editions { Version }
import ./envelope { Keyring, Sender }
import ./passes { Revision }

// `held` is the revision of the exceptions to patch, or none for a fresh cascade.
pub data Download { version: Version, held: Revision? }

pub data Ticket { download: Download, stamp: [u8; 16] }

// Issues and checks the tickets of one dock at one address.
pub type Stamper { key: [u8; 32] }

// The port is left out, since a mobile network may change it during a download.
pub fn Stamper.new(keyring: Keyring, dock: Sender, address: addr.Addr) -> Stamper {
  claim result.is_for(keyring, dock, address)

  Stamper { key: keyring.ticket_key(dock, address.bytes()) }
}

pub spec fn Stamper.is_for(self, keyring: Keyring, dock: Sender, address: addr.Addr) -> Bool {
  @key == keyring.key_for_tickets(dock, address.bytes())
}

// Whether the stamp was made with this key, from all that the ticket says.
pub spec fn Stamper.has_stamped(self, ticket: Ticket) -> Bool {
  section: [u8] = if ticket.download.version.scope is :section(number) { [number] } else { [] }
  ticket.stamp == sha256.hmac_of(@key, ticket.download.fields() + section)[..16]
}

spec fn Download.fields(self) -> [u8] {
  big_endian_bytes(@version.edition, 8)
    + big_endian_bytes(@version.revision, 8)
    + big_endian_bytes(@held else 0, 8)
}

// No edition is built at revision 0, so that can stand for none. A section's number is left out,
// since the dock sends that beside the ticket.
pub fn Download.encode(self) -> List<u8> {
  claim result.size == 24
  claim result == @fields()

  var bytes = List<u8>()
  bytes.put_be64(@version.edition)
  bytes.put_be64(@version.revision)
  bytes.put_be64(@held else 0)
  bytes
}

pub fn Stamper.issue(self, download: Download) -> Ticket {
  claim result.download == download and @has_stamped(result)

  var stamped = download.encode()
  if download.version.scope is :section(number) { stamped.push(number) }
  mac = sha256.hmac_bytes(@key, stamped)
  var stamp = [u8(0); 16]
  for i in 0..stamp.size { stamp[i] = mac[i] }

  Ticket { download, stamp }
}

pub fn Stamper.redeem(self, ticket: Ticket) -> Download? {
  claim result == if @has_stamped(ticket) { some(ticket.download) } else { none }

  if sha256.constant_time_eq(ticket.stamp, @issue(ticket.download).stamp) {
    ticket.download
  } else {
    none
  }
}
