// An edition is the cascade for the list or a section at one revision, and is named by that
// revision.
import sha256
import server/store
import ./cascade { Cascade }
import ./exceptions
import ./passes { Revision, Scope }

// This many exceptions are never worth a new cascade, however small it is.
const always_short = 64

pub type Digest = [u8; 32]

pub type Edition { pub readonly cascade: Cascade, pub readonly digest: Digest }
  claim @digest == sha256.sha256(@cascade.bytes)

pub Edition is store.Row

pub fn Edition.new(take cascade: Cascade) -> Edition {
  Edition { digest: sha256.sha256(cascade.bytes), cascade }
}

// A list of exceptions is short until it takes a quarter as much memory as its cascade.
pub fn Edition.is_short(self, exception_count: Size) -> Bool {
  exception_count <= always_short
    or exception_count * exceptions.bytes_per_pass <= @cascade.bytes.size / 4
}

// What a dock can hold: an edition, and the exceptions that bring it up to a revision.
pub data Version { scope: Scope = :whole, edition: Revision, revision: Revision }
