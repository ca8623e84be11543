// An edition is the cascade for the list or a section at one revision, and is named by that
// revision.
import sha256
import server/store
import ./cascade { Cascade }
import ./exceptions
import ./passes { Revision, Scope }

// This many exceptions are never worth a new cascade, however small it is.
const always_short = 64

// What a section's exceptions may take beside a sixth of its cascade, in bytes.
const section_allowance = 224

pub type Digest = [u8; 32]

pub type Edition { pub readonly cascade: Cascade, pub readonly digest: Digest }
  claim @digest == sha256.sha256(@cascade.bytes)

pub Edition is store.Row

pub fn Edition.new(take cascade: Cascade) -> Edition {
  Edition { digest: sha256.sha256(cascade.bytes), cascade }
}

// The whole list's exceptions are short until they take a quarter as much memory as its cascade. A
// section's get less, so that 17 sections fit in 20 times the cascade plus 4,000 bytes.
pub fn Edition.is_short(self, scope: Scope, exception_count: Size) -> Bool {
  size = exception_count * exceptions.bytes_per_pass
  match scope {
    :whole => exception_count <= always_short or size <= @cascade.bytes.size / 4
    :section(_) => size <= @cascade.bytes.size / 6 + section_allowance
  }
}

// An edition that's yet to be saved.
pub data Built { scope: Scope, edition: Frozen<Edition> }

// What a dock can hold: an edition, and the exceptions that bring it up to a revision.
pub data Version { scope: Scope, edition: Revision, revision: Revision }
