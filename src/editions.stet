// An edition is the cascade for the list at one revision, and is named by that revision.
import sha256
import ./cascade { Cascade }
import ./passes { Revision }

pub type Digest = [u8; 32]

pub data Edition { cascade: Cascade, digest: Digest }

pub fn Edition.new(take cascade: Cascade) -> Edition {
  Edition { digest: sha256.sha256(cascade.bytes), cascade }
}

// What a dock can hold: an edition, and the exceptions that bring it up to a revision.
pub data Version { edition: Revision, revision: Revision }
