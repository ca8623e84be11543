// What a dock that has a version must be holding.
import sha256
import ./editions { Digest, Version }
import ./exceptions
import ./passes { Pass }
import ./state { State }

pub type Contents {
  pub readonly version: Version,
  pub readonly cascade_size: u32,
  pub readonly exceptions: List<Pass>,

  // This covers every byte of the version. It's never sent, so a dock can't just repeat it.
  digest: Digest,
}
  claim exceptions.is_rising(@exceptions)

// Returns none if the server can't serve that version.
pub fn work_out(state: State, version: Version) -> Contents? {
  claim if result is some(contents) { contents.version == version }

  edition = try state.edition_of(version)
  wrong = try state.exceptions_of(version)
  numbers = concat([version.edition.be_bytes(), version.revision.be_bytes()])
  Contents {
    version,
    cascade_size: u32(edition.cascade.bytes.size),
    digest: sha256.sha256(concat([numbers, edition.digest, exceptions.encode(wrong)])),
    exceptions: wrong,
  }
}

pub fn Contents.has_digest(self, digest: Digest) -> Bool { @digest == digest }

pub fn Contents.exceptions_size(self) -> u32 { u32(@exceptions.size * exceptions.bytes_per_pass) }

// The bytes that turn the exceptions of `held` into these.
pub fn Contents.patch_from(self, held: Contents) -> List<u8> {
  exceptions.encode(exceptions.patch(held.exceptions, @exceptions))
}
