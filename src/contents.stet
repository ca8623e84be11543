// What a dock that has a version must be holding.
import sha256
import ./editions { Digest, Version }
import ./exceptions
import ./passes { Pass }
import ./state { State, versions_never_change }

pub type Contents {
  pub readonly version: Version,
  pub readonly cascade_size: u32,
  pub readonly exceptions: List<Pass>,

  // This covers every byte of the version. It's never sent, so a dock can't just repeat it.
  digest: Digest,
  pub readonly source: ProofOnly<State>,  // what it was worked out from
}
  claim exceptions.is_rising(@exceptions)
  claim describes(@source, @version, @cascade_size, @exceptions, @digest)

// Whether this is PROTOCOL.md's digest of the version, from every byte of its cascade and
// exceptions.
pub spec fn is_digest_of(state: State, version: Version, digest: Digest) -> Bool {
  edition = state.edition_of(version) else return false
  wrong = state.exceptions_in(version)
  digest == sha256.sha256_of(
    big_endian_bytes(version.edition, 8)
      + big_endian_bytes(version.revision, 8)
      + sha256.sha256_of(edition.cascade.bytes)
      + exceptions.encoded(wrong)
  )
}

spec fn describes(
  state: State,
  version: Version,
  cascade_size: u32,
  wrong: [Pass],
  digest: Digest,
) -> Bool {
  state.edition_of(version) is some(edition)
    and cascade_size == edition.cascade.bytes.size
    and wrong == state.exceptions_in(version)
    and is_digest_of(state, version, digest)
}

// Whether these are what that state would work out.
pub spec fn Contents.are_in(self, state: State) -> Bool {
  describes(state, @version, @cascade_size, @exceptions, @digest)
}

// So a cache of them never goes stale.
pub proof fn contents_never_change(contents: Contents, later: State) {
  require later.follows(contents.source), later.edition_of(contents.version) is not none
  claim contents.are_in(later)

  versions_never_change(contents.source, later, contents.version)
}

// Returns none if the server can't serve that version.
pub fn work_out(state: State, version: Version) -> Contents? {
  claim if result is some(contents) {
    contents.version == version and contents.are_in(state) and identical(contents.source, state)
  }

  claim (result is none) == (state.edition_of(version) is none)

  edition = try state.edition_of(version)
  wrong = try state.exceptions_of(version)
  numbers = concat([version.edition.be_bytes(), version.revision.be_bytes()])
  prove numbers == big_endian_bytes(version.edition, 8) + big_endian_bytes(version.revision, 8)
  Contents {
    version,
    cascade_size: u32(edition.cascade.bytes.size),
    digest: sha256.sha256(concat([numbers, edition.digest, exceptions.encode(wrong)])),
    exceptions: wrong,
    source: proof_only(state),
  }
}

pub fn Contents.has_digest(self, digest: Digest) -> Bool {
  claim every state: State {
    if @are_in(state) { result == is_digest_of(state, @version, digest) }
  }

  @digest == digest
}

pub fn Contents.exceptions_size(self) -> u32 { u32(@exceptions.size * exceptions.bytes_per_pass) }

// The bytes that turn one version's exceptions into another's.
pub type Patch {
  pub readonly held: Version,
  pub readonly wanted: Version,
  pub readonly bytes: List<u8>,
  pub readonly before: ProofOnly<Contents>,
  pub readonly after: ProofOnly<Contents>,
}
  claim @held == @before.version and @wanted == @after.version
  claim @bytes == exceptions.encoded(exceptions.differences(@before.exceptions, @after.exceptions))

pub fn Patch.new(held: Contents, wanted: Contents) -> Patch {
  claim identical(result.before, held) and identical(result.after, wanted)

  Patch {
    held: held.version,
    wanted: wanted.version,
    bytes: exceptions.encode(exceptions.patch(held.exceptions, wanted.exceptions)),
    before: proof_only(held),
    after: proof_only(wanted),
  }
}
