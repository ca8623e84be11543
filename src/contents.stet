// What a dock that has a version must be holding.
import sha256
import ./editions { Digest, Version }
import ./exceptions
import ./passes { Pass }
import ./state { State, versions_never_change }

pub type Contents {
  pub readonly version: Version,
  pub readonly cascade_size: u32,
  pub readonly exceptions: List<Pass>,

  // This covers every byte of the version. It's never sent, so a dock can't just repeat it.
  digest: Digest,
  sources: ProofOnly<List<State>>,  // what it was worked out from, and those before it
}
  claim exceptions.is_rising(@exceptions)

  // So a cache of them never goes stale.
  claim every later: State {
    if follows_all(later, @sources) and later.edition_of(@version) is not none {
      describes(later, @version, @cascade_size, @exceptions, @digest)
    }
  }

spec fn follows_all(later: State, sources: [State]) -> Bool {
  every source in sources { later.follows(source) }
}

// Whether these were worked out from nothing but this state and earlier ones.
pub spec fn Contents.are_no_newer_than(self, state: State) -> Bool { follows_all(state, @sources) }

// Whether this is PROTOCOL.md's digest of the version, from every byte of its cascade and
// exceptions.
pub spec fn is_digest_of(state: State, version: Version, digest: Digest) -> Bool {
  edition = state.edition_of(version) else return false
  wrong = state.exceptions_in(version)
  digest == sha256.sha256_of(
    big_endian_bytes(version.edition, 8)
      + big_endian_bytes(version.revision, 8)
      + sha256.sha256_of(edition.cascade.bytes)
      + exceptions.encoded(wrong)
  )
}

spec fn describes(
  state: State,
  version: Version,
  cascade_size: u32,
  wrong: [Pass],
  digest: Digest,
) -> Bool {
  state.edition_of(version) is some(edition)
    and cascade_size == edition.cascade.bytes.size
    and wrong == state.exceptions_in(version)
    and is_digest_of(state, version, digest)
}

// Whether these are what that state would work out.
pub spec fn Contents.are_in(self, state: State) -> Bool {
  describes(state, @version, @cascade_size, @exceptions, @digest)
}

// Returns none if the server can't serve that version. `base` is an earlier one of the same
// edition, which saves reading the changes that led to it.
pub fn work_out(state: State, version: Version, base: Frozen<Contents>? = none) -> Contents? {
  require base is not some(earlier)
    or (earlier.version == Version { ..version, revision: earlier.version.revision }
      and version.edition <= earlier.version.revision <= version.revision)

  claim if result is some(contents) {
    contents.version == version
      and if base is not some(earlier) or earlier.are_no_newer_than(state) {
        contents.are_no_newer_than(state)
      }
  }

  claim (result is none) == (state.edition_of(version) is none)

  edition = try state.edition_of(version)
  wrong = try match base {
    some(earlier) => state.exceptions_after(earlier.version.revision, earlier.exceptions, version)
    none => state.exceptions_of(version)
  }

  numbers = concat([version.edition.be_bytes(), version.revision.be_bytes()])
  prove numbers == big_endian_bytes(version.edition, 8) + big_endian_bytes(version.revision, 8)
  digest = sha256.sha256(concat([numbers, edition.digest, exceptions.encode(wrong)]))
  prove digest == sha256.sha256_of(
    numbers + sha256.sha256_of(edition.cascade.bytes) + exceptions.encoded(wrong)
  )

  // A later state agrees with this one about both versions.
  spec sources = [state] + if base is some(earlier) { earlier.sources } else { [] }
  prove every later: State {
    if follows_all(later, sources) and later.edition_of(version) is not none {
      later.edition_of(version) == edition and later.exceptions_in(version) == wrong
    }
  } by {
    if follows_all(later, sources) and later.edition_of(version) is not none {
      prove sources.has(state)
      versions_never_change(state, later, version)
      if base is some(earlier) {
        prove follows_all(later, earlier.sources)
        versions_never_change(state, later, earlier.version)
      }
    }
  }

  Contents {
    version,
    cascade_size: u32(edition.cascade.bytes.size),
    digest,
    exceptions: wrong,
    sources: proof_only(sources),
  }
}

pub fn Contents.has_digest(self, digest: Digest) -> Bool {
  claim every state: State {
    if @are_in(state) { result == is_digest_of(state, @version, digest) }
  }

  @digest == digest
}

pub fn Contents.exceptions_size(self) -> u32 { u32(@exceptions.size * exceptions.bytes_per_pass) }

// The bytes that turn one version's exceptions into another's.
pub type Patch {
  pub readonly held: Version,
  pub readonly wanted: Version,
  pub readonly bytes: List<u8>,
  pub readonly before: ProofOnly<Contents>,
  pub readonly after: ProofOnly<Contents>,
}
  claim @held == @before.version and @wanted == @after.version
  claim @bytes == exceptions.encoded(exceptions.differences(@before.exceptions, @after.exceptions))

pub fn Patch.new(held: Contents, wanted: Contents) -> Patch {
  claim identical(result.before, held) and identical(result.after, wanted)

  Patch {
    held: held.version,
    wanted: wanted.version,
    bytes: exceptions.encode(exceptions.patch(held.exceptions, wanted.exceptions)),
    before: proof_only(held),
    after: proof_only(wanted),
  }
}
