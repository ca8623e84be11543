// What PROTOCOL.md says is in a download, for the claims in docks.stet. None of this runs.
import ./editions { Version }
import ./exceptions { encoded }
import ./protocol { Part }
import ./state { State }
import ./tickets { Download }

pub spec fn is_served(state: State, version: Version) -> Bool {
  state.edition_of(version) is not none
}

// All the bytes of one part. It's empty if the server can't serve it.
pub spec fn bytes_of(state: State, download: Download, part: Part) -> [u8] {
  edition = state.edition_of(download.version) else return []
  wanted = state.exceptions_in(download.version)
  match (part, download.held) {
    (:cascade, none) => edition.cascade.bytes
    (:cascade, some(_)) => []
    (:patch, none) => encoded(wanted)
    (:patch, some(revision)) => {
      held = Version { ..download.version, revision }
      if is_served(state, held) {
        encoded(exceptions.differences(state.exceptions_in(held), wanted))
      } else {
        []
      }
    }
  }
}

// The memory that a download takes, beside what the dock already holds.
pub spec fn memory_of(state: State, download: Download) -> Int {
  part: Part = if download.held is none { :cascade } else { :patch }
  bytes_of(state, download, part).size + encoded(state.exceptions_in(download.version)).size
}

// The memory that a dock's list takes, once it has switched to that version.
pub spec fn size_of(state: State, version: Version) -> Int {
  memory_of(state, Download { version, held: none })
}

// So the blocks of a download all belong together, and come to the sizes that were offered.
pub proof fn downloads_never_change(earlier: State, later: State, download: Download, part: Part) {
  spec held = Version { ..download.version, revision: download.held else download.version.revision }

  require later.follows(earlier), is_served(earlier, download.version), is_served(earlier, held)

  claim bytes_of(later, download, part)
    == if is_served(later, download.version) { bytes_of(earlier, download, part) } else { [] }

  if is_served(later, download.version) {
    state.versions_never_change(earlier, later, download.version)
    state.versions_never_change(earlier, later, held)
  }
}
