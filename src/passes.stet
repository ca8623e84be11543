// The terms that the whole program shares.
import splitmix

// The number on a rider's card.
pub type Pass = u64

// The codes are the protocol's.
pub table Status | code: u8 {
  valid          | 0
  blocked        | 1
}

pub fn Status.of_code(code: u8) -> Status? { Status.all.first_where(status => status.code == code) }

// Gives a pass a status, and issues the pass if it's new.
pub data Change { pass: Pass, status: Status }

// Names the list as it was at one time. It goes up by one for each change that makes a difference,
// and by one for a request whose changes make none. The office can also raise it.
pub type Revision = u64

pub const section_count = 16

pub type Section = u8 where it < section_count

// The passes that a cascade and its exceptions answer for.
pub type Scope = whole | section(Section)

pub fn Scope.has(self, pass: Pass) -> Bool {
  match self {
    :whole => true
    :section(number) => splitmix.mix(pass) % section_count == number
  }
}

// How many lists of this sort a dock holds.
pub fn Scope.count(self) -> Size {
  if self is :whole { 1 } else { section_count }
}

// The whole list comes first.
pub fn all_scopes() -> List<Scope> {
  claim every scope: Scope { result.has(scope) }

  [Scope.whole] + List.filled_by(section_count, number => Scope.section(u8(number)))
}
