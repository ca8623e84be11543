// The terms that the whole program shares.
import splitmix

// The number on a rider's card.
pub type Pass = u64

// The codes are the protocol's.
pub table Status | code: u8 {
  valid          | 0
  blocked        | 1
}

pub fn Status.of_code(code: u8) -> Status? { Status.all.first_where(status => status.code == code) }

// In whole seconds since 1970 UTC.
pub type Time = u32

// Gives a pass a status, and issues the pass if it's new. With `until`, it's a suspension, which is
// a block that ends at that time. Either way, it replaces any suspension that the pass had. But a
// suspension leaves a block that has no end as it is.
pub data Order { pass: Pass, status: Status, until: Time? = none }
  where until is none or status is :blocked

// What a pass's status and time become, once the orders have been carried out in turn.
pub spec fn standing_after(
  orders: [Order],
  pass: Pass,
  before: (Status?, Time?),
) -> (Status?, Time?) {
  claim result == before or any order in orders {
    order.pass == pass and result == (some(order.status), order.until)
  }

  last = orders.last() else return before
  earlier = standing_after(orders[..orders.size - 1], pass, before)
  is_ignored = last.until is not none and earlier is (some(:blocked), none)
  if last.pass != pass or is_ignored { earlier } else { (some(last.status), last.until) }
}

// A pass's new status, which is all that docks have to learn of an order.
pub data Change { pass: Pass, status: Status }

// Names the list as it was at one time. It goes up by one for each change of a pass's status, and
// by one for a request whose orders make none. The office can also raise it.
pub type Revision = u64

pub const section_count = 16

pub type Section = u8 where it < section_count

// The passes that a cascade and its exceptions answer for.
pub type Scope = whole | section(Section)

pub fn Scope.has(self, pass: Pass) -> Bool {
  match self {
    :whole => true
    :section(number) => splitmix.mix(pass) % section_count == number
  }
}

// How many lists of this sort a dock holds.
pub fn Scope.count(self) -> Size {
  if self is :whole { 1 } else { section_count }
}

// The whole list comes first.
pub fn all_scopes() -> List<Scope> {
  claim every scope: Scope { result.has(scope) }

  [Scope.whole] + List.filled_by(section_count, number => Scope.section(u8(number)))
}
