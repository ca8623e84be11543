// An exception list names the passes for which a cascade's answer is now wrong, in rising order.
import ./cascade { Cascade }
import ./passes { Change, Pass, Scope, Status }

pub const bytes_per_pass = 8

// The status that the changes leave a pass with, or none if they don't touch it.
pub spec fn latest_status(changes: [Change], pass: Pass) -> Status? {
  last = changes.last() else return none
  if last.pass == pass { last.status } else { latest_status(changes[..changes.size - 1], pass) }
}

pub spec fn is_rising(passes: [Pass]) -> Bool {
  every j in 0..passes.size {
    every i in 0..j { passes[i] < passes[j] }
  }
}

// The passes below a limit that meet a test, in rising order.
pub spec fn passes_below(limit: Int, is_in: fn(Pass) -> Bool) -> [Pass] {
  opaque

  claim is_rising(result)
  claim every pass: Pass { result.has(pass) == (pass < limit and is_in(pass)) }
  decreases limit

  last = Pass.of(limit - 1) else return if limit > 0 { passes_below(limit - 1, is_in) } else { [] }
  passes_below(limit - 1, is_in) + if is_in(last) { [last] } else { [] }
}

pub proof fn same_members(a: [Pass], b: [Pass]) {
  require is_rising(a), is_rising(b), every pass: Pass { a.has(pass) == b.has(pass) }
  claim a == b
}

// What a dock answers.
pub spec fn corrected_status(cascade: Cascade, exceptions: [Pass], pass: Pass) -> Status {
  is_blocked = (cascade.status_of(pass) is :blocked) != exceptions.has(pass)
  if is_blocked { :blocked } else { :valid }
}

// Brings a scope's exceptions up to date with some more changes, oldest first.
pub fn update(edit wrong: Set<Pass>, cascade: Cascade, scope: Scope, changes: [Change]) {
  // A pass that has changed is an exception if its latest status isn't the cascade's answer.
  claim every pass: Pass {
    wrong.has(pass)
      == if scope.has(pass) and latest_status(changes, pass) is some(status) {
        status != cascade.status_of(pass)
      } else {
        (old wrong).has(pass)
      }
  }

  for done, change in changes {
    invariant every pass: Pass {
      wrong.has(pass)
        == if scope.has(pass) and latest_status(changes[..done], pass) is some(status) {
          status != cascade.status_of(pass)
        } else {
          (old wrong).has(pass)
        }
    }

    if not scope.has(change.pass) { continue }
    if cascade.status_of(change.pass) == change.status {
      wrong.swap_remove(change.pass)
    } else {
      wrong.add(change.pass)
    }
  }
}

pub spec fn differences(held: [Pass], wanted: [Pass]) -> [Pass] {
  passes_below(1 << 64, pass => held.has(pass) != wanted.has(pass))
}

pub proof fn no_differences(held: [Pass], wanted: [Pass]) {
  require is_rising(held), is_rising(wanted)
  claim (differences(held, wanted).size == 0) == (held == wanted)

  if differences(held, wanted).first() is none { same_members(held, wanted) }
}

// The passes that are in one list but not the other. A dock that has `held` gets `wanted` by adding
// each of them that it lacks, and removing each that it has.
pub fn patch(held: [Pass], wanted: [Pass]) -> List<Pass> {
  proved require is_rising(held) and is_rising(wanted)
  claim every pass: Pass { (held.has(pass) != result.has(pass)) == wanted.has(pass) }
  claim result == differences(held, wanted)

  var found = List<Pass>(), i = 0, j = 0
  while i < held.size or j < wanted.size {
    invariant every pass: Pass {
      found.has(pass) == (held[..i].has(pass) != wanted[..j].has(pass))
    }

    invariant every a in 0..i {
      every b in j..wanted.size { held[a] < wanted[b] }
    }

    invariant every b in 0..j {
      every a in i..held.size { wanted[b] < held[a] }
    }

    if j == wanted.size or (i < held.size and held[i] < wanted[j]) {
      found.push(held[i])
      i += 1
    } else if i == held.size or wanted[j] < held[i] {
      found.push(wanted[j])
      j += 1
    } else {
      i += 1
      j += 1
    }
  }

  proof same_members(found, differences(held, wanted))
  found
}

pub spec fn encoded(passes: [Pass]) -> [u8] {
  claim result.size == 8 * passes.size

  last = passes.last() else return []
  encoded(passes[..passes.size - 1]) + big_endian_bytes(last, 8)
}

pub fn encode(passes: [Pass]) -> List<u8> {
  claim result.size == bytes_per_pass * passes.size
  claim result == encoded(passes)

  var bytes = List<u8>()
  bytes.reserve(bytes_per_pass * passes.size)
  for pass in passes { bytes.put_be64(pass) }

  bytes
}
