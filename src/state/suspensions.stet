// The times at which suspended passes become valid.
part of state

pub fn State.suspension_count(self) -> Size { @suspensions.size() }

pub fn State.is_suspended(self, pass: Pass) -> Bool { @suspensions.has(pass) }

spec fn State.blocks_the_suspended(self) -> Bool {
  every pass: Pass {
    if @suspensions.row(pass) is not none { @passes.row(pass) == Status.blocked }
  }
}

pub proof fn a_new_state_blocks_the_suspended() { claim State {}.blocks_the_suspended() }

spec fn State.is_due(self, pass: Pass, now: Moment) -> Bool {
  @suspensions.row(pass) is some(until) and Int(until) * 1_000_000 <= now.micros()
}

// The suspended passes whose time has come, earliest first.
pub fn State.due_passes(self, now: Moment, limit: Size) -> List<Pass> {
  claim every pass in result { @is_due(pass, now) }
  claim if result.size < limit {
    every pass: Pass {
      if @is_due(pass, now) { result.has(pass) }
    }
  }

  if now < Moment.epoch() { return [] }

  // A clock that's beyond the last Time has reached them all.
  reached = Time.of(now.seconds()) else Time.max_value()
  @suspensions.all_by(it => it.end).through(reached).limit(limit).keys()
}

// Makes those passes valid, and returns how many there were.
pub fn State.end_suspensions(edit self, now: Moment, limit: Size) -> Size {
  // **Suspensions.** A pass is left as it was, unless its time has come. Then it may become valid.
  claim every pass: Pass {
    @standing_of(pass) == (old self).standing_of(pass)
      or ((old self).is_due(pass, now) and @standing_of(pass) is (some(:valid), none))
  }

  claim every pass: Pass {
    if (old self).is_blocked_for_good(pass) { @is_blocked_for_good(pass) }
  }

  // And no rider is left waiting, unless the limit was reached by ending others' suspensions.
  claim if result > 0 {
    any pass: Pass { (old self).is_due(pass, now) and not @is_due(pass, now) }
  }

  claim if result < limit {
    every pass: Pass { not @is_due(pass, now) }
  }

  claim if (old self).is_valid() { @is_valid() and @follows(old self) }

  due = @due_passes(now, limit)
  _ = @apply(@revision, due.map(pass => Order { pass, status: :valid }))
  due.size
}
