// The passes, and how the office's orders change them and the revision.
part of state

pub fn State.pass_count(self) -> Size { @passes.size() }

pub fn State.is_issued(self, pass: Pass) -> Bool { @passes.has(pass) }

// A pass's status, and the time when it's to become valid if it's suspended.
spec fn State.standing_of(self, pass: Pass) -> (Status?, Time?) {
  (@passes.row(pass), @suspensions.row(pass))
}

// Whether the pass has a block with no end, as a stolen one does.
fn State.is_blocked_for_good(self, pass: Pass) -> Bool {
  claim result == (@standing_of(pass) is (some(:blocked), none))

  @passes.get(pass) == Status.blocked and not @suspensions.has(pass)
}

// Whether the order is a suspension of such a pass, once the earlier orders have been carried out.
pub fn State.ignores(self, order: Order, earlier: [Order] = []) -> Bool {
  claim result
    == (order.until is not none
      and standing_after(earlier, order.pass, @standing_of(order.pass)) is (some(:blocked), none))

  if order.until is none { return false }

  // A suspension never makes or lifts a block that has no end, so the last plain order decides.
  for other in reverse earlier {
    if other.pass == order.pass and other.until is none { return other.status is :blocked }
  }

  @is_blocked_for_good(order.pass)
}

spec fn State.carries_out(self, orders: [Order], earlier: State) -> Bool {
  every pass: Pass {
    @standing_of(pass) == standing_after(orders, pass, earlier.standing_of(pass))
  }
}

// Carries out the orders in turn, unless the list is no longer at the revision that the office saw.
// That stops a late copy of an old datagram from undoing a newer one.
pub fn State.apply(edit self, seen: Revision, orders: [Order]) -> Bool {
  claim result == (seen == old @revision)
  claim if not result { identical(self, old self) }

  // So once a change is confirmed, no request that was sent before it can be applied.
  claim if result and not orders.is_empty() { @revision > seen }

  // **Changes.** Each pass gets the status and the time of its last order that isn't ignored, and
  // the rest keep theirs.
  claim if result { @carries_out(orders, old self) }

  // **Stolen passes.** Nothing but `valid` lifts a block that has no end, or gives it one.
  claim every pass: Pass {
    if (old self).is_blocked_for_good(pass) and not @is_blocked_for_good(pass) {
      any order in orders { order.pass == pass and order.status is :valid }
    }
  }

  // The journal gets a batch that does the same, and nothing else changes.
  claim if @revision > seen and result and (old @journal).row(@revision) is none {
    every pass: Pass {
      @passes.row(pass)
        == (latest_status(@changes_at(@revision), pass) else (old @passes).row(pass))
    }
  }

  claim @journal.differs_only_at(old @journal, @revision) and identical(@editions, old @editions)
  claim identical(@section_editions, old @section_editions)
  claim if orders.is_empty() { identical(self, old self) }

  claim if (old self).is_valid() { @is_valid() and @follows(old self) }

  if seen != @revision { return false }
  if orders.is_empty() { return true }

  var made = List<Change>()
  for done, order in orders {
    invariant @carries_out(orders[..done], old self)
    invariant every pass: Pass {
      @passes.row(pass) == (latest_status(made, pass) else (old @passes).row(pass))
    }

    if @ignores(order) { continue }
    match order.until {
      some(time) => @suspensions.put(order.pass, time)
      none => @suspensions.remove(order.pass)
    }

    if @passes.get(order.pass) == order.status { continue }
    @passes.put(order.pass, order.status)
    made.push(Change { pass: order.pass, status: order.status })
  }

  @revision += u64(max(made.size, 1))
  if not made.is_empty() { @journal.insert(@revision, Batch { changes: made }) }
  prove if (old self).is_valid() { @accounts_for(old self) } by {
    prove every pass: Pass { @journaled(seen, @revision - 1, pass) is none } by {
      skip_gap(self, seen, seen, @revision - 1, pass)
    }
  }

  true
}

// Skips to a higher revision, unless the list is no longer at the one that the office saw.
pub fn State.raise(edit self, seen: Revision, wanted: Revision) -> Bool {
  require seen < wanted
  claim result == (seen == old @revision)
  claim @revision == if result { wanted } else { old @revision }

  // **Raising.** No pass changes, and nor does an edition or the journal.
  claim identical(self, State { ..old self, revision: @revision })
  claim if (old self).is_valid() { @is_valid() and @follows(old self) }

  if seen != @revision { return false }
  @revision = wanted

  true
}

// Returns the valid passes, and then the blocked ones.
pub fn State.passes_by_status(self) -> (List<Pass>, List<Pass>) {
  claim every pass: Pass { result.0.has(pass) == (@passes.get(pass) == Status.valid) }
  claim every pass: Pass { result.1.has(pass) == (@passes.get(pass) == Status.blocked) }

  // Lists that grew as they went could take three times the memory.
  var valid = List<Pass>(), blocked = List<Pass>(), valid_count = 0
  for row in @passes.all() {
    if row.value() is :valid { valid_count += 1 }
  }

  valid.reserve_exact(valid_count)
  blocked.reserve_exact(@pass_count() - valid_count)
  for row in @passes.all() {
    match row.value() {
      :valid => valid.push(row.key())
      :blocked => blocked.push(row.key())
    }
  }

  (valid, blocked)
}
