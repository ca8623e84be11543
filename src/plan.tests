const fresh = Fresh { cascade_size: 1000, exceptions_size: 16, is_short: true }

const short = Correction {
  patch_size: 24,
  old_exceptions_size: 80,
  new_exceptions_size: 104,
  stays_short: true,
  has_newer_edition: true,
}

const long = Correction { ..short, stays_short: false }

test "a dock with nothing to correct gets the cascade, if it fits to the byte" {
  expect choose(1016, fresh, none) is :fresh
  expect choose(1015, fresh, none) is :no_room(1016)
  expect choose(0, fresh, none) is :no_room(1016)
}

test "a dock with room keeps its edition until the exceptions are long" {
  expect choose(5000, fresh, short) is :correction
  expect choose(5000, fresh, long) is :fresh
}

test "a dock isn't sent the cascade that it already has" {
  expect choose(5000, fresh, Correction { ..long, has_newer_edition: false }) is :correction
}

test "a dock moves on while it still has room to" {
  expect choose(1016 + 24, fresh, short) is :correction
  expect choose(1016 + 23, fresh, short) is :fresh
}

test "a dock gets whichever fits, even if the other would suit it better" {
  expect choose(1015, fresh, long) is :correction
  expect choose(128, fresh, long) is :correction
  expect choose(127, fresh, long) is :no_room(128)
  expect choose(1016, fresh, Correction { ..short, patch_size: 1000 }) is :fresh
}

test "a dock waits for the next edition only if long exceptions could crowd it out" {
  outdated = Fresh { cascade_size: 1000, exceptions_size: 600, is_short: false }
  expect should_wait(each(1000, 3199), outdated, 1)
  expect not should_wait(each(0, 999, 3200), outdated, 1)
  expect not should_wait(1016, fresh, each(1, 16))
  expect should_wait(17 * 1600 - 1, outdated, 16) and not should_wait(17 * 1600, outdated, 16)
}

test "a refusal names the least memory that would do" (
  free_memory: u32,
  offered: Fresh,
  correction: Correction?,
) {
  if choose(free_memory, offered, correction) is :no_room(needed)
      and u32.of(needed) is some(enough) {
    expect choose(enough, offered, correction) is not :no_room(_)
    expect choose(enough - 1, offered, correction) is :no_room(_)
  }
}
