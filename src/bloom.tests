expect probes_for(100, 0) == 1
expect probes_for(100, 199) == 1
expect probes_for(100, 200) == 2
expect probes_for(1, 10_000_000) == 24

test "a filter matches all of its members" (members: List<Pass>, outsiders: u16, salt: u32) {
  filter = build(members, outsiders, salt)
  expect members.all(pass => matches(filter, pass))
}

test "consecutive numbers are mistaken as seldom as the filter's size predicts" {
  filter = build(List.filled_by(1000, i => u64(i)), 100_000, each(0, 1, u32.max_value()))
  expect filter[4] == 7 and filter.size == 1268

  // One in 2^7 would be 781.
  mistakes = List.filled_by(100_000, i => u64(1000 + i)).count(pass => matches(filter, pass))
  expect 650 < mistakes < 900
}

expect not matches([], 1)
