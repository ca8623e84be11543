fn numbers(from: Int, count: Size) -> List<Pass> { List.filled_by(count, i => u64(from + i)) }

fn is_exact(cascade: Cascade, valid: [Pass], blocked: [Pass]) -> Bool {
  valid.all(pass => cascade.status_of(pass) is :valid)
    and blocked.all(pass => cascade.status_of(pass) is :blocked)
}

test "any list gets a cascade with no mistakes" (list: Map<Pass, Status>, seed: u32) {
  valid = list.keys().filter(pass => list[pass] is :valid)
  blocked = list.keys().filter(pass => list[pass] is :blocked)
  expect is_exact(build(valid, blocked, seed), valid, blocked)
}

test "a list with one status needs no layers" {
  expect build([1, 2, 3], [], 0).bytes == [1]
  expect build([], [1, 2, 3], 0).bytes == [0]
}

test "a cascade takes a few bits for each pass, whichever status is rare" {
  (blocked_count, max_bits_per_pass) = each((1000, 0.2), (50_000, 3.0), (99_000, 0.2))
  blocked = numbers(0, blocked_count)
  valid = numbers(blocked_count, 100_000 - blocked_count)
  cascade = build(valid, blocked, 1)
  expect is_exact(cascade, valid, blocked)
  expect F64(8 * cascade.bytes.size) <= max_bits_per_pass * 100_000.0
}

expect build([1, 2], [2, 3], 0) fails TooManyLayers {}
