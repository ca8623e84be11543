test "a request is remembered until the limit of others have come, and memory is bounded" {
  var requests = new(limit: 3)
  for id in 0..20 {
    expect requests.add(u64(id))
    for recent in max(id - 3, 0)..=id { expect not requests.add(u64(recent)) }

    expect requests.newer.size + requests.older.size <= 6
  }

  expect requests.add(0)
}

test "the server remembers the requests for its last 100,000 blocks" {
  var requests = new()
  for id in 0..250_000 {
    expect requests.add(u64(id))
    expect not requests.add(u64(max(id - 100_000, 0)))
  }
}
