import ./passes { Status }

test "a suspension needs room exactly when it would add to those that are kept" (
  earlier: List<(Status, Bool)>,
) {
  first = each(Status.valid, Status.blocked)
  var state = State()
  expect state.apply(0, [Order { pass: 7, status: first }])
  orders = earlier.map(((status, is_timed)) => {
    Order { pass: 7, status, until: if is_timed and status is :blocked { 5 } else { none } }
  })

  suspension = Order { pass: 7, status: :blocked, until: 9 }
  needs = needs_room(state, orders, suspension)
  expect state.apply(1, orders + [suspension]) and needs == state.is_suspended(7)
}
