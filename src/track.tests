const steady: Route = Route.parked(Pose { lane: 4, offset: 30 })

// A steady route that takes these poses from a tick on, and then stays in the last of them.
fn route_through(from: Tick, poses: [(Lane, Offset)]) -> Route {
  var route = steady
  for tick in from..tick_count {
    (lane, offset) = poses[min(tick - from, poses.size - 1)]
    (route.lanes[tick], route.offsets[tick]) = (u8(lane), u8(offset))
  }

  route
}

test "a carriage starts from rest and works up to the pace" {
  expect List.filled_by(6, tick => speed(steady, tick)) == [0, 1, 2, 3, 3, 3]
  expect steady.can_be_driven()
}

test "the motors can ease forward, back and across" {
  expect route_through(11, [(5, 31), (5, 31), (6, 30)]).can_be_driven()
}

test "the motors can't jump, lurch, swerve or stall" {
  expect not route_through(11, [(4, 31), (4, 33), (4, 34)]).can_be_driven()
  expect not route_through(11, [(4, 31), (4, 30)]).can_be_driven()
  expect not route_through(11, [(6, 30)]).can_be_driven()
  expect not route_through(11, [(5, 30), (6, 30)]).can_be_driven()
  expect not route_through(1, [(4, 29), (4, 28), (4, 27)]).can_be_driven()
}

test "carriages are apart at four lanes or eleven cells" {
  expect are_apart(steady.pose(0), Pose { lane: 8, offset: 30 })
  expect are_apart(steady.pose(0), Pose { lane: 4, offset: 41 })
  expect not are_apart(steady.pose(0), Pose { lane: 7, offset: 40 })
}

test "a route is judged as it would be a tick at a time" (lane: Lane, offset: Offset) {
  from = each(1, 2, 3, 4, 5, 6, 100, 101, tick_count - 2, tick_count - 1)
  route = route_through(from, [(4, each(29, 30, 31)), (3 + lane % 4, 28 + offset % 5)])
  expect route.can_be_driven() == every tick in 1..tick_count { can_reach(route, tick) }
}
