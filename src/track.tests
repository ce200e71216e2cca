const steady: Route = [Pose { lane: 4, offset: 30 }; tick_count]

// A steady route that takes these poses from a tick on, and then stays in the last of them.
fn route_through(from: Tick, poses: [(Lane, Offset)]) -> Route {
  var route = steady
  for tick in from..tick_count {
    (lane, offset) = poses[min(tick - from, poses.size - 1)]
    route[tick] = Pose { lane, offset }
  }

  route
}

test "a carriage starts from rest and works up to the pace" {
  expect List.filled_by(6, tick => speed(steady, tick)) == [0, 1, 2, 3, 3, 3]
  expect is_drivable(steady)
}

test "the motors can ease forward, back and across" {
  expect is_drivable(route_through(11, [(5, 31), (5, 31), (6, 30)]))
}

test "the motors can't jump, lurch, swerve or stall" {
  expect not is_drivable(route_through(11, [(4, 31), (4, 33), (4, 34)]))
  expect not is_drivable(route_through(11, [(4, 31), (4, 30)]))
  expect not is_drivable(route_through(11, [(6, 30)]))
  expect not is_drivable(route_through(11, [(5, 30), (6, 30)]))
  expect not is_drivable(route_through(1, [(4, 29), (4, 28), (4, 27)]))
}

test "carriages are apart at four lanes or eleven cells" {
  expect are_apart(steady[0], Pose { lane: 8, offset: 30 })
  expect are_apart(steady[0], Pose { lane: 4, offset: 41 })
  expect not are_apart(steady[0], Pose { lane: 7, offset: 40 })
}
