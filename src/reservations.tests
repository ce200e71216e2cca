import ./track { Pose }

fn parked(pose: Pose) -> Path { Path.parked(pose.lane, pose.offset) }

// The plain version looks at one space at a time, and has no bits.
fn plain_has_room(others: [Pose], pose: Pose) -> Bool {
  every lane in pose.lane..pose.lane + 4 {
    every cell in pose.offset - 10..pose.offset + 1 {
      not others.any(other => other.reserves(lane, cell))
    }
  }
}

test "the table has room exactly where the plain version does" (
  poses: [Pose; 8],
  lane: Lane,
  step: Step,
) {
  var table = Table.new(), accepted = List<Pose>()
  for pose in poses {
    fits = plain_has_room(accepted, pose)
    expect table.reserve(parked(pose)) == fits
    if fits { accepted.push(pose) }

    // The bits catch up when they're marked, after one path or after several.
    if pose.offset % 2 == 0 { table.mark() }
  }

  table.mark()
  for offset in 10..64 {
    expect cells.has(table.free_space()[step][slot(lane)], offset)
      == plain_has_room(accepted, Pose { lane, offset })
  }
}

test "one shared corner at one tick refuses a whole route" {
  var table = Table.new(), route = parked(Pose { lane: 3, offset: 41 })
  expect table.reserve(parked(Pose { lane: 0, offset: 30 }))
  route.offsets[each(0, 35, max_leg_ticks - 1)] = 40
  expect not table.reserve(route)
  expect table.reserve(parked(Pose { lane: 3, offset: 41 }))
}

test "a space that one carriage has left is free for another" {
  here = Pose { lane: 0, offset: 30 }
  there = Pose { lane: 8, offset: 30 }
  var table = Table.new(), first = parked(here), second = parked(there)
  (first.lanes[7], second.lanes[7]) = (8, 0)
  expect table.reserve(first)
  expect table.reserve(second)
}
