import random

fn whole_route(table: Table, part: Part) -> Route? {
  find_route(table, Leg { from: 0, to: tick_count - 1 }, part, 64)
}

fn parked(lane: Lane, offset: track.Offset) -> Route { [Pose { lane, offset }; tick_count] }

fn table_with_wall(lanes: [Lane]) -> Table {
  var table = Table.new()
  for horse, lane in lanes { expect table.reserve(horse, parked(lane, 35)) }
  table
}

test "on an empty floor, a drivable wish is followed exactly" {
  expect whole_route(Table.new(), Part { wish: parked(4, 20) }) == parked(4, 20)
}

test "a carriage passes through a gap, but not through a wall" {
  var part = Part { wish: parked(0, 20) }
  part.corridor[100] = cells.only(60)
  route = whole_route(table_with_wall([0, 4, 12]), part) else panic("no route")
  expect route[100].offset == 60 and route.has(Pose { lane: 8, offset: 35 })
  expect whole_route(table_with_wall([0, 4, 8, 12]), part) is none
}

test "a leg keeps the route before it, eases where it has to, and holds its last pose" {
  var part = Part { wish: parked(4, 20) }
  part.must_ease[55..60].fill(true)
  leg = Leg { from: 54, to: 60 }
  route = find_route(Table.new(), leg, part, 5) else panic("no route")
  expect route[..55] == part.wish[..55] and route[59..].all(pose => pose.offset == 15)
  expect find_route(Table.new(), leg, part, 4) is none
}

// The plain version searches forward a state at a time, and returns the offsets that it can reach.
fn plain_offsets_at(goal: Tick, start: Pose, others: [Pose]) -> Set<Int> {
  var states = Set<(Int, Int, Int)>()
  states.add((start.lane, start.offset, 0))
  for tick in 1..=goal {
    var next = Set<(Int, Int, Int)>()
    for (lane, offset, drift) in states {
      for turn in -1..=1 {
        for change in -1..=1 {
          if (turn != 0 and tick % 2 == 0) or (change != 0 and tick <= 3) { continue }
          if (drift + change).abs() > 1 { continue }
          to_lane = Lane.of(lane + turn) else continue
          to_offset = track.Offset.of(offset + drift + change) else continue
          if others.all(other => track.are_apart(other, Pose {
            lane: to_lane,
            offset: to_offset,
          })) {
            next.add((to_lane, to_offset, drift + change))
          }
        }
      }
    }

    states = next
  }

  Set.of(states.map(state => state.1))
}

test "it finds a route exactly when the plain search does" {
  var rng = random.new(each(0..20)), table = Table.new(), others = List<Pose>()
  start = Pose { lane: rng.between(0, 12), offset: rng.between(10, 63) }
  for horse in 0..7 {
    pose = Pose { lane: rng.between(0, 12), offset: rng.between(10, 63) }
    if track.are_apart(pose, start) and table.reserve(horse, [pose; tick_count]) {
      others.push(pose)
    }
  }

  goal = rng.between(2, 40)
  offsets = plain_offsets_at(goal, start, others)
  for offset in 0..64 {
    var part = Part { wish: [start; tick_count] }
    part.corridor[goal] = cells.only(offset)
    found = whole_route(table, part)
    expect (found is not none) == offsets.has(offset)
    if found is some(route) {
      expect route[0] == start and route[goal].offset == offset and track.is_drivable(route)
      expect route.all(pose => others.all(other => track.are_apart(pose, other)))
    }
  }
}
