import random
import ./path { Leg }
import ./plain_router
import ./reservations { Table }
import ./track { Pose, Tick, tick_count }

const longest = Leg { from: 0, to: max_leg_ticks - 1 }

fn find(table: Table, part: Part) -> Path? {
  var router = Router.new(), looked_at = copy table
  looked_at.mark()
  router.find_path(looked_at.free_space(), part)
}

fn staying(lane: Lane, offset: Offset, leg: Leg = longest) -> Part {
  var part = Part {}
  part.begin(leg, Pose { lane, offset })
  part
}

fn table_with_wall(lanes: [Lane]) -> Table {
  var table = Table.new()
  for lane in lanes { expect table.reserve(Path.parked(lane, 35)) }
  table
}

// The path's poses, with its first before the leg and its last after it.
fn whole_route(found: Path, leg: Leg) -> [Pose; tick_count] {
  var route = [found.pose(0); tick_count]
  for tick in leg.from..tick_count {
    route[tick] = found.pose(min(tick - leg.from, path.row_size - 1))
  }

  route
}

fn is_drivable(poses: [Pose; tick_count]) -> Bool {
  var route = track.Route.parked(poses[0])
  for tick, pose in poses {
    (route.lanes[tick], route.offsets[tick]) = (u8(pose.lane), u8(pose.offset))
  }

  route.can_be_driven()
}

test "on an empty floor, a drivable wish is followed exactly" {
  expect find(Table.new(), staying(4, 20)) == Path.parked(4, 20)
}

test "a carriage passes through a gap, but not through a wall" {
  var part = staying(0, 20)
  part.confine(cells.only(60), 65, 65)
  found = find(table_with_wall([0, 4, 12]), part) else panic("no path")
  expect found.offsets[65] == 60 and whole_route(found, longest).has(Pose { lane: 8, offset: 35 })
  expect find(table_with_wall([0, 4, 8, 12]), part) is none
}

test "a path begins at its start, eases where it has to, and holds its last pose" {
  var part = staying(4, 20, Leg { from: 54, to: 60 })
  part.limit_drifts(easing, 55, 59)
  part.confine(cells.span(15, 63), 54, 60)
  found = find(Table.new(), part) else panic("no path")
  expect found.pose(0) == part.start and found.offsets[5..].all(offset => offset == 15)
  part.confine(cells.span(16, 63), 54, 60)
  expect find(Table.new(), part) is none
}

// The plain version searches forward a state at a time, and returns the offsets that it can reach.
fn plain_offsets_at(goal: Tick, start: Pose, others: [Pose]) -> Set<Int> {
  var states = Set<(Int, Int, Int)>()
  states.add((start.lane, start.offset, 0))
  for tick in 1..=goal {
    var next = Set<(Int, Int, Int)>()
    for (lane, offset, drift) in states {
      for turn in -1..=1 {
        for change in -1..=1 {
          if (turn != 0 and tick % 2 == 0) or (change != 0 and tick <= 3) { continue }
          if (drift + change).abs() > 1 { continue }
          to_lane = Lane.of(lane + turn) else continue
          to_offset = track.Offset.of(offset + drift + change) else continue
          if others.all(other => track.are_apart(other, Pose {
            lane: to_lane,
            offset: to_offset,
          })) {
            next.add((to_lane, to_offset, drift + change))
          }
        }
      }
    }

    states = next
  }

  Set.of(states.map(state => state.1))
}

test "it finds a route exactly when the plain search does" {
  var rng = random.new(each(0..20)), table = Table.new(), others = List<Pose>()
  start = Pose { lane: rng.between(0, 12), offset: rng.between(10, 63) }
  for _ in 0..7 {
    pose = Pose { lane: rng.between(0, 12), offset: rng.between(10, 63) }
    if track.are_apart(pose, start) and table.reserve(Path.parked(pose.lane, pose.offset)) {
      others.push(pose)
    }
  }

  goal = rng.between(2, 40)
  offsets = plain_offsets_at(goal, start, others)
  for offset in 0..64 {
    var part = staying(start.lane, start.offset)
    part.confine(cells.only(offset), goal, goal)
    found = find(table, part)
    expect (found is not none) == offsets.has(offset)
    if found.map(way => whole_route(way, longest)) is some(route) {
      expect route[0] == start and route[goal].offset == offset and is_drivable(route)
      expect route.all(pose => others.all(other => track.are_apart(pose, other)))
    }
  }
}

// Makes up a part that the scripts might never ask for, and says the same for the plain router.
fn any_part(leg: Leg, edit rng: random.Rng) -> (Part, plain_router.Part) {
  var part = staying(rng.between(0, 12), rng.between(10, 63), leg)
  (part.first_lane, part.second_lane) = (rng.between(0, 12), rng.between(0, 12))
  part.moves_over_at = rng.between(1, leg.last_step())
  for _ in 0..if leg.last_step() < 3 { 0 } else { rng.below(3) } {
    from = rng.between(leg.from, leg.to - 3)
    part.head_for(rng.between(10, 63), from, rng.between(from + 3, leg.to))
  }

  var plain = plain_router.Part { wish: [part.start; tick_count] }
  for tick in leg.from + 1..=leg.to {
    step = leg.step_at(tick)
    plain.wish[tick] = Pose { lane: part.wished_lane(step), offset: part.wish[step] }
  }

  (confined, eased) = (rng.between(leg.from, leg.to), rng.between(leg.from, leg.to))
  if rng.below(2) == 0 {
    plain.corridor[confined] = rng.next()
    part.confine(plain.corridor[confined], confined, confined)
  }

  if rng.below(2) == 0 {
    plain.most[eased] = -1
    part.limit_drifts(easing, eased, eased)
  }

  if rng.below(2) == 0 {
    from = rng.between(leg.from, leg.to)
    to = min(from + rng.below(20), leg.to)
    plain.least[from..to + 1].fill(0)
    part.limit_drifts(steady | gaining, from, to)
    if rng.below(2) == 0 {
      plain.least[from] = 1
      part.limit_drifts(gaining, from, from)
    }
  }

  (part, plain)
}

fn plain_route(
  table: plain_router.Table,
  leg: Leg,
  part: plain_router.Part,
  tolerances: [Int],
) -> plain_router.Route? {
  for tolerance in tolerances {
    found = plain_router.find_route(
      table,
      plain_router.Leg { from: leg.from, to: leg.to },
      part,
      tolerance,
    )
    if found is some(route) { return route }
  }

  none
}

test "it takes the same path as the plain router, around others that are moving" (
  seed: Int,
  from: u8,
) {
  var rng = random.new(seed), table = Table.new(), plain_table = plain_router.Table {}
  leg = Leg { from: from % 8, to: from % 8 + rng.between(1, max_leg_ticks - 1) }
  table.clear(leg)
  for _ in 0..track.max_horses {
    (part, plain_part) = any_part(leg, edit rng)
    found = find(table, part)
    plain = plain_route(plain_table, leg, plain_part, [2, 6, 64])
    expect found.map(way => whole_route(way, leg)) == plain
    if (found, plain) is (some(way), some(route)) {
      expect table.reserve(way)
      plain_table.reserve(route)
    }
  }
}

test "a part has an ideal path exactly when the router can keep to its wish, and they're the same" (
  seed: Int,
  from: u8,
) {
  var rng = random.new(seed)
  leg = Leg { from: from % 8, to: from % 8 + rng.between(1, max_leg_ticks - 1) }
  for _ in 0..8 {
    (part, plain_part) = any_part(leg, edit rng)
    expect part.ideal_path().map(way => whole_route(way, leg))
      == plain_route(plain_router.Table {}, leg, plain_part, [0])
  }
}
