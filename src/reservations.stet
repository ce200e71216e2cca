// The reservation table, which has a bit for each cell of each lane at each tick.
import ./cells { Cells }
import ./track { Horse, Lane, Pose, Route, Tick, are_apart, carriage_lanes, lane_count, tick_count }

// The floor at one tick.
type Floor = [Cells; lane_count]

pub type Table { floors: [Floor; tick_count], pub readonly routes: Map<Horse, Route> }
  // No two carriages ever reserve the same space at the same tick.
  claim every horse, route in @routes {
    every rival, other in @routes { horse == rival or never_meet(route, other) }
  }
  claim every _, route in @routes {
    every tick in 0..tick_count { is_marked(@floors[tick], route[tick]) }
  }

pub spec fn never_meet(a: Route, b: Route) -> Bool {
  every tick in 0..tick_count { are_apart(a[tick], b[tick]) }
}

pub fn Table.new() -> Table {
  Table { floors: [[u64(0); lane_count]; tick_count], routes: Map() }
}

// The offsets at which there's room for a carriage.
pub inline fn Table.free_offsets(self, tick: Tick, lane: Lane) -> Cells {
  cells.clear_offsets(taken(@floors[tick], lane))
}

// Reserves all of a route, or returns false and changes nothing if any of it is taken.
pub fn Table.reserve(edit self, horse: Horse, route: Route) -> Bool {
  require not @routes.has(horse)
  claim if result { @routes.get(horse) == route } else { identical(self, old self) }

  if not every tick in 0..tick_count { has_room(@floors[tick], route[tick]) } { return false }

  prove every _, other in @routes { never_meet(route, other) and never_meet(other, route) } by {
    prove every tick in 0..tick_count { are_apart(route[tick], other[tick]) } by {
      room_is_apart(@floors[tick], route[tick], other[tick])
    }
  }

  for tick in 0..tick_count { @floors[tick] = marked(@floors[tick], route[tick]) }
  @routes[horse] = route
  true
}

// The cells that are taken in any of a carriage's lanes.
inline fn taken(floor: Floor, lane: Lane) -> Cells {
  floor[lane] | floor[lane + 1] | floor[lane + 2] | floor[lane + 3]
}

fn has_room(floor: Floor, pose: Pose) -> Bool {
  taken(floor, pose.lane) & cells.footprint(pose.offset) == 0
}

fn marked(floor: Floor, pose: Pose) -> Floor {
  claim is_marked(result, pose)
  claim every other: Pose {
    if is_marked(floor, other) { is_marked(result, other) }
  }

  var after = floor
  for across in 0..carriage_lanes { after[pose.lane + across] |= cells.footprint(pose.offset) }
  after
}

spec fn is_marked(floor: Floor, pose: Pose) -> Bool {
  every lane in pose.lane..pose.lane + carriage_lanes {
    cells.footprint(pose.offset) & ~floor[lane] == 0
  }
}

proof fn room_is_apart(floor: Floor, pose: Pose, other: Pose) {
  require has_room(floor, pose), is_marked(floor, other)
  claim are_apart(pose, other)
}
