// The schedule that the cabinet's motors follow, and what's proved of it in any race.
import ./race { Race }
import ./track { Horse, Lane, Route, carriage_lanes, horse_length, tick_count }

// The cabinet doesn't brake by itself, so the schedule outlasts the race. Every carriage keeps its
// lane and takes the same speeds, which keeps the gaps between them as they were.
const braking_speeds = [3, 2, 1, 0]

pub const schedule_ticks = tick_count + braking_speeds.size
pub type ScheduleTick = Int where 0 <= it < schedule_ticks

// Where a carriage is on the track, and the cells that it has covered since the tick before.
pub data Motion { lane: Lane, position: Int, speed: Int }

pub inline fn motion(route: Route, tick: ScheduleTick) -> Motion {
  if tick < tick_count {
    return Motion {
      lane: route.lanes[tick],
      position: track.position(route, tick),
      speed: track.speed(route, tick),
    }
  }

  step = tick - tick_count
  Motion {
    lane: route.lanes[tick_count - 1],
    position: track.position(route, tick_count - 1) + braking_speeds[..step + 1].sum(),
    speed: braking_speeds[step],
  }
}

pub proof fn ends_at_rest(race: Race, horse: Horse) {
  require horse < race.routes.size
  claim motion(race.routes[horse], schedule_ticks - 1).speed == 0
}

pub proof fn never_jumps_reverses_or_lurches(race: Race, horse: Horse, tick: ScheduleTick) {
  require horse < race.routes.size, tick > 0

  spec before = motion(race.routes[horse], tick - 1)
  spec now = motion(race.routes[horse], tick)
  claim now.position == before.position + now.speed and now.speed >= 0
  claim (now.speed - before.speed).abs() <= 1 and (now.lane - before.lane).abs() <= tick % 2
}

pub proof fn reservations_never_overlap(
  race: Race,
  horse: Horse,
  rival: Horse,
  tick: ScheduleTick,
) {
  require horse < rival < race.routes.size

  spec apart = separation(race, horse, rival, tick)
  claim apart.lanes.abs() >= carriage_lanes or apart.cells.abs() >= track.reserved_cells
}

// The table only knows about whole ticks, but carriages glide from one to the next.
// At `part / whole` of the way to a tick, two are in different lanes or have a cell between them.
pub proof fn carriages_never_touch(
  race: Race,
  horse: Horse,
  rival: Horse,
  tick: ScheduleTick,
  part: Int,
  whole: Int,
) {
  require horse < rival < race.routes.size, tick > 0, 0 <= part <= whole

  spec from = separation(race, horse, rival, tick - 1)
  spec to = separation(race, horse, rival, tick)
  claim gap(from.lanes, to.lanes, part, whole) >= whole * carriage_lanes
    or gap(from.cells, to.cells, part, whole) >= whole * (horse_length + 1)

  // Either they're apart along the track at one of the ticks, or they're apart across it at both.
  gap_holds(from.lanes, to.lanes, part, whole, carriage_lanes)
  gap_holds(from.cells, to.cells, part, whole, horse_length + 1)
}

spec data Separation { lanes: Int, cells: Int }

spec fn separation(race: Race, horse: Horse, rival: Horse, tick: ScheduleTick) -> Separation {
  require horse < race.routes.size, rival < race.routes.size

  (own, other) = (motion(race.routes[horse], tick), motion(race.routes[rival], tick))
  Separation { lanes: own.lane - other.lane, cells: own.position - other.position }
}

// `whole` times the size of a difference that's part of the way from one value to another.
spec fn gap(from: Int, to: Int, part: Int, whole: Int) -> Int {
  (whole * from + part * (to - from)).abs()
}

proof fn gap_holds(from: Int, to: Int, part: Int, whole: Int, least: Int) {
  require 0 <= part <= whole
  claim if min(from, to) >= least or max(from, to) <= -least {
    gap(from, to, part, whole) >= whole * least
  }
}
