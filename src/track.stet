// The cabinet's measurements, and what its motors can do.
//
// The floor under the turf is a grid, with lanes across it and cells along it. The field always
// runs inside a window of 64 cells that travels down the track, so one lane at one tick is one u64.
import masks

pub const lane_count = 16
pub const window_cells = 64
pub const tick_count = 320
pub const max_horses = 8

// A horse stands on one lane, and its carriage takes four, including the clearance at its sides.
// Both are this many cells long.
pub const horse_length = 8
pub const carriage_lanes = 4

// How many carriages fit side by side.
pub const abreast = lane_count / carriage_lanes

// A carriage also reserves some cells behind it, since a gap can close by two cells in a tick.
const clearance = 3
pub const reserved_cells = horse_length + clearance

// The window's speed once the race is under way, in cells a tick. It gains one a tick until then.
pub const pace = 3

pub const last_lane = lane_count - carriage_lanes
pub const min_offset = reserved_cells - 1
pub const max_offset = window_cells - 1

// The winning post passes through the window, and is at this offset when the winner reaches it.
pub const winning_tick = 300
pub const winning_offset = 52
pub const post = window_start(winning_tick) + winning_offset

// The fewest ticks in which a call can be read.
pub const reading_ticks = 7

// Horses count from 0 here, and from 1 wherever a person sees them.
pub type Horse = Int where 0 <= it < max_horses
pub type Tick = Int where 0 <= it < tick_count

// The first of the lanes that a carriage covers.
pub type Lane = Int where 0 <= it <= last_lane

// The cell of the window that holds a horse's nose, which is also the front of its carriage.
pub type Offset = Int where min_offset <= it <= max_offset

// The same two, as they're stored.
pub type LaneByte = u8 where it <= last_lane
pub type OffsetByte = u8 where min_offset <= it <= max_offset

pub data Pose { lane: Lane, offset: Offset }

// Where one carriage is at each tick.
pub data Route { lanes: [LaneByte; tick_count], offsets: [OffsetByte; tick_count] }

pub inline fn Route.parked(pose: Pose) -> Route {
  Route { lanes: [LaneByte(pose.lane); tick_count], offsets: [OffsetByte(pose.offset); tick_count] }
}

pub inline fn Route.pose(self, tick: Tick) -> Pose {
  Pose { lane: @lanes[tick], offset: @offsets[tick] }
}

// How far down the track the window has traveled.
pub fn window_start(tick: Tick) -> Int {
  if tick < pace { tick * (tick + 1) / 2 } else { pace * tick - pace * (pace - 1) / 2 }
}

// The cell of the track that holds the horse's nose.
pub fn position(route: Route, tick: Tick) -> Int { window_start(tick) + route.offsets[tick] }

// Whether a horse is ahead of every other by at least the margin.
pub spec fn is_clear(routes: [Route], horse: Int, margin: Int, tick: Tick) -> Bool {
  every rival in 0..routes.size {
    rival == horse or ahead_by(routes, horse, rival, tick) >= margin
  }
}

pub spec fn ahead_by(routes: [Route], horse: Int, rival: Int, tick: Tick) -> Int {
  position(routes[horse], tick) - position(routes[rival], tick)
}

pub fn is_home(route: Route, tick: Tick) -> Bool { position(route, tick) >= post }

pub fn reaches_post(route: Route, tick: Tick) -> Bool {
  tick > 0 and is_home(route, tick) and not is_home(route, tick - 1)
}

// The cells covered since the tick before.
pub fn speed(route: Route, tick: Tick) -> Int {
  if tick == 0 { 0 } else { position(route, tick) - position(route, tick - 1) }
}

// How many lanes a carriage may cross on its way to this tick. It can steer on every other one.
pub fn steering(tick: Tick) -> Int { tick % 2 }

// Whether the motors can follow a route.
pub spec fn is_drivable(route: Route) -> Bool {
  every tick in 1..tick_count { can_reach(route, tick) }
}

// The same, with most of the ticks judged side by side.
pub simd fn Route.can_be_driven(self) -> Bool {
  claim result == is_drivable(self)

  // Once the window holds its pace, the offsets alone say how the speed changes. Each block starts
  // on an even tick, and the last overlaps the one before it.
  for block in 0..tick_count / 32 {
    invariant every tick in pace + 1..min(pace + 1 + 32 * block, tick_count) {
      can_reach(self, tick)
    }

    first = min(pace + 1 + 32 * block, tick_count - 32)
    faults = masks.bitmask_x32(k => @has_fault(first + k, u8(k % 2)))
    if faults != 0 { return false }
  }

  every tick in 1..pace + 1 { can_reach(self, tick) }
}

inline fn Route.has_fault(self, tick: Tick, max_turn: u8) -> Bool {
  require tick > pace
  claim if max_turn == steering(tick) { result == not can_reach(self, tick) }

  (distance(@offsets[tick], @offsets[tick - 1]) > 1)
    | (distance(@offsets[tick] + @offsets[tick - 2], 2 * @offsets[tick - 1]) > 1)
    | (distance(@lanes[tick], @lanes[tick - 1]) > max_turn)
}

fn can_reach(route: Route, tick: Tick) -> Bool {
  require tick > 0

  speed(route, tick) > 0
    and (speed(route, tick) - speed(route, tick - 1)).abs() <= 1
    and (route.pose(tick).offset - route.pose(tick - 1).offset).abs() <= 1
    and (route.pose(tick).lane - route.pose(tick - 1).lane).abs() <= steering(tick)
}

pub fn Pose.reserves(self, lane: Int, cell: Int) -> Bool {
  @lane <= lane < @lane + carriage_lanes and @offset - reserved_cells < cell <= @offset
}

pub fn are_apart(a: Pose, b: Pose) -> Bool {
  (a.lane - b.lane).abs() >= carriage_lanes or (a.offset - b.offset).abs() >= reserved_cells
}

// The same for each pose in two rows, which are judged side by side.
pub inline fn are_rows_apart(
  lanes: [LaneByte],
  offsets: [OffsetByte],
  other_lanes: [LaneByte],
  other_offsets: [OffsetByte],
) -> Bool {
  require offsets.size == lanes.size,
    other_lanes.size == lanes.size,
    other_offsets.size == lanes.size
  require lanes.size % 32 == 0
  claim result == every at in 0..lanes.size {
    are_apart(
      Pose { lane: lanes[at], offset: offsets[at] },
      Pose { lane: other_lanes[at], offset: other_offsets[at] },
    )
  }

  var clashes: u32 = 0
  for block in 0..lanes.size / 32 {
    clashes |= masks.bitmask_x32(k => {
      at = 32 * block + k
      (distance(lanes[at], other_lanes[at]) < carriage_lanes)
        & (distance(offsets[at], other_offsets[at]) < reserved_cells)
    })
  }

  clashes == 0
}

inline fn distance(a: u8, b: u8) -> u8 { max(a, b) - min(a, b) }

// Two carriages are apart exactly when there's no space that both reserve.
pub proof fn apart_means_no_shared_space(a: Pose, b: Pose, lane: Int, cell: Int) {
  claim if are_apart(a, b) { not (a.reserves(lane, cell) and b.reserves(lane, cell)) }
  claim if not are_apart(a, b) and lane == max(a.lane, b.lane) and cell == min(a.offset, b.offset) {
    a.reserves(lane, cell) and b.reserves(lane, cell)
  }
}
