// One carriage's way through one leg of the race, as rows of bytes that vectors can work on.
import ./track { Lane, LaneByte, Offset, OffsetByte, Pose, Route, Tick, are_apart }

// The longest leg is the run-in, which has this many ticks, counting both ends.
pub const max_leg_ticks = 70

// A row is rounded up to whole vectors.
pub const row_size = 96

// A count of ticks from the start of a leg.
pub type Step = Int where 0 <= it < max_leg_ticks

// A stretch of the race. Every carriage runs at the window's speed at both ends of it.
pub data Leg { from: Tick, to: Tick } where from < to < from + max_leg_ticks

pub inline fn Leg.step_at(self, tick: Tick) -> Step { tick - @from }
pub inline fn Leg.last_step(self) -> Step { @to - @from }

// The pose at each step. The last one is repeated to the end of the row.
pub data Path { lanes: [LaneByte; row_size], offsets: [OffsetByte; row_size] }

pub fn Path.parked(lane: Lane, offset: Offset) -> Path {
  Path { lanes: [LaneByte(lane); row_size], offsets: [OffsetByte(offset); row_size] }
}

pub inline fn Path.pose(self, step: Int) -> Pose {
  require 0 <= step < row_size

  Pose { lane: @lanes[step], offset: @offsets[step] }
}

pub fn Path.copy_to(self, edit route: Route, leg: Leg) {
  route.lanes[leg.from..leg.to + 1].copy_from(@lanes[..leg.last_step() + 1])
  route.offsets[leg.from..leg.to + 1].copy_from(@offsets[..leg.last_step() + 1])
}

pub spec fn never_meet(a: Path, b: Path) -> Bool {
  every step in 0..row_size { are_apart(a.pose(step), b.pose(step)) }
}

pub inline fn Path.avoids(self, other: Path) -> Bool {
  claim result == never_meet(self, other)

  track.are_rows_apart(@lanes, @offsets, other.lanes, other.offsets)
}
