// What a script asks of one carriage in one leg.
import ./cells { Cells }
import ./moves { Drifts, any_drift, easing, gaining, steady }
import ./path { Leg, Path, Step, max_leg_ticks, row_size }
import ./track { Horse, Lane, LaneByte, Offset, OffsetByte, Pose, Tick, max_offset, pace }

pub data Part {
  leg: Leg = Leg { from: 0, to: 1 },
  start: Pose = Pose { lane: 0, offset: track.min_offset },
  // It would like to be in one lane, and from a certain step in another.
  first_lane: Lane = 0,
  second_lane: Lane = 0,
  moves_over_at: Step = 0,
  // The offset that it would like at each step, which needn't be drivable.
  wish: [OffsetByte; row_size] = [OffsetByte(track.min_offset); row_size],
  // The offsets that it may have at each step, and the drifts with which it may arrive.
  corridor: [Cells; max_leg_ticks] = [u64(0); max_leg_ticks],
  drifts: [Drifts; row_size] = [Drifts(0); row_size],
}

// Starts again, as a part that would like to stay where it is, and may go anywhere.
pub inline fn Part.begin(edit self, leg: Leg, start: Pose) {
  (@leg, @start, @first_lane, @second_lane) = (leg, start, start.lane, start.lane)
  @wish.fill(OffsetByte(start.offset))
  @corridor.fill(u64.max_value())
  @drifts.fill(any_drift)
  @drifts[0] = steady
  @drifts[leg.last_step()] = steady

  // While the window speeds up, the motors have nothing to spare.
  for tick in leg.from..=pace { @drifts[leg.step_at(tick)] = steady }
}

pub inline fn Part.wished_lane(self, step: Int) -> Lane {
  if step < @moves_over_at { @first_lane } else { @second_lane }
}

// Whether it may have any drift at this step and the three after it.
pub inline fn Part.has_no_forced_drift(self, step: Step) -> Bool {
  @drifts.load_le32(step) == 0x0101_0101 * u32(any_drift)
}

// Wishes to move evenly to an offset between two ticks, and then to stay there.
pub inline fn Part.head_for(edit self, offset: Offset, from: Tick, to: Tick) {
  // The router counts on a wish that moves less than 20 cells in a tick.
  require to - from >= 3

  // This counts in 65,536ths of a cell, from the side of the cell that rounds toward the start.
  // Rounding the slope up adds too little in a leg to reach another cell.
  (first, last) = (@leg.step_at(from), @leg.step_at(to))
  start = Int(@wish[first])
  slope = (offset - start).sign() * ((offset - start).abs() << 16).ceil_div(last - first)
  var exact = (start << 16) + if slope < 0 { 0xffff } else { 0 }
  for edit wished in @wish[first + 1..last] {
    exact += slope
    wished = OffsetByte(exact >> 16)
  }

  @wish[last..].fill(OffsetByte(offset))
}

// Keeps the carriage within some offsets from one tick to another, including both.
pub inline fn Part.confine(edit self, offsets: Cells, from: Tick, to: Tick) {
  for edit allowed in @corridor[@leg.step_at(from)..@leg.step_at(to) + 1] { allowed &= offsets }
}

// Allows only these drifts on the way to each tick from one to another, including both.
pub inline fn Part.limit_drifts(edit self, drifts: Drifts, from: Tick, to: Tick) {
  for edit allowed in @drifts[@leg.step_at(from)..@leg.step_at(to) + 1] { allowed &= drifts }
}

// Keeps a horse strictly ahead, from a tick to the end of the leg. Each carriage is routed alone,
// so the leader's wish is a line that it can't fall behind and the rest can't reach.
pub fn keep_in_front(edit parts: [Part], leader: Horse, from: Tick) {
  leg = parts[leader].leg
  for tick in from..=leg.to {
    front = cells.span(parts[leader].wish[leg.step_at(tick)], max_offset)
    for horse, edit part in parts {
      part.confine(if horse == leader { front } else { ~front }, tick, tick)
    }
  }
}

// Changes each of the wish's moves to the nearest drift that's allowed.
pub fn Part.bend_wish(edit self) {
  var before = Int(@wish[0]), bent = before
  for step in 1..@leg.last_step() + 1 {
    wished = Int(@wish[step])
    bent += moves.nearest(0, @drifts[step], 0, 0, moves.direction(wished - before)).drift
    bent = bent.clamp(track.min_offset, max_offset)
    (before, @wish[step]) = (wished, OffsetByte(bent))
  }

  @wish[@leg.last_step()..].fill(OffsetByte(bent))
}

// The path that has every wished offset and makes straight for each wished lane, if the motors and
// the corridor allow it. No path is nearer to the wish, so the router would choose it if it's free.
pub simd fn Part.ideal_path(self) -> Path? {
  if not @is_wish_allowed() { return none }

  // It steers on odd ticks, so these count the turns that it has had by each step.
  parity = u8(@leg.from % 2)
  turns_at_end = (u8(@leg.last_step()) + 1 - parity) / 2
  turns_at_move = min((u8(max(@moves_over_at, 1)) - parity) / 2, turns_at_end)
  (start, first, second) = (LaneByte(@start.lane), LaneByte(@first_lane), LaneByte(@second_lane))

  var lanes = [start; row_size]
  for step in 0..row_size {
    turns = min((u8(step) + 1 - parity) / 2, turns_at_end)
    early = min(turns, turns_at_move)
    lanes[step] = toward(toward(start, first, early), second, turns - early)
  }

  Path { lanes, offsets: @wish }
}

// Where a carriage gets to in this many turns, on its way from one lane to another.
inline fn toward(from: LaneByte, to: LaneByte, turns: u8) -> LaneByte {
  require turns < row_size

  max(min(to, from + turns), from - min(from, turns))
}

inline fn Part.is_wish_allowed(self) -> Bool {
  var faults = u8(@drifts[0] & steady == 0) | u8(@drifts[1] & drift_bit(@drift_at(1)) == 0)

  // This goes a little past the longest leg, to make whole vectors.
  for step in 2..82 {
    (before, drift) = (@drift_at(step - 1), @drift_at(step))
    faults |= u8(@drifts[step] & drift_bit(drift) == 0) | u8((drift - before).abs() > 1)
  }

  var inside: Cells = 1
  for step in 0..max_leg_ticks { inside &= @corridor[step] >> @wish[step] }
  faults == 0 and inside == 1
}

inline fn Part.drift_at(self, step: Int) -> i8 {
  require 0 < step < row_size

  i8(@wish[step]) - i8(@wish[step - 1])
}

inline fn drift_bit(drift: i8) -> u8 {
  if drift == -1 { easing } else if drift == 0 { steady } else if drift == 1 { gaining } else { 0 }
}
