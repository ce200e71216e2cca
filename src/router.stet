// Finds one carriage's way through the space that the reservation table has left.
//
// A sweep from a leg's last tick back to its first works out every state from which the leg can be
// completed, for all lanes and offsets at once. A walk forward then stays inside those states, so
// it can follow its wishes greedily and never reach a dead end.
import masks
import cpu/simd512
import ./cells { Cells }
import ./moves { Unit, easing, gaining, steady }
import ./part { Part }
import ./path { Path, Step, max_leg_ticks }
import ./reservations { Floor, Space, slot, slots }
import ./track { Lane, LaneByte, Offset, OffsetByte, last_lane, window_cells }

// For each wish, the offsets that are near enough to it. A tight tolerance makes a carriage steer
// around a slower one, where a loose one would let it sit behind.
const tight = cells.neighborhoods(2)
const loose = cells.neighborhoods(6)

// Those two leave most of each word empty, so one sweep does both. The tight one's bits are rotated
// by half a word, and no wish changes fast enough for them to meet the others.
const half_word = window_cells / 2
const rotated_tight: List<Cells> = tight.map(offsets => offsets.rotate_left(half_word))

// The poses at one tick from which the leg can be completed, by a carriage that eased to get there
// and by one that gained. A motor can't go straight from one of those to the other, but it can go
// to either from a steady speed, so a steady carriage can go on from the poses in both.
data Layer { eased: Floor = [u64(0); slots], gained: Floor = [u64(0); slots] }

// The sweep's working space, which is kept from one search to the next.
pub type Router { layers: Box<[Layer; max_leg_ticks]> }

pub fn Router.new() -> Router { Router { layers: Box.of([Layer {}; max_leg_ticks]) } }

// Returns a drivable path that plays the part in the free space, within the tightest tolerance that
// has one, or else at any distance from the wish.
pub fn Router.find_path(edit self, free: Space, part: Part) -> Path? {
  if @sweep_near(free, part) {
    if @can_start(part, half_word) { return @walk(part, half_word) }
    if @can_start(part, 0) { return @walk(part, 0) }
  }

  if @sweep_anywhere(free, part) and @can_start(part, 0) { @walk(part, 0) } else { none }
}

inline fn Router.can_start(self, part: Part, rotation: Int) -> Bool {
  @layers.value[0].drifts_from(part.start.lane, part.start.offset + rotation)
      & steady
      & part.drifts[0]
    != 0
}

simd fn Router.sweep_near(edit self, free: Space, part: Part) -> Bool {
  simd512.enable()
  @sweep(free, part, is_near: true)
}

simd fn Router.sweep_anywhere(edit self, free: Space, part: Part) -> Bool {
  simd512.enable()
  @sweep(free, part, is_near: false)
}

// Fills the layers, or gives up and returns false once one of them is empty.
inline fn Router.sweep(edit self, free: Space, part: Part, is_near: Bool) -> Bool {
  // The poses from which the next tick's layer can be reached with each drift, before allowing for
  // the cell that's lost or gained. They aren't in a record, which would keep them out of
  // registers.
  var ease = [u64.max_value(); slots], hold = copy ease, gain = copy ease
  var left: Int = part.leg.last_step() + 1
  while left > 0 {
    can_steer = track.steering(part.leg.from + left - 1) == 1
    if left >= 4 and can_steer and part.has_no_forced_drift(left - 4) {
      @step_back(edit ease, edit hold, edit gain, free, part, left - 1, is_near, can_steer: true)
      @step_back(edit ease, edit hold, edit gain, free, part, left - 2, is_near, can_steer: false)
      @step_back(edit ease, edit hold, edit gain, free, part, left - 3, is_near, can_steer: true)
      @step_back(edit ease, edit hold, edit gain, free, part, left - 4, is_near, can_steer: false)
      left -= 4
      if is_empty(hold) { return false }
    } else {
      left -= 1
      @step_back(edit ease, edit hold, edit gain, free, part, left, is_near, can_steer)
      drifts = part.drifts[left]
      if drifts & easing == 0 { ease = [u64(0); slots] }
      if drifts & steady == 0 { hold = [u64(0); slots] }
      if drifts & gaining == 0 { gain = [u64(0); slots] }
    }
  }

  true
}

inline fn Router.step_back(
  edit self,
  edit ease: Floor,
  edit hold: Floor,
  edit gain: Floor,
  free: Space,
  part: Part,
  step: Step,
  is_near: Bool,
  can_steer: Bool,
) {
  wished = part.wish[step]
  allowed = if is_near { part.corridor[step] & loose[wished] } else { part.corridor[step] }
  var eased = [u64(0); slots], gained = [u64(0); slots]
  for k in 0..slots {
    var open = free[step][k] & allowed
    if is_near { open |= open.rotate_left(half_word) & rotated_tight[wished] }
    eased[k] = open & (ease[k].rotate_left(1) | hold[k])
    gained[k] = open & (gain[k].rotate_right(1) | hold[k])
  }

  @layers.value[step].eased = eased
  @layers.value[step].gained = gained
  ease = if can_steer { with_neighbors(eased) } else { eased }
  gain = if can_steer { with_neighbors(gained) } else { gained }
  for k in 0..slots { hold[k] = ease[k] | gain[k] }
}

inline fn with_neighbors(floor: Floor) -> Floor {
  var merged = floor
  for k in 0..slots {
    merged[k] = floor[k]
      | (if k > 0 { floor[k - 1] } else { 0 })
      | (if k < slots - 1 { floor[k + 1] } else { 0 })
  }

  merged
}

inline fn is_empty(floor: Floor) -> Bool { masks.bitmask_x16(k => floor[k] != 0) == 0 }

// The drifts that take a carriage from a bit of its lane's word to one of this layer's poses.
inline fn Layer.drifts_from(self, lane: Int, bit: Int) -> u64 {
  require -1 <= lane <= last_lane + 1, 0 <= bit < 2 * window_cells

  // This brings the bit before it to the bottom of the word.
  turn = (1 - bit) & (window_cells - 1)
  (@eased[slot(lane)].rotate_left(turn) & (easing | steady))
    | (@gained[slot(lane)].rotate_left(turn) & (steady | gaining))
}

simd fn Router.walk(self, part: Part, rotation: Int) -> Path {
  require 0 <= rotation <= half_word

  var path = Path.parked(part.start.lane, part.start.offset)
  var lane: Lane = part.start.lane, offset: Offset = part.start.offset, drift: Unit = 0
  for step in 1..part.leg.last_step() + 1 {
    layer = @layers.value[step]
    allowed = moves.drifts_after[drift + 1] & part.drifts[step]
    straight = layer.drifts_from(lane, offset + rotation) & allowed
    drift = moves.direction(part.wish[step] - offset)
    is_on_course = (straight >> (drift + 1)) & 1 == 1
    if track.steering(part.leg.from + step) == 0 {
      if not is_on_course { drift = moves.nearest(0, straight, 0, 0, drift).drift }
    } else if not is_on_course or part.wished_lane(step) != lane {
      left = layer.drifts_from(lane - 1, offset + rotation) & allowed
      right = layer.drifts_from(lane + 1, offset + rotation) & allowed
      move =
        moves.nearest(left, straight, right, moves.direction(part.wished_lane(step) - lane), drift)
      (lane, drift) = (lane + move.turn, move.drift)
    }

    offset += drift
    (path.lanes[step], path.offsets[step]) = (LaneByte(lane), OffsetByte(offset))
  }

  path.lanes[part.leg.last_step()..].fill(LaneByte(lane))
  path.offsets[part.leg.last_step()..].fill(OffsetByte(offset))
  path
}
