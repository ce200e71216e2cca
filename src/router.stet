// Finds one carriage's way through the space that the reservation table has left.
//
// A sweep from a leg's last tick back to its first works out every state from which the leg can be
// completed, for all lanes and offsets at once. A walk forward then stays inside those states, so
// it can follow its wishes greedily and never reach a dead end.
import cpu/simd512
import ./cells { Cells }
import ./part { Drifts, Part, any_drift, easing, gaining, steady }
import ./path { Path, max_leg_ticks }
import ./reservations { Floor, Table, slot, slots }
import ./track { LaneByte, OffsetByte, window_cells }

// For each wish, the offsets that are near enough to it.
pub type Tolerance = [Cells; window_cells]

// The poses at one tick from which the leg can be completed, by a carriage that eased to get there
// and by one that gained. A motor can't go straight from one of those to the other, but it can go
// to either from a steady speed, so a steady carriage can go on from the poses in both.
data Layer { eased: Floor = [u64(0); slots], gained: Floor = [u64(0); slots] }

// The sweep's working space, which is kept from one search to the next.
pub type Router { layers: [Layer; max_leg_ticks] = [Layer {}; max_leg_ticks] }

pub fn Router.new() -> Router { Router {} }

// Returns none if no drivable path plays the part, avoids reserved space, and stays within the
// tolerance of the wish.
pub fn Router.find_path(edit self, table: Table, part: Part, tolerance: Tolerance) -> Path? {
  if @sweep(table, part, tolerance) { @walk(part) } else { none }
}

// Returns whether the leg can be completed from the part's start.
simd fn Router.sweep(edit self, table: Table, part: Part, tolerance: Tolerance) -> Bool {
  simd512.enable()

  // The poses from which the next step's layer can be reached with each drift, before allowing for
  // the cell that it's lost or gained.
  var by_easing = [u64.max_value(); slots], by_holding = copy by_easing, by_gaining = copy by_easing
  for step in reverse 0..part.leg.last_step() + 1 {
    allowed = part.corridor[step] & tolerance[part.wish[step]]
    for k in 0..slots {
      open = table.floors[step][k] & allowed
      by_easing[k] = open & ((by_easing[k] <<% 1) | by_holding[k])
      by_gaining[k] = open & ((by_gaining[k] >> 1) | by_holding[k])
    }

    @layers[step].eased = by_easing
    @layers[step].gained = by_gaining
    if track.steering(part.leg.from + step) == 1 {
      by_easing = with_neighbors(by_easing)
      by_gaining = with_neighbors(by_gaining)
    }

    for k in 0..slots { by_holding[k] = by_easing[k] | by_gaining[k] }
    if step % 8 == 0 and is_empty(by_holding) { return false }

    drifts = part.drifts[step]
    if drifts != any_drift {
      if drifts & easing == 0 { by_easing = [u64(0); slots] }
      if drifts & steady == 0 { by_holding = [u64(0); slots] }
      if drifts & gaining == 0 { by_gaining = [u64(0); slots] }
    }
  }

  @layers[0].drifts_into(part.start.lane, part.start.offset) & Int(steady & part.drifts[0]) != 0
}

inline fn with_neighbors(floor: Floor) -> Floor {
  var merged = floor
  for k in 0..slots {
    merged[k] = floor[k]
      | (if k > 0 { floor[k - 1] } else { 0 })
      | (if k < slots - 1 { floor[k + 1] } else { 0 })
  }

  merged
}

inline fn is_empty(floor: Floor) -> Bool {
  var anywhere: Cells = 0
  for k in 0..slots { anywhere |= floor[k] }
  anywhere == 0
}

// The drifts that take a carriage from an offset to one of this layer's poses in a lane.
inline fn Layer.drifts_into(self, lane: Int, offset: Int) -> Int {
  require -1 <= lane <= track.last_lane + 1, 0 < offset < window_cells

  eased = (@eased[slot(lane)] >> (offset - 1)) & (easing | steady)
  gained = (@gained[slot(lane)] >> (offset - 1)) & (steady | gaining)
  Int(eased | gained)
}

// A move is one of three turns with one of three drifts. A set of moves has three bits for each
// turn, from left to right, which hold its `Drifts`.
const move_sets = 512
const every_turn = 0b001_001_001

data Move { turn: i8, drift: i8 }

// For each direction in which the wish may lie, and each set of moves, the one that ends nearest to
// it. How far off the wish is makes no difference, since it adds the same to each move's distance.
const best_moves: List<Move> =
  List.filled_by(9 * move_sets, at => { nearest_move(at % move_sets, move_at(at / move_sets)) })

fn move_at(bit: Int) -> Move { Move { turn: i8(bit / 3 - 1), drift: i8(bit % 3 - 1) } }

fn nearest_move(moves: Int, wish: Move) -> Move {
  offered = List.filled_by(9, bit => bit).filter(bit => (moves >> bit) & 1 == 1).map(move_at)
  offered.min_by(move => (move.turn - wish.turn).abs() + (move.drift - wish.drift).abs()) else wish
}

simd fn Router.walk(self, part: Part) -> Path {
  var path = Path.parked(part.start.lane, part.start.offset)
  var lane: Int = part.start.lane, offset: Int = part.start.offset, drift = 0
  for step in 1..=part.leg.last_step() {
    layer = @layers[step]
    var moves = layer.drifts_into(lane, offset) << 3
    if track.steering(part.leg.from + step) == 1 {
      moves |= layer.drifts_into(lane - 1, offset) | (layer.drifts_into(lane + 1, offset) << 6)
    }

    moves &= (drifts_after[drift + 1] & Int(part.drifts[step])) * every_turn
    direction = 3 * (part.wished_lane(step) - lane).sign() + (part.wish[step] - offset).sign() + 4
    move = best_moves[direction * move_sets + moves]
    (lane, offset, drift) = (lane + move.turn, offset + move.drift, move.drift)
    (path.lanes[step], path.offsets[step]) = (LaneByte(lane), OffsetByte(offset))
  }

  path.lanes[part.leg.last_step()..].fill(LaneByte(lane))
  path.offsets[part.leg.last_step()..].fill(OffsetByte(offset))
  path
}

const drifts_after = [3, 7, 6]
