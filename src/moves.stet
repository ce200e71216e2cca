// The nine moves that a carriage might make in a tick, and which of them it prefers.

// A turn across the lanes, or a drift, which is a carriage's speed less the window's.
pub type Unit = Int where -1 <= it <= 1
type UnitByte = i8 where -1 <= it <= 1

pub data Move { turn: UnitByte, drift: UnitByte }

// A set of drifts, with a bit for each.
pub type Drifts = u8
pub const easing: Drifts = 1
pub const steady: Drifts = 2
pub const gaining: Drifts = 4
pub const any_drift = easing | steady | gaining

// What a motor can do after easing, after holding steady and after gaining.
pub const drifts_after = [easing | steady, any_drift, steady | gaining]

pub inline fn direction(distance: Int) -> Unit { distance.clamp(-1, 1) }

// Of the drifts that are on offer for each turn, the move that ends nearest to a wish. Only the
// wish's direction matters, since its distance adds the same to every move's.
pub inline fn nearest(left: u64, straight: u64, right: u64, across: Unit, along: Unit) -> Move {
  require left <= any_drift, straight <= any_drift, right <= any_drift

  choices[(3 * across + along + 4) * move_sets + Int(left | (straight << 3) | (right << 6))]
}

// A set of moves has a bit for each, and the moves are numbered as `move_at` says.
const move_sets = 1 << 9

const choices: List<Move> =
  List.filled_by(9 * move_sets, at => { choose(at % move_sets, move_at(at / move_sets)) })

fn move_at(bit: Int) -> Move { Move { turn: i8(bit / 3 - 1), drift: i8(bit % 3 - 1) } }

// A tie goes to the left, and then to the slower. No carriage is ever offered the empty set.
fn choose(offer: Int, wish: Move) -> Move {
  offered = List.filled_by(9, bit => bit).filter(bit => (offer >> bit) & 1 == 1).map(move_at)
  offered.min_by(move => (move.turn - wish.turn).abs() + (move.drift - wish.drift).abs()) else wish
}
