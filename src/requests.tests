// Makes up requests for the tests.
import random
import ./field { Order }
import ./moment { Moment, Landmark, Margin }
import ./track { Horse }

pub type FieldSize = Int where 2 <= it <= 8

pub fn shuffled_order(size: Int, edit rng: random.Rng) -> Order {
  var horses = List.filled_by(size, horse => Horse(horse))
  rng.shuffle(edit horses)
  Order { horses }
}

// A photo finish, a moment at each stage for horses chosen at random, and a stumble for up to all
// of them.
pub fn compatible_moments(order: Order, edit rng: random.Rng) -> List<Moment> {
  size = order.horses.size
  pair = rng.sample(order.horses, 2).sorted()
  var moments: List<Moment> = [
    :fast_start(rng.below(size)),
    :breakaway(rng.below(size)),
    :duel(pair[0], pair[1]),
    :late_charge(order.horses[rng.below(size - 1)]),
    :photo_finish,
  ]
  for horse in rng.sample(order.horses, rng.between(0, size)) { moments.push(:stumble(horse)) }
  rng.shuffle(edit moments)
  moments
}

// The same, for a race that's won in any of the ways that can be asked for.
pub fn moments_with_any_win(order: Order, edit rng: random.Rng) -> List<Moment> {
  var moments = compatible_moments(order, edit rng)
  if rng.below(4) > 0 {
    moments.retain(moment => moment is not :photo_finish)
    if Margin.all.get(rng.below(8)) is some(margin) { moments.push(:win_by(margin)) }
  }

  if Landmark.all.get(rng.below(4)) is some(mark) {
    moments = moments.filter_map(moment => beside_lead(moment, mark, order.winner()))
    moments.push(:leads_from(mark))
  }

  rng.shuffle(edit moments)
  moments
}

// Gives the winner a moment that only a leader can have, and takes away one that no leader can.
fn beside_lead(moment: Moment, mark: Landmark, winner: Horse) -> Moment? {
  match moment {
    :fast_start(_) if mark is :start => :fast_start(winner)
    :breakaway(_) if mark is not :furlong => :breakaway(winner)
    :duel(a, _) if mark is not :furlong and a != winner => :duel(min(a, winner), max(a, winner))
    :late_charge(horse) if horse == winner => none
    else => moment
  }
}
