// Makes up requests for the tests.
import random
import ./drama { Drama, Landmark, Margin }
import ./field { Order }
import ./track { Horse }

pub type FieldSize = Int where 2 <= it <= 8

pub fn shuffled_order(size: Int, edit rng: random.Rng) -> Order {
  var horses = List.filled_by(size, horse => Horse(horse))
  rng.shuffle(edit horses)
  Order { horses }
}

// A photo finish, a moment at each stage for horses chosen at random, and a stumble for up to all
// of them.
pub fn compatible_dramas(order: Order, edit rng: random.Rng) -> List<Drama> {
  size = order.horses.size
  pair = rng.sample(order.horses, 2).sorted()
  var dramas: List<Drama> = [
    :fast_start(rng.below(size)),
    :breakaway(rng.below(size)),
    :duel(pair[0], pair[1]),
    :late_charge(order.horses[rng.below(size - 1)]),
    :photo_finish,
  ]
  for horse in rng.sample(order.horses, rng.between(0, size)) { dramas.push(:stumble(horse)) }
  rng.shuffle(edit dramas)
  dramas
}

// The same, for a race that's won in any of the ways that can be asked for.
pub fn dramas_with_any_win(order: Order, edit rng: random.Rng) -> List<Drama> {
  var dramas = compatible_dramas(order, edit rng)
  if rng.below(4) > 0 {
    dramas.retain(drama => drama is not :photo_finish)
    if Margin.all.get(rng.below(8)) is some(margin) { dramas.push(:win_by(margin)) }
  }

  if Landmark.all.get(rng.below(4)) is some(mark) {
    dramas = dramas.filter_map(drama => beside_lead(drama, mark, order.winner()))
    dramas.push(:leads_from(mark))
  }

  rng.shuffle(edit dramas)
  dramas
}

// Gives the winner a moment that only a leader can have, and takes away one that no leader can.
fn beside_lead(drama: Drama, mark: Landmark, winner: Horse) -> Drama? {
  match drama {
    :fast_start(_) if mark is :start => :fast_start(winner)
    :breakaway(_) if mark is not :furlong => :breakaway(winner)
    :duel(a, _) if mark is not :furlong and a != winner => :duel(min(a, winner), max(a, winner))
    :late_charge(horse) if horse == winner => none
    else => drama
  }
}
