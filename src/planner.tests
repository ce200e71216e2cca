fn shuffled_order(size: Int, edit rng: random.Rng) -> Order {
  var horses = List.filled_by(size, horse => Horse(horse))
  rng.shuffle(edit horses)
  Order { horses }
}

// Judges a race from its positions alone, as a steward would.
fn expect_fair_and_close(race: Race, order: Order) {
  var home = List<Horse>()
  for tick in 0..tick_count {
    noses = race.routes.map(route => track.position(route, tick))
    arrivals = order.horses.filter(horse => noses[horse] >= 949 and not home.has(horse))
    expect arrivals.size <= 1
    if arrivals == [order.winner()] { expect noses[order.winner()] - noses[order.runner_up()] < 8 }
    home.extend(arrivals)
  }

  expect home == order.horses
}

test "every size of field gets a close race, in the order asked for" {
  seed = each(0..6)
  var rng = random.new(seed)
  order = shuffled_order(each(2..9), edit rng)
  expect_fair_and_close(plan(seed, order) else panic("no plan"), order)
}

test "a seed repeats its race, and another seed doesn't" {
  order = Order { horses: [2, 0, 1, 4, 3] }
  expect plan(7, order)?.routes == plan(7, order)?.routes
  expect plan(7, order)?.routes != plan(8, order)?.routes
}
