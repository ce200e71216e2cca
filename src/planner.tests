import random
import ./fixtures { planned }
import ./moment { Landmark, Margin }
import ./plain_planner
import ./requests { FieldSize, compatible_moments, moments_with_any_win, shuffled_order }
import ./track { Horse, tick_count }

// Judges a race from its positions alone, as a steward would.
fn expect_fair_and_close(race: Race, order: Order) {
  var home = List<Horse>()
  for tick in 0..tick_count {
    noses = race.routes.map(route => track.position(route, tick))
    arrivals = order.horses.filter(horse => noses[horse] >= 949 and not home.has(horse))
    expect arrivals.size <= 1
    if arrivals == [order.winner()] { expect noses[order.winner()] - noses[order.runner_up()] < 8 }
    home.extend(arrivals)
  }

  expect home == order.horses
}

test "every size of field gets a close race, in the order asked for" {
  seed = each(0..6)
  var rng = random.new(seed)
  order = shuffled_order(each(2..9), edit rng)
  expect_fair_and_close(planned(seed, order, []).race, order)
}

test "a seed repeats its race, and another seed doesn't" {
  order = Order { horses: [2, 0, 1, 4, 3] }
  expect plan(7, order, [])?.race.routes == plan(7, order, [])?.race.routes
  expect plan(7, order, [])?.race.routes != plan(8, order, [])?.race.routes
}

test "moments that don't contradict each other are all kept" {
  seed = each(0..4)
  var rng = random.new(seed)
  order = shuffled_order(each(2, 5, 8), edit rng)
  moments = compatible_moments(order, edit rng)
  made = planned(seed, order, moments)
  expect made.dropped == [] and made.race.moments == moments
  expect_fair_and_close(made.race, order)
}

test "a moment gives way to the order and to earlier moments, and a repeat counts once" {
  order = Order { horses: [2, 0, 1] }
  wanted: List<Moment> = [
    :late_charge(1),
    :breakaway(0),
    :breakaway(2),
    :breakaway(0),
    :late_charge(1),
    :late_charge(2),
  ]
  made = planned(1, order, wanted)
  expect made.race.moments == [:breakaway(0), :late_charge(2)]
  expect made.dropped == [
    Dropped { moment: :late_charge(1), reason: :contradicts_order },
    Dropped { moment: :breakaway(2), reason: :clashes_with(:breakaway(0)) },
  ]
  expect_fair_and_close(made.race, order)
}

test "a moment that the search can't fit in is dropped, and the order is kept" {
  // A full field with every kind of moment is hard enough that some seeds need a second start.
  order = Order { horses: [0, 1, 2, 3, 4, 5, 6, 7] }
  var dropped = List<Dropped>()
  for seed in 0..6 {
    var rng = random.new(seed)
    wanted = compatible_moments(order, edit rng)
    made = plan(seed, order, wanted, starts: 1) else panic("no plan")
    expect made.race.moments.size + made.dropped.size == wanted.size
    expect_fair_and_close(made.race, order)
    dropped.extend(made.dropped)
  }

  expect dropped.size > 0 and dropped.all(drop => drop.reason == :no_route_found)
}

expect plan(0, Order { horses: [0, 1] }, [], starts: 0) is none

// What a search might return in place of the right routes.
type Fault = works | finds_nothing | forgets_moment | collides | swaps_winner | jumps

fn faulty_routes(edit finder: Search, moments: [Moment], fault: Fault) -> List<Route>? {
  searched = if fault is :forgets_moment { moments.first_items(moments.size - 1) } else { moments }
  var routes = copy try finder.routes(searched)
  match fault {
    :works | :forgets_moment => {}
    :finds_nothing => return none
    :collides => (routes[0].lanes[0], routes[1].lanes[0]) = (3, 3)
    :swaps_winner => routes.swap(0, 1)
    :jumps => routes[2].offsets[0] -= 5
  }

  routes
}

test "whatever goes wrong in the search for a moment, it's dropped and the race still runs" {
  order = Order { horses: [1, 0, 2] }
  wanted: List<Moment> = [:stumble(2), :breakaway(2)]
  faults = [each(Fault.all), each(Fault.all)]
  var finder = Search.new(1, order, max_starts), searches = 0
  made = choose(order, wanted, moments => {
    searches += 1
    faulty_routes(edit finder, moments, if searches == 1 { :works } else { faults[searches - 2] })
  }) else panic("no plan")

  var kept = List<Moment>(), dropped = List<Dropped>()
  for at, moment in wanted {
    match faults[at] {
      :works => kept.push(moment)
      :finds_nothing => dropped.push(Dropped { moment, reason: :no_route_found })
      else => dropped.push(Dropped { moment, reason: :failed_check })
    }
  }

  expect made.dropped == dropped
  expect made.race.routes == plan(1, order, kept)?.race.routes and made.race.moments == kept
}

test "there's no plan if the routes for the order alone fail their check" {
  order = Order { horses: [1, 0, 2] }
  fault: Fault = each(:collides, :swaps_winner, :jumps)
  var finder = Search.new(1, order, max_starts)
  expect choose(order, [], moments => faulty_routes(edit finder, moments, fault)) is none
}

test "in a photo finish, the winner comes from behind and doesn't brake for the post" {
  made = planned(each(0..8), Order { horses: [1, 0] }, [:photo_finish])
  [second, winner] = made.race.routes else panic("two horses ran")
  expect winner.pose(284).offset < second.pose(284).offset
    and track.speed(winner, 300) >= track.pace
}

test "a stumble loses a length on every rival, even one that stumbles just before or after it" {
  var rng = random.new(each(0..3))
  order = shuffled_order(each(2, 3, 8), edit rng)
  stumblers = order.horses.first_items(each(1, 2, 8))
  made = planned(1, order, stumblers.map(horse => Moment.stumble(horse)))
  for horse in stumblers {
    start = 54 + 7 * horse
    run = made.race.routes.map(
      route => track.position(route, start + 8) - track.position(route, start)
    )
    expect run.count(cells => cells >= run[horse] + 8) == run.size - 1
  }
}

test "a horse that charges to a minor place still runs faster than the pace" {
  (seed, horses, others, horse): (Int, List<Horse>, List<Moment>, Horse) =
    each((39, [6, 2, 4, 1, 3, 0, 5, 7], [], 0), (436, [0, 1, 7, 4, 6, 5, 2, 3], [:duel(0, 6)], 2))
  made = planned(seed, Order { horses }, others + [:late_charge(horse)])
  route = made.race.routes[horse]
  expect made.dropped == []
  expect track.position(route, 300) - track.position(route, 250) > 50 * track.pace
}

test "a charger that could be boxed in still gains while it's being called" {
  order = Order { horses: [7, 1, 4, 0, 6, 2, 3, 5] }
  made = planned(227, order, [:late_charge(6)])
  route = made.race.routes[6]
  expect made.dropped == []
  expect track.position(route, 263) - track.position(route, 250) >= 13 * track.pace + 2
}

test "the runner-up isn't shown third, at the post or as second place is called" {
  (seed, horses, wanted): (Int, List<Horse>, List<Moment>) = each(
    (4347, [2, 1, 3, 4, 5, 6, 7, 0], []),
    (
      13382,
      [6, 4, 2, 0, 1, 5, 3],
      [
        :breakaway(3),
        :duel(0, 3),
        :stumble(6),
        :stumble(1),
        :stumble(4),
        :stumble(2),
        :late_charge(6),
        :win_by(:half),
        :stumble(5),
      ],
    ),
  )
  made = planned(seed, Order { horses }, wanted)
  expect made.dropped == []
  for tick in [300, 307] {
    noses = horses.map(horse => track.position(made.race.routes[horse], tick))
    expect noses.count(nose => nose > noses[1]) == 1
  }
}

test "a horse can charge to any place but the last, even straight from a duel" {
  var rng = random.new(each(0..3))
  order = shuffled_order(8, edit rng)
  (horse, rival) = (order.horses[each(0..7)], order.horses[7])
  wanted: List<Moment> = [:duel(min(horse, rival), max(horse, rival)), :late_charge(horse)]
  expect plan(1, order, wanted)?.race.moments == wanted
}

test "a late charger can win by any margin, or be beaten by it, even straight from a duel" {
  margin = each(Margin.all)
  place = each(0..7)
  var rng = random.new(place)
  order = shuffled_order(8, edit rng)
  (horse, rival) = (order.horses[place], order.horses[7])
  wanted: List<Moment> = [
    :duel(min(horse, rival), max(horse, rival)),
    :late_charge(horse),
    :win_by(margin),
  ]
  expect plan(1, order, wanted)?.race.moments == wanted
}

test "a winner from either row can lead from any point, though it stumbles and fights a duel" {
  winner: Horse = each(0..8)
  order = Order { horses: List.filled_by(8, place => Horse((winner + place) % 8)) }
  rival = order.horses[each(1, 7)]
  wanted: List<Moment> = [
    :leads_from(each(Landmark.all)),
    :stumble(winner),
    :duel(min(winner, rival), max(winner, rival)),
  ]
  expect plan(1, order, wanted)?.race.moments == wanted
}

test "a full field loses a moment in at most one request in a hundred, however it's won" {
  set_time_limit(120s)
  var losses = 0
  for seed in 0..200 {
    var rng = random.new(seed)
    order = shuffled_order(8, edit rng)
    made = planned(seed, order, moments_with_any_win(order, edit rng))
    expect made.dropped.all(drop => drop.reason is :no_route_found)
    if not made.dropped.is_empty() { losses += 1 }
  }

  expect losses <= 2
}

// slow/crowded.py does the same for many more requests.
test "the hardest request that's known loses a moment for at most 2 seeds in 100" {
  set_time_limit(120s)
  order = Order { horses: [2, 4, 0, 1, 3, 7, 6, 5] }
  wanted: List<Moment> = [
    :stumble(1),
    :stumble(4),
    :stumble(5),
    :stumble(7),
    :fast_start(4),
    :breakaway(7),
    :duel(5, 6),
    :late_charge(6),
    :win_by(:three),
  ]
  var losses = 0
  for seed in 0..100 {
    if plan(seed, order, wanted)?.race.moments != wanted { losses += 1 }
  }

  expect losses <= 2
}

fn poses(route: track.Route) -> [track.Pose; tick_count] {
  var all = [route.pose(0); tick_count]
  for tick in 0..tick_count { all[tick] = route.pose(tick) }
  all
}

fn expect_same_as_plain(seed: Int, order: Order, wanted: [Moment], starts: Int) {
  made = plan(seed, order, wanted, starts)
  plain = plain_planner.plan(seed, order, wanted, starts)
  expect made?.race.moments == plain?.kept
  expect made.map(found => found.race.routes.map(route => poses(route))) == plain?.routes
}

// With only a start or two, moments are dropped in the middle of a request, and others follow them.
test "crowded requests get the plain planner's races" {
  set_time_limit(120s)
  seed = each(0..4)
  var rng = random.new(seed)
  order = shuffled_order(8, edit rng)
  expect_same_as_plain(seed, order, compatible_moments(order, edit rng), each(1, 2))
}

test "a race whose first finish is turned down gets the plain planner's race" {
  set_time_limit(120s)
  (seed, horses, wanted): (Int, List<Horse>, List<Moment>) =
    each((227, [7, 1, 4, 0, 6, 2, 3, 5], [:late_charge(6)]), (4347, [2, 1, 3, 4, 5, 6, 7, 0], []))
  expect_same_as_plain(seed, Order { horses }, wanted, max_starts)
}

test "any request gets the plain planner's race" (seed: Int, size: FieldSize, count: u8) {
  set_time_limit(120s)
  var rng = random.new(seed)
  order = shuffled_order(size, edit rng)
  offered = compatible_moments(order, edit rng) + compatible_moments(order, edit rng)
  expect_same_as_plain(seed, order, rng.sample(offered, count % 8), max_starts)
}

test "any way of winning gets the plain planner's race" (seed: Int, size: FieldSize, count: u8) {
  set_time_limit(120s)
  var rng = random.new(seed)
  order = shuffled_order(size, edit rng)
  offered = moments_with_any_win(order, edit rng) + moments_with_any_win(order, edit rng)
  var wanted = rng.sample(offered, count % 6) + offered.filter(moment => moment.horses().is_empty())
  rng.shuffle(edit wanted)
  expect_same_as_plain(seed, order, wanted, max_starts)
}
