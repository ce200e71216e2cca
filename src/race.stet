// An accepted plan. Only `Race.accept` can make one, so whatever the planner tries, a race that's
// shown keeps the rules below.
import ./field { Order }
import ./moment { Margin, Moment, is_seen }
import ./track {
  Horse, Route, Tick, are_apart, horse_length, is_clear, is_drivable, is_home, position,
  reaches_post, reading_ticks, tick_count,
}

// `routes[horse]` is that horse's route.
pub type Race {
  pub readonly order: Order,
  pub readonly moments: List<Moment>,
  pub readonly routes: List<Route>,
}
  claim @routes.size == @order.horses.size
  claim every horse in 0..@routes.size {
    every rival in 0..@routes.size { horse == rival or never_meet(@routes[horse], @routes[rival]) }
  }
  claim every route in @routes { is_drivable(route) }
  claim finishes_in_order(@routes, @order)
  claim @moments.any(moment => moment is :win_by(_)) or every tick in 0..tick_count {
    is_close(@routes[@order.winner()], @routes[@order.runner_up()], tick)
  }
  claim every tick in 0..tick_count {
    if is_home(@routes[@order.winner()], tick) { is_clear(@routes, @order.winner(), 1, tick) }
  }
  // From tick 300, or the win if that's sooner, only the winner is ever ahead of the runner-up.
  claim every tick in 0..tick_count {
    if tick >= 300 or is_home(@routes[@order.winner()], tick) {
      every rival in 0..@routes.size {
        rival == @order.horses[0] or track.ahead_by(@routes, rival, @order.horses[1], tick) <= 0
      }
    }
  }
  claim leaves_time_for_calls(@routes[@order.winner()], @routes[@order.runner_up()])
  claim every moment in @moments { is_seen(moment, @routes, @order) }

// Returns none unless every horse has a drivable route that keeps clear of the others, and they
// finish in order, with a winner that stays ahead and a runner-up that isn't passed, and show all
// of the moments. Unless one of those sets the margin, there has to be less than a length between
// the first two, who both have to be home in time to be called.
pub fn Race.accept(order: Order, moments: [Moment], take routes: List<Route>) -> Race? {
  claim if result is some(race) {
    race.order == order and race.moments == moments and race.routes == old routes
  }

  // It refuses nothing that keeps the rules.
  claim every race: Race {
    if race.order == order and race.moments == moments and race.routes == old routes {
      result is not none
    }
  }

  if routes.size != order.horses.size or not are_all_apart(routes) { return none }
  if not routes.all(route => route.can_be_driven()) or not finishes_in_order(routes, order) {
    return none
  }

  (winner, runner_up) = (routes[order.winner()], routes[order.runner_up()])
  if not moments.any(moment => moment is :win_by(_))
      and not every tick in post_in_reach..tick_count { is_close(winner, runner_up, tick) } {
    return none
  }

  if not leads_after_post(routes, order.winner()) { return none }
  if not holds_second_place(routes, order) { return none }
  if not leaves_time_for_calls(winner, runner_up) { return none }
  if not moments.all(moment => moment.fits_field(order) and moment.happens_in(routes, order)) {
    return none
  }

  Race { order, moments, routes }
}

simd fn are_all_apart(routes: [Route]) -> Bool {
  claim result == every horse in 0..routes.size {
    every rival in 0..horse { never_meet(routes[horse], routes[rival]) }
  }

  for horse, route in routes {
    for other in routes[..horse] {
      if not track.are_rows_apart(route.lanes, route.offsets, other.lanes, other.offsets) {
        return false
      }
    }
  }

  true
}

spec fn never_meet(a: Route, b: Route) -> Bool {
  every tick in 0..tick_count { are_apart(a.pose(tick), b.pose(tick)) }
}

// Every horse gets home, at least a tick after each one that's meant to beat it.
fn finishes_in_order(routes: [Route], order: Order) -> Bool {
  require routes.size == order.horses.size

  every place, horse in order.horses {
    is_home(routes[horse], tick_count - 1)
      and order.horses[..place].all(better => beats(routes[better], routes[horse]))
  }
}

fn beats(first: Route, second: Route) -> Bool {
  claim result == every tick in 0..tick_count {
    not is_home(second, tick) or (tick > 0 and is_home(first, tick - 1))
  }

  every tick in post_in_reach..tick_count { not is_home(second, tick) or is_home(first, tick - 1) }
}

// Whether the runner-up is within a length, if this is when the winner reaches the post.
fn is_close(winner: Route, runner_up: Route, tick: Tick) -> Bool {
  not reaches_post(winner, tick)
    or position(winner, tick) - position(runner_up, tick) < horse_length
}

// A rival that caught the winner would cut short the call of the win.
fn leads_after_post(routes: [Route], winner: Horse) -> Bool {
  require winner < routes.size
  claim result == every tick in 0..tick_count {
    if is_home(routes[winner], tick) { is_clear(routes, winner, 1, tick) }
  }

  every rival in 0..routes.size {
    rival == winner or every tick in post_in_reach..tick_count {
      routes[rival].offsets[tick] < routes[winner].offsets[tick]
        or not is_home(routes[winner], tick)
    }
  }
}

// Players would dispute second place if another horse were ahead of the runner-up after the win.
pub fn holds_second_place(routes: [Route], order: Order) -> Bool {
  every rival in 0..routes.size {
    rival == order.winner() or every tick in post_in_reach..tick_count {
      routes[rival].offsets[tick] <= routes[order.runner_up()].offsets[tick]
        or (tick < track.winning_tick and not is_home(routes[order.winner()], tick))
    }
  }
}

// Whether the win's call and then second place's could both be read before the race ends.
fn leaves_time_for_calls(winner: Route, runner_up: Route) -> Bool {
  is_home(winner, tick_count - 2 * reading_ticks) and is_home(runner_up, tick_count - reading_ticks)
}

// The first tick at which the post is inside the window.
const post_in_reach = track.winning_tick - (track.max_offset - track.winning_offset) / track.pace

// The lemmas from here on follow from the claims on the type `Race`, and say what any race that was
// accepted is like on the cabinet.
pub proof fn winner_is_home_first(race: Race, tick: Tick) {
  claim if reaches_post(race.routes[race.order.winner()], tick) {
    every rival in 0..race.routes.size {
      rival == race.order.winner() or not is_home(race.routes[rival], tick)
    }
  }

  field.has_every_horse(race.order)
}

pub proof fn no_space_is_shared(
  race: Race,
  horse: Horse,
  rival: Horse,
  tick: Tick,
  lane: Int,
  cell: Int,
) {
  require horse < rival < race.routes.size
  claim not (race.routes[horse].pose(tick).reserves(lane, cell)
    and race.routes[rival].pose(tick).reserves(lane, cell))
}

pub proof fn no_place_is_shared_or_swapped(race: Race, better: Size, worse: Size, tick: Tick) {
  require better < worse < race.order.horses.size

  spec first = race.routes[race.order.horses[better]]
  spec second = race.routes[race.order.horses[worse]]
  claim is_home(first, tick_count - 1) and is_home(second, tick_count - 1)
  claim if is_home(second, tick) { tick > 0 and is_home(first, tick - 1) }
}

pub proof fn margin_is_as_asked(race: Race, margin: Margin, tick: Tick) {
  require race.moments.has(:win_by(margin)), reaches_post(race.routes[race.order.winner()], tick)
  claim track.ahead_by(race.routes, race.order.winner(), race.order.runner_up(), tick)
    == margin.cells
  claim is_clear(race.routes, race.order.winner(), margin.cells, tick)
}

pub proof fn leader_is_never_caught(race: Race, rival: Horse, tick: Tick) {
  require rival < race.routes.size, rival != race.order.winner()

  spec is_behind =
    position(race.routes[rival], tick) < position(race.routes[race.order.winner()], tick)
  claim if race.moments.has(:leads_from(:start)) and tick >= 40 { is_behind }
  claim if race.moments.has(:leads_from(:halfway)) and tick >= 153 { is_behind }
  claim if race.moments.has(:leads_from(:furlong)) and tick >= 247 { is_behind }
}
