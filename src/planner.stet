// Plans a race one leg at a time. It writes a script for the leg, routes each horse around those
// before it, and writes another script if one is boxed in. Starting over only for that leg matters,
// since a crowded race almost never works out in a single try.
import random { Rng }
import ./drama { Drama, Stage }
import ./field { Order }
import ./race { Race }
import ./reservations { Table }
import ./router { Leg, Part }
import ./script { Script }
import ./track { Horse, Route, window_cells }

// How hard the planner tries before it gives up.
const max_starts = 24
const scripts_per_leg = 24
const priorities_per_script = 6

// How far a horse may stray from its wish. A tight corridor makes it steer around a slower horse,
// where a loose one would let it sit behind.
const tolerances = [2, 6, window_cells]

pub type Reason = contradicts_order | clashes_with(Drama) | no_route_found
pub data Dropped { drama: Drama, reason: Reason }
pub data Plan { race: Race, dropped: List<Dropped> }

// Plans the order alone, and then adds the moments one at a time, keeping each that still fits.
// Returns none if even the order alone couldn't be planned.
pub fn plan(seed: Int, order: Order, wanted: [Drama], starts: Int = max_starts) -> Plan? {
  require wanted.all(drama => drama.fits_field(order))
  claim if result is some(made) {
    made.race.order == order and every drama in wanted { made.accounts_for(drama) }
  }

  var made = Plan { race: try search(seed, order, [], starts), dropped: [] }
  for drama in wanted {
    if made.accounts_for(drama) { continue }

    if objection(drama, made.race) is some(reason) {
      made.dropped.push(Dropped { drama, reason })
    } else if search(seed, order, (copy made.race.dramas) + [drama], starts) is some(race) {
      made.race = race
    } else {
      made.dropped.push(Dropped { drama, reason: :no_route_found })
    }
  }

  made
}

fn Plan.accounts_for(self, drama: Drama) -> Bool {
  @race.dramas.has(drama) or @dropped.any(dropped => dropped.drama == drama)
}

// Why it's no use searching for a race that has this moment too.
fn objection(drama: Drama, race: Race) -> Reason? {
  if drama.contradicts(race.order) { return :contradicts_order }

  :clashes_with(try race.dramas.first_where(kept => kept.clashes_with(drama)))
}

fn search(seed: Int, order: Order, dramas: [Drama], starts: Int) -> Race? {
  claim if result is some(race) { race.order == order and race.dramas == dramas }

  for start in 0..starts {
    var rng = random.stream(seed, start)
    table = route_race(order, dramas, edit rng) else continue
    return Race.accept(order, dramas, table) else panic("the corridors enforce the script")
  }

  none
}

fn route_race(order: Order, dramas: [Drama], edit rng: Rng) -> Table? {
  var routes = script.at_the_gate(order.horses.size)
  for stage in Stage.all {
    table =
      try route_leg(edit rng, (edit dice) => script.up_to(stage, order, routes, dramas, edit dice))
    for horse, route in table.routes { routes[horse] = route }
  }

  route_leg(edit rng, (edit dice) => script.run_in(order, routes, dramas, edit dice))
}

fn route_leg(edit rng: Rng, write_script: fn(edit Rng) -> Script) -> Table? {
  for _ in 0..scripts_per_leg {
    written = write_script(edit rng)
    var priority = List.filled_by(written.parts.size, horse => Horse(horse))
    rng.shuffle(edit priority)
    for _ in 0..priorities_per_script {
      var table = Table.new()
      stuck = reserve_until_stuck(edit table, written, priority) else return table

      // The horse that was boxed in gets first choice on the next try.
      horse = priority.remove(stuck)
      priority.insert(0, horse)
    }
  }

  none
}

// Returns the place in `priority` of the first horse that has no route.
fn reserve_until_stuck(edit table: Table, written: Script, priority: [Horse]) -> Int? {
  for at, horse in priority {
    route = closest_route(table, written.leg, written.parts[horse]) else return at
    if not table.reserve(horse, route) { panic("the router only uses free space") }
  }

  none
}

fn closest_route(table: Table, leg: Leg, part: Part) -> Route? {
  for tolerance in tolerances {
    if router.find_route(table, leg, part, tolerance) is some(route) { return route }
  }

  none
}
