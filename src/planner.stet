// Plans a race one leg at a time. It writes a script for the leg, routes each horse around those
// before it, and writes another script if one is boxed in. Starting over only for that leg matters,
// since a crowded race almost never works out in a single try.
import random { Rng }
import ./cells
import ./drama { Drama, Stage }
import ./field { Order }
import ./part { Part }
import ./race { Race }
import ./reservations { Table }
import ./router { Router }
import ./script
import ./track { Horse, Pose, Route, max_horses, tick_count, window_cells }

// How hard the planner tries before it gives up.
const max_starts = 24
const scripts_per_leg = 24
const priorities_per_script = 6

// How far a horse may stray from its wish. A tight corridor makes it steer around a slower horse,
// where a loose one would let it sit behind.
const tolerances = [
  cells.neighborhoods(2),
  cells.neighborhoods(6),
  cells.neighborhoods(window_cells),
]

pub type Reason = contradicts_order | clashes_with(Drama) | no_route_found
pub data Dropped { drama: Drama, reason: Reason }
pub data Plan { race: Race, dropped: List<Dropped> }

// Plans the order alone, and then adds the moments one at a time, keeping each that still fits.
// Returns none if even the order alone couldn't be planned.
pub fn plan(seed: Int, order: Order, wanted: [Drama], starts: Int = max_starts) -> Plan? {
  require wanted.all(drama => drama.fits_field(order))
  claim if result is some(made) {
    made.race.order == order and every drama in wanted { made.accounts_for(drama) }
  }

  var made = Plan { race: try search(seed, order, [], starts), dropped: [] }
  for drama in wanted {
    if made.accounts_for(drama) { continue }

    if objection(drama, made.race) is some(reason) {
      made.dropped.push(Dropped { drama, reason })
    } else if search(seed, order, (copy made.race.dramas) + [drama], starts) is some(race) {
      made.race = race
    } else {
      made.dropped.push(Dropped { drama, reason: :no_route_found })
    }
  }

  made
}

fn Plan.accounts_for(self, drama: Drama) -> Bool {
  @race.dramas.has(drama) or @dropped.any(dropped => dropped.drama == drama)
}

// Why it's no use searching for a race that has this moment too.
fn objection(drama: Drama, race: Race) -> Reason? {
  if drama.contradicts(race.order) { return :contradicts_order }

  :clashes_with(try race.dramas.first_where(kept => kept.clashes_with(drama)))
}

fn search(seed: Int, order: Order, dramas: [Drama], starts: Int) -> Race? {
  claim if result is some(race) { race.order == order and race.dramas == dramas }

  var desk = Desk {}
  for start in 0..starts {
    var rng = random.stream(seed, start)
    routes = desk.route_race(order, dramas, edit rng) else continue
    return Race.accept(order, dramas, routes) else panic("the corridors enforce the script")
  }

  none
}

// The working space for one leg.
type Desk {
  router: Router = Router.new(),
  table: Table = Table.new(),
  parts: [Part; max_horses] = [Part {}; max_horses],
}

fn Desk.route_race(edit self, order: Order, dramas: [Drama], edit rng: Rng) -> List<Route>? {
  var poses = script.at_the_gate(order.horses.size)
  var routes = poses.map(pose => [pose; tick_count])
  for number in 0..=Stage.all.size {
    priority = try @route_leg(poses.size, edit rng, (edit parts, edit dice) => {
      match Stage.all.get(number) {
        some(stage) => script.up_to(stage, order, poses, dramas, edit parts, edit dice)
        none => script.run_in(order, poses, dramas, edit parts, edit dice)
      }
    })

    leg = @parts[0].leg
    for at, horse in priority {
      for tick in leg.from..=leg.to { routes[horse][tick] = @table.paths[at].pose(tick - leg.from) }
      poses[horse] = routes[horse][leg.to]
    }
  }

  routes
}

// Returns the horses in the order of their paths in the table.
fn Desk.route_leg(
  edit self,
  field_size: Size,
  edit rng: Rng,
  write_script: fn(edit [Part], edit Rng),
) -> List<Horse>? {
  for _ in 0..scripts_per_leg {
    write_script(edit @parts, edit rng)
    var priority = List.filled_by(field_size, horse => Horse(horse))
    rng.shuffle(edit priority)
    for _ in 0..priorities_per_script {
      @table.clear(@parts[0].leg)
      stuck = priority.find_where(horse => not @reserve_closest_path(horse)) else return priority

      // The horse that was boxed in gets first choice on the next try.
      priority[..stuck + 1].rotate_right(1)
    }
  }

  none
}

fn Desk.reserve_closest_path(edit self, horse: Horse) -> Bool {
  for tolerance in tolerances {
    found = @router.find_path(@table, @parts[horse], tolerance) else continue
    if not @table.reserve(found) { panic("the router only uses free space") }
    return true
  }

  false
}
