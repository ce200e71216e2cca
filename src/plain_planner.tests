// A plain version of the planner, which starts afresh for each moment and takes no shortcuts. The
// real one has to make exactly the same plans, so a new rule has to be written into both.
import random { Rng }
import ./field { Order }
import ./moment { Moment, Stage }
import ./plain_router { Route, Table }
import ./plain_script { Script }
import ./track { Horse }

pub data Plan { routes: List<Route>, kept: List<Moment> }

pub fn plan(seed: Int, order: Order, wanted: [Moment], starts: Int) -> Plan? {
  var made = Plan { routes: try search(seed, order, [], starts), kept: [] }
  for at, moment in wanted {
    if wanted[..at].has(moment) or moment.contradicts(order) { continue }
    if made.kept.any(kept => kept.clashes_with(moment, order)) { continue }

    kept = (copy made.kept) + [moment]
    if search(seed, order, kept, starts) is some(routes) { made = Plan { routes, kept } }
  }

  made
}

fn search(seed: Int, order: Order, moments: [Moment], starts: Int) -> List<Route>? {
  for start in 0..starts {
    var rng = random.stream(seed, start)
    if route_race(order, moments, edit rng) is some(routes) { return routes }
  }

  none
}

fn route_race(order: Order, moments: [Moment], edit rng: Rng) -> List<Route>? {
  var routes = plain_script.at_the_gate(order.horses.size)
  for stage in Stage.all {
    routes = try route_leg(
      edit rng,
      _ => true,
      (edit dice) => { plain_script.up_to(stage, order, routes, moments, edit dice) },
    )
  }

  route_leg(
    edit rng,
    found => is_good_finish(found, order, moments),
    (edit dice) => { plain_script.run_in(order, routes, moments, edit dice) },
  )
}

// A charger has gained 2 cells on the pace between ticks 250 and 263, and from tick 300 no horse
// but the winner is ahead of the runner-up.
fn is_good_finish(routes: [Route], order: Order, moments: [Moment]) -> Bool {
  for tick in 300..320 {
    second = routes[order.horses[1]][tick].offset
    if order.horses[2..].any(horse => routes[horse][tick].offset > second) { return false }
  }

  every horse, route in routes {
    not moments.has(:late_charge(horse)) or route[263].offset - route[250].offset >= 2
  }
}

fn route_leg(
  edit rng: Rng,
  is_good: fn([Route]) -> Bool,
  write_script: fn(edit Rng) -> Script,
) -> List<Route>? {
  for _ in 0..24 {
    written = write_script(edit rng)
    var priority = List.filled_by(written.parts.size, horse => Horse(horse))
    rng.shuffle(edit priority)
    for _ in 0..6 {
      var routes = written.parts.map(part => part.wish)
      stuck = route_until_stuck(edit routes, written, priority) else {
        if is_good(routes) { return routes }
        break
      }

      horse = priority.remove(stuck)
      priority.insert(0, horse)
    }
  }

  none
}

fn route_until_stuck(edit routes: [Route], written: Script, priority: [Horse]) -> Int? {
  var table = Table {}
  for at, horse in priority {
    routes[horse] = closest_route(table, written, horse) else return at
    table.reserve(routes[horse])
  }

  none
}

fn closest_route(table: Table, written: Script, horse: Horse) -> Route? {
  for tolerance in [2, 6, 64] {
    found = plain_router.find_route(table, written.leg, written.parts[horse], tolerance)
    if found is some(route) { return route }
  }

  none
}
