// Decides which dramatic moments a race can have, and has the routes for them accepted.
import ./drama { Drama }
import ./field { Order }
import ./race { Race }
import ./search { Search }
import ./track { Route }

// How many times a search starts the race again before it gives up.
const max_starts = 24

pub type Reason = contradicts_order | clashes_with(Drama) | no_route_found | failed_check
pub data Dropped { drama: Drama, reason: Reason }
pub data Plan { race: Race, dropped: List<Dropped> }

// Plans the order alone, and then adds the moments one at a time, keeping each that still fits.
// Returns none if even the order alone couldn't be planned.
pub fn plan(seed: Int, order: Order, wanted: [Drama], starts: Int = max_starts) -> Plan? {
  require wanted.all(drama => drama.fits_field(order))
  claim if result is some(made) {
    made.race.order == order
      and every drama in wanted { is_accounted_for(drama, made.race.dramas, made.dropped) }
  }

  var finder = Search.new(seed, order, starts)
  choose(order, wanted, dramas => copy try finder.routes(dramas))
}

// The search isn't trusted. A moment is only kept once a race that has it has been accepted, so
// there's always one to run, whatever the search does later.
fn choose(order: Order, wanted: [Drama], search: fn([Drama]) -> List<Route>?) -> Plan? {
  var race = try Race.accept(order, [], try search([])), dropped = List<Dropped>()
  for drama in wanted {
    if is_accounted_for(drama, race.dramas, dropped) { continue }

    if objection(drama, order, race.dramas) is some(reason) {
      dropped.push(Dropped { drama, reason })
      continue
    }

    dramas = (copy race.dramas) + [drama]
    routes = search(dramas) else {
      dropped.push(Dropped { drama, reason: :no_route_found })
      continue
    }

    match Race.accept(order, dramas, routes) {
      some(better) => race = better
      none => dropped.push(Dropped { drama, reason: :failed_check })
    }
  }

  Plan { race, dropped }
}

fn is_accounted_for(drama: Drama, kept: [Drama], dropped: [Dropped]) -> Bool {
  kept.has(drama) or dropped.any(moment => moment.drama == drama)
}

// Why it's no use searching for a race that has this moment too.
fn objection(drama: Drama, order: Order, kept: [Drama]) -> Reason? {
  if drama.contradicts(order) { return :contradicts_order }

  :clashes_with(try kept.first_where(earlier => earlier.clashes_with(drama)))
}
