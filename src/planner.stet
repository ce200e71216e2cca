// Decides which dramatic moments a race can have, and has the routes for them accepted.
import ./drama { Drama }
import ./field { Order }
import ./race { Race }
import ./search { Search }
import ./track { Route }

// How many times a search starts the race again before it gives up. Most requests need one start.
// The tightest get home on about one in 25, so these all fail for about one seed in a billion.
const max_starts = 500

pub type Reason = contradicts_order | clashes_with(Drama) | no_route_found | failed_check
pub data Dropped { drama: Drama, reason: Reason }
pub data Plan { race: Race, dropped: List<Dropped> }

// Returns none if even the order alone couldn't be planned. It may use no port, such as a clock, so
// the same request always gets the same plan.
pub fn plan(seed: Int, order: Order, wanted: [Drama], starts: Int = max_starts) -> Plan?
    uses nothing {
  require wanted.all(drama => drama.fits_field(order))
  claim terminates
  claim if result is some(made) {
    made.race.order == order and is_settled(wanted, order, made.race.dramas, made.dropped)
  }

  var finder = Search.new(seed, order, starts)
  choose(order, wanted, dramas => copy try finder.routes(dramas))
}

// Plans the order alone, and then adds the moments one at a time, keeping each that still fits.
// The search isn't trusted. A moment is only kept once a race that has it has been accepted, so
// there's always one to run, whatever the search does later.
fn choose(order: Order, wanted: [Drama], search: fn([Drama]) -> List<Route>?) -> Plan? {
  claim if result is some(made) {
    made.race.order == order and is_settled(wanted, order, made.race.dramas, made.dropped)
  }

  // No moment ever costs the operator the race.
  claim if result is none { try_race.calls.size == 1 and try_race(dramas: []) failed _ }

  // The search is only blamed for what it did.
  claim if result is some(made) {
    every moment in made.dropped {
      if moment.reason is :no_route_found | :failed_check {
        any try_race(_, dramas, _) failed reason {
          reason == moment.reason and dramas.last() == moment.drama
        }
      }
    }
  }

  var race = try_race(order, [], search) catch _ { return none }
  var dropped = List<Dropped>()
  for at, drama in wanted {
    invariant race.order == order and is_settled(wanted[..at], order, race.dramas, dropped)

    if race.dramas.has(drama) or dropped.any(moment => moment.drama == drama) { continue }

    if objection(drama, order, race.dramas) is some(reason) {
      dropped.push(Dropped { drama, reason })
      continue
    }

    race = try_race(order, (copy race.dramas) + [drama], search) catch reason {
      dropped.push(Dropped { drama, reason })
      continue
    }
  }

  Plan { race, dropped }
}

fn try_race(order: Order, dramas: [Drama], search: fn([Drama]) -> List<Route>?) -> Race {
  claim if fails :no_route_found { Race.accept never called }
  claim if fails :failed_check { Race.accept returned none }

  routes = search(dramas) else fail Reason.no_route_found
  Race.accept(order, dramas, routes) else fail Reason.failed_check
}

// Each moment that's wanted is kept or dropped, just once and never both, and no other is either.
spec fn is_settled(wanted: [Drama], order: Order, kept: [Drama], dropped: [Dropped]) -> Bool {
  (every drama in wanted {
    kept.has(drama) or dropped.any(moment => moment.drama == drama)
  })
    and (every at, drama in kept { wanted.has(drama) and not kept[..at].has(drama) })
    and every at, moment in dropped {
      wanted.has(moment.drama)
        and not kept.has(moment.drama)
        and not dropped[..at].any(earlier => earlier.drama == moment.drama)
        and has_true_reason(moment, wanted, order, kept)
    }
}

// A moment only gives way to one that's in the race, and that was asked for before it.
spec fn has_true_reason(moment: Dropped, wanted: [Drama], order: Order, kept: [Drama]) -> Bool {
  match moment.reason {
    :contradicts_order => moment.drama.contradicts(order)
    :clashes_with(other) => kept.has(other)
      and other.clashes_with(moment.drama, order)
      and any at in 0..wanted.size { wanted[at] == other and not wanted[..at].has(moment.drama) }
    :no_route_found | :failed_check => not moment.drama.contradicts(order)
  }
}

// Why it's no use searching for a race that has this moment too.
fn objection(drama: Drama, order: Order, kept: [Drama]) -> Reason? {
  if drama.contradicts(order) { return :contradicts_order }

  :clashes_with(try kept.first_where(earlier => earlier.clashes_with(drama, order)))
}
