// Decides which dramatic moments a race can have, and has the routes for them accepted.
import ./field { Order }
import ./moment { Moment }
import ./race { Race }
import ./search { Search }
import ./track { Route }

// How many times a search starts the race again before it gives up. Most requests need one start.
// The tightest get home on about one in 25, so these all fail for about one seed in a billion.
const max_starts = 500

pub type Reason = contradicts_order | clashes_with(Moment) | no_route_found | failed_check
pub data Dropped { moment: Moment, reason: Reason }
pub data Plan { race: Race, dropped: List<Dropped> }

// Returns none if even the order alone couldn't be planned. It may use no port, such as a clock, so
// the same request always gets the same plan.
pub fn plan(seed: Int, order: Order, wanted: [Moment], starts: Int = max_starts) -> Plan?
    uses nothing {
  require wanted.all(moment => moment.fits_field(order))
  claim terminates
  claim if result is some(made) {
    made.race.order == order and is_settled(wanted, order, made.race.moments, made.dropped)
  }

  var finder = Search.new(seed, order, starts)
  choose(order, wanted, moments => copy try finder.routes(moments))
}

// Plans the order alone, and then adds the moments one at a time, keeping each that still fits.
// The search isn't trusted. A moment is only kept once a race that has it has been accepted, so
// there's always one to run, whatever the search does later.
fn choose(order: Order, wanted: [Moment], search: fn([Moment]) -> List<Route>?) -> Plan? {
  claim if result is some(made) {
    made.race.order == order and is_settled(wanted, order, made.race.moments, made.dropped)
  }

  // No moment ever costs the operator the race.
  claim if result is none { try_race.calls.size == 1 and try_race(moments: []) failed _ }

  // The search is only blamed for what it did.
  claim if result is some(made) {
    every drop in made.dropped {
      if drop.reason is :no_route_found | :failed_check {
        any try_race(_, moments, _) failed reason {
          reason == drop.reason and moments.last() == drop.moment
        }
      }
    }
  }

  var race = try_race(order, [], search) catch _ { return none }
  var dropped = List<Dropped>()
  for at, moment in wanted {
    invariant race.order == order and is_settled(wanted[..at], order, race.moments, dropped)

    if race.moments.has(moment) or dropped.any(drop => drop.moment == moment) { continue }

    if objection(moment, order, race.moments) is some(reason) {
      dropped.push(Dropped { moment, reason })
      continue
    }

    race = try_race(order, (copy race.moments) + [moment], search) catch reason {
      dropped.push(Dropped { moment, reason })
      continue
    }
  }

  Plan { race, dropped }
}

fn try_race(order: Order, moments: [Moment], search: fn([Moment]) -> List<Route>?) -> Race {
  claim if fails :no_route_found { Race.accept never called }
  claim if fails :failed_check { Race.accept returned none }

  routes = search(moments) else fail Reason.no_route_found
  Race.accept(order, moments, routes) else fail Reason.failed_check
}

// Each moment that's wanted is kept or dropped, just once and never both, and no other is either.
spec fn is_settled(wanted: [Moment], order: Order, kept: [Moment], dropped: [Dropped]) -> Bool {
  (every moment in wanted {
    kept.has(moment) or dropped.any(drop => drop.moment == moment)
  })
    and (every at, moment in kept { wanted.has(moment) and not kept[..at].has(moment) })
    and every at, drop in dropped {
      wanted.has(drop.moment)
        and not kept.has(drop.moment)
        and not dropped[..at].any(earlier => earlier.moment == drop.moment)
        and has_true_reason(drop, wanted, order, kept)
    }
}

// A moment only gives way to one that's in the race, and that was asked for before it.
spec fn has_true_reason(drop: Dropped, wanted: [Moment], order: Order, kept: [Moment]) -> Bool {
  match drop.reason {
    :contradicts_order => drop.moment.contradicts(order)
    :clashes_with(other) => kept.has(other)
      and other.clashes_with(drop.moment, order)
      and any at in 0..wanted.size { wanted[at] == other and not wanted[..at].has(drop.moment) }
    :no_route_found | :failed_check => not drop.moment.contradicts(order)
  }
}

// Why it's no use searching for a race that has this moment too.
fn objection(moment: Moment, order: Order, kept: [Moment]) -> Reason? {
  if moment.contradicts(order) { return :contradicts_order }

  :clashes_with(try kept.first_where(earlier => earlier.clashes_with(moment, order)))
}
