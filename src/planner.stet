// Plans a race by writing a script and routing its horses one at a time, each around those before.
import random
import ./cells
import ./field { Order }
import ./race { Race }
import ./reservations { Table }
import ./router
import ./script { Part }
import ./track { Horse, Route, tick_count, window_cells }

// How hard the planner tries before it gives up.
const max_scripts = 64
const max_priorities = 6

// How far a horse may stray from its wish. A tight corridor makes it steer around a slower horse,
// where a loose one would let it sit behind.
const tolerances = [2, 6, window_cells]

pub fn plan(seed: Int, order: Order) -> Race? {
  claim if result is some(race) { race.order == order }

  for attempt in 0..max_scripts {
    var rng = random.stream(seed, attempt)
    table = route_field(script.write(order, edit rng), order) else continue
    return Race.accept(order, table) else panic("the corridors enforce the finishing order")
  }

  none
}

// Routes every horse. One that's boxed in gets first choice on the next try.
fn route_field(parts: [Part], order: Order) -> Table? {
  var priority = copy order.horses
  for _ in 0..max_priorities {
    var table = Table.new()
    stuck = reserve_until_stuck(edit table, parts, priority) else return table
    horse = priority.remove(stuck)
    priority.insert(0, horse)
  }

  none
}

// Returns the place in `priority` of the first horse that has no route.
fn reserve_until_stuck(edit table: Table, parts: [Part], priority: [Horse]) -> Int? {
  for at, horse in priority {
    route = closest_route(table, parts[horse]) else return at
    if not table.reserve(horse, route) { panic("the router only uses free space") }
  }

  none
}

fn closest_route(table: Table, part: Part) -> Route? {
  for tolerance in tolerances {
    var corridor = part.corridor
    for tick in 0..tick_count {
      corridor[tick] &= cells.span(
        part.wish[tick].offset - tolerance,
        part.wish[tick].offset + tolerance,
      )
    }

    if router.find_route(table, corridor, part.wish) is some(route) { return route }
  }

  none
}
