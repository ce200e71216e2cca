// Searches for routes one leg at a time. It writes a script for the leg, routes each horse around
// those before it, and writes another script if one is boxed in. Starting over only for that leg
// matters, since a crowded race almost never works out in a single try.
import random { Rng }
import ./cues { CueSheet, Cues, LegNumber, leg_count }
import ./field { Order }
import ./moment { Moment, charges }
import ./part { Part }
import ./path { Path }
import ./race
import ./reservations { Table }
import ./router { Router }
import ./script
import ./track { Horse, Route }

// How hard it tries at a leg before it starts the race again.
const scripts_per_leg = 24
const priorities_per_script = 6

// One start at the race, as far as it has got with the current cues.
type Attempt {
  routes: List<Route>,
  // The generator as each leg began, up to the one that's next.
  dice: List<Rng>,
  // Whether the next leg has been tried, and can't be routed.
  is_stuck: Bool = false,
}

// Remembers its attempts, since each search differs from the last by a moment, which leaves the
// earlier legs as they were.
pub type Search {
  seed: Int,
  order: Order,
  max_starts: Int,
  sheet: CueSheet = [Cues {}; leg_count],
  attempts: List<Attempt> = [],
  desk: Desk,
}

pub fn Search.new(seed: Int, order: Order, max_starts: Int) -> Search {
  Search { seed, order, max_starts, desk: Desk { parts: List.filled(order.horses.size, Part {}) } }
}

// Returns each horse's route, from the first start that gets them all home with these moments.
pub fn Search.routes(edit self, moments: [Moment]) -> edit [Route]? {
  sheet = cues.sheet(moments, @order.winner())
  for number in 0..leg_count {
    if sheet[number] != @sheet[number] {
      for edit attempt in @attempts { attempt.go_back_to(number) }
    }
  }

  @sheet = sheet
  for start in 0..@max_starts {
    if start == @attempts.size {
      routes = script.at_the_gate(@order.horses.size).map(pose => Route.parked(pose))
      @attempts.push(Attempt { routes, dice: [random.stream(@seed, start)] })
    }

    if @attempts[start].finish(sheet, @order, edit @desk) { return @attempts[start].routes }
  }

  none
}

fn Attempt.next_leg(self) -> Int { @dice.size - 1 }

// Forgets how a leg turned out, and those after it.
fn Attempt.go_back_to(edit self, number: LegNumber) {
  if @next_leg() < number { return }

  @dice.truncate(number + 1)
  @is_stuck = false
}

// Routes the legs that are left, and returns whether it could.
fn Attempt.finish(edit self, sheet: CueSheet, order: Order, edit desk: Desk) -> Bool {
  if @is_stuck { return false }

  for number in @next_leg()..leg_count {
    var rng = @dice[number]
    if not desk.route_leg(number, sheet[number], order, edit @routes, edit rng) {
      @is_stuck = true
      return false
    }

    @dice.push(rng)
  }

  true
}

// The working space for one leg.
type Desk {
  router: Router = Router.new(),
  table: Table = Table.new(),
  parts: List<Part>,
  ideals: List<Path?> = [],
}

// Extends the routes through a leg, or returns false if no script for it works out.
fn Desk.route_leg(
  edit self,
  number: LegNumber,
  cued: Cues,
  order: Order,
  edit routes: [Route],
  edit rng: Rng,
) -> Bool {
  leg = cues.leg(number)
  starts = routes.map(route => route.pose(leg.from))
  if script.is_hopeless(number, cued, starts) { return false }

  for _ in 0..scripts_per_leg {
    script.write(number, cued, order, starts, edit @parts, edit rng)
    var priority = List.filled_by(routes.size, horse => Horse(horse))
    rng.shuffle(edit priority)
    if not @reserve_all(edit priority) { continue }

    for at, horse in priority { @table.paths[at].copy_to(edit routes[horse], leg) }

    if number < leg_count - 1 or is_convincing_finish(cued, order, routes) { return true }
  }

  false
}

// Whether the run-in keeps the rules that its script leaves to chance. They seldom need another
// script, and steering for them would change the races that operators have kept the seeds of.
fn is_convincing_finish(cued: Cues, order: Order, routes: [Route]) -> Bool {
  if cued.charger is some(horse) and not charges(routes[horse]) { return false }

  race.holds_second_place(routes, order)
}

// Returns whether every horse got a path. If so, `priority` is the order of the table's paths.
fn Desk.reserve_all(edit self, edit priority: [Horse]) -> Bool {
  @ideals.clear()
  for part in @parts { @ideals.push(part.ideal_path()) }
  @table.clear(@parts[0].leg)
  for tries in 1..=priorities_per_script {
    while @table.count < priority.size and @reserve_closest_path(priority[@table.count]) {}
    if @table.count == priority.size { return true }
    if tries < priorities_per_script and not @give_first_choice(edit priority) { break }
  }

  false
}

// Starts another try with the horse that was boxed in, or returns false if it has no path even so.
fn Desk.give_first_choice(edit self, edit priority: [Horse]) -> Bool {
  (earlier, stuck) = (@table.paths, @table.count)
  script.promote(edit priority, stuck, 0)
  @table.clear(@parts[0].leg)
  if not @reserve_closest_path(priority[0]) { return false }

  // A path that was the best among more choices is still the best if it's free. That holds until
  // one of them has to change, since the space that it leaves is a new choice for the rest.
  for at in 0..stuck {
    if not @table.reserve(earlier[at]) { break }
  }

  true
}

fn Desk.reserve_closest_path(edit self, horse: Horse) -> Bool {
  if @ideals[horse] is some(ideal) and @table.reserve(ideal) { return true }

  @table.mark()
  found = @router.find_path(@table.free_space(), @parts[horse]) else return false
  if not @table.reserve(found) { panic("the router only uses free space") }
  true
}
