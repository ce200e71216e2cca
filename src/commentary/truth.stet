// What makes a call true. The spec functions define it for the claims, and the code after them is
// the commentator's own check, which is proved to agree.
part of commentary

// What the call says of the horses' places is so at this tick.
spec fn is_true(call: Call, routes: [Route], tick: Tick) -> Bool {
  leaders_are_ahead(call, routes, tick) and fits_gap(call, routes, tick)
}

// Each horse that the call puts in the lead is strictly ahead of every horse that it doesn't.
spec fn leaders_are_ahead(call: Call, routes: [Route], tick: Tick) -> Bool {
  every leader in call.leaders() {
    every rival in 0..routes.size {
      call.leaders().any(named => named == rival)
        or (leader < routes.size
          and routes[leader].pose(tick).offset > routes[rival].pose(tick).offset)
    }
  }
}

// Horses that are called level are less than half a length apart, and one that has broken away is
// at least a length clear.
spec fn fits_gap(call: Call, routes: [Route], tick: Tick) -> Bool {
  match call {
    :neck_and_neck(a, b) | :duel(a, b) => a != b
      and a < routes.size
      and b < routes.size
      and ahead_by(routes, a, b, tick).abs() < half_length
    :bunched => not any horse in 0..routes.size { is_clear(routes, horse, half_length, tick) }
    :goes_clear(horse) => horse < routes.size and is_clear(routes, horse, horse_length, tick)
    else => true
  }
}

// The horses that the call's words put in the lead.
spec fn Call.leaders(self) -> [Horse] {
  match self {
    :takes_lead(horse)
      | :holds_lead(horse)
      | :flies_out(horse)
      | :goes_clear(horse)
      | :wins(horse, _, _) => [horse]
    :neck_and_neck(a, b) | :duel(a, b) => [a, b]
    :at_the_gate | :off | :bunched | :stumbles(_) | :charges(_) | :takes_second(_) | :silence => []
  }
}

// A win is only called of the winner as it reaches the post, by its real margin, second place only
// of the runner-up once it's home, and a moment only if the race has it.
spec fn is_real_news(caption: Caption, race: Race) -> Bool {
  match caption.call {
    :wins(horse, margin, holds_on) => horse == race.order.winner()
      and track.reaches_post(race.routes[horse], caption.since)
      and margin > 0
      and (margin < horse_length or race.moments.any(moment => moment is :win_by(_)))
      and margin == ahead_by(race.routes, horse, race.order.runner_up(), caption.since)
      and holds_on
        == (2 * margin < horse_length and race.moments.any(moment => moment is :leads_from(_)))
    :takes_second(horse) =>
      horse == race.order.horses[1] and track.is_home(race.routes[horse], caption.since)
    :flies_out(horse) => race.moments.has(:fast_start(horse))
    :stumbles(horse) => race.moments.has(:stumble(horse))
    :goes_clear(horse) => race.moments.has(:breakaway(horse))
    :duel(a, b) => race.moments.has(:duel(a, b))
    :charges(horse) => race.moments.has(:late_charge(horse))
    :at_the_gate
      | :off
      | :takes_lead(_)
      | :holds_lead(_)
      | :neck_and_neck(_, _)
      | :bunched
      | :silence => true
  }
}

fn can_say(call: Call, routes: [Route], tick: Tick) -> Bool {
  claim result == is_true(call, routes, tick)

  names_real_leaders(call, routes, tick) and match call {
    :neck_and_neck(a, b) | :duel(a, b) => a != b and front(routes, tick).lead < half_length
    :bunched => front(routes, tick).lead < half_length
    :goes_clear(_) => front(routes, tick).lead >= horse_length
    else => true
  }
}

fn names_real_leaders(call: Call, routes: [Route], tick: Tick) -> Bool {
  claim result == leaders_are_ahead(call, routes, tick)

  (first, last) = call.front_runners() else return true
  slower = min(routes[first].offsets[tick], routes[last].offsets[tick])
  every rival in 0..routes.size {
    rival == first or rival == last or routes[rival].offsets[tick] < slower
  }
}

// The first and the last of the call's leaders, which are the same horse if it has only one.
inline fn Call.front_runners(self) -> (Horse, Horse)? {
  match self {
    :takes_lead(horse)
      | :holds_lead(horse)
      | :flies_out(horse)
      | :goes_clear(horse)
      | :wins(horse, _, _) => (horse, horse)
    :neck_and_neck(a, b) | :duel(a, b) => (a, b)
    :at_the_gate | :off | :bunched | :stumbles(_) | :charges(_) | :takes_second(_) | :silence =>
      none
  }
}

// The first two horses, and the cells between them. Those that are level go by their numbers.
data Front { first: Horse, second: Horse, lead: Int }

fn front(routes: [Route], tick: Tick) -> Front {
  require 2 <= routes.size <= max_horses
  claim result.first < routes.size and result.second < routes.size and result.first != result.second
  claim result.lead == ahead_by(routes, result.first, result.second, tick) and result.lead >= 0
  claim every rival in 0..routes.size {
    rival == result.first or ahead_by(routes, result.second, rival, tick) >= 0
  }

  var first: Horse = 0, second: Horse = 0, best = 0, next_best = 0
  for horse, route in routes {
    offset = Int(route.offsets[tick])
    if offset > best {
      (first, best, second, next_best) = (horse, offset, first, best)
    } else if offset > next_best {
      (second, next_best) = (horse, offset)
    }
  }

  Front { first, second, lead: best - next_best }
}
