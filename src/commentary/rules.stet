// The rules that are proved of a race's captions. `shown[tick]` is the caption at that tick, and
// the list may stop short of the race's end, so that the rules also hold as it's being made.
part of commentary

spec fn keeps_the_rules(shown: [Caption], race: Race, tick: Tick) -> Bool {
  is_true(shown[tick].call, race.routes, tick)
    and is_real_news(shown[tick], race)
    and changes_at_its_own_tick(shown, tick)
    and stays_to_be_read(shown, tick)
    and is_only_empty_if_lost_for_words(shown, race, tick)
    and only_still_leads_if_never_caught(shown, race, tick)
    and charge_is_seen_with_its_call(shown, race, tick)
    and win_is_called_as_it_happens(shown, race, tick)
}

// A caption only changes at its own tick, which is when the views look for new words.
spec fn changes_at_its_own_tick(shown: [Caption], tick: Tick) -> Bool {
  shown[tick].since == tick or (tick > 0 and shown[tick] == shown[tick - 1])
}

// Every call after the one at the gate is on screen for at least 7 ticks.
spec fn stays_to_be_read(shown: [Caption], tick: Tick) -> Bool {
  if tick > 0 and shown[tick].since == tick and shown[tick].call is not :silence {
    tick + 7 <= tick_count and stays_through(shown, shown[tick], tick, tick + 6)
  }
}

// The line is only empty if there's no true call to keep and "nothing between them" won't last.
spec fn is_only_empty_if_lost_for_words(shown: [Caption], race: Race, tick: Tick) -> Bool {
  if shown[tick].call is :silence {
    tick > 0 and is_lost_for_words(shown[tick - 1].call, race, tick)
  }
}

// A horse only "still leads" if it hasn't been caught since it was called the leader.
spec fn only_still_leads_if_never_caught(shown: [Caption], race: Race, tick: Tick) -> Bool {
  if shown[tick].call is :holds_lead(horse) {
    any named in 0..tick { has_led_since_call(horse, shown, race.routes, named, tick) }
  }
}

// A horse that's called as charging gains 2 cells on the pace while those words are on screen.
spec fn charge_is_seen_with_its_call(shown: [Caption], race: Race, tick: Tick) -> Bool {
  if shown[tick].call is :charges(horse) {
    shown[tick].since == 250
      and tick >= 250
      and stays_through(shown, shown[tick], 250, 263)
      and position(race.routes[horse], 263) - position(race.routes[horse], 250)
        >= 13 * track.pace + 2
  }
}

spec fn win_is_called_as_it_happens(shown: [Caption], race: Race, tick: Tick) -> Bool {
  if track.reaches_post(race.routes[race.order.winner()], tick) {
    shown[tick].call is :wins(_, _, _)
  }
}

// Second place is called once, and stays to the end.
spec fn ends_with_second_place(shown: [Caption]) -> Bool {
  last = shown[tick_count - 1]
  last.call is :takes_second(_) and every tick in 0..tick_count {
    if tick < last.since { shown[tick].call is not :takes_second(_) } else { shown[tick] == last }
  }
}

// Nobody is paid on the wrong horse, or on one that hasn't reached the post.
spec fn pays_only_the_runner_up(call: Call, race: Race, tick: Tick) -> Bool {
  if call is :takes_second(horse) {
    horse == race.order.horses[1] and position(race.routes[horse], tick) >= track.post
  }
}

// The runner-up is home, and the winner has been for 7 ticks.
spec fn is_second_due(race: Race, tick: Tick) -> Bool {
  tick >= 7
    and track.is_home(race.routes[race.order.horses[1]], tick)
    and track.is_home(race.routes[race.order.horses[0]], tick - 7)
}

// The caption is on screen from one tick to another, including both, as far as the list goes.
spec fn stays_through(shown: [Caption], caption: Caption, from: Int, to: Int) -> Bool {
  every tick in from..min(to + 1, shown.size) { shown[tick] == caption }
}

spec fn is_lost_for_words(last: Call, race: Race, tick: Tick) -> Bool {
  (last is :silence or not is_true(last, race.routes, tick)) and not lasts(:bunched, race, tick)
}

// A call is true at its own tick and the next 6, and there's no news during those 6.
spec fn lasts(call: Call, race: Race, tick: Tick) -> Bool {
  tick + 7 <= tick_count and every at in tick..tick + 7 {
    is_true(call, race.routes, at) and (at == tick or news(race, at) is none)
  }
}

// A horse was called the leader at one tick, and is ahead of all the rest from then to another.
spec fn has_led_since_call(
  horse: Horse,
  shown: [Caption],
  routes: [Route],
  named: Tick,
  to: Tick,
) -> Bool {
  shown[named].call.leaders() == [horse]
    and horse < routes.size
    and every tick in named..to + 1 { is_clear(routes, horse, 1, tick) }
}

// If a margin was asked for and kept, no other is ever called.
pub proof fn calls_margin_asked_for(race: Race, calls_second: Bool, asked: Margin, tick: Tick) {
  require race.moments.has(:win_by(asked))
  claim if captions(race, calls_second) returns shown {
    if shown[tick].call is :wins(_, margin, _) { margin == asked.cells }
  }
}
