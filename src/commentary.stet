// The commentator, who watches the accepted plan and only says what there's time to read.
// This file chooses the calls. Its parts say what makes a call true, state the rules that are
// proved of a race's calls, and put them into words.
part commentary/truth, commentary/rules, commentary/wording

import ./field { name }
import ./moment { Margin, Stage, charge_call_end, half_length, is_seen, stumble_start }
import ./race { Race }
import ./track {
  Horse, Route, Tick, ahead_by, horse_length, is_clear, max_horses, position, reading_ticks,
  tick_count,
}

pub type Call =
  | at_the_gate
  | off
  | takes_lead(Horse)
  | holds_lead(Horse)
  | neck_and_neck(Horse, Horse)
  | bunched
  | flies_out(Horse)
  | stumbles(Horse)
  | goes_clear(Horse)
  | duel(Horse, Horse)
  | charges(Horse)
  | wins(Horse, margin: Int, holds_on: Bool)
  | takes_second(Horse)
  | silence  // The line is empty, since no call would last.

// A call, and the tick at which it was made.
pub data Caption { call: Call, since: Tick }

// When a caption is due to change, unless it stops being true or there's news.
const min_ticks = 14
const max_ticks = 36

// A charge's call stays true, and the next news is the win, so it's `min_ticks` that keeps it on
// screen until the horse has had to show its gain.
claim Stage.last_furlong.to + min_ticks > charge_call_end

// Returns the caption that's on screen at each tick.
pub fn captions(race: Race, calls_second: Bool = false) -> List<Caption> {
  claim result.size == tick_count
  claim every tick in 0..tick_count { keeps_the_rules(result, race, tick) }

  // Second place is only called if it's asked for, and then as soon as it's due.
  claim every tick in 0..tick_count {
    (result[tick].call is :takes_second(_)) == (calls_second and is_second_due(race, tick))
  }

  claim if calls_second { ends_with_second_place(result) }
  claim every tick in 0..tick_count { pays_only_the_runner_up(result[tick].call, race, tick) }

  var shown = call_race(race)

  // Second place takes over from the win, and has no say in the calls before it.
  if calls_second {
    since = second_place_tick(race)
    shown[since..].fill(Caption { call: :takes_second(race.order.runner_up()), since })
  }

  shown
}

// The same without second place, so the win's call stays to the end.
fn call_race(race: Race) -> List<Caption> {
  claim result.size == tick_count
  claim every tick in 0..tick_count { keeps_the_rules(result, race, tick) }
  claim every tick in 0..tick_count { ends_on_the_win(result[tick], race, tick) }

  var shown = List<Caption>(), caption = Caption { call: :at_the_gate, since: 0 }

  // The horse that was last called the leader, for as long as it stays ahead.
  var known_leader: Horse? = none
  shown.reserve(tick_count)
  for tick in 0..tick_count {
    invariant shown.size == tick and if tick > 0 { shown[tick - 1] == caption }
    invariant every at in 0..tick { keeps_the_rules(shown, race, at) }
    invariant every at in 0..tick { ends_on_the_win(shown[at], race, at) }
    invariant was_sure_to_last(caption, race, tick)
    invariant is_known_leader(known_leader, caption, shown, race.routes)

    if known_leader is some(horse)
        and not names_real_leaders(:holds_lead(horse), race.routes, tick) {
      known_leader = none
    }

    caption = next_caption(race, tick, caption, known_leader)
    if caption.call.front_runners() is some((first, last)) and first == last {
      known_leader = first
    }

    shown.push(caption)
  }

  shown
}

// Second place isn't called, and from the winner's reaching the post, the caption is its win.
spec fn ends_on_the_win(caption: Caption, race: Race, tick: Tick) -> Bool {
  winner = race.routes[race.order.winner()]
  caption.call is not :takes_second(_)
    and if track.is_home(winner, tick) {
      caption.call is :wins(_, _, _) and track.reaches_post(winner, caption.since)
    }
}

// Any call after the one at the gate was made before this tick, and only because it would last.
spec fn was_sure_to_last(caption: Caption, race: Race, tick: Int) -> Bool {
  if caption.since > 0 and caption.call is not :silence {
    caption.since < tick and lasts(caption.call, race, caption.since)
  }
}

// The known leader has led ever since it was called so, and no other horse "still leads".
spec fn is_known_leader(
  leader: Horse?,
  caption: Caption,
  shown: [Caption],
  routes: [Route],
) -> Bool {
  (if caption.call is :holds_lead(horse) { leader == horse })
    and if leader is some(horse) {
      any named in 0..shown.size {
        has_led_since_call(horse, shown, routes, named, shown.size - 1)
      }
    }
}

// The first tick at which the runner-up is home, and there has been time to read the win's call.
fn second_place_tick(race: Race) -> Tick {
  claim never panics
  claim result + reading_ticks <= tick_count
  claim every tick in 0..tick_count { is_second_due(race, tick) == (tick >= result) }

  (winner, runner_up) = (race.routes[race.order.winner()], race.routes[race.order.runner_up()])
  for tick in reading_ticks..tick_count {
    if track.is_home(runner_up, tick) and track.is_home(winner, tick - reading_ticks) {
      return tick
    }
  }

  panic("a race leaves time to call second place")
}

// The calls that are made, each just once.
pub fn calls_made(race: Race, calls_second: Bool) -> List<Caption> {
  var calls = captions(race, calls_second)
  calls.dedup()
  calls.retain(caption => caption.call is not :silence)
  calls
}

// Returns the caption for this tick, which may be the one that's already on screen.
fn next_caption(race: Race, tick: Tick, caption: Caption, known_leader: Horse?) -> Caption {
  // What may be said.
  claim is_true(result.call, race.routes, tick)
  claim result == caption or (result.since == tick and is_real_news(result, race))
  claim if result.call is :holds_lead(horse) { result == caption or known_leader == horse }
  claim if result.call is :takes_second(_) { result == caption }
  claim if result.call is :charges(_) { result == caption or tick == 250 }
  claim if result.call is :silence { tick > 0 and is_lost_for_words(caption.call, race, tick) }
  claim if tick > 0 and result != caption and result.call is not :silence {
    lasts(result.call, race, tick)
  }

  // The win is called as it happens, and then stays.
  claim if track.reaches_post(race.routes[race.order.winner()], tick) {
    result.call is :wins(_, _, _)
  }

  claim if caption.call is :wins(horse, _, _)
      and horse == race.order.winner()
      and tick > 0
      and track.is_home(race.routes[horse], tick - 1) {
    result == caption
  }

  // A call stays until it has been read, and a charge's until the horse has gained.
  claim if caption.call is not :silence
      and caption.since < tick < caption.since + reading_ticks
      and lasts(caption.call, race, caption.since) {
    result == caption
  }

  claim if caption.call is :charges(_) and caption.since == 250 and 250 < tick <= 263 {
    result == caption
  }

  if news(race, tick) is some(call) and can_say(call, race.routes, tick) {
    prove if tick > 0 { lasts(call, race, tick) } by { news_will_last(race, call, tick) }
    return Caption { call, since: tick }
  }

  can_stay = caption.call is not :silence and can_say(caption.call, race.routes, tick)
  if can_stay and is_fresh(caption, race.routes, tick, known_leader) { return caption }

  state = state_of_race(race.routes, tick, known_leader)
  if will_last(state, race, tick) { return Caption { call: state, since: tick } }
  if can_stay { return caption }

  Caption { call: if will_last(:bunched, race, tick) { :bunched } else { :silence }, since: tick }
}

fn will_last(call: Call, race: Race, tick: Tick) -> Bool {
  claim result == lasts(call, race, tick)

  tick + reading_ticks <= tick_count and every at in tick..tick + reading_ticks {
    can_say(call, race.routes, at) and (at == tick or news(race, at) is none)
  }
}

// Whether a caption is still worth showing, when the state of the race could replace it.
fn is_fresh(caption: Caption, routes: [Route], tick: Tick, known_leader: Horse?) -> Bool {
  if caption.call is :wins(_, _, _) { return true }

  age = tick - caption.since
  if age < min_ticks { return true }

  state = state_of_race(routes, tick, known_leader)
  age < max_ticks and (state is :holds_lead(_) or state == caption.call)
}

// The start, the finish or a dramatic moment, if one happens at this tick.
fn news(race: Race, tick: Tick) -> Call? {
  claim if result is some(call) { is_real_news(Caption { call, since: tick }, race) }
  claim if result is some(call) { is_on_cue(call, tick) }
  claim if tick == 0 { result == :at_the_gate }
  claim if track.reaches_post(race.routes[race.order.winner()], tick) {
    result is some(call) and call is :wins(_, _, _) and is_true(call, race.routes, tick)
  }

  if tick == 0 { return :at_the_gate }
  if tick == 1 { return :off }

  winner = race.routes[race.order.winner()]
  if track.reaches_post(winner, tick) {
    margin = position(winner, tick) - position(race.routes[race.order.runner_up()], tick)
    has_led = race.moments.any(moment => moment is :leads_from(_))
    return :wins(race.order.winner(), margin, has_led and margin < half_length)
  }

  for moment in race.moments {
    match moment {
      :fast_start(horse) => if tick == Stage.opening.from { return :flies_out(horse) }
      :stumble(horse) => if tick == stumble_start(horse) + 1 { return :stumbles(horse) }
      :breakaway(horse) => if tick == Stage.halfway.from { return :goes_clear(horse) }
      :duel(a, b) => if tick == Stage.back_straight.from { return :duel(a, b) }
      :late_charge(horse) => if tick == Stage.last_furlong.to { return :charges(horse) }
      :photo_finish | :win_by(_) | :leads_from(_) => {}
    }
  }

  none
}

// When each piece of news can come. From the off, there's time to read each before the next.
spec fn is_on_cue(call: Call, tick: Tick) -> Bool {
  match call {
    :at_the_gate => tick == 0
    :off => tick == 1
    :flies_out(_) => tick == Stage.opening.from
    :stumbles(horse) => tick == stumble_start(horse) + 1
    :goes_clear(_) => tick == Stage.halfway.from
    :duel(_, _) => tick == Stage.back_straight.from
    :charges(_) => tick == Stage.last_furlong.to
    :wins(_, _, _) => Stage.last_furlong.to + reading_ticks <= tick <= tick_count - reading_ticks
    :takes_lead(_)
      | :holds_lead(_)
      | :neck_and_neck(_, _)
      | :bunched
      | :takes_second(_)
      | :silence => false
  }
}

// The start, the moments and the win are called without looking ahead, since they always last.
proof fn news_will_last(race: Race, call: Call, tick: Tick) {
  require tick > 0, news(race, tick) == call, can_say(call, race.routes, tick)
  claim lasts(call, race, tick)

  prove tick + reading_ticks <= tick_count
  prove every at in tick + 1..tick + reading_ticks { news(race, at) is none }

  // Each moment outlasts its call, and a winner that's home is never caught.
  match call {
    :flies_out(horse) => prove is_seen(:fast_start(horse), race.routes, race.order)
    :goes_clear(horse) => prove is_seen(:breakaway(horse), race.routes, race.order)
    :duel(a, b) => prove is_seen(:duel(a, b), race.routes, race.order)
    :wins(horse, _, _) => prove every at in tick..tick + reading_ticks {
      track.is_home(race.routes[horse], at)
    }
    else => {}
  }

  prove every at in tick..tick + reading_ticks { is_true(call, race.routes, at) } by { cases call }
}

fn state_of_race(routes: [Route], tick: Tick, known_leader: Horse?) -> Call {
  claim is_true(result, routes, tick)

  Front { first, second, lead } = front(routes, tick)
  if names_real_leaders(:holds_lead(first), routes, tick) {
    if known_leader == first { return :holds_lead(first) }

    // A lead of one cell is often gone before anyone could read about it.
    if lead > 1 { return :takes_lead(first) }
  }

  pair = Call.neck_and_neck(min(first, second), max(first, second))
  if names_real_leaders(pair, routes, tick) { pair } else { :bunched }
}
