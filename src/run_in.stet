// The script for the last leg, in which each horse reaches the post at a tick of its own.
import random { Rng }
import ./cells
import ./cues { Cues, Finish }
import ./field { Order }
import ./moment { Margin, drawing_clear_tick }
import ./moves { gaining, steady }
import ./part { Part, keep_in_front }
import ./track {
  Offset, Tick, abreast, horse_length, max_offset, min_offset, pace, winning_offset, winning_tick,
}

// Until this tick, a horse heads for somewhere a few cells from where it will finish, so that the
// last strides still have something to show.
const feint_tick = winning_tick - 16
const hanging_back = -3
const looking_like_winning = 6

// The furthest that a horse can be past the post as it reaches it.
const max_overshoot = pace - 1

// A winner by a margin is as far past the post as it can be, leaving the most room for the rest.
const clear_winner_offset = winning_offset + max_overshoot

// The fewest ticks in which a charger drops back to its place.
const fading_ticks = 3

// When there's room for two ticks between arrivals, one horse in this many still follows in one.
const close_follower_odds = 4

// By this tick the post has passed the back of the window, so every horse is home.
const last_arrival = arrival_from(min_offset)

// Where a horse has to finish, and whether it charges to get there. The winner's place is 0.
data Placing { place: Int, arrival: Tick, is_charging: Bool }

pub fn write(cued: Cues, order: Order, edit parts: [Part], edit rng: Rng) {
  var arrival = winning_tick
  for place, horse in order.horses {
    placing = Placing { place, arrival, is_charging: cued.charger == horse }
    edit part = parts[horse]
    get_home_at(edit part, arrival)
    match cued.finish {
      :close | :photo => finish_close(edit part, placing, cued, edit rng)
      :by_margin(margin) => finish_by_margin(edit part, placing, margin)
    }

    if placing.is_charging { play_charge(edit part) }
    arrival = next_arrival(placing, cued, order, parts, edit rng)
  }

  if cued.finish is :by_margin(_) {
    keep_in_front(edit parts, order.winner(), drawing_clear_tick)
  }
}

// When the horse in the next place reaches the post.
fn next_arrival(ahead: Placing, cued: Cues, order: Order, parts: [Part], edit rng: Rng) -> Int {
  if ahead.place == 0 { return runner_up_arrival(cued.finish) }

  straggling = ahead.arrival + 2
  can_straggle = leaves_room(ahead.place + 1, straggling, cued, order, parts)
  if can_straggle and rng.below(close_follower_odds) != 0 { straggling } else { ahead.arrival + 1 }
}

fn runner_up_arrival(finish: Finish) -> Int {
  match finish {
    :close | :photo => winning_tick + 1
    :by_margin(margin) => arrival_from(runner_up_offset(margin))
  }
}

// Whether the whole field still gets home, and a charger that's still to come can gain its length,
// if this place is filled at this tick and the rest follow a tick apart.
fn leaves_room(place: Int, arrival: Int, cued: Cues, order: Order, parts: [Part]) -> Bool {
  last_place = order.horses.size - 1
  if arrival + last_place - place > last_arrival { return false }

  charger = cued.charger else return true
  places_back = order.place_of(charger) - place
  places_back < 0 or post_offset(arrival + places_back) >= charged_offset(parts[charger])
}

// Has a horse reach the post at just this tick.
inline fn get_home_at(edit part: Part, arrival: Tick) {
  // Nobody passes the winner after the post, which would confuse the result.
  past_post = cells.span(winning_offset, max_offset)
  part.confine(
    if arrival == winning_tick { past_post } else { ~past_post },
    winning_tick,
    part.leg.to,
  )
  part.confine(cells.span(0, post_offset(arrival - 1) - 1), arrival - 1, arrival - 1)
  part.confine(cells.span(post_offset(arrival), max_offset), arrival, arrival)
}

// A horse's part in a race that's won by less than a length.
fn finish_close(edit part: Part, placing: Placing, cued: Cues, edit rng: Rng) {
  Placing { place, arrival, is_charging } = placing

  // The runner-up looks like winning until the last strides. If it mustn't get in front, it closes
  // in those strides instead.
  feint = match place {
    0 => if cued.leads_from is none { hanging_back } else { 0 }
    1 if cued.leads_from is not none => hanging_back
    1 if not is_charging => looking_like_winning
    else => 0
  }

  part.head_for(post_offset(arrival) + feint, part.leg.from, feint_tick)
  if cued.finish is :photo and place <= 1 {
    // The winner's nose is on the post, and the runner-up's is a cell short of it.
    offset = winning_offset - place
    part.head_for(offset, feint_tick, winning_tick)
    part.confine(cells.only(offset), winning_tick, winning_tick)
  } else {
    part.head_for(post_offset(arrival) + rng.below(max_overshoot + 1), feint_tick, winning_tick)
  }
}

// A horse's part in a race that's won by a set margin.
fn finish_by_margin(edit part: Part, placing: Placing, margin: Margin) {
  Placing { place, arrival, is_charging } = placing

  // A full field only fits in two rows, so the first keeps forward and the second keeps back.
  offset = match place {
    0 => clear_winner_offset
    1 => runner_up_offset(margin)
    else => post_offset(arrival) + if place < abreast { max_overshoot } else { 0 }
  }

  allowed = if place <= 1 { cells.only(offset) } else { cells.span(0, runner_up_offset(margin)) }
  part.confine(allowed, winning_tick, winning_tick)
  if is_charging and place > 0 {
    // If its charge takes it past its place, it fades once the race is won.
    part.head_for(max(offset, charged_offset(part)), part.leg.from, winning_tick)
    part.head_for(offset, winning_tick, max(arrival - 1, winning_tick + fading_ticks))
  } else {
    feint = if place == 0 { hanging_back } else { ground_lost_late(margin) }
    part.head_for(offset + feint, part.leg.from, feint_tick)
    part.head_for(offset, feint_tick, winning_tick)
  }
}

// Where the runner-up is as the race is won by a margin.
fn runner_up_offset(margin: Margin) -> Int { clear_winner_offset - margin.cells }

// The beaten horses give up a quarter of the margin in the last strides.
fn ground_lost_late(margin: Margin) -> Int { margin.cells / 4 }

// A charger never eases until the race is won, and has gained a length by then.
fn play_charge(edit part: Part) {
  part.limit_drifts(steady | gaining, part.leg.from + 1, winning_tick)
  part.confine(cells.span(charged_offset(part), max_offset), winning_tick, winning_tick)
}

// Where a charger is once it has gained its length.
fn charged_offset(part: Part) -> Int { part.start.offset + horse_length }

fn post_offset(tick: Tick) -> Int { winning_offset - pace * (tick - winning_tick) }

// When a horse that holds this offset reaches the post.
fn arrival_from(offset: Offset) -> Int { winning_tick + (winning_offset - offset).ceil_div(pace) }
