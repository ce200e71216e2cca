// Makes up the story of a race, a leg at a time: where each horse would like to be, and where it
// has to be. A script ignores the other carriages, and leaves it to the router to get around them.
import random { Rng }
import ./cells
import ./cues { Band, Cues, Horses, LegNumber, band }
import ./field { Order }
import ./moment { Margin, Stage, drawing_clear_tick, stumble_start, stumble_ticks }
import ./moves { easing, gaining, steady }
import ./part { Part }
import ./path { Leg }
import ./track {
  Horse, Lane, Offset, Pose, Tick, carriage_lanes, horse_length, lane_count, max_horses, max_offset,
  min_offset, pace, tick_count, winning_offset, winning_tick,
}

const abreast = lane_count / carriage_lanes
const feint_tick = winning_tick - 16

// By this tick the post has passed the back of the window, so every horse is home.
const last_arrival = arrival_from(min_offset)

// Only four carriages fit abreast, so the rest start in a second row. A small field is centered.
pub fn at_the_gate(field_size: Size) -> List<Pose> {
  spare = max(abreast - field_size, 0) / 2
  List.filled_by(field_size, horse => {
    lane = (spare + horse % abreast) * carriage_lanes
    Pose { lane, offset: if horse < abreast { 42 } else { 30 } }
  })
}

// Writes each horse's part in a leg.
pub fn write(
  number: LegNumber,
  cued: Cues,
  order: Order,
  starts: [Pose],
  edit parts: [Part],
  edit rng: Rng,
) {
  pick_lanes(starts, cues.leg(number), edit parts, edit rng)
  match Stage.all.get(number) {
    some(stage) => up_to(stage, cued, order, edit parts, edit rng)
    none => {
      match cued.finish {
        :by_margin(margin) => draw_clear(margin, cued, order, edit parts, edit rng)
        :close | :photo => run_in(cued, order, edit parts, edit rng)
      }

      if cued.charger is some(horse) { play_charge(edit parts[horse]) }
    }
  }

  if cued.leads_from is some(tick) { keep_in_front(edit parts, order.winner(), tick) }
}

// Whether a horse starts the leg too far from its band to get there, whatever the script.
pub fn is_hopeless(number: LegNumber, cued: Cues, starts: [Pose]) -> Bool {
  stage = Stage.all.get(number) else return false
  ticks = stage.from - cues.leg(number).from
  any horse, start in starts {
    start.offset + ticks < band(stage, cued.stars, horse).low
      or start.offset - ticks > band(stage, cued.stars, horse).high
  }
}

// The leg that ends with this stage.
fn up_to(stage: Stage, cued: Cues, order: Order, edit parts: [Part], edit rng: Rng) {
  var running = copy order.horses
  if stage is not :last_furlong {
    rank(edit running, horse => parts[horse].start.offset * max_horses - horse)
  }

  jostle(stage, edit running, edit rng)

  // A horse that has to be at the front or the back goes there, or gets ready for the next stage.
  if Stage.all.get(Int(stage) + 1) is some(coming) and cued.next_stars != 0 {
    rank(edit running, horse => band(coming, cued.next_stars, horse).low)
  }

  if cued.stars != 0 {
    rank(edit running, horse => band(stage, cued.stars, horse).high)
  }

  winner = order.winner()
  if cued.leads_from is not none { place_between(edit running, winner, 0, 0) }
  if cued.is_headed { place_between(edit running, winner, 1, abreast - 1) }

  // A winner that's leading takes the front of a duel's band, to keep its nose ahead.
  var next = rng.between(if cued.leads_from is none { 53 } else { 55 }, 59)
  for horse in running {
    Band { low, high } = band(stage, cued.stars, horse)
    var offset = next.clamp(low, high)

    // The lower a charger has to finish, the further back it waits, so that it has ground to gain.
    if stage is :last_furlong and cues.includes(cued.stars, horse) {
      place = order.place_of(horse)
      offset = min(offset, high - place)
      if cued.finish is :by_margin(margin) and place > 0 {
        finish = winning_offset - margin.cells - pace * (place - 1)
        offset = (finish - horse_length).clamp(min_offset, offset)
      }
    }

    next = offset - rng.between(3, 5)
    if cued.needs_cushion and horse == winner { next = offset - horse_length - 2 }

    edit part = parts[horse]
    part.head_for(offset, part.leg.from, stage.from)
    part.confine(cells.span(low, high), stage.from, stage.to)
    if cued.stumblers != 0 { play_stumbles(edit part, horse, cued.stumblers) }
  }

  if cued.is_headed {
    pacemaker = running[0]
    line = parts[pacemaker].wish[parts[pacemaker].leg.last_step()]
    parts[pacemaker].confine(cells.span(line, max_offset), stage.to, stage.to)
    parts[winner].confine(cells.span(0, line), stage.to, stage.to)
  }
}

// The last leg, in which each horse reaches the post at a tick of its own.
fn run_in(cued: Cues, order: Order, edit parts: [Part], edit rng: Rng) {
  leg = cues.leg(cues.leg_count - 1)
  var arrival = winning_tick
  for place, horse in order.horses {
    edit part = parts[horse]
    get_home_at(edit part, arrival)

    // The runner-up looks like winning until the last strides, and is beaten by just one tick. If
    // it mustn't get in front, it closes in those strides instead.
    feint = match place {
      0 | 1 if cued.leads_from is not none => -3 * place
      0 => -3
      1 if cued.charger != horse => 6
      else => 0
    }

    part.head_for(post_offset(arrival) + feint, leg.from, feint_tick)
    overshoot = if cued.finish is :photo and place < 2 { 2 * place } else { rng.below(pace) }
    part.head_for(post_offset(arrival) + overshoot, feint_tick, winning_tick)
    can_straggle = place > 0 and leaves_room_to_charge(cued, order, parts, place + 1, arrival + 2)
    arrival += if not can_straggle or rng.below(4) == 0 { 1 } else { 2 }
  }

  if cued.finish is :photo {
    parts[order.winner()].confine(cells.only(winning_offset), winning_tick, winning_tick)
    parts[order.runner_up()].confine(cells.only(winning_offset - 1), winning_tick, winning_tick)
  }
}

// The last leg of a race that's won by a set margin.
fn draw_clear(margin: Margin, cued: Cues, order: Order, edit parts: [Part], edit rng: Rng) {
  // The winner is as far past the post as it can be, which leaves the most room for the rest.
  first = winning_offset + pace - 1
  edit winner = parts[order.winner()]
  get_home_at(edit winner, winning_tick)
  winner.confine(cells.only(first), winning_tick, winning_tick)
  winner.head_for(first - 3, winner.leg.from, feint_tick)
  winner.head_for(first, feint_tick, winning_tick)
  keep_in_front(edit parts, order.winner(), drawing_clear_tick)

  second = first - margin.cells
  var arrival = arrival_from(second)
  for place in 1..order.horses.size {
    horse = order.horses[place]
    edit part = parts[horse]
    get_home_at(edit part, arrival)
    beaten = if place == 1 { cells.only(second) } else { cells.span(0, second) }
    part.confine(beaten, winning_tick, winning_tick)

    // A full field only fits in two rows, so the first keeps forward and the second keeps back.
    overshoot = if place < abreast { pace - 1 } else { 0 }
    offset = if place == 1 { second } else { post_offset(arrival) + overshoot }
    if cued.charger == horse {
      // If its charge takes it past its place, it fades once the race is won.
      part.head_for(max(offset, part.start.offset + horse_length), part.leg.from, winning_tick)
      part.head_for(offset, winning_tick, max(arrival - 1, winning_tick + 3))
    } else {
      part.head_for(offset + margin.cells / 4, part.leg.from, feint_tick)
      part.head_for(offset, feint_tick, winning_tick)
    }

    can_straggle = arrival + order.horses.size - place <= last_arrival
      and leaves_room_to_charge(cued, order, parts, place + 1, arrival + 2)
    arrival += if not can_straggle or rng.below(4) == 0 { 1 } else { 2 }
  }
}

// Has a horse reach the post at just this tick.
inline fn get_home_at(edit part: Part, arrival: Tick) {
  // Nobody passes the winner after the post, which would confuse the result.
  past_post = cells.span(winning_offset, max_offset)
  part.confine(
    if arrival == winning_tick { past_post } else { ~past_post },
    winning_tick,
    part.leg.to,
  )
  part.confine(cells.span(0, post_offset(arrival - 1) - 1), arrival - 1, arrival - 1)
  part.confine(cells.span(post_offset(arrival), max_offset), arrival, arrival)
}

// A charger never eases until the race is won, and has gained a length by then.
fn play_charge(edit part: Part) {
  part.limit_drifts(steady | gaining, part.leg.from + 1, winning_tick)
  part.confine(cells.span(part.start.offset + horse_length, max_offset), winning_tick, winning_tick)
}

// Keeps a horse strictly ahead, from a tick to the end of the leg. Each carriage is routed alone,
// so the leader's wish is a line that it can't fall behind and the rest can't reach.
fn keep_in_front(edit parts: [Part], leader: Horse, from: Tick) {
  leg = parts[leader].leg
  for tick in from..=leg.to {
    front = cells.span(parts[leader].wish[leg.step_at(tick)], max_offset)
    for horse, edit part in parts {
      part.confine(if horse == leader { front } else { ~front }, tick, tick)
    }
  }
}

// Whether a charger that's still to come can gain its length, if this place is filled at this tick
// and the rest follow a tick apart.
fn leaves_room_to_charge(
  cued: Cues,
  order: Order,
  parts: [Part],
  place: Int,
  arrival: Int,
) -> Bool {
  charger = cued.charger else return true
  places_back = order.place_of(charger) - place
  places_back < 0
    or post_offset(arrival + places_back) >= parts[charger].start.offset + horse_length
}

fn post_offset(tick: Tick) -> Int { winning_offset - pace * (tick - winning_tick) }

// When a horse that holds this offset reaches the post.
fn arrival_from(offset: Offset) -> Int { winning_tick + (winning_offset - offset).ceil_div(pace) }

// Each horse picks a lane that leaves room for three others abreast, and now and then moves over.
simd fn pick_lanes(starts: [Pose], leg: Leg, edit parts: [Part], edit rng: Rng) {
  for horse, start in starts {
    edit part = parts[horse]
    part.begin(leg, start)
    nearest = (start.lane + carriage_lanes / 2) / carriage_lanes * carriage_lanes
    part.first_lane = nearest
    part.second_lane = Lane.of(nearest + carriage_lanes * rng.between(-1, 1)) else nearest
    part.moves_over_at = leg.step_at(rng.between(leg.from + 1, leg.to))
  }
}

// Stirs the running order for a stage. It gives nothing away until the last furlong, where it
// starts from the finishing order, so that the carriages have time to sort themselves out.
fn jostle(stage: Stage, edit running: [Horse], edit rng: Rng) {
  if stage is :opening { rng.shuffle(edit running) }
  for _ in 0..=running.size / 2 {
    place = rng.below(running.size)
    promote(edit running, place, max(place - rng.between(1, 3), 0))
  }
}

// Sorts the horses with the highest scores to the front, and keeps the order of those that tie.
inline fn rank(edit horses: [Horse], score: fn(Horse) -> Int) {
  for from in 1..horses.size {
    own = score(horses[from])
    var to = from
    while to > 0 and score(horses[to - 1]) < own { to -= 1 }
    promote(edit horses, from, to)
  }
}

// Moves a horse to the nearest place from the best to the worst, including both.
fn place_between(edit running: List<Horse>, horse: Horse, best: Int, worst: Int) {
  place = running.find(horse) else panic("every horse is running")
  _ = running.remove(place)
  running.insert(place.clamp(best, worst), horse)
}

// Moves a horse up to an earlier place, and those that it passes back by one.
pub inline fn promote(edit horses: [Horse], from: Int, to: Int) {
  for place in reverse to..from { horses.swap(place, place + 1) }
}

// A horse eases all through its own stumble, and gives no ground in anyone else's.
fn play_stumbles(edit part: Part, horse: Horse, stumblers: Horses) {
  for stumbler in 0..max_horses {
    if not cues.includes(stumblers, stumbler) { continue }

    start = stumble_start(stumbler)
    (first, last) = (start + 1, start + stumble_ticks)
    if stumbler == horse {
      part.limit_drifts(easing, first, last)
    } else if (stumbler - horse).abs() > 1 or not cues.includes(stumblers, horse) {
      part.limit_drifts(steady | gaining, first, last)
    } else {
      // Neighbors' stumbles share a tick, so this horse has that cell to make up.
      (from, to) = if stumbler > horse { (first + 1, last) } else { (first, last - 1) }
      part.limit_drifts(steady | gaining, from, to)
      part.limit_drifts(gaining, start + stumble_ticks / 2, start + stumble_ticks / 2)
    }
  }

  part.bend_wish()
}
