// The scripts, written with no thought for speed, for the plain planner.
import random { Rng }
import ./cells
import ./field { Order }
import ./moment { Moment, Stage, breakaway_margin, half_length, stumble_start, stumble_ticks }
import ./plain_router { Leg, Part, Route }
import ./track {
  Horse, Lane, Offset, Pose, Tick, carriage_lanes, lane_count, max_offset, min_offset, pace,
  tick_count, winning_offset, winning_tick,
}

// `parts[horse]` is that horse's part.
pub data Script { leg: Leg, parts: List<Part> }

// The offsets that a horse has to keep to, including both ends.
data Band { low: Offset = min_offset, high: Offset = max_offset }

const abreast = lane_count / carriage_lanes
const feint_tick = winning_tick - 16

// Only four carriages fit abreast, so the rest start in a second row. A small field is centered.
pub fn at_the_gate(field_size: Size) -> List<Route> {
  spare = max(abreast - field_size, 0) / 2
  List.filled_by(field_size, horse => {
    lane = (spare + horse % abreast) * carriage_lanes
    [Pose { lane, offset: if horse < abreast { 42 } else { 30 } }; tick_count]
  })
}

// The leg that ends with this stage. No two of the moments may clash.
pub fn up_to(
  stage: Stage,
  order: Order,
  so_far: [Route],
  moments: [Moment],
  edit rng: Rng,
) -> Script {
  leg = Leg { from: if stage is :opening { 0 } else { Stage.all[Int(stage) - 1].to }, to: stage.to }
  var parts = parts_with_lanes(so_far, leg, edit rng)
  before = order.horses.sorted_by(horse => (-so_far[horse][leg.from].offset, horse))
  var running = jostled_order(stage, order, before, edit rng)

  // A horse that has to be at the front or the back goes there, or gets ready for the next stage.
  if Stage.all.get(Int(stage) + 1) is some(coming) {
    running.sort_by(horse => -band_at(coming, horse, moments).low)
  }

  running.sort_by(horse => -band_at(stage, horse, moments).high)

  // A winner that leads goes first, and one that mustn't lead yet waits from second to fourth.
  winner = order.winner()
  is_leading = must_lead(stage.to, moments)
  is_headed = (stage.to == 115 and moments.has(:leads_from(:halfway)))
    or (stage.to == 210 and moments.has(:leads_from(:furlong)))
  if is_leading or is_headed {
    was = running.find(winner) else panic("the winner is running")
    running.retain(horse => horse != winner)
    running.insert(if is_leading { 0 } else { min(max(was, 1), 3) }, winner)
  }

  var next = rng.between(if is_leading { 55 } else { 53 }, 59)
  for horse in running {
    band = band_at(stage, horse, moments)
    is_waiting = stage is :last_furlong and moments.has(:late_charge(horse))
    place = order.place_of(horse)
    var offset = next.clamp(band.low, band.high - if is_waiting { place } else { 0 })
    if is_waiting and place > 0 and margin_in(moments) is some(margin) {
      offset = min(offset, max(post_offset(winning_tick + place - 1) - margin - 8, min_offset))
    }

    next = offset - rng.between(3, 5)
    if horse == winner and is_leading and stage.to <= 115 and moments.has(:stumble(winner)) {
      next = offset - 10
    }

    edit part = parts[horse]
    head_for(edit part, offset, leg.from, stage.from)
    part.corridor[stage.from..stage.to + 1].fill(cells.span(band.low, band.high))
    if stage is :settling { play_stumbles(edit part, horse, moments, leg) }
  }

  if is_headed {
    line = parts[running[0]].wish[stage.to].offset
    parts[running[0]].corridor[stage.to] &= cells.span(line, max_offset)
    parts[winner].corridor[stage.to] &= cells.span(0, line)
  }

  keep_in_front(edit parts, winner, leg, moments)
  Script { leg, parts }
}

// The last leg, in which each horse reaches the post at a tick of its own.
pub fn run_in(order: Order, so_far: [Route], moments: [Moment], edit rng: Rng) -> Script {
  leg = Leg { from: Stage.last_furlong.to, to: tick_count - 1 }
  var parts = parts_with_lanes(so_far, leg, edit rng), arrival = winning_tick
  for place, horse in order.horses {
    edit part = parts[horse]
    if place == 1 and margin_in(moments) is some(margin) {
      while post_offset(arrival) > 54 - margin { arrival += 1 }
    }

    // Nobody passes the winner after the post, which would confuse the result.
    past_post = cells.span(winning_offset, max_offset)
    part.corridor[winning_tick..].fill(if place == 0 { past_post } else { ~past_post })
    part.corridor[arrival - 1] &= cells.span(0, post_offset(arrival - 1) - 1)
    part.corridor[arrival] &= cells.span(post_offset(arrival), max_offset)

    // The runner-up looks like winning until the last strides, and is beaten by just one tick.
    feint = match place {
      0 if must_lead(feint_tick, moments) => 0
      1 if must_lead(feint_tick, moments) => -3
      0 => -3
      1 => if moments.has(:late_charge(horse)) { 0 } else { 6 }
      else => 0
    }

    if margin_in(moments) is some(margin) {
      finish_by(margin, edit part, place, arrival, is_charging: moments.has(:late_charge(horse)))
    } else {
      head_for(edit part, post_offset(arrival) + feint, leg.from, feint_tick)
      overshoot = if moments.has(:photo_finish) and place < 2 { 2 * place } else { rng.below(pace) }
      head_for(edit part, post_offset(arrival) + overshoot, feint_tick, winning_tick)
    }

    if moments.has(:late_charge(horse)) {
      part.least[leg.from + 1..winning_tick + 1].fill(0)
      part.corridor[winning_tick] &= cells.span(part.wish[leg.from].offset + 8, max_offset)
    }

    // A gap of two ticks mustn't leave a charger with less than a length to gain.
    is_hurried = any ticks, later in order.horses[place + 1..] {
      moments.has(:late_charge(later))
        and post_offset(arrival + 2 + ticks) - so_far[later][leg.from].offset < 8
    }

    // Nor may it push the last horse out of the window.
    is_crowded = post_offset(arrival + order.horses.size - place) < min_offset
    arrival += if place == 0 or is_hurried or is_crowded or rng.below(4) == 0 { 1 } else { 2 }
  }

  if moments.has(:photo_finish) {
    parts[order.winner()].corridor[winning_tick] &= cells.only(winning_offset)
    parts[order.runner_up()].corridor[winning_tick] &= cells.only(winning_offset - 1)
  }

  keep_in_front(edit parts, order.winner(), leg, moments)
  Script { leg, parts }
}

fn margin_in(moments: [Moment]) -> Int? {
  for moment in moments {
    if moment is :win_by(margin) { return margin.cells }
  }

  none
}

// The winner is at offset 54, the runner-up is the margin behind it, and no horse is nearer.
fn finish_by(margin: Int, edit part: Part, place: Int, arrival: Tick, is_charging: Bool) {
  (offset, allowed) = match place {
    0 => (54, cells.only(54))
    1 => (54 - margin, cells.only(54 - margin))
    2 | 3 => (post_offset(arrival) + 2, cells.span(0, 54 - margin))
    else => (post_offset(arrival), cells.span(0, 54 - margin))
  }

  part.corridor[winning_tick] &= allowed
  if is_charging and place > 0 {
    head_for(edit part, max(offset, part.wish[250].offset + 8), 250, winning_tick)
    head_for(edit part, offset, winning_tick, max(arrival - 1, 303))
  } else {
    head_for(edit part, offset + if place == 0 { -3 } else { margin / 4 }, 250, feint_tick)
    head_for(edit part, offset, feint_tick, winning_tick)
  }
}

fn must_lead(tick: Tick, moments: [Moment]) -> Bool {
  (tick >= 40 and moments.has(:leads_from(:start)))
    or (tick >= 153 and moments.has(:leads_from(:halfway)))
    or (tick >= 247 and moments.has(:leads_from(:furlong)))
    or (tick >= 290 and margin_in(moments) is not none)
}

fn keep_in_front(edit parts: [Part], winner: Horse, leg: Leg, moments: [Moment]) {
  for tick in leg.from..=leg.to {
    if not must_lead(tick, moments) { continue }

    line = parts[winner].wish[tick].offset
    for horse, edit part in parts {
      part.corridor[tick] &= if horse == winner {
        cells.span(line, 63)
      } else {
        cells.span(0, line - 1)
      }
    }
  }
}

fn post_offset(tick: Tick) -> Int { winning_offset - pace * (tick - winning_tick) }

// Each horse picks a lane that leaves room for three others abreast, and now and then moves over.
fn parts_with_lanes(so_far: [Route], leg: Leg, edit rng: Rng) -> List<Part> {
  so_far.map(route => {
    var wish = route
    nearest = (route[leg.from].lane + carriage_lanes / 2) / carriage_lanes * carriage_lanes
    moved = Lane.of(nearest + carriage_lanes * rng.between(-1, 1)) else nearest
    move_at = rng.between(leg.from + 1, leg.to)
    for tick in leg.from + 1..=leg.to {
      wish[tick].lane = if tick < move_at { nearest } else { moved }
    }

    Part { wish }
  })
}

// The running order for a stage. It gives nothing away until the last furlong, where it has to be
// near enough to the finishing order for the carriages to sort themselves out.
fn jostled_order(stage: Stage, order: Order, before: [Horse], edit rng: Rng) -> List<Horse> {
  var running: List<Horse> = if stage is :last_furlong { order.horses } else { before }
  if stage is :opening { rng.shuffle(edit running) }
  for _ in 0..=running.size / 2 {
    place = rng.below(running.size)
    horse = running.remove(place)
    running.insert(max(place - rng.between(1, 3), 0), horse)
  }

  running
}

// A motor gains or loses at most a cell a tick, so each band has to be in reach of those before it.
fn band_at(stage: Stage, horse: Horse, moments: [Moment]) -> Band {
  for moment in moments {
    (stars, others) = match (moment, stage) {
      (:fast_start(_), :opening) => (Band { low: 52 }, Band { high: 52 - half_length })
      (:breakaway(_), :halfway) => (Band { low: 60 }, Band { high: 60 - breakaway_margin })
      (:duel(_, _), :back_straight) => (Band { low: 54, high: 55 }, Band { high: 54 - half_length })
      (:late_charge(_), :last_furlong) => (Band { high: 24 }, Band { low: 24 + half_length })
      else => continue
    }

    return if moment.horses().has(horse) { stars } else { others }
  }

  Band {}
}

// Wishes to move evenly to an offset between two ticks, and then to stay there.
fn head_for(edit part: Part, offset: Offset, from: Tick, to: Tick) {
  require from < to

  start = part.wish[from].offset
  for tick in from + 1..tick_count {
    part.wish[tick].offset = start + (offset - start) * (min(tick, to) - from) / (to - from)
  }
}

fn is_stumbling(horse: Horse, tick: Tick, moments: [Moment]) -> Bool {
  moments.has(:stumble(horse)) and 0 < tick - stumble_start(horse) <= stumble_ticks
}

fn play_stumbles(edit part: Part, horse: Horse, moments: [Moment], leg: Leg) {
  for tick in leg.from + 1..=leg.to {
    for rival in 0..track.max_horses {
      if rival == horse or not is_stumbling(rival, tick, moments) { continue }

      if is_stumbling(horse, tick, moments) {
        part.least[stumble_start(rival) + 4] = 1
      } else {
        part.least[tick] = max(part.least[tick], 0)
      }
    }

    if is_stumbling(horse, tick, moments) { part.most[tick] = -1 }
  }

  unbent = copy part.wish
  for tick in leg.from + 1..tick_count {
    drift = (unbent[tick].offset - unbent[tick - 1].offset).clamp(part.least[tick], part.most[tick])
    part.wish[tick].offset = (part.wish[tick - 1].offset + drift).clamp(min_offset, max_offset)
  }
}
