// Makes up the story of a race, a leg at a time: where each horse would like to be, and where it
// has to be. A script ignores the other carriages, and leaves it to the router to get around them.
import random { Rng }
import ./cells
import ./drama { Drama, Stage, breakaway_margin, half_length, stumble_ticks }
import ./field { Order }
import ./part { Part }
import ./path { Leg }
import ./track {
  Horse, Lane, Offset, Pose, Tick, carriage_lanes, lane_count, max_offset, min_offset, pace,
  tick_count, winning_offset, winning_tick,
}

// The offsets that a horse has to keep to, including both ends.
data Band { low: Offset = min_offset, high: Offset = max_offset }

const abreast = lane_count / carriage_lanes
const feint_tick = winning_tick - 16

// Only four carriages fit abreast, so the rest start in a second row. A small field is centered.
pub fn at_the_gate(field_size: Size) -> List<Pose> {
  spare = max(abreast - field_size, 0) / 2
  List.filled_by(field_size, horse => {
    lane = (spare + horse % abreast) * carriage_lanes
    Pose { lane, offset: if horse < abreast { 42 } else { 30 } }
  })
}

// Writes each horse's part in the leg that ends with this stage. No two of the moments may clash.
pub fn up_to(
  stage: Stage,
  order: Order,
  starts: [Pose],
  dramas: [Drama],
  edit parts: [Part],
  edit rng: Rng,
) {
  leg = Leg { from: if stage is :opening { 0 } else { Stage.all[Int(stage) - 1].to }, to: stage.to }
  pick_lanes(starts, leg, edit parts, edit rng)
  before = order.horses.sorted_by(horse => (-starts[horse].offset, horse))
  var running = jostled_order(stage, order, before, edit rng)

  // A horse that has to be at the front or the back goes there, or gets ready for the next stage.
  if Stage.all.get(Int(stage) + 1) is some(coming) {
    running.sort_by(horse => -band_at(coming, horse, dramas).low)
  }

  running.sort_by(horse => -band_at(stage, horse, dramas).high)

  var next = rng.between(53, 59)
  for horse in running {
    band = band_at(stage, horse, dramas)
    offset = next.clamp(band.low, band.high)
    next = offset - rng.between(3, 5)

    edit part = parts[horse]
    part.head_for(offset, leg.from, stage.from)
    part.confine(cells.span(band.low, band.high), stage.from, stage.to)
    if stage is :settling and dramas.has(:stumble(horse)) {
      stumble(edit part, drama.stumble_start(horse))
    }
  }
}

// The last leg, in which each horse reaches the post at a tick of its own.
pub fn run_in(order: Order, starts: [Pose], dramas: [Drama], edit parts: [Part], edit rng: Rng) {
  leg = Leg { from: Stage.last_furlong.to, to: tick_count - 1 }
  pick_lanes(starts, leg, edit parts, edit rng)
  var arrival = winning_tick
  for place, horse in order.horses {
    edit part = parts[horse]

    // Nobody passes the winner after the post, which would confuse the result.
    past_post = cells.span(winning_offset, max_offset)
    part.confine(if place == 0 { past_post } else { ~past_post }, winning_tick, leg.to)
    part.confine(cells.span(0, post_offset(arrival - 1) - 1), arrival - 1, arrival - 1)
    part.confine(cells.span(post_offset(arrival), max_offset), arrival, arrival)

    // The runner-up looks like winning until the last strides, and is beaten by just one tick.
    feint = match place {
      0 => -3
      1 => 6
      else => 0
    }

    part.head_for(post_offset(arrival) + feint, leg.from, feint_tick)
    overshoot = if dramas.has(:photo_finish) and place < 2 { 2 * place } else { rng.below(pace) }
    part.head_for(post_offset(arrival) + overshoot, feint_tick, winning_tick)
    arrival += if place == 0 or rng.below(4) == 0 { 1 } else { 2 }
  }

  if dramas.has(:photo_finish) {
    parts[order.winner()].confine(cells.only(winning_offset), winning_tick, winning_tick)
    parts[order.runner_up()].confine(cells.only(winning_offset - 1), winning_tick, winning_tick)
  }
}

fn post_offset(tick: Tick) -> Int { winning_offset - pace * (tick - winning_tick) }

// Each horse picks a lane that leaves room for three others abreast, and now and then moves over.
simd fn pick_lanes(starts: [Pose], leg: Leg, edit parts: [Part], edit rng: Rng) {
  for horse, start in starts {
    edit part = parts[horse]
    part.begin(leg, start)
    nearest = (start.lane + carriage_lanes / 2) / carriage_lanes * carriage_lanes
    part.first_lane = nearest
    part.second_lane = Lane.of(nearest + carriage_lanes * rng.between(-1, 1)) else nearest
    part.moves_over_at = leg.step_at(rng.between(leg.from + 1, leg.to))
  }
}

// The running order for a stage. It gives nothing away until the last furlong, where it has to be
// near enough to the finishing order for the carriages to sort themselves out.
fn jostled_order(stage: Stage, order: Order, before: [Horse], edit rng: Rng) -> List<Horse> {
  var running: List<Horse> = if stage is :last_furlong { order.horses } else { before }
  if stage is :opening { rng.shuffle(edit running) }
  for _ in 0..=running.size / 2 {
    place = rng.below(running.size)
    horse = running.remove(place)
    running.insert(max(place - rng.between(1, 3), 0), horse)
  }

  running
}

// A motor gains or loses at most a cell a tick, so each band has to be in reach of those before it.
fn band_at(stage: Stage, horse: Horse, dramas: [Drama]) -> Band {
  for wanted in dramas {
    (stars, others) = match (wanted, stage) {
      (:fast_start(_), :opening) => (Band { low: 52 }, Band { high: 52 - half_length })
      (:breakaway(_), :halfway) => (Band { low: 60 }, Band { high: 60 - breakaway_margin })
      (:duel(_, _), :back_straight) => (Band { low: 54, high: 55 }, Band { high: 54 - half_length })
      (:late_charge(_), :last_furlong) => (Band { high: 24 }, Band { low: 24 + half_length })
      else => continue
    }

    return if wanted.horses().has(horse) { stars } else { others }
  }

  Band {}
}

fn stumble(edit part: Part, start: Tick) {
  end = start + stumble_ticks
  part.must_ease(start + 1, end)
  part.head_for(
    max(Int(part.wish[part.leg.step_at(start)]) - stumble_ticks, min_offset),
    start,
    end,
  )
}
