// Makes up the story of a race, a leg at a time: where each horse would like to be, and where it
// has to be. A script ignores the other carriages, and leaves it to the router to get around them.
import random { Rng }
import ./cells
import ./cues { Band, Cues, Finish, Horses, LegNumber, band, duel_band }
import ./field { Order }
import ./moment { Stage, stumble_start, stumble_ticks }
import ./moves { easing, gaining, steady }
import ./part { Part, keep_in_front }
import ./path { Leg }
import ./run_in
import ./track {
  Horse, Lane, Offset, Pose, abreast, carriage_lanes, horse_length, max_horses, max_offset,
  min_offset, pace, winning_offset,
}

// The offsets of the two rows at the gate.
const front_row = 42
const back_row = 30

// A stage's leader heads for an offset from the first of these to the second.
const min_leader_offset = 53
const max_leader_offset = 59

// Each other horse heads for this many cells behind the one before it.
const min_spacing = 3
const max_spacing = 5

// A stumble costs a length, so a leader that has to stay in front through one keeps a little more.
const cushion = horse_length + 2

// The most places that a horse moves up when it's jostled.
const max_jostle = 3

// Only four carriages fit abreast, so the rest start in a second row. A small field is centered.
pub fn at_the_gate(field_size: Size) -> List<Pose> {
  spare = max(abreast - field_size, 0) / 2
  List.filled_by(field_size, horse => {
    lane = (spare + horse % abreast) * carriage_lanes
    Pose { lane, offset: if horse < abreast { front_row } else { back_row } }
  })
}

// Writes each horse's part in a leg.
pub fn write(
  number: LegNumber,
  cued: Cues,
  order: Order,
  starts: [Pose],
  edit parts: [Part],
  edit rng: Rng,
) {
  pick_lanes(starts, cues.leg(number), edit parts, edit rng)
  match Stage.all.get(number) {
    some(stage) => up_to(stage, cued, order, edit parts, edit rng)
    none => run_in.write(cued, order, edit parts, edit rng)
  }

  if cued.leads_from is some(tick) { keep_in_front(edit parts, order.winner(), tick) }
}

// Whether a horse starts the leg too far from its band to get there, whatever the script.
pub fn is_hopeless(number: LegNumber, cued: Cues, starts: [Pose]) -> Bool {
  stage = Stage.all.get(number) else return false
  ticks = stage.from - cues.leg(number).from
  any horse, start in starts {
    start.offset + ticks < band(stage, cued.stars, horse).low
      or start.offset - ticks > band(stage, cued.stars, horse).high
  }
}

// The leg that ends with this stage.
fn up_to(stage: Stage, cued: Cues, order: Order, edit parts: [Part], edit rng: Rng) {
  running = running_order(stage, cued, order, parts, edit rng)
  space_out(running, stage, cued, order, edit parts, edit rng)
  if cued.stumblers != 0 {
    for horse, edit part in parts { play_stumbles(edit part, horse, cued.stumblers) }
  }

  if cued.is_headed {
    keep_behind(edit parts, order.winner(), pacemaker: running[0])
  }
}

// The horses from first to last, as they should run through a stage.
fn running_order(
  stage: Stage,
  cued: Cues,
  order: Order,
  parts: [Part],
  edit rng: Rng,
) -> List<Horse> {
  var running = copy order.horses
  if stage is not :last_furlong {
    rank(edit running, horse => parts[horse].start.offset * max_horses - horse)
  }

  jostle(stage, edit running, edit rng)

  // A horse that has to be at the front or the back goes there, or gets ready for the next stage.
  if Stage.all.get(Int(stage) + 1) is some(coming) and cued.next_stars != 0 {
    rank(edit running, horse => band(coming, cued.next_stars, horse).low)
  }

  if cued.stars != 0 {
    rank(edit running, horse => band(stage, cued.stars, horse).high)
  }

  // A winner that leads goes first, and one that mustn't lead yet waits close behind.
  if cued.leads_from is not none { place_between(edit running, order.winner(), 0, 0) }
  if cued.is_headed { place_between(edit running, order.winner(), 1, abreast - 1) }

  running
}

// Has each horse head for a little behind the one before it, and keep to its band.
fn space_out(
  running: [Horse],
  stage: Stage,
  cued: Cues,
  order: Order,
  edit parts: [Part],
  edit rng: Rng,
) {
  var next = leader_offset(cued, edit rng)
  for horse in running {
    Band { low, high } = band(stage, cued.stars, horse)
    var offset = next.clamp(low, high)
    if stage is :last_furlong and cues.includes(cued.stars, horse) {
      offset = min(offset, waiting_offset(high, order.place_of(horse), cued.finish))
    }

    edit part = parts[horse]
    part.head_for(offset, part.leg.from, stage.from)
    part.confine(cells.span(low, high), stage.from, stage.to)
    next = offset - spacing_behind(horse, cued, order, edit rng)
  }
}

// A winner that's leading takes at least the front of a duel's band, to keep its nose ahead.
fn leader_offset(cued: Cues, edit rng: Rng) -> Int {
  lowest = if cued.leads_from is none { min_leader_offset } else { duel_band.high }
  rng.between(lowest, max_leader_offset)
}

fn spacing_behind(horse: Horse, cued: Cues, order: Order, edit rng: Rng) -> Int {
  // This is drawn even if it isn't used, since skipping it would change each seed's race.
  drawn = rng.between(min_spacing, max_spacing)
  if cued.needs_cushion and horse == order.winner() { cushion } else { drawn }
}

// The furthest forward that a charger waits, in a band with this front. The lower it has to finish,
// the further back that is, so that it has ground to gain.
fn waiting_offset(front: Offset, place: Int, finish: Finish) -> Int {
  if finish is :by_margin(margin) and place > 0 {
    finishing_offset = winning_offset - margin.cells - pace * (place - 1)
    return (finishing_offset - horse_length).clamp(min_offset, front - place)
  }

  front - place
}

// Has a horse end the leg level with the pacemaker, or behind it.
fn keep_behind(edit parts: [Part], horse: Horse, pacemaker: Horse) {
  leg = parts[pacemaker].leg
  line = parts[pacemaker].wish[leg.last_step()]
  parts[pacemaker].confine(cells.span(line, max_offset), leg.to, leg.to)
  parts[horse].confine(cells.span(0, line), leg.to, leg.to)
}

// Each horse picks a lane that leaves room for three others abreast, and now and then moves over.
simd fn pick_lanes(starts: [Pose], leg: Leg, edit parts: [Part], edit rng: Rng) {
  for horse, start in starts {
    edit part = parts[horse]
    part.begin(leg, start)
    nearest = (start.lane + carriage_lanes / 2) / carriage_lanes * carriage_lanes
    part.first_lane = nearest
    part.second_lane = Lane.of(nearest + carriage_lanes * rng.between(-1, 1)) else nearest
    part.moves_over_at = leg.step_at(rng.between(leg.from + 1, leg.to))
  }
}

// Stirs the running order for a stage. It gives nothing away until the last furlong, where it
// starts from the finishing order, so that the carriages have time to sort themselves out.
fn jostle(stage: Stage, edit running: [Horse], edit rng: Rng) {
  if stage is :opening { rng.shuffle(edit running) }
  for _ in 0..=running.size / 2 {
    place = rng.below(running.size)
    promote(edit running, place, max(place - rng.between(1, max_jostle), 0))
  }
}

// Sorts the horses with the highest scores to the front, and keeps the order of those that tie.
inline fn rank(edit horses: [Horse], score: fn(Horse) -> Int) {
  for from in 1..horses.size {
    own = score(horses[from])
    var to = from
    while to > 0 and score(horses[to - 1]) < own { to -= 1 }
    promote(edit horses, from, to)
  }
}

// Moves a horse to the nearest place from the best to the worst, including both.
fn place_between(edit running: List<Horse>, horse: Horse, best: Int, worst: Int) {
  place = running.find(horse) else panic("every horse is running")
  _ = running.remove(place)
  running.insert(place.clamp(best, worst), horse)
}

// Moves a horse up to an earlier place, and those that it passes back by one.
pub inline fn promote(edit horses: [Horse], from: Int, to: Int) {
  for place in reverse to..from { horses.swap(place, place + 1) }
}

// A horse eases all through its own stumble, and gives no ground in anyone else's.
fn play_stumbles(edit part: Part, horse: Horse, stumblers: Horses) {
  for stumbler in 0..max_horses {
    if not cues.includes(stumblers, stumbler) { continue }

    start = stumble_start(stumbler)
    (first, last) = (start + 1, start + stumble_ticks)
    if stumbler == horse {
      part.limit_drifts(easing, first, last)
    } else if (stumbler - horse).abs() > 1 or not cues.includes(stumblers, horse) {
      part.limit_drifts(steady | gaining, first, last)
    } else {
      // Neighbors' stumbles share a tick, so this horse has that cell to make up.
      (from, to) = if stumbler > horse { (first + 1, last) } else { (first, last - 1) }
      part.limit_drifts(steady | gaining, from, to)
      part.limit_drifts(gaining, start + stumble_ticks / 2, start + stumble_ticks / 2)
    }
  }

  part.bend_wish()
}
