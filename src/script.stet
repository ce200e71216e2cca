// Makes up the story of a race: where each horse would like to be, and where it has to be. A script
// ignores the other carriages, and leaves it to the router to get around them.
import random { Rng }
import ./cells
import ./field { Order }
import ./router { Corridor }
import ./track {
  Horse, Lane, Offset, Pose, Route, Tick, carriage_lanes, lane_count, max_offset, pace, tick_count,
  winning_offset, winning_tick,
}

// One horse's share of the script.
pub data Part { wish: Route, corridor: Corridor }

// The offset that a horse would like to have at a tick.
data Waypoint { tick: Tick, offset: Offset }

// The stretches over which the field holds one running order.
table Stage     | from: Tick | to: Tick {
  opening       | 45         | 55
  settling      | 95         | 100
  halfway       | 145        | 160
  back_straight | 190        | 215
  last_furlong  | 245        | 250
}

const abreast = lane_count / carriage_lanes

// Returns a part for each horse.
pub fn write(order: Order, edit rng: Rng) -> List<Part> {
  size = order.horses.size
  var paths = List.filled_by(size, horse => List.filled(1, Waypoint {
    tick: 0,
    offset: gate(horse, size).offset,
  }))

  var running = List.filled_by(size, horse => Horse(horse))
  rng.shuffle(edit running)
  for stage in Stage.all {
    jostle(edit running, edit rng)
    var offset = rng.between(52, 58)
    for horse in running {
      paths[horse].extend([
        Waypoint { tick: stage.from, offset },
        Waypoint { tick: stage.to, offset },
      ])
      offset -= rng.between(3, 5)
    }
  }

  var parts = List<Part>()
  for horse, arrival in arrival_ticks(order, edit rng) {
    paths[horse].extend(run_in(horse, arrival, order))
    parts.push(Part {
      wish: wish_along(paths[horse], gate(horse, size), edit rng),
      corridor: arriving_at(arrival),
    })
  }

  parts
}

// Only four carriages fit abreast, so the rest start in a second row. A small field is centered.
fn gate(horse: Horse, field_size: Int) -> Pose {
  spare = max(abreast - field_size, 0) / 2
  Pose {
    lane: (spare + horse % abreast) * carriage_lanes,
    offset: if horse < abreast { 40 } else { 28 },
  }
}

// Moves a few horses up the running order.
fn jostle(edit running: List<Horse>, edit rng: Rng) {
  for _ in 0..=running.size / 2 {
    place = rng.below(running.size)
    horse = running.remove(place)
    running.insert(max(place - rng.between(1, 3), 0), horse)
  }
}

// When each horse reaches the post. The runner-up is always just one tick late.
fn arrival_ticks(order: Order, edit rng: Rng) -> List<Tick> {
  var ticks = List.filled(order.horses.size, Tick(0)), tick = winning_tick
  for place, horse in order.horses {
    ticks[horse] = tick
    tick += if place == 0 { 1 } else { rng.between(1, 2) }
  }

  ticks
}

fn post_offset(tick: Tick) -> Int { winning_offset - pace * (tick - winning_tick) }

// The runner-up looks like winning until the last strides.
fn run_in(horse: Horse, arrival: Tick, order: Order) -> [Waypoint; 3] {
  offset = post_offset(arrival)
  feint = if horse == order.winner() { -2 } else if horse == order.runner_up() { 6 } else { 0 }
  [
    Waypoint { tick: winning_tick - 16, offset: offset + feint },
    Waypoint { tick: winning_tick, offset },
    Waypoint { tick: tick_count - 1, offset },
  ]
}

// A corridor for a horse that first reaches the post at exactly this tick.
fn arriving_at(arrival: Tick) -> Corridor {
  var corridor = [cells.span(0, max_offset); tick_count]
  corridor[arrival - 1] = cells.span(0, post_offset(arrival - 1) - 1)
  corridor[arrival] = cells.span(post_offset(arrival), max_offset)
  corridor
}

// Joins the waypoints with straight lines, and now and then moves over by a carriage's width.
fn wish_along(path: [Waypoint], start: Pose, edit rng: Rng) -> Route {
  var wish = [start; tick_count], lane = start.lane
  for at in 1..path.size {
    from = path[at - 1]
    to = path[at]
    if 0 < from.tick < Stage.last_furlong.from and rng.below(4) == 0 {
      step = if rng.below(2) == 0 { carriage_lanes } else { -carriage_lanes }
      if Lane.of(lane + step) is some(next) { lane = next }
    }

    for tick in from.tick + 1..=to.tick {
      offset = from.offset + (to.offset - from.offset) * (tick - from.tick) / (to.tick - from.tick)
      wish[tick] = Pose { lane, offset }
    }
  }

  wish
}
