// Plain versions of the table and the router, which take a lane and a tick at a time. The real ones
// have to find exactly the same routes, so a new rule has to be written into both.
import ./cells { Cells }
import ./track { Lane, Pose, Tick, carriage_lanes, lane_count, last_lane, pace, tick_count }

pub type Route = [Pose; tick_count]

// The cells that are taken in each lane at each tick.
pub data Table { floors: [[Cells; lane_count]; tick_count] = [[u64(0); lane_count]; tick_count] }

pub fn Table.reserve(edit self, route: Route) {
  for tick, pose in route {
    for lane in pose.lane..pose.lane + carriage_lanes {
      @floors[tick][lane] |= cells.span(pose.offset - track.reserved_cells + 1, pose.offset)
    }
  }
}

// A taken cell rules out its own offset and the next ten.
fn Table.free_offsets(self, tick: Tick, lane: Lane) -> Cells {
  floor = @floors[tick]
  var blocked = floor[lane] | floor[lane + 1] | floor[lane + 2] | floor[lane + 3]
  for shift in [1, 2, 4, 3] { blocked |= blocked <<% shift }
  ~blocked & (u64.max_value() <<% track.min_offset)
}

// A stretch of the race. Every carriage runs at the window's speed at both ends of it.
pub data Leg { from: Tick, to: Tick } where from < to

// What's asked of one carriage.
pub data Part {
  // The route so far, and then where it would like to be, which needn't be drivable.
  wish: Route,
  // The offsets that it may have.
  corridor: [Cells; tick_count] = [u64.max_value(); tick_count],
  // The least and the most ground that it may gain on its way to each tick.
  least: [Drift; tick_count] = [Drift(-1); tick_count],
  most: [Drift; tick_count] = [Drift(1); tick_count],
}

// A carriage's speed, less the window's.
pub type Drift = Int where -1 <= it <= 1

// The offsets in one lane from which the leg can be completed, for each way of arriving there.
data Viable { easing: Cells = 0, steady: Cells = 0, gaining: Cells = 0 }

type Layer = [Viable; last_lane + 1]

// Extends the route so far through a leg, and has it hold its last pose from then on. Returns none
// if no drivable route plays the part, avoids reserved space, and stays within `tolerance` cells of
// the wish.
pub fn find_route(table: Table, leg: Leg, part: Part, tolerance: Size) -> Route? {
  var layers = List.filled(leg.to - leg.from + 1, [Viable {}; last_lane + 1])
  for step in reverse 0..layers.size {
    tick = leg.from + step
    wished = part.wish[tick].offset
    allowed = part.corridor[tick] & cells.span(wished - tolerance, wished + tolerance)
    var anywhere: Cells = 0
    for lane in 0..=last_lane {
      open = table.free_offsets(tick, lane) & allowed
      var viable = if tick == leg.to {
        Viable { steady: open }
      } else {
        step_back(reachable(layers[step + 1], lane, track.steering(tick + 1)), open)
      }

      // While the window speeds up, the motors have nothing to spare.
      if tick <= pace { viable = Viable { steady: viable.steady } }
      if part.least[tick] > -1 { viable.easing = 0 }
      if part.least[tick] > 0 or part.most[tick] < 0 { viable.steady = 0 }
      if part.most[tick] < 1 { viable.gaining = 0 }
      layers[step][lane] = viable
      anywhere |= viable.easing | viable.steady | viable.gaining
    }

    if anywhere == 0 { return none }
  }

  start = part.wish[leg.from]
  if layers[0][start.lane].has(start.offset, 0) { walk(layers, leg, part.wish) } else { none }
}

fn walk(layers: [Layer], leg: Leg, wish: Route) -> Route {
  var route = wish, drift: Drift = 0
  for tick in leg.from + 1..=leg.to {
    route[tick] = best_move(layers[tick - leg.from], tick, route[tick - 1], drift, wish[tick])
    drift = route[tick].offset - route[tick - 1].offset
  }

  route[leg.to..].fill(route[leg.to])
  route
}

// Merges a lane with the neighbors that a carriage can steer to.
fn reachable(layer: Layer, lane: Lane, steering: Int) -> Viable {
  require 0 <= steering <= 1

  left = layer[max(lane - steering, 0)]
  right = layer[min(lane + steering, last_lane)]
  Viable {
    easing: left.easing | layer[lane].easing | right.easing,
    steady: left.steady | layer[lane].steady | right.steady,
    gaining: left.gaining | layer[lane].gaining | right.gaining,
  }
}

// The open offsets that lead to `next` in a tick. A motor can't go straight from easing to gaining,
// or back.
fn step_back(next: Viable, open: Cells) -> Viable {
  can_ease = next.easing <<% 1
  can_gain = next.gaining >> 1
  Viable {
    easing: open & (can_ease | next.steady),
    steady: open & (can_ease | next.steady | can_gain),
    gaining: open & (next.steady | can_gain),
  }
}

fn Viable.has(self, offset: Int, drift: Drift) -> Bool {
  cells.has(if drift < 0 { @easing } else if drift == 0 { @steady } else { @gaining }, offset)
}

// The viable move that ends nearest to the wish.
fn best_move(layer: Layer, tick: Tick, from: Pose, last_drift: Drift, wish: Pose) -> Pose {
  steering = track.steering(tick)
  var best: Pose? = none, best_cost = Int.max_value()
  for lane in max(from.lane - steering, 0)..=min(from.lane + steering, last_lane) {
    for drift in max(last_drift - 1, -1)..=min(last_drift + 1, 1) {
      offset = from.offset + drift
      cost = (offset - wish.offset).abs() + (lane - wish.lane).abs()
      if cost < best_cost and layer[lane].has(offset, drift) {
        best = Pose { lane, offset }
        best_cost = cost
      }
    }
  }

  best else panic("every viable state leads to another")
}
