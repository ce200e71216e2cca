// Finds one carriage's way through the space that the reservation table has left.
//
// A sweep from the last tick back to the first works out every state from which the race can be
// completed, 64 offsets at a time. A walk forward then stays inside those states, so it can follow
// its wishes greedily and never reach a dead end.
import ./cells { Cells }
import ./reservations { Table }
import ./track { Lane, Pose, Route, Tick, last_lane, pace, tick_count }

// The offsets that a horse may have at each tick.
pub type Corridor = [Cells; tick_count]

// A carriage's speed, less the window's.
type Drift = Int where -1 <= it <= 1

// The offsets in one lane from which the race can be completed, for each way of arriving there.
data Viable { easing: Cells = 0, steady: Cells = 0, gaining: Cells = 0 }

type Layer = [Viable; last_lane + 1]

// Returns a drivable route that starts at `wish[0]`, keeps to the corridor and meets no reserved
// space, or none if there isn't one. It follows `wish` where it can, which needn't be drivable.
pub fn find_route(table: Table, corridor: Corridor, wish: Route) -> Route? {
  var layers = [[Viable {}; last_lane + 1]; tick_count]
  for tick in reverse 0..tick_count {
    var anywhere: Cells = 0
    for lane in 0..=last_lane {
      open = table.free_offsets(tick, lane) & corridor[tick]
      viable = if tick == tick_count - 1 {
        Viable { easing: open, steady: open, gaining: open }
      } else {
        step_back(reachable(layers[tick + 1], lane, track.steering(tick + 1)), open)
      }

      // While the window speeds up, the motors have nothing to spare.
      layers[tick][lane] = if tick <= pace { Viable { steady: viable.steady } } else { viable }
      anywhere |= viable.steady
    }

    if anywhere == 0 { return none }
  }

  if not layers[0][wish[0].lane].has(wish[0].offset, 0) { return none }

  var route = wish, drift: Drift = 0
  for tick in 1..tick_count {
    route[tick] = best_move(layers[tick], tick, route[tick - 1], drift, wish[tick])
    drift = route[tick].offset - route[tick - 1].offset
  }

  route
}

// Merges a lane with the neighbors that a carriage can steer to.
inline fn reachable(layer: Layer, lane: Lane, steering: Int) -> Viable {
  require 0 <= steering <= 1

  left = layer[max(lane - steering, 0)]
  right = layer[min(lane + steering, last_lane)]
  Viable {
    easing: left.easing | layer[lane].easing | right.easing,
    steady: left.steady | layer[lane].steady | right.steady,
    gaining: left.gaining | layer[lane].gaining | right.gaining,
  }
}

// The open offsets that lead to `next` in a tick. A motor can't go straight from easing to gaining,
// or back.
inline fn step_back(next: Viable, open: Cells) -> Viable {
  can_ease = next.easing <<% 1
  can_gain = next.gaining >> 1
  Viable {
    easing: open & (can_ease | next.steady),
    steady: open & (can_ease | next.steady | can_gain),
    gaining: open & (next.steady | can_gain),
  }
}

inline fn Viable.has(self, offset: Int, drift: Drift) -> Bool {
  cells.has(if drift < 0 { @easing } else if drift == 0 { @steady } else { @gaining }, offset)
}

// The viable move that ends nearest to the wish.
fn best_move(layer: Layer, tick: Tick, from: Pose, last_drift: Drift, wish: Pose) -> Pose {
  steering = track.steering(tick)
  var best: Pose? = none, best_cost = Int.max_value()
  for lane in max(from.lane - steering, 0)..=min(from.lane + steering, last_lane) {
    for drift in max(last_drift - 1, -1)..=min(last_drift + 1, 1) {
      offset = from.offset + drift
      cost = (offset - wish.offset).abs() + (lane - wish.lane).abs()
      if cost < best_cost and layer[lane].has(offset, drift) {
        best = Pose { lane, offset }
        best_cost = cost
      }
    }
  }

  best else panic("every viable state leads to another")
}
