// Makes plans, routes and races for the tests.
import ./field { Order }
import ./moment { Moment }
import ./planner { Plan }
import ./race { Race }
import ./track { Offset, Pose, Route, carriage_lanes }

pub fn planned(seed: Int, order: Order, wanted: [Moment]) -> Plan {
  planner.plan(seed, order, wanted) else panic("no plan")
}

// The horses run side by side, and each holds its offset for the whole race.
pub fn parked(offsets: [Offset]) -> List<Route> {
  List.filled_by(offsets.size, horse => Route.parked(Pose {
    lane: carriage_lanes * horse,
    offset: offsets[horse],
  }))
}

pub fn accepted(order: Order, moments: [Moment], routes: [Route]) -> Race {
  Race.accept(order, moments, routes) else panic("not accepted")
}
