import ./field { Order }
import ./planner

test "the schedule is whole, though it fills more than a sheet" {
  order = Order { horses: [6, 4, 0, 7, 2, 1, 5, 3] }
  race = (planner.plan(3, order, [:stumble(0)]) else panic("no plan")).race
  var plain = "tick,horse,lane,position,speed\n", printed = List<u8>()
  for tick in 0..tick_count {
    for horse, route in race.routes {
      plain.add("{tick},{horse + 1},{route.lanes[tick]}")
      plain.add(",{track.position(route, tick)},{track.speed(route, tick)}\n")
    }
  }

  motor_schedule(race, bytes => printed.extend(bytes))
  expect printed.utf8() == plain
}
