import ./field { Order }
import ./planner
import ./track { tick_count }

test "the schedule is whole, though it fills more than a sheet" {
  order = Order { horses: [6, 4, 0, 7, 2, 1, 5, 3] }
  race = (planner.plan(3, order, [:stumble(0)]) else panic("no plan")).race
  var plain = "tick,horse,lane,position,speed\n", printed = List<u8>()
  for tick in 0..tick_count {
    for horse, route in race.routes {
      plain.add("{tick},{horse + 1},{route.lanes[tick]}")
      plain.add(",{track.position(route, tick)},{track.speed(route, tick)}\n")
    }
  }

  motor_schedule(race, bytes => printed.extend(bytes))
  expect printed.utf8() == plain
}

test "each reason for dropping a moment has its own words" {
  (reason, why): (planner.Reason, Str) = each(
    (:contradicts_order, "that horse has to finish last"),
    (:clashes_with(:late_charge(2)), "it clashes with late-charge:3"),
    (:no_route_found, "no way was found to steer the carriages through it"),
    (:failed_check, "the routes that were found for it failed the cabinet's checks"),
  )
  expect dropped(Dropped { drama: :late_charge(0), reason })
    == "dropped late-charge:1, because {why}"
}
