import ./field { Order }
import ./fixtures { accepted, parked, planned }
import ./planner
import ./track { tick_count }

test "the schedule is whole, though it fills the buffer more than once" {
  order = Order { horses: [6, 4, 0, 7, 2, 1, 5, 3] }
  race = planned(3, order, [:stumble(0)]).race
  var plain = "tick,horse,lane,position,speed\n", printed = List<u8>()
  for tick in 0..tick_count {
    for horse, route in race.routes {
      plain.add("{tick},{horse + 1},{route.lanes[tick]}")
      plain.add(",{track.position(route, tick)},{track.speed(route, tick)}\n")
    }
  }

  for (tick, further, speed) in [(320, 3, 3), (321, 5, 2), (322, 6, 1), (323, 6, 0)] {
    for horse, route in race.routes {
      plain.add("{tick},{horse + 1},{route.lanes[319]}")
      plain.add(",{track.position(route, 319) + further},{speed}\n")
    }
  }

  motor_schedule(race, bytes => printed.extend(bytes))
  expect printed.utf8() == plain
}

test "a carriage can brake from the very front of the window" {
  race = accepted(Order { horses: [0, 1] }, [], parked([track.max_offset, 56]))
  var printed = List<u8>()
  motor_schedule(race, bytes => printed.extend(bytes))
  expect printed.ends_with("\n323,1,0,1023,0\n323,2,4,1016,0\n")
}

test "each reason for dropping a moment has its own words" {
  (reason, why): (planner.Reason, Str) = each(
    (:contradicts_order, "that horse has to finish last"),
    (:clashes_with(:late_charge(2)), "it clashes with late-charge:3"),
    (:no_route_found, "no way was found to steer the carriages through it"),
    (:failed_check, "the routes that were found for it failed the cabinet's checks"),
  )
  expect dropped(Dropped { moment: :late_charge(0), reason })
    == "dropped late-charge:1, because {why}"
}
