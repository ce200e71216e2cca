// The plain text that's printed about a race.
import ./field
import ./race { Race }
import ./track { tick_count }

pub fn result(race: Race) -> Text {
  var text = "Result:"
  for place, horse in race.order.horses { text.add("\n  {place + 1}. {field.name(horse)}") }
  text
}

// What each motor does at each tick, as CSV.
pub fn motor_schedule(race: Race) -> Text {
  var text = "tick,horse,lane,position,speed"
  for tick in 0..tick_count {
    for horse, route in race.routes {
      text.add("\n{tick},{field.number(horse)},{route[tick].lane}")
      text.add(",{track.position(route, tick)},{track.speed(route, tick)}")
    }
  }

  text
}
