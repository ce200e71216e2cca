// The plain text that's printed about a race.
import ./commentary
import ./field
import ./picture { Look }
import ./planner { Dropped }
import ./race { Race }
import ./track { tick_count }

// Each call on a line of its own, after the tick at which it's made.
pub fn transcript(race: Race) -> Text {
  var calls = commentary.captions(race)
  calls.dedup()
  calls.map(caption => "{"{caption.since}".pad_start(3)}  {caption.words()}").join("\n")
}

// A frame for each call that the commentator makes.
pub fn highlights(race: Race, look: Look) -> Text {
  var text = ""
  for tick, caption in commentary.captions(race) {
    if caption.since == tick {
      text.add("{picture.frame(race, tick, caption, look).join("\n")}\n\n")
    }
  }

  text
}

pub fn result(race: Race) -> Text {
  var text = "Result:"
  for place, horse in race.order.horses { text.add("\n  {place + 1}. {field.name(horse)}") }
  text
}

pub fn dropped(moment: Dropped) -> Text {
  why: Text = match moment.reason {
    :contradicts_order => "that horse has to finish last"
    :clashes_with(kept) => "it clashes with {kept}"
    :no_route_found => "no way was found to steer the carriages through it"
  }

  "dropped {moment.drama}, because {why}"
}

// What each motor does at each tick, as CSV.
pub fn motor_schedule(race: Race) -> Text {
  var text = "tick,horse,lane,position,speed"
  for tick in 0..tick_count {
    for horse, route in race.routes {
      text.add("\n{tick},{field.number(horse)},{route.pose(tick).lane}")
      text.add(",{track.position(route, tick)},{track.speed(route, tick)}")
    }
  }

  text
}
