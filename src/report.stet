// The plain text that's printed about a race.
import ./buffer { Buffer }
import ./commentary
import ./field
import ./motors { Motion }
import ./picture { Look }
import ./planner { Dropped }
import ./race { Race }

// Each call on a line of its own, after the tick at which it's made.
pub fn transcript(race: Race, calls_second: Bool) -> Text {
  calls = commentary.calls_made(race, calls_second)
  calls.map(caption => "{"{caption.since}".pad_start(3)}  {caption.words()}").join("\n")
}

// A frame for each call that the commentator makes, and then the result.
pub fn highlights(race: Race, calls_second: Bool, look: Look, write: fn([u8])) {
  var buffer = Buffer.new()
  for caption in commentary.calls_made(race, calls_second) {
    picture.draw(edit buffer, race, caption.since, caption.words(), look, is_live: false)
    buffer.add("\n")
    buffer.make_room(picture.max_frame_size(look), write)
  }

  buffer.add("{result(race)}\n")
  buffer.flush(write)
}

pub fn result(race: Race) -> Text {
  var text = "Result:"
  for place, horse in race.order.horses { text.add("\n  {place + 1}. {field.name(horse)}") }
  text
}

// The win's call, the result and the moments that were kept.
pub fn summary(race: Race) -> Text {
  calls = commentary.calls_made(race, calls_second: false)
  win = calls.first_where(caption => caption.call is :wins(_, _, _))
    else panic("every win is called")
  kept = race.moments.map(moment => "{moment}").join(" ")
  "{win.words()}\n{result(race)}\nMoments: {if kept.is_empty() { "none" } else { kept }}"
}

pub fn dropped(drop: Dropped) -> Text {
  why: Text = match drop.reason {
    :contradicts_order => "that horse has to finish last"
    :clashes_with(kept) => "it clashes with {kept}"
    :no_route_found => "no way was found to steer the carriages through it"
    :failed_check => "the routes that were found for it failed the cabinet's checks"
  }

  "dropped {drop.moment}, because {why}"
}

// Five numbers, each of up to four digits and a comma.
const max_line_size = 25

// What each motor does at each tick, as CSV.
pub fn motor_schedule(race: Race, write: fn([u8])) {
  var buffer = Buffer.new()
  buffer.add("tick,horse,lane,position,speed\n")
  for tick in 0..motors.schedule_ticks {
    for horse, route in race.routes {
      Motion { lane, position, speed } = motors.motion(route, tick)
      buffer.add_field(tick, ',')
      buffer.add_field(field.number(horse), ',')
      buffer.add_field(lane, ',')
      buffer.add_field(position, ',')
      buffer.add_field(speed, '\n')
    }

    buffer.make_room(max_line_size * race.routes.size, write)
  }

  buffer.flush(write)
}
