// The command line.
import cli
import ./field { Order }
import ./moment { Moment }

pub type View = live | highlights | commentary | motors | summary
pub type TickTime = Duration where it >= 0s, "can't be negative"

// Plans a race for a miniature derby cabinet, and runs it.
//
// A MOMENT is one of these. If two can't both happen, the first is kept.
//   fast-start:N    horse N takes an early lead
//   stumble:N       it trips, and loses a length on every rival
//   breakaway:N     it's two lengths clear at halfway
//   duel:N,M        the two fight for the lead, neck and neck
//   late-charge:N   it comes from last place in the final furlong
//   photo-finish    the winner wins by a nose
//   win-by:L        it wins by L lengths: 0.5, 1, 1.5, 2, 2.5 or 3
//   leads-from:S    it's never caught from S on: start, halfway or furlong
pub data Options {
  moments: List<Moment>,
  order: Order,           // the finishing order, winner first, such as 3,1,4,2
  seed: Int = 0,          // the same seed gives the same race
  view: View?,            // live on a terminal, and highlights elsewhere, by default
  tick: TickTime = 80ms,  // how long a live frame lasts
  underside: Bool,        // lift the turf, and watch the carriages
  places: Bool,           // call the horse that comes second, too
}

pub Options is cli.Cli {
  moments as "MOMENT",
  order as "-o --order HORSES",
  seed as "-s --seed",
  view as "-v --view",
  tick as "-t --tick",
  underside as "-u --underside",
  places as "-p --places"
}

// Reads an ordinary command line, or returns none and leaves it to std/cli, which has the other
// spellings, the help and the messages, but is slower to start.
pub fn read_plain(words: [Str]) -> Options? {
  var options = Options {
    moments: [],
    order: Order { horses: [0, 1] },
    view: none,
    underside: false,
    places: false,
  }

  var has_order = false, at = 0
  while words.get(at) is some(word) {
    at += 1
    if not word.starts_with("-") {
      options.moments.push(try Moment.read(word))
    } else if word is "-u" | "--underside" {
      options.underside = true
    } else if word is "-p" | "--places" {
      options.places = true
    } else {
      value = try words.get(at)
      at += 1
      if value.starts_with("-") { return none }

      match word {
        "-o" | "--order" => (options.order, has_order) = (try Order.read(value), true)
        "-s" | "--seed" => options.seed = try Int.of(try value.to_u64())
        "-v" | "--view" => options.view = try View.from_name(value)
        "-t" | "--tick" => options.tick = try read_plain_time(value)
        else => return none
      }
    }
  }

  if has_order { options } else { none }
}

// Reads a small whole number of seconds or milliseconds.
fn read_plain_time(text: Str) -> TickTime? {
  digits = try text.strip_suffix("s")
  count = Int(try u16.of(try digits.trim_suffix("m").to_u64()))
  TickTime.of(
    if digits.ends_with("m") { Duration.from_ms(count) } else { Duration.from_seconds(count) }
  )
}
