// derby --order 3,1,2 [--seed N] [MOMENT...]
import cli
import io
import system
import terminal
import ./drama { Drama }
import ./field { Order }
import ./picture { Look }
import ./planner
import ./report
import ./show

type View = live | highlights | commentary | motors
type TickTime = Duration where it >= 0s, "can't be negative"

// Plans a race for a miniature derby cabinet, and runs it.
//
// A MOMENT is one of these. If two can't both happen, the first is kept.
//   fast-start:N    horse N takes an early lead
//   stumble:N       it trips, and loses a length
//   breakaway:N     it's two lengths clear at halfway
//   duel:N,M        the two fight for the lead, neck and neck
//   late-charge:N   it comes from last place in the final furlong
//   photo-finish    the winner wins by a nose
data Options {
  moments: List<Drama>,
  order: Order,           // the finishing order, winner first, such as 3,1,4,2
  seed: Int = 0,          // the same seed gives the same race
  view: View?,            // live on a terminal, and highlights elsewhere, by default
  tick: TickTime = 80ms,  // how long a live frame lasts
  underside: Bool,        // lift the turf, and watch the carriages
}

Options is cli.Cli {
  moments as "MOMENT",
  order as "-o --order HORSES",
  seed as "-s --seed",
  view as "-v --view",
  tick as "-t --tick",
  underside as "-u --underside"
}

fn default_view() -> View {
  if show.fits_terminal() { return :live }
  if Terminal.is_terminal(:output) {
    io.print_error("derby: this terminal is too small for the picture, so here is the commentary")
    return :commentary
  }

  :highlights
}

fn main() -> u8 {
  options = cli.read<Options>("derby") catch e { return cli.report(e) }
  if options.moments.first_where(moment => not moment.fits_field(options.order)) is some(stray) {
    return io.report(
      2,
      "derby: {system.unquoted_line("{stray}")} names a horse that isn't in the race",
    )
  }

  plan = planner.plan(options.seed, options.order, options.moments)
    else return io.report(1, "derby: no plan was found for that order, so try another seed")
  if not plan.dropped.is_empty() {
    io.print_error(plan.dropped.map(moment => "derby: {report.dropped(moment)}").join("\n"))
  }

  race = plan.race
  look = Look {
    has_color: terminal.palette(:output) is not :plain | :no_color,
    shows_underside: options.underside,
  }

  match options.view else default_view() {
    :live => {
      show.play(race, look, options.tick) catch e {
        return io.report(3, "derby: output was lost: {e}")
      }

      Console.print(report.result(race))
    }
    :highlights => report.highlights(race, look, bytes => Stdout.write(bytes))
    :commentary => Console.print("{report.transcript(race)}\n{report.result(race)}")
    :motors => report.motor_schedule(race, bytes => Stdout.write(bytes))
  }

  0
}
