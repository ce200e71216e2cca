// derby --order 3,1,2 [--seed N] [MOMENT...]
import cli
import io
import system
import terminal
import ./options { Options, View }
import ./picture { Look }
import ./planner { Dropped }
import ./report
import ./show

fn default_view() -> View {
  if not Terminal.is_terminal(:output) { return :highlights }

  problem = show.terminal_problem() else return :live
  io.print_error("derby: this terminal {problem}, so here is the commentary")
  :commentary
}

fn tell_of(dropped: [Dropped]) {
  if dropped.is_empty() { return }

  io.print_error(dropped.map(drop => "derby: {report.dropped(drop)}").join("\n"))
}

fn main() -> u8 {
  words = Env.args()
  asked = options.read_plain(words.map(word => word[..]))
    else (cli.read<Options>("derby") catch e { return cli.report(e) })
  if asked.moments.first_where(moment => not moment.fits_field(asked.order)) is some(stray) {
    return io.report(
      2,
      "derby: {system.unquoted_line("{stray}")} names a horse that isn't in the race",
    )
  }

  plan = planner.plan(asked.seed, asked.order, asked.moments)
    else return io.report(1, "derby: no plan was found for that order, so try another seed")

  // A console may not scroll back, so there the dropped moments come last. A live race takes a
  // while to get there, so it has them first too.
  is_on_console = Terminal.is_terminal(:output) and Terminal.is_terminal(:error)
  if not is_on_console { tell_of(plan.dropped) }
  view = asked.view else default_view()
  if is_on_console and view is :live { tell_of(plan.dropped) }

  race = plan.race
  look = Look {
    has_color: terminal.palette(:output) is not :plain | :no_color,
    shows_underside: asked.underside,
  }

  match view {
    :live => show.play(race, asked.places, look, asked.tick) catch e {
      return io.report(3, "derby: output was lost: {e}")
    }
    :highlights => report.highlights(race, asked.places, look, bytes => Stdout.write(bytes))
    :commentary => Console.print("{report.transcript(race, asked.places)}\n{report.result(race)}")
    :motors => report.motor_schedule(race, bytes => Stdout.write(bytes))
    :summary => Console.print(report.summary(race))
  }

  if is_on_console { tell_of(plan.dropped) }

  0
}
