// derby --order 3,1,2 [--seed N] [MOMENT...]
import cli
import io
import system
import terminal
import ./options { Options, View }
import ./picture { Look }
import ./planner { Dropped }
import ./race { Race }
import ./report
import ./show

fn main() -> u8 {
  words = Env.args()
  asked = options.read_plain(words.map(word => word[..]))
    else (cli.read<Options>("derby") catch e { return cli.report(e) })
  if asked.moments.first_where(moment => not moment.fits_field(asked.order)) is some(stray) {
    return io.report(
      2,
      "derby: {system.unquoted_line("{stray}")} names a horse that isn't in the race",
    )
  }

  plan = planner.plan(asked.seed, asked.order, asked.moments)
    else return io.report(1, "derby: no plan was found for that order, so try another seed")

  (view, notice) = choose_view(asked.view)
  is_on_console = Terminal.is_terminal(:output) and Terminal.is_terminal(:error)
  timing = when_to_tell_of_drops(is_on_console, view)
  if timing is :first | :first_and_last { tell_of(plan.dropped) }
  if notice is some(line) { io.print_error(line) }
  print_race(plan.race, view, asked) catch e { return io.report(3, "derby: output was lost: {e}") }
  if timing is :last | :first_and_last { tell_of(plan.dropped) }

  0
}

// Returns the view, and a notice for the operator if it stands in for the live one.
fn choose_view(asked: View?) -> (View, Text?) {
  if asked is some(view) { return (view, none) }
  if not Terminal.is_terminal(:output) { return (:highlights, none) }

  problem = show.terminal_problem() else return (:live, none)
  (:commentary, "derby: this terminal {problem}, so here is the commentary")
}

// Where the messages about dropped moments come, among all that's printed.
type Timing = first | last | first_and_last

// A console may not scroll back, so there they come last. A live race takes a while to get there,
// so it has them first too.
table when_to_tell_of_drops(is_on_console: Bool, view: View) -> Timing {
  false | _     => :first
  true  | :live => :first_and_last
  true  | _     => :last
}

fn tell_of(dropped: [Dropped]) {
  if dropped.is_empty() { return }

  io.print_error(dropped.map(drop => "derby: {report.dropped(drop)}").join("\n"))
}

// Only the live view fails if its output is lost. For the others, that ends the program.
fn print_race(race: Race, view: View, asked: Options) {
  look = Look {
    has_color: terminal.palette(:output) is not :plain | :no_color,
    shows_underside: asked.underside,
  }

  match view {
    :live => show.play(race, asked.places, look, asked.tick)
    :highlights => report.highlights(race, asked.places, look, bytes => Stdout.write(bytes))
    :commentary => Console.print("{report.transcript(race, asked.places)}\n{report.result(race)}")
    :motors => report.motor_schedule(race, bytes => Stdout.write(bytes))
    :summary => Console.print(report.summary(race))
  }
}
