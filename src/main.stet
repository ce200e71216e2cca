// derby --order 3,1,2 [--seed N]
import cli
import io
import ./field { Order }
import ./planner
import ./report

type View = commentary | motors

// Plans a race for a miniature derby cabinet, and runs it.
data Options {
  order: Order,              // the finishing order, winner first, such as 3,1,4,2
  seed: Int = 0,             // the same seed gives the same race
  view: View = :commentary,  // what to show
}

Options is cli.Cli {
  order as "-o --order HORSES", seed as "-s --seed", view as "-v --view"
}

fn main() -> u8 {
  options = cli.read<Options>("derby") catch e { return cli.report(e) }
  race = planner.plan(options.seed, options.order)
    else return io.report(1, "derby: no plan was found for that order, so try another seed")

  match options.view {
    :commentary => Console.print(report.result(race))
    :motors => Console.print(report.motor_schedule(race))
  }

  0
}
