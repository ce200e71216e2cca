// derby
import cli
import ./track

// Plans a race for a miniature derby cabinet.
data Options {}

Options is cli.Cli

fn main() -> u8 {
  _ = cli.read<Options>("derby") catch e { return cli.report(e) }
  Console.print("The track has {track.lane_count} lanes.")
  0
}
