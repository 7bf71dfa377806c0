import cli
import io
import ./listings

// Reads match results.
data Options { results: cli.File }

Options is cli.Cli { results as "RESULTS" }

fn main() -> u8 {
  options = cli.read<Options>("tuner") catch e { return cli.report(e) }
  rows = listings.parse(io.read_text(options.results.path()))
  Console.print("{rows.size} rows")
  0
}
