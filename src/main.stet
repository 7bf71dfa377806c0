import cli
import csv
import io
import system
import time
import ./chart
import ./chart_file
import ./findings { Findings, Settings }
import ./grid { Advantages, Bonuses, Grid, Percents, Span, Speeds }
import ./history { History }
import ./ledger
import ./listings
import ./report
import ./requests { BadRequest, Request }
import ./roster { UnknownTeam }
import ./scorebook { Scorebook }
import ./skim
import ./standings { MinMatches }
import ./tuning { SeasonCount }
import ./warnings

// Tunes an Elo formula on past results, and prints rankings from the one that predicted best.
// RESULTS is a CSV file with the columns date, home, away, home_score, away_score and, optionally,
// neutral. A RANGE is a number, FIRST:LAST or FIRST:LAST:STEP.
data Options {
  results: cli.File,
  // also save the accuracy chart as an SVG picture
  chart: cli.File?,
  // show how ranks and ratings have changed since this date
  since: time.Date?,
  // explain this team's rating, match by match
  team: Text?,
  // give odds for a match after the latest result; add ,yes or ,no to say if the ground is neutral
  matches: List<Text>,
  // the month in which a season begins
  season_start: time.Month = 7,
  // how many of the latest seasons to keep out of the tuning (a fifth by default)
  hold_out: SeasonCount?,
  // a team with fewer matches is provisional
  min_matches: MinMatches = 30,
  // points at stake in a match
  speed: Speeds = Span { first: 2, last: 60, step: 2 },
  // points lent to the home side
  home_advantage: Advantages = Span { first: 0, last: 150, step: 10 },
  // percent more for each doubling of the winning margin
  margin_bonus: Bonuses = Span { first: 0, last: 150, step: 25 },
  // percent of the way back to 1500 between seasons
  fade: Percents = Span { first: 0, last: 50, step: 5 },
}

Options is cli.Cli {
  results as "RESULTS",
  since as "--since DATE",
  team as "--team NAME",
  matches as "--match DATE,HOME,AWAY",
  season_start as "--season-start MONTH",
  speed as "--speed RANGE",
  home_advantage as "--home-advantage RANGE",
  margin_bonus as "--margin-bonus RANGE",
  fade as "--fade RANGE"
}

fn Options.settings(self) -> Settings {
  grid = Grid {
    speed: @speed,
    home_advantage: @home_advantage,
    margin_bonus: @margin_bonus,
    fade: @fade,
  }

  Settings { grid, hold_out: @hold_out, min_matches: @min_matches, since: @since }
}

// No file is changed but by saving the chart.
claim never uses files except [files.read, chart_file.save]

// There's a scorebook if a team is named. Only the general reader keeps the scores for one.
fn read_results(path: Path, first_month: time.Month, team: Text?) -> (History, Scorebook?) {
  if team is none and skim.read(path, first_month) is some(skimmed) { return (skimmed, none) }
  rows = listings.parse(listings.text_of(io.read(path)))
  history = ledger.history_of(rows, first_month)
  scorebook = team.map(name => Scorebook.of(name, rows, history))
  (history, scorebook)
}

fn run(options: Options) {
  // A warning only follows a report that was printed in full, so it can't change the report or
  // chart.
  claim before warn(_) { io.with_stdout returned _ }

  if options.chart is some(file) { chart_file.check_early(file.path(), options.results.path()) }

  asked = options.matches.map(text => Request.parse(text))
  (history, scorebook) = read_results(options.results.path(), options.season_start, options.team)
  settings = options.settings()
  findings = Findings.of(history, settings, asked, scorebook)
  text = report.write(history, settings, findings)
  if options.chart is some(file) { chart_file.save(file.path(), chart.draw(findings.accuracy)) }

  io.with_stdout(add => add(text))
  for warning in warnings.lines(history) { warn(warning) }
}

fn warn(message: Str) { Log.line("tuner: warning: {system.unquoted_line(message)}") }

fn complain(exit_code: u8, message: Str) -> u8 {
  io.report(exit_code, "tuner: {system.unquoted_line(message)}")
}

fn main() -> u8 {
  options = cli.read<Options>("tuner") catch e { return cli.report(e) }
  run(options) catch failure {
    return match failure {
      io.Error(e) => complain(2, "{e}")
      chart_file.Refusal(refusal) => complain(2, "--chart {refusal.message}")
      UnknownTeam(e) => complain(2, "--team: {e.message()}")
      BadRequest(e) => complain(2, "--match \"{e.text}\": {e.reason}")
      csv.ParseError(e) => complain(1, "{e}")
      csv.RecordError(e) => complain(1, "{e}")
      listings.BadRow(e) => complain(1, "{e.problem.message}, on line {e.line}")
      tuning.TooFewSeasons(e) => complain(
        1,
        "{e.needed} seasons of results are needed to tune and check, but found {e.found}",
      )
    }
  }

  0
}
