// Works out all that a run publishes. It reads no file and prints nothing.
import time
import ./account { Account }
import ./accuracy { Accuracy }
import ./grid { Grid }
import ./history { History }
import ./odds { DrawRate, Preview, Week }
import ./past { Past }
import ./requests { Request }
import ./scorebook { Scorebook }
import ./standings { MinMatches, Standings }
import ./tuning { SeasonCount, Tuned }

pub data Settings { grid: Grid, hold_out: SeasonCount?, min_matches: MinMatches, since: time.Date? }

pub data Findings {
  tuned: Tuned,
  draw_rate: DrawRate,
  standings: Standings,
  past: Past?,  // For --since.
  week: Week,
  on_request: List<Preview>,  // For --match.
  accuracy: Accuracy,
  account: Account?,  // For --team.
}

// There's an account if there's a scorebook.
pub fn Findings.of(
  history: History,
  settings: Settings,
  asked: [Request],
  scorebook: Scorebook?,
) -> Findings {
  Settings { grid, hold_out, min_matches, since } = settings

  // This comes first, so that a bad --match is reported without a wait, and before too few seasons.
  requested = requests.fixtures_of(asked, history)

  tuned = tuning.tune(history, grid, hold_out)
  ratings = tuned.replay.ratings
  standings = Standings.of(history, ratings.points, min_matches)
  past = since.map(date => Past.of(history, date, ratings.formula, min_matches))
  draw_rate =
    odds.fit_draw_rate(history.seasons[..tuned.tuning_count], tuned.replay.forecasts_by_season)
  week = odds.next_week(history, ratings, draw_rate)
  on_request: List<Preview> = if requested.is_empty() {
    []
  } else {
    odds.previews_of(requested, history, ratings, draw_rate)
  }

  accuracy = Accuracy.of(history, tuned)
  account = scorebook.map(scores => Account.of(history, scores, ratings.formula, since))
  Findings { tuned, draw_rate, standings, past, week, on_request, accuracy, account }
}
