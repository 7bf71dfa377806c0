// One team's scores. A History keeps none, since they'd slow down every run.
import time
import ./elo { Outcome }
import ./history { History, Match, Pairing }
import ./listings { Listing, Score }
import ./roster { Roster, UnknownTeam }

// All that a History knows of a result. Several can share it, as 2-0 and 3-1 on one day would.
data Summary { date: time.Date, pairing: Pairing, outcome: Outcome }

// `team` is a position in History.teams.
pub type Scorebook { pub readonly team: u32, scores: Map<Summary, List<Score>> }

// The history has to be the one that was built from these listings.
pub fn Scorebook.of(name: Str, listings: [Listing], history: History) -> Scorebook {
  roster = Roster.of(history.teams)
  team = roster.find(name) else fail UnknownTeam { name }

  var scores = Map<Summary, List<Score>>()
  for listing in listings {
    score = listing.score else continue
    (home, away) = (number_of(listing.home, roster), number_of(listing.away, roster))
    if home != team and away != team { continue }
    summary = Summary {
      date: listing.date,
      pairing: Pairing { home, away, is_neutral: listing.is_neutral },
      outcome: Outcome.of(score.home, score.away),
    }

    scores.get_or_insert(summary, []).push(score)
  }

  Scorebook { team, scores }
}

fn number_of(name: Str, roster: Roster) -> u32 {
  roster.find(name) else panic("the history has every team that's listed")
}

// Each score is handed out once.
pub fn Scorebook.take_score(edit self, date: time.Date, played: Match) -> Score {
  summary = Summary { date, pairing: played.pairing(), outcome: played.outcome }
  edit scores = @scores.get(summary) else panic("the match is one of the team's")
  scores.pop() else panic("each result has a score")
}
