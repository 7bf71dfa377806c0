import time
import ./history { History }
import ./listings

pub const header = "date,home,away,home_score,away_score,neutral\n"

pub fn history_of(rows: [Str], first_month: time.Month = 7) -> History {
  History.of(listings.parse(header + rows.join("\n")), first_month)
}
