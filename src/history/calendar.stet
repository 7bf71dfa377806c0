// Which season a date is in, and where in it. A match keeps only its day in its season.
part of history

// The year in which the date's season began.
pub fn season_year(date: time.Date, first_month: time.Month) -> Int {
  if date.month >= first_month { date.year } else { date.year - 1 }
}

// Where a date comes in its season, if every month had 31 days.
pub type SeasonDay = u16 where 1 <= it <= 12 * 31

pub fn season_day(date: time.Date, first_month: time.Month) -> SeasonDay {
  u16(31 * (date.month - first_month).floor_mod(12) + date.day)
}

// A season's year and a day in it say all that a date does about what came first.
pub proof fn dates_keep_their_order(a: time.Date, b: time.Date, first_month: time.Month) {
  claim (a < b)
    == ((season_year(a, first_month), season_day(a, first_month))
      < (season_year(b, first_month), season_day(b, first_month)))
}

pub fn History.season_of(self, date: time.Date) -> Int { season_year(date, @first_month) }

// The year of the date's season, and its day in that.
pub fn History.day_of(self, date: time.Date) -> (Int, SeasonDay) {
  (@season_of(date), season_day(date, @first_month))
}

pub spec fn Season.is_on(self, at: Int, date: time.Date, first_month: time.Month) -> Bool {
  @year == season_year(date, first_month) and @matches.get(at)?.day == season_day(date, first_month)
}

pub spec fn Season.has_result_on(self, date: time.Date, first_month: time.Month) -> Bool {
  any at in 0..@matches.size { @is_on(at, date, first_month) }
}

pub spec fn History.has_result_on(self, date: time.Date) -> Bool {
  any season in @seasons { season.has_result_on(date, @first_month) }
}

// The date of a day in the season that began in `year`.
pub fn History.date_of(self, year: Int, day: SeasonDay) -> time.Date {
  claim season_year(result, @first_month) == year and season_day(result, @first_month) == day

  months = @first_month - 1 + (day - 1) / 31
  time.Date.of(year + months / 12, months % 12 + 1, (day - 1) % 31 + 1)
    else panic("the day came from a date")
}

// Such as "2019-20", or "2019" if seasons are calendar years.
pub fn History.season_name(self, year: Int) -> Text {
  if @first_month == 1 { "{year}" } else { "{year}-{((year + 1) % 100).zero_pad(2)}" }
}
