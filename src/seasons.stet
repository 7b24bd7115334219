// A season is twelve months from midnight UTC on the first of a month. It's named by the year in
// which it begins.
import time
import ./applications { Period }

pub data Calendar { first_month: time.Month }

// Whether the time falls in one of the season's twelve months.
pub spec fn Calendar.is_in(self, season: Int, at: Moment) -> Bool {
  date = time.date(at)
  0 <= (date.year - season) * 12 + date.month - @first_month < 12
}

pub fn Calendar.season_of(self, at: Moment) -> Int {
  claim every season: Int { (result == season) == @is_in(season, at) }

  date = time.date(at)
  if date.month >= @first_month { Int(date.year) } else { Int(date.year) - 1 }
}

pub fn Calendar.is_in_one_season(self, period: Period) -> Bool {
  claim result == @is_in(@season_of(period.ends_at), period.starts_at)

  @season_of(period.starts_at) == @season_of(period.ends_at)
}

test "a season turns over at the start of its first month" {
  for first_month in [1, 7] {
    calendar = Calendar { first_month }
    turn = (time.Date.of(2027, first_month, 1) else panic("that's a date")).start_of_day()
    expect calendar.season_of(turn - 1us) == 2026 and calendar.season_of(turn) == 2027
    expect calendar.season_of(turn + 364 * 24h) == 2027
  }
}
