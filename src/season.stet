// A part of the year that comes round every year, such as a summer or the winter fishery.
import time { Date }

// A month and a day, as one number in calendar order: 815 is 15 August.
type MonthDay = Int where 101 <= it <= 1231

// It's written as "06-15/08-15", and includes both days. If `last` is before `first`, it runs over
// New Year. One that ends on 02-28 lasts to the end of February, even in a leap year.
pub type Season { first: MonthDay, last: MonthDay }

pub Season is Equal

pub fn Season.includes(self, date: Date) -> Bool {
  claim result == (is_in_run(self, date.year, date) or is_in_run(self, date.year - 1, date))

  day = month_day(date)
  if @last == 228 and day == 229 { return true }
  if @first <= @last { @first <= day <= @last } else { day >= @first or day <= @last }
}

// Whether it includes any day from `first` to `last`, or with no `last`, from `first` on. Even a
// leap day comes round within eight years, so the search is short.
pub fn Season.has_day_in(self, first: Date, last: Date?) -> Bool {
  claim result == any date: Date { first <= date <= (last else date) and @includes(date) }

  var day = first
  while day <= (last else day) {
    invariant first <= day and every date: Date {
      if first <= date < day { not @includes(date) }
    }

    if @includes(day) { return true }
    proof day_after(day)
    day = day.plus_days(1) else return false
  }

  false
}

// Something that has no season goes on all year.
pub fn is_in_season(season: Season?, date: Date) -> Bool { season?.includes(date) else true }

fn Season.between(first: Date, last: Date) -> Season {
  Season { first: month_day(first), last: month_day(last) }
}

fn month_day(date: Date) -> MonthDay { Int(date.month) * 100 + date.day }

pub Season is Shown {
  fn text(self) -> Text { "{month_day_text(@first)}/{month_day_text(@last)}" }
}

pub Season is FromText {
  misfit = "must be two days of the year, such as 06-15/08-15"

  fn read(text: Str) -> Season? {
    (first, last) = text.cut('/')
    Season.between(try read_day(first), try read_day(try last))
  }
}

fn month_day_text(day: MonthDay) -> Text { "{(day / 100).zero_pad(2)}-{(day % 100).zero_pad(2)}" }

// It's read as a day of a leap year, so that a season can end on 02-29.
fn read_day(text: Str) -> Date? { Date.parse("2000-{text}") }

// ## The rules, as the claims state them

// The season's run for `year` opens in that year, and lasts until its last day next comes round.
// If that's 28 February, it lasts until March.
spec fn is_in_run(season: Season, year: Int, date: Date) -> Bool {
  closing_year = if season.last < season.first { year + 1 } else { year }
  closing_day = if season.last == 228 { 29 } else { season.last % 100 }
  day = (Int(date.year), Int(date.month), Int(date.day))
  (year, season.first / 100, season.first % 100) <= day
    and day <= (closing_year, season.last / 100, closing_day)
}

spec fn is_within_a_year(start: Date, date: Date) -> Bool {
  start <= date and (date.year - 1, date.month, date.day) < (start.year, start.month, start.day)
}

spec fn is_in_february(date: Date, day: Int) -> Bool { Int(date.month) == 2 and date.day == day }

// Going a day at a time skips no date.
proof fn day_after(day: Date) {
  claim if day.plus_days(1) is some(next) { day < next }
  claim every date: Date {
    if day < date { day.plus_days(1) is some(next) and next <= date }
  } by {
    time.epoch_day_round_trip(date)
  }
}

// If I'm away from one date to another, my season has every day of that stay, and no other day of
// the twelve months that it begins, apart from the leap day if I leave on 28 February.
pub proof fn a_season_is_just_the_stay(arrives: Date, leaves: Date, date: Date) {
  require is_within_a_year(arrives, leaves), is_within_a_year(arrives, date)

  claim Season.between(arrives, leaves).includes(date)
    == (date <= leaves or (is_in_february(leaves, 28) and is_in_february(date, 29)))
}

// If one of my seasons ends on 02-28 and the next begins on 03-01, no day falls between them.
pub proof fn no_gap_before_march(turn: MonthDay, date: Date) {
  claim Season { first: turn, last: 228 }.includes(date)
    or Season { first: 301, last: turn }.includes(date)
}

pub proof fn a_season_is_the_same_every_year(season: Season, a: Date, b: Date) {
  require a.month == b.month, a.day == b.day

  claim season.includes(a) == season.includes(b)
}
