// A part of the year that comes round every year, such as a summer or the winter fishery.
import time { Date }

// A month and a day, as one number in calendar order: 815 is 15 August.
type MonthDay = Int where 101 <= it <= 1231

// It's written as "06-15/08-15", and includes both days. If `last` is before `first`, it runs over
// New Year.
pub type Season { first: MonthDay, last: MonthDay }

pub Season is Equal

pub fn Season.includes(self, date: Date) -> Bool {
  day = Int(date.month) * 100 + date.day
  if @first <= @last { @first <= day <= @last } else { day >= @first or day <= @last }
}

// Something that has no season goes on all year.
pub fn is_in_season(season: Season?, date: Date) -> Bool { season?.includes(date) else true }

pub Season is Shown {
  fn text(self) -> Text { "{month_day_text(@first)}/{month_day_text(@last)}" }
}

pub Season is FromText {
  misfit = "must be two days of the year, such as 06-15/08-15"

  fn read(text: Str) -> Season? {
    (first, last) = text.cut('/')
    Season { first: try read_month_day(first), last: try read_month_day(try last) }
  }
}

fn month_day_text(day: MonthDay) -> Text { "{(day / 100).zero_pad(2)}-{(day % 100).zero_pad(2)}" }

fn read_month_day(text: Str) -> MonthDay? {
  date = try Date.parse("2000-{text}")  // a leap year, so that a season can end on 02-29
  Int(date.month) * 100 + date.day
}
