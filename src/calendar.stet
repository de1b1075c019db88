// Every date in the service is a day in Norway.
import time { Date }
import tzdata

const norway = tzdata.load("Europe/Oslo") else panic("the tz database has Oslo")

pub fn today() -> Date { date_at(Clock.now()) }

// For claims: the clock was read, and gave this day.
pub spec fn is_today(day: Date) -> Bool {
  any today() returned now { day == now }
}

fn date_at(moment: Moment) -> Date { norway.to_local(moment).date }

test "the day changes at midnight in Norway, in winter and in summer" {
  for (moment, day) in [
    ("2027-01-07T22:59:59Z", "2027-01-07"),
    ("2027-01-07T23:00:00Z", "2027-01-08"),
    ("2027-07-07T21:59:59Z", "2027-07-07"),
    ("2027-07-07T22:00:00Z", "2027-07-08"),
  ] {
    expect time.parse(moment).map(at => date_at(at)) == Date.parse(day)
  }
}
