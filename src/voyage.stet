// When a boat gets to each stop of its route, and whether it calls there.
//
// Four types say where a boat goes, and each is made from the one before:
// - A `Stop` is part of a route. It has a landing and a number of days out, but no date.
// - A `Visit` is a stop with its date. Out of season, the boat passes without calling.
// - A `timetable.Arrival` is a visit with its sailing, and all that planning needs to know of that.
// - A `timetable.Call` is just an arrival's sailing, landing and day, as a list or a load names it.
import json { Json }
import sql { Row }
import time { Date }
import ./access { LandingId }
import ./season { Season, is_in_season }

pub type DaysOut = Int where 0 <= it <= 30

// The boat gets here `days_out` days after it leaves the post office.
pub data Stop is Json, Row { landing_id: LandingId, days_out: DaysOut, season: Season? }

// A stop on one sailing. Out of its season, the boat passes it without calling.
pub data Visit { landing_id: LandingId, day: Date, is_call: Bool }

// Returns none if the boat would still be out after the year 9999.
pub fn visits(stops: [Stop], leaves_on: Date) -> List<Visit>? {
  claim (result is none) == stops.any(stop => leaves_on.plus_days(stop.days_out) is none)
  claim if result is some(all) {
    all.size == stops.size and every i, visit in all { is_visit_to(stops[i], leaves_on, visit) }
  }

  var found = List<Visit>()
  for stop in stops {
    day = try leaves_on.plus_days(stop.days_out)
    found.push(Visit { landing_id: stop.landing_id, day, is_call: is_in_season(stop.season, day) })
  }

  found
}

// It's the day of arrival that has to be in season, and not the day of departure.
spec fn is_visit_to(stop: Stop, leaves_on: Date, visit: Visit) -> Bool {
  visit.landing_id == stop.landing_id
    and leaves_on.plus_days(stop.days_out) == visit.day
    and visit.is_call == if stop.season is some(season) { season.includes(visit.day) } else { true }
}
