// The stops of some sailings, with an index. A month can have tens of thousands of them, which is
// too many to go through for each recipient.
import json { Json }
import time { Date }
import ./access { LandingId, SailingId }
import ./voyage { Visit }

// One stop of one sailing. For a boat that's overdue, `leaves_on` is today.
pub data Arrival {
  sailing_id: SailingId,
  leaves_on: Date,
  is_doubtful: Bool,
  is_overdue: Bool,
  visit: Visit,
}

// How a loading list, or a load, names the arrival that it's for.
pub data Call { sailing_id: SailingId, landing_id: LandingId, arrives_on: Date }

pub fn Arrival.call(self) -> Call {
  Call { sailing_id: @sailing_id, landing_id: @visit.landing_id, arrives_on: @visit.day }
}

// How a reply shows the arrival that an item is planned for.
pub data Planned is Json {
  sailing_id: SailingId,
  leaves_on: Date,
  landing_id: LandingId,
  arrives_on: Date,
}

pub fn plan_for(arrival: Arrival) -> Planned {
  Planned {
    sailing_id: arrival.sailing_id,
    leaves_on: arrival.leaves_on,
    landing_id: arrival.visit.landing_id,
    arrives_on: arrival.visit.day,
  }
}

// `days` has each day on which a boat is at a stop, in the order that `arrivals` first has them.
// The maps have positions in `arrivals`.
pub type Timetable {
  pub readonly arrivals: List<Arrival>,
  pub readonly days: List<Date>,
  by_visit: Map<Visit, List<Size>>,
  first_calls: Map<LandingId, Size>,
}
  claim every arrival in @arrivals { @days.has(arrival.visit.day) }
  claim every day in @days {
    any arrival in @arrivals { arrival.visit.day == day }
  }
  claim indexes_visits(@by_visit, @arrivals)
  claim indexes_calls(@first_calls, @arrivals)

pub fn Timetable.new(take arrivals: List<Arrival>) -> Timetable {
  claim result.arrivals == arrivals

  var by_visit = Map<Visit, List<Size>>(), first_calls = Map<LandingId, Size>()
  for at, arrival in arrivals {
    invariant indexes_visits(by_visit, arrivals[..at])
    invariant indexes_calls(first_calls, arrivals[..at])

    visit = arrival.visit
    by_visit.get_or_insert(visit, []).push(at)
    if visit.is_call and not first_calls.has(visit.landing_id) {
      first_calls[visit.landing_id] = at
    }
  }

  days = Set.of(arrivals.map(arrival => arrival.visit.day)).keys()
  Timetable { arrivals, days, by_visit, first_calls }
}

// The position of each arrival that makes this visit, lowest first.
pub fn Timetable.positions_of(self, visit: Visit) -> [Size] {
  claim every at in result { at < @arrivals.size and @arrivals[at].visit == visit }
  claim every at, arrival in @arrivals {
    if arrival.visit == visit { result.has(at) }
  }

  @by_visit.get(visit) else []
}

// The lowest position of a call at this landing, on any day.
pub fn Timetable.first_call_at(self, landing: LandingId) -> Size? {
  claim if result is some(at) { at < @arrivals.size and calls_at(@arrivals[at], landing) }
  claim if result is none {
    every arrival in @arrivals { not calls_at(arrival, landing) }
  }

  @first_calls.get(landing)
}

// ## The rules, as the claims state them

pub spec fn is_plan_for(planned: Planned, arrival: Arrival) -> Bool {
  planned.sailing_id == arrival.sailing_id
    and planned.leaves_on == arrival.leaves_on
    and planned.landing_id == arrival.visit.landing_id
    and planned.arrives_on == arrival.visit.day
}

spec fn calls_at(arrival: Arrival, landing: LandingId) -> Bool {
  arrival.visit.is_call and arrival.visit.landing_id == landing
}

spec fn indexes_visits(by_visit: Map<Visit, List<Size>>, arrivals: [Arrival]) -> Bool {
  is_true = every visit, positions in by_visit {
    every at in positions { at < arrivals.size and arrivals[at].visit == visit }
  }

  is_true and every at in 0..arrivals.size {
    by_visit.get(arrivals[at].visit) is some(positions) and positions.has(at)
  }
}

spec fn indexes_calls(first_calls: Map<LandingId, Size>, arrivals: [Arrival]) -> Bool {
  is_true = every landing, at in first_calls {
    at < arrivals.size and calls_at(arrivals[at], landing)
  }

  is_true and every arrival in arrivals {
    if arrival.visit.is_call { first_calls.has(arrival.visit.landing_id) }
  }
}
