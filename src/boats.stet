// Which boats leave next, which come after them, and when they get to each stop. It's all worked
// out from the sailings that sailings.stet has read.
import sql { Row }
import time { Date }
import ./access { RouteId, SailingId }
import ./timetable { Arrival }
import ./voyage { Stop, Visit }

// A doubtful sailing is one that a gale may stop.
pub data Sailing is Row {
  id: SailingId,
  route_id: RouteId,
  departs_on: Date,
  departed_on: Date?,
  is_doubtful: Bool,
}

// Each route's stops, in order.
pub type RouteBook = Map<RouteId, List<Stop>>

// A boat that's late can't leave before today, so its arrivals move with it.
pub fn Sailing.leaving_day(self, today: Date) -> Date {
  claim result == due_day(self, today)

  max(@departs_on, today)
}

// Where an open sailing gets to and when. `routes` has to have its route.
pub fn Sailing.visits(self, routes: RouteBook, today: Date) -> List<Visit> {
  claim voyage.visits(routes[@route_id], due_day(self, today)) == some(result)

  // However late a boat is, no mail is routed by the orders for a day that has passed.
  claim every visit in result { today <= visit.day and @departs_on <= visit.day }

  stops = routes.get(@route_id) else panic("every route has a stop")
  voyage.visits(stops, @leaving_day(today))
    else panic("a sailing that would end after the year 9999 is refused")
}

// The earliest day that an open sailing leaves. `open` may be in any order.
fn first_day(open: [Sailing], today: Date) -> Date? {
  claim (result is none) == open.is_empty()
  claim if result is some(day) {
    (any sailing in open { day == due_day(sailing, today) })
      and every sailing in open { day <= due_day(sailing, today) }
  }

  // A boat that's free to leave today always has lists, and an overdue one doesn't hide it.
  claim every sailing in open {
    if sailing.departs_on <= today { result == due_day(sailing, today) }
  }

  open.map(sailing => sailing.leaving_day(today)).min()
}

// Mail is planned for calls up to this many days after the next boats leave.
pub const days_ahead = 30

fn is_in_view(day: Date, leaves_on: Date) -> Bool {
  claim result == is_within_30_days(day, leaves_on)

  Int(day.day_number()) - leaves_on.day_number() <= days_ahead
}

// Those of the open sailings that leave soon enough to have a stop in the outlook.
pub fn sailings_in_view(open: [Sailing], today: Date) -> List<Sailing> {
  leaves_on = first_day(open, today) else return []
  open.filter(sailing => is_in_view(sailing.leaving_day(today), leaves_on))
}

// The stops that mail may be planned for. The next boats leave on `leaves_on`, which is none if
// there's no open sailing.
pub data Outlook { leaves_on: Date?, arrivals: List<Arrival> }
  where every arrival in @arrivals { @leaves_on is some(day) and day <= arrival.leaves_on }

pub fn Outlook.is_next(self, arrival: Arrival) -> Bool { @leaves_on == arrival.leaves_on }

// `routes` has to have the route of each sailing that's in view.
pub fn outlook(open: [Sailing], routes: RouteBook, today: Date) -> Outlook {
  claim result.leaves_on == first_day(open, today)
  claim every arrival in result.arrivals {
    result.leaves_on is some(day)
      and is_within_30_days(arrival.visit.day, day)
      and any sailing in open {
        arrival == arrival_of(sailing, arrival.visit, today)
          and sailing.visits(routes, today).has(arrival.visit)
      }
  }

  // No stop in those days is left out, and nor is any stop of a next boat. A boat that leaves after
  // them has no such stop, and its route may not have been read.
  claim every sailing in open {
    if result.leaves_on is some(day) and is_within_30_days(due_day(sailing, today), day) {
      every visit in sailing.visits(routes, today) {
        if is_within_30_days(visit.day, day) or due_day(sailing, today) == day {
          result.arrivals.has(arrival_of(sailing, visit, today))
        }
      }
    }
  }

  leaves_on = first_day(open, today) else return Outlook { leaves_on: none, arrivals: [] }
  stops = arrivals(sailings_in_view(open, today), routes, today)
  Outlook { leaves_on, arrivals: stops.filter(arrival => is_in_view(arrival.visit.day, leaves_on)) }
}

// Every stop of every one of these sailings.
fn arrivals(sailings: [Sailing], routes: RouteBook, today: Date) -> List<Arrival> {
  claim every arrival in result {
    any sailing in sailings {
      arrival == arrival_of(sailing, arrival.visit, today)
        and sailing.visits(routes, today).has(arrival.visit)
    }
  }

  claim every sailing in sailings {
    every visit in sailing.visits(routes, today) { result.has(arrival_of(sailing, visit, today)) }
  }

  sailings.flat_map(sailing => sailing.visits(routes, today).map(visit => Arrival {
    sailing_id: sailing.id,
    leaves_on: sailing.leaving_day(today),
    is_doubtful: sailing.is_doubtful,
    is_overdue: sailing.departs_on < today,
    visit,
  }))
}

// ## The rules, as the claims state them

spec fn is_within_30_days(day: Date, start: Date) -> Bool {
  day.day_number() <= start.day_number() + 30
}

spec fn arrival_of(sailing: Sailing, visit: Visit, today: Date) -> Arrival {
  Arrival {
    sailing_id: sailing.id,
    leaves_on: due_day(sailing, today),
    is_doubtful: sailing.is_doubtful,
    is_overdue: sailing.departs_on < today,
    visit,
  }
}

// A boat leaves on its day, and one that has missed it counts as leaving today.
spec fn due_day(sailing: Sailing, today: Date) -> Date {
  if sailing.departs_on < today { today } else { sailing.departs_on }
}
