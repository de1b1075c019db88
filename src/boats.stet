// Which boats leave next, and when they get to each stop.
import sql { Row }
import time { Date }
import ./access { RouteId, SailingId }
import ./timetable { Arrival }
import ./voyage { Stop, Visit }

// A doubtful sailing is one that a gale may stop.
pub data Sailing is Row {
  id: SailingId,
  route_id: RouteId,
  departs_on: Date,
  departed_on: Date?,
  is_doubtful: Bool,
}

// Each route's stops, in order.
pub type RouteBook = Map<RouteId, List<Stop>>

// A boat that's late can't leave before today, so its arrivals move with it.
fn Sailing.leaving_day(self, today: Date) -> Date {
  claim result == due_day(self, today)

  max(@departs_on, today)
}

// Where an open sailing gets to and when. `routes` has to have its route.
pub fn Sailing.visits(self, routes: RouteBook, today: Date) -> List<Visit> {
  claim voyage.visits(routes[@route_id], due_day(self, today)) == some(result)

  // However late a boat is, no mail is routed by the orders for a day that has passed.
  claim every visit in result { today <= visit.day and @departs_on <= visit.day }

  stops = routes.get(@route_id) else panic("every route has a stop")
  voyage.visits(stops, @leaving_day(today))
    else panic("a sailing that would end after the year 9999 is refused")
}

// With no open sailing, `leaves_on` is none.
pub data FirstOut { leaves_on: Date?, sailings: List<Sailing> }

// Those of the open sailings that leave on the earliest day. `open` may be in any order.
pub fn first_out(open: [Sailing], today: Date) -> FirstOut {
  claim (result.leaves_on is none) == open.is_empty()
  claim result.sailings == open.filter(sailing => result.leaves_on == due_day(sailing, today))
  claim if result.leaves_on is some(day) {
    not result.sailings.is_empty() and every sailing in open { day <= due_day(sailing, today) }
  }

  // A boat that's free to leave today always has lists, and an overdue one doesn't hide it.
  claim every sailing in open {
    if sailing.departs_on <= today { result.sailings.has(sailing) }
  }

  leaves_on = open.map(sailing => sailing.leaving_day(today)).min()
  FirstOut { leaves_on, sailings: open.filter(sailing => leaves_on == sailing.leaving_day(today)) }
}

// The stops that mail may be planned for. The next boats leave on `leaves_on`, which is none if
// there's no open sailing.
pub data Outlook { leaves_on: Date?, arrivals: List<Arrival> }
  where every arrival in @arrivals { @leaves_on is some(day) and day <= arrival.leaves_on }

pub fn Outlook.is_next(self, arrival: Arrival) -> Bool { @leaves_on == arrival.leaves_on }

// Every stop of every one of these sailings.
pub fn arrivals(sailings: [Sailing], routes: RouteBook, today: Date) -> List<Arrival> {
  claim every arrival in result {
    any sailing in sailings {
      arrival == arrival_of(sailing, arrival.visit, today)
        and sailing.visits(routes, today).has(arrival.visit)
    }
  }

  claim every sailing in sailings {
    every visit in sailing.visits(routes, today) { result.has(arrival_of(sailing, visit, today)) }
  }

  sailings.flat_map(sailing => sailing.visits(routes, today).map(visit => Arrival {
    sailing_id: sailing.id,
    leaves_on: sailing.leaving_day(today),
    is_doubtful: sailing.is_doubtful,
    visit,
  }))
}

spec fn arrival_of(sailing: Sailing, visit: Visit, today: Date) -> Arrival {
  Arrival {
    sailing_id: sailing.id,
    leaves_on: due_day(sailing, today),
    is_doubtful: sailing.is_doubtful,
    visit,
  }
}

// A boat leaves on its day, and one that has missed it counts as leaving today.
spec fn due_day(sailing: Sailing, today: Date) -> Date {
  if sailing.departs_on < today { today } else { sailing.departs_on }
}
