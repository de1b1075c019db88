// A sailing is one trip along a route. It's open until the crew records that it has left.
import error
import json { Json }
import sql { Row }
import time { Date }
import server/db { Page, Tx }
import server/http { Created, SignedIn }
import server/row
import server/verbs { Verbs }
import ./access { LandingId, Postmaster, RouteId, SailingId }
import ./calendar
import ./fields { Paging }
import ./placement { Arrival }
import ./routes
import ./voyage { Stop, Visit }

pub fn add_routes(edit router: http.Router<Text>) {
  router.query("GET /sailings", list_open)
  router.change("POST /sailings", create_sailing)
  router.change("DELETE /sailings/:id", cancel)
}

pub data Sailing is Row { id: SailingId, route_id: RouteId, departs_on: Date, departed_on: Date? }

data Call is Json { landing_id: LandingId, arrives_on: Date }
data Timetable is Json { id: SailingId, route_id: RouteId, departs_on: Date, calls: List<Call> }

// Where an open sailing gets to and when. `stops` has to have its route.
fn Sailing.visits(self, stops: Map<RouteId, List<Stop>>, today: Date) -> List<Visit> {
  route = stops.get(@route_id) else panic("every route has a stop")
  voyage.visits(route, voyage.leaving_day(@departs_on, today))
    else panic("a sailing that would end after the year 9999 is refused")
}

fn Sailing.timetable(self, stops: Map<RouteId, List<Stop>>, today: Date) -> Timetable {
  calls = @visits(stops, today)
    .filter(visit => visit.is_call)
    .map(visit => Call { landing_id: visit.landing_id, arrives_on: visit.day })
  Timetable { id: @id, route_id: @route_id, departs_on: @departs_on, calls }
}

// The open sailings that leave first, and their stops. With none open, `leaves_on` is none.
pub data NextBoats { leaves_on: Date?, arrivals: List<Arrival> }

pub fn next_boats(edit tx: Tx, today: Date) -> NextBoats {
  open = access.sailings().where("departed_on is null")
  first = tx.one<Date>("select departs_on from {open} order by departs_on limit 1")
    else return NextBoats { leaves_on: none, arrivals: [] }
  leaves_on = voyage.leaving_day(first, today)
  next = tx.all<Sailing>("select * from {open} where departs_on <= {leaves_on} order by id")
  stops = routes.stops_of(edit tx, next.map(sailing => sailing.route_id))
  arrivals = next.flat_map(sailing => sailing.visits(stops, today)
    .map(visit => Arrival { sailing_id: sailing.id, visit }))
  NextBoats { leaves_on, arrivals }
}

fn list_open(_: SignedIn<Text>, edit tx: Tx, paging: Paging) -> Page<Timetable> {
  open = access.sailings().where("departed_on is null")
  page = tx.page<Sailing>(open, "departs_on, id", paging.page())
  stops = routes.stops_of(edit tx, page.items.map(sailing => sailing.route_id))
  today = calendar.today()
  Page { items: page.items.map(sailing => sailing.timetable(stops, today)), next: page.next }
}

data NewSailing is Json { route_id: RouteId, departs_on: Date }

fn create_sailing(postmaster: Postmaster, edit tx: Tx, new: NewSailing) -> Created<Timetable> {
  today = calendar.today()
  if new.departs_on < today { fail fields.invalid("departs_on", "has passed") }

  stops = routes.stops_of(edit tx, [new.route_id])
  route = stops.get(new.route_id) else fail fields.invalid("route_id", "isn't a route")
  if voyage.visits(route, new.departs_on) is none {
    fail fields.invalid("departs_on", "is too late to arrive by the end of 9999")
  }

  sailing = row.required(tx.execute_one<Sailing>("""
    insert into {access.editable_sailings(postmaster)} (route_id, departs_on)
    values ({new.route_id}, {new.departs_on}) returning *
    """))
  Created(sailing.timetable(stops, today))
}

// Fails with 404 if there's no such sailing, and with 409 if it has left.
pub fn find_open(edit tx: Tx, id: SailingId) -> Sailing {
  sailing = error.found(tx.find<Sailing>(access.sailings(), id))
  if sailing.departed_on is not none {
    fail error.conflict("That boat has left.", code: "already_departed")
  }

  sailing
}

fn cancel(postmaster: Postmaster, edit tx: Tx, id: SailingId) {
  sailing = find_open(edit tx, id)
  tx.delete(access.editable_sailings(postmaster), sailing)
}
