// Enters, reads and changes the sailings in the database. A sailing is one trip along a route, and
// is open until it's recorded as having left. boats.stet works out which leave next.
import error
import json { Json }
import time { Date }
import server/db { Page, Tx }
import server/http { Created, SignedIn }
import server/row
import server/verbs { Verbs }
import ./access { LandingId, Postmaster, RouteId, SailingId }
import ./boats { Outlook, RouteBook, Sailing }
import ./calendar
import ./fields { Paging }
import ./routes
import ./turns
import ./voyage

pub fn add_routes(edit router: http.Router<Text>) {
  router.query("GET /sailings", list_open)
  router.change("POST /sailings", create_sailing)
  router.change("DELETE /sailings/:id", cancel)
  router.change("POST /sailings/:id/doubtful", mark_doubtful)
  router.change("DELETE /sailings/:id/doubtful", clear_doubtful)
}

data ShownCall is Json { landing_id: LandingId, arrives_on: Date }

data ShownSailing is Json {
  id: SailingId,
  route_id: RouteId,
  departs_on: Date,
  doubtful: Bool,
  calls: List<ShownCall>,
}

fn shown(sailing: Sailing, stops: RouteBook, today: Date) -> ShownSailing {
  calls = sailing.visits(stops, today)
    .filter(visit => visit.is_call)
    .map(visit => ShownCall { landing_id: visit.landing_id, arrives_on: visit.day })
  ShownSailing {
    id: sailing.id,
    route_id: sailing.route_id,
    departs_on: sailing.departs_on,
    doubtful: sailing.is_doubtful,
    calls,
  }
}

pub fn read_outlook(edit tx: Tx, today: Date) -> Outlook {
  claim if succeeds {
    any read_open(_) returned open {
      any routes.stops_of(_, _) returned stops { result == boats.outlook(open, stops, today) }
    }
  }

  open = read_open(edit tx)
  in_view = boats.sailings_in_view(open, today)
  boats.outlook(open, routes.stops_of(edit tx, in_view.map(sailing => sailing.route_id)), today)
}

fn read_open(edit tx: Tx) -> List<Sailing> {
  tx.all<Sailing>("select * from {access.sailings()} where departed_on is null order by id")
}

fn list_open(_: SignedIn<Text>, edit tx: Tx, paging: Paging) -> Page<ShownSailing> {
  open = access.sailings().where("departed_on is null")
  page = tx.page<Sailing>(open, "departs_on, id", paging.page())
  stops = routes.stops_of(edit tx, page.items.map(sailing => sailing.route_id))
  today = calendar.today()
  Page { items: page.items.map(sailing => shown(sailing, stops, today)), next: page.next }
}

data NewSailing is Json { route_id: RouteId, departs_on: Date }

fn create_sailing(postmaster: Postmaster, edit tx: Tx, new: NewSailing) -> Created<ShownSailing> {
  // A new boat may take mail from one that's being recorded, so this needs a turn. It can share
  // one, since it only checks the route, which never changes.
  turns.take_shared(edit tx)
  today = calendar.today()
  if new.departs_on < today { fail fields.invalid("departs_on", "has passed") }

  stops = routes.stops_of(edit tx, [new.route_id])
  route = stops.get(new.route_id) else fail fields.invalid("route_id", "isn't a route")
  if voyage.visits(route, new.departs_on) is none {
    fail fields.invalid("departs_on", "is too late to arrive by the end of 9999")
  }

  sailing = row.required(tx.execute_one<Sailing>("""
    insert into {access.editable_sailings(postmaster)} (route_id, departs_on)
    values ({new.route_id}, {new.departs_on}) returning *
    """))
  Created(shown(sailing, stops, today))
}

// Fails with 404 if there's no such sailing, and with 409 if it has left.
pub fn find_open(edit tx: Tx, id: SailingId) -> Sailing {
  sailing = error.found(tx.find<Sailing>(access.sailings(), id))
  if sailing.departed_on is not none {
    fail error.conflict("That boat has left.", code: "already_departed")
  }

  sailing
}

// The same, but it also fails with 409 if the boat isn't due by that day.
pub fn find_due(edit tx: Tx, id: SailingId, day: Date) -> Sailing {
  sailing = find_open(edit tx, id)
  if sailing.departs_on > day {
    fail error.conflict("That boat isn't due to leave yet.", code: "not_due")
  }

  sailing
}

fn cancel(postmaster: Postmaster, edit tx: Tx, id: SailingId) {
  // This checks the sailing and then deletes it, with no lock on its row. Having the turn alone is
  // what keeps anything else from changing it in between.
  turns.take_alone(edit tx)
  sailing = find_open(edit tx, id)
  tx.delete(access.editable_sailings(postmaster), sailing)
}

fn mark_doubtful(postmaster: Postmaster, edit tx: Tx, id: SailingId) {
  set_doubtful(postmaster, edit tx, id, true)
}

fn clear_doubtful(postmaster: Postmaster, edit tx: Tx, id: SailingId) {
  set_doubtful(postmaster, edit tx, id, false)
}

fn set_doubtful(postmaster: Postmaster, edit tx: Tx, id: SailingId, is_doubtful: Bool) {
  // If two marks shared a turn, both could read the old value, and the second save would get 409.
  turns.take_alone(edit tx)
  sailing = find_open(edit tx, id)
  tx.save(access.editable_sailings(postmaster), sailing, Sailing { ..sailing, is_doubtful })
}
