// The boats' routes. A route is a list of stops, some of them seasonal, and never changes.
import json { Json }
import sql { Row }
import server/db { Page, Tx }
import server/http { Created, SignedIn }
import server/row
import server/verbs { Verbs }
import ./access { Postmaster, RouteId }
import ./boats { RouteBook }
import ./fields { Label, Paging }
import ./landings
import ./voyage { Stop }

pub fn add_routes(edit router: http.Router<Text>) {
  router.query("GET /routes", list_routes)
  router.change("POST /routes", create_route)
}

data Heading is Row { id: RouteId, name: Text }
data Route is Json { id: RouteId, name: Text, stops: List<Stop> }
data StopRow is Row { route_id: RouteId, position: Int, stop: Stop }

// Each route's stops, in order. A route that doesn't exist is left out.
pub fn stops_of(edit tx: Tx, routes: [RouteId]) -> RouteBook {
  rows = tx.all<StopRow>("""
    select * from {access.stops()} where route_id = any({routes}) order by route_id, position
    """)
  var stops = Map<RouteId, List<Stop>>()
  for found in rows { stops.get_or_insert(found.route_id, []).push(found.stop) }
  stops
}

fn list_routes(_: SignedIn<Text>, edit tx: Tx, paging: Paging) -> Page<Route> {
  page = tx.page<Heading>(access.routes(), "id", paging.page())
  stops = stops_of(edit tx, page.items.map(route => route.id))
  items = page.items.map(route => Route {
    id: route.id,
    name: route.name,
    stops: stops.get(route.id) else panic("every route has a stop"),
  })

  Page { items, next: page.next }
}

type Stops = List<Stop> where 1 <= it.size <= 100, "must be 1 to 100 stops"
data NewRoute is Json { name: Label, stops: Stops }

fn create_route(postmaster: Postmaster, edit tx: Tx, new: NewRoute) -> Created<Route> {
  if not new.stops.map(stop => stop.days_out).is_sorted() {
    fail fields.invalid("stops", "must be in the order that the boat gets to them")
  }

  for i, stop in new.stops {
    landings.check_exists(edit tx, "stops[{i}].landing_id", stop.landing_id)
  }

  id = row.required(
    tx.execute_one<RouteId>(
      "insert into {access.editable_routes(postmaster)} (name) values ({new.name}) returning id"
    )
  )
  rows =
    List.filled_by(new.stops.size, i => StopRow { route_id: id, position: i, stop: new.stops[i] })
  _ = tx.insert_all(access.editable_stops(postmaster), rows)
  Created(Route { id, name: new.name, stops: new.stops })
}
