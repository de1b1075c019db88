// These tests find every route by themselves, including any that are added later. Each feature's
// own scenes are beside its module.
import json
import keys
import sql { Sql }
import server/access_test { Customer }
import server/request_search
import server/scenarios
import server/test_db
import ./office {
  User, add_household, add_landing, add_resident, add_route, add_sailing, add_staff, created,
  forward, hold, postmaster, stop, summer_address, with_server,
}

with scenarios
with Keys, keys.KeyChecks = office.fake_keys()

// Files a personal order of each kind. Their last day and their season are what `never_sees` looks
// for, so nobody else may use those.
fn file_secrets(user: User, landing: Int, to: Int, ends_on: Str, season: Str) {
  for kind in ["hold", "stay", "forward"] {
    var order = json.object()
      .put("kind", kind)
      .put("landing_id", landing)
      .put("starts_on", "2027-03-02")
      .put("ends_on", ends_on)
      .put("season", season)
    if kind == "forward" { order = order.put("to_landing_id", to) }
    _ = created(user.file(order.finish()))
  }
}

fn own_orders(user: User) -> Sql { "select * from mail_order where person_id = {user.id}" }

fn secrets(user: User) -> Sql {
  "select ends_on::text, season from mail_order where person_id = {user.id} and season is not null"
}

// A household of two with orders and mail, some of which has left.
fn set_up_household(name: Str) -> Customer {
  landings = postmaster().get("/landings").int_at("items.size")
  (home, island) = (add_landing("Landing {landings + 1}"), add_landing("Landing {landings + 2}"))
  household = add_household(name, home)
  (member, relative) = (add_resident(name, household), add_resident("{name} junior", household))
  (crew, sorter) = (add_staff("crew"), add_staff("sorter"))
  _ = created(member.file(forward(home, island, starts_on: "2027-03-02")))
  for order in [hold("2027-03-02", "2027-03-09"), forward(island, home), summer_address(island)] {
    _ = created(member.client.post("/households/{household}/orders", order))
  }

  file_secrets(member, island, home, ends_on: "2031-07-19", season: "02-17/10-23")
  file_secrets(relative, home, island, ends_on: "2032-08-21", season: "02-19/11-27")
  for list in ["/orders", "/people"] {
    _ = member.client.get("{list}?after={member.client.get("{list}?limit=1").text_at("next")}")
  }

  _ = member.client.get("/people/{member.id}/whereabouts?on=2027-03-02")
  _ = member.client.get("/households/{household}/whereabouts?on=2027-03-02")

  route = add_route([stop(home, 0), stop(island, 1, "01-15/12-15")])
  (sailing, item) = (add_sailing(route, "2027-03-01"), member.add_letter())
  expect office.depart(crew, sailing, home, "2027-03-01", [item]).status() == 200
  (_, later) = (member.add_letter(), add_sailing(route, "2027-03-08"))
  expect office.mark_doubtful(later).status() == 204
  expect crew.get("/sailings/{later}/plan").status() == 200
  _ = created(sorter.post("/items", office.parcel_to(household)))
  expect member.client.get("/households/{household}/mail").status() == 200
  (late, aboard) = (add_sailing(route, "2027-03-01"), [member.add_letter()])
  loads = [office.load(home, "2027-03-01", aboard)]
  expect office.report(postmaster(), late, "2027-03-01", loads).status() == 200

  Customer {
    people: [member.client, relative.client],
    staff: [postmaster(), sorter, crew],
    staff_only: [
      "POST /landings",
      "POST /households",
      "POST /people",
      "POST /people/:id/token",
      "POST /routes",
      "POST /sailings",
      "/sailings/:id/*",
      "/items/*",
      "/lists",
      "/loading-lists",
      "/holding-list",
    ],
    // Whoever could issue a token or add a postmaster could reach anybody's orders.
    refused: [
      (crew, "POST PUT PATCH DELETE /* except /sailings/:id/departure"),
      (crew, "GET /lists"),
      (crew, "GET /holding-list"),
      (crew, "GET /items/*"),
      (
        sorter,
        "POST PUT PATCH DELETE /* except /sailings/:id/departure /sailings/:id/cargo/* /items/*",
      ),
    ],
    never_changes: [
      ([sorter, crew], "select * from mail_order"),
      ([relative.client], own_orders(member)),
      ([member.client], own_orders(relative)),
    ],
    never_sees: [
      ([relative.client, sorter, crew], secrets(member)),
      ([member.client], secrets(relative)),
    ],
  }
}

test "each route keeps households and relatives apart, and staff routes from residents" {
  set_time_limit(5m)
  access_test.run(
    with_server,
    set_up_household,
    [
      :shared("GET /landings"),
      :shared("GET /routes"),
      :shared("GET /sailings"),
      :shared_input("POST /people/:id/orders", "landing_id"),
      :shared_input("POST /people/:id/orders", "to_landing_id"),
      :shared_input("POST /households/:id/orders", "landing_id"),
      :shared_input("POST /households/:id/orders", "to_landing_id"),
    ],
    read_rows: test_db.rows,
  )
}

// The search sends its requests as `people`, so here the staff are among them.
fn set_up_with_staff(name: Str) -> Customer {
  customer = set_up_household(name)
  Customer { people: customer.staff + customer.people }
}

test "no request panics or gets a 500" (seed: request_search.Seed) {
  set_time_limit(5m)
  request_search.run(with_server, seed, set_up_with_staff)
}
