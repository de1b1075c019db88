// These tests find every route by themselves, including any that are added later. Each feature's
// own scenes are beside its module.
import keys
import server/access_test { Customer }
import server/request_search
import server/scenarios
import server/test_db
import ./office {
  add_household, add_landing, add_resident, add_sailing, add_staff, created, forward, hold,
  postmaster, with_server,
}

with scenarios
with Keys, keys.KeyChecks = office.fake_keys()

// A household with orders and mail, some of which has left.
fn set_up_household(name: Str) -> Customer {
  landings = postmaster().get("/landings").int_at("items.size")
  (home, island) = (add_landing("Landing {landings + 1}"), add_landing("Landing {landings + 2}"))
  household = add_household(name, home)
  member = add_resident(name, household)
  (crew, sorter) = (add_staff("crew"), add_staff("sorter"))
  _ = created(member.file(forward(home, island, starts_on: "2027-03-02")))
  _ = created(
    member.client.post("/households/{household}/orders", hold("2027-03-02", "2027-03-09"))
  )
  _ = add_resident("{name} junior", household)
  for list in ["/orders", "/people"] {
    _ = member.client.get("{list}?after={member.client.get("{list}?limit=1").text_at("next")}")
  }

  _ = member.client.get("/people/{member.id}/whereabouts?on=2027-03-02")
  _ = member.client.get("/households/{household}/whereabouts?on=2027-03-02")

  route = created(
    postmaster().post(
      "/routes",
      """
        \{"name":"Outer","stops":[\{"landing_id":{home},"days_out":0},\{"landing_id":{island},"days_out":1}]}
        """,
    )
  )
  (sailing, item) = (add_sailing(route, "2027-03-01"), member.add_letter())
  expect office.depart(crew, sailing, home, "2027-03-01", [item]).status() == 200
  _ = (member.add_letter(), add_sailing(route, "2027-03-08"))

  Customer {
    people: [member.client],
    staff: [postmaster(), sorter, crew],
    staff_only: [
      "POST /landings",
      "POST /households",
      "POST /people",
      "POST /people/:id/token",
      "POST /routes",
      "POST /sailings",
      "/sailings/:id/*",
      "/items/*",
      "/loading-lists",
      "/holding-list",
    ],
    never_changes: [([sorter, crew], "select * from mail_order")],
  }
}

test "each route keeps households apart, and staff routes from residents" {
  set_time_limit(5m)
  access_test.run(
    with_server,
    set_up_household,
    [
      :shared("GET /landings"),
      :shared("GET /routes"),
      :shared("GET /sailings"),
      :shared_input("POST /people/:id/orders", "landing_id"),
      :shared_input("POST /people/:id/orders", "to_landing_id"),
      :shared_input("POST /households/:id/orders", "landing_id"),
      :shared_input("POST /households/:id/orders", "to_landing_id"),
    ],
    read_rows: test_db.rows,
  )
}

// The search sends its requests as `people`, so here the staff are among them.
fn set_up_with_staff(name: Str) -> Customer {
  customer = set_up_household(name)
  Customer { people: customer.staff + customer.people }
}

test "no request panics or gets a 500" (seed: request_search.Seed) {
  set_time_limit(5m)
  request_search.run(with_server, seed, set_up_with_staff)
}
