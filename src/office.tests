// What the scenes share: a running post office, and the calls that fill it. A scene runs the real
// server beside an empty database, on a simulated network, and its clock starts on 2027-03-01.
import json
import keys { FakeKeys }
import sql
import server/db { Schema }
import server/scenarios { Reply, TestClient, as_user, wait }
import server/test_db
import ./database
import ./main

const postmaster_token: Str = "the postmaster's token for tests"

// The test database accepts any client, so its password is empty.
pub fn fake_keys() -> FakeKeys {
  FakeKeys.with_keys([("DATABASE_URL", "".bytes), ("POSTMASTER_TOKEN", postmaster_token.bytes)])
}

pub fn with_server(scene: fn()) { test_db.run(main.main, database.Migrations.steps, scene) }

pub fn with_token(name: Str, token: Str) -> TestClient {
  as_user(name).with_header("authorization", "Bearer {token}")
}

pub fn postmaster() -> TestClient { with_token("postmaster", postmaster_token) }

// The id in a reply that has to be a 201.
pub fn created(reply: Reply) -> Int {
  expect reply.status() == 201
  reply.int_at("id")
}

// The field in a reply that has to be a 400.
pub fn bad_field(reply: Reply) -> Text {
  expect reply.status() == 400
  reply.text_at("field")
}

// The code in a reply that has to be a 409.
pub fn conflict(reply: Reply) -> Text {
  expect reply.status() == 409
  reply.text_at("code")
}

pub fn add_landing(name: Str) -> Int {
  created(postmaster().post("/landings", json.object().put("name", name).finish()))
}

pub fn add_household(name: Str, home: Int) -> Int {
  body = json.object().put("name", name).put("home_id", home).finish()
  created(postmaster().post("/households", body))
}

pub data User { id: Int, client: TestClient }

fn add_user(name: Str, body: Str) -> User {
  id = created(postmaster().post("/people", body))
  User {
    id,
    client: with_token(name, postmaster().post("/people/{id}/token", "").text_at("token")),
  }
}

pub fn add_member(name: Str, role: Str, household: Int) -> User {
  body = json.object().put("name", name).put("role", role).put("household_id", household)
  add_user(name, body.finish())
}

pub fn add_resident(name: Str, household: Int) -> User { add_member(name, "resident", household) }

pub fn add_staff(role: Str) -> TestClient {
  add_user(role, json.object().put("name", role).put("role", role).finish()).client
}

// Three landings, and the Hansens, Ola and Kari, who live at the first.
pub data Coast { sund: Int, island: Int, station: Int, hansens: Int, ola: User, kari: User }

pub fn settle_coast() -> Coast {
  (sund, island, station) = (add_landing("Sund"), add_landing("Island"), add_landing("Station"))
  hansens = add_household("Hansen", sund)
  (ola, kari) = (add_resident("Ola", hansens), add_resident("Kari", hansens))
  Coast { sund, island, station, hansens, ola, kari }
}

pub fn User.file(self, order: Str) -> Reply { @client.post("/people/{@id}/orders", order) }

pub fn Coast.file_for_family(self, order: Str) -> Reply {
  @kari.client.post("/households/{@hansens}/orders", order)
}

pub fn forward(from: Int, to: Int, starts_on: Str = "2027-03-01", ends_on: Str? = none) -> Text {
  order = json.object()
    .put("kind", "forward")
    .put("landing_id", from)
    .put("to_landing_id", to)
    .put("starts_on", starts_on)
  if ends_on is some(last) { order.put("ends_on", last).finish() } else { order.finish() }
}

pub fn summer_address(landing: Int) -> Text {
  json.object()
    .put("kind", "forward")
    .put("to_landing_id", landing)
    .put("starts_on", "2027-01-01")
    .put("season", "06-01/08-31")
    .finish()
}

pub fn hold(starts_on: Str, ends_on: Str) -> Text {
  json.object().put("kind", "hold").put("starts_on", starts_on).put("ends_on", ends_on).finish()
}

pub fn stop(landing: Int, days_out: Int, season: Str? = none) -> Text {
  all_year = json.object().put("landing_id", landing).put("days_out", days_out)
  if season is some(days) { all_year.put("season", days).finish() } else { all_year.finish() }
}

pub fn enter_route(stops: [Text]) -> Reply {
  postmaster().post("/routes", `{"name":"Route","stops":[` + stops.join(",") + "]}")
}

pub fn add_route(stops: [Text]) -> Int { created(enter_route(stops)) }

// The boat is at Sund on the day it leaves, at the island a day later, in summer only, and at the
// station a day after that.
pub fn Coast.add_route(self) -> Int {
  add_route([stop(@sund, 0), stop(@island, 1, "06-01/08-31"), stop(@station, 2)])
}

// The boat is at Sund a day after it leaves, and at the island a day later, in summer only.
pub fn Coast.add_island_route(self) -> Int {
  add_route([stop(@sund, 1), stop(@island, 2, "05-15/09-15")])
}

pub fn enter_sailing(route: Int, departs_on: Str) -> Reply {
  body = json.object().put("route_id", route).put("departs_on", departs_on).finish()
  postmaster().post("/sailings", body)
}

pub fn add_sailing(route: Int, departs_on: Str) -> Int { created(enter_sailing(route, departs_on)) }

pub fn mark_doubtful(sailing: Int) -> Reply {
  postmaster().post("/sailings/{sailing}/doubtful", "")
}

pub fn clear_doubtful(sailing: Int) -> Reply { postmaster().delete("/sailings/{sailing}/doubtful") }

pub fn letter_to(person: Int) -> Text {
  json.object().put("description", "letter").put("person_id", person).finish()
}

pub fn User.add_letter(self) -> Int { created(postmaster().post("/items", letter_to(@id))) }

pub fn parcel_to(household: Int) -> Text {
  json.object().put("description", "parcel").put("household_id", household).finish()
}

pub fn Coast.add_family_parcel(self) -> Int {
  created(postmaster().post("/items", parcel_to(@hansens)))
}

// Sailing 1 is due today on the island route. Item 1 is for Ola, and items 2 and 3 are for Kari.
pub fn three_letters_and_a_boat() -> Coast {
  coast = settle_coast()
  _ = (coast.ola.add_letter(), coast.kari.add_letter(), coast.kari.add_letter())
  _ = add_sailing(coast.add_island_route(), "2027-03-01")
  coast
}

pub fn ids_of(items: json.Node) -> List<Int> { items.items().map(item => item.at("id").int()) }

// The loading lists that have mail, each as "sailing landing day: item ids".
pub fn loading() -> List<Text> {
  reply = json.parse(postmaster().get("/loading-lists").body)
  var lines = List<Text>()
  for list in reply.at("lists").items() {
    ids = ids_of(list.at("items"))
    if ids.is_empty() { continue }
    (sailing, landing) = (list.at("sailing_id").int(), list.at("landing").text())
    lines.push("{sailing} {landing} {list.at("arrives_on").text()}: {ids}")
  }

  lines
}

// The holding list, with each item as "id reason".
pub fn holding() -> List<Text> {
  reply = json.parse(postmaster().get("/holding-list").body)
  reply.at("items").items().map(item => "{item.at("id").int()} {item.at("reason").text()}")
}

pub fn load(landing: Int, arrives_on: Str, items: [Int]) -> Text {
  json.object()
    .put("landing_id", landing)
    .put("arrives_on", arrives_on)
    .put("item_ids", items)
    .finish()
}

// Records a departure with one load.
pub fn depart(
  crew: TestClient,
  sailing: Int,
  landing: Int,
  arrives_on: Str,
  items: [Int],
) -> Reply {
  depart_with(crew, sailing, [load(landing, arrives_on, items)])
}

pub fn depart_with(crew: TestClient, sailing: Int, loads: [Text]) -> Reply {
  crew.post("/sailings/{sailing}/departure", `{"loads":[` + loads.join(",") + "]}")
}

// Records a boat that has already sailed.
pub fn report(sender: TestClient, sailing: Int, departed_on: Str, loads: [Text]) -> Reply {
  body = `{"departed_on":"` + departed_on + `","loads":[` + loads.join(",") + "]}"
  sender.post("/sailings/{sailing}/sailed", body)
}

// Sends plain SQL in a transaction of the test's own, and keeps that open for `open_for`.
pub fn run_sql(statements: [sql.Statement], open_for: Duration = 0s) {
  with db.Pool = db.new_pool(), db.Db = test_db.of_scene() {
    db.transaction_no_retry(tx => {
      for statement in statements { _ = tx.execute_and_count(statement) }
      wait(open_for)
    })
  }
}

// The rows that a departure of sailing 1 with item 1 has no business with.
pub fn other_rows() -> List<List<Text?>> {
  test_db.rows("""
    select mail_order::text from mail_order
    union all select item::text from item where id <> 1
    union all select sailing::text from sailing where id <> 1
    union all select person::text from person
    union all select household::text from household
    order by 1
    """)
}
