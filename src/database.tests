// What the database itself refuses, whichever route asks. These send it plain SQL, as a route with
// a mistake in it would.
import keys
import sql
import server/scenarios
import ./office {
  add_household, add_resident, add_sailing, created, hold, depart, postmaster, settle_coast,
  with_server,
}

with scenarios
with Keys, keys.KeyChecks = office.fake_keys()

// Sends the statements in one transaction. Returns why it was refused, or none if it was saved.
fn refusal(statements: [sql.Statement]) -> Text? {
  office.run_sql(statements) catch e { return "{e}" }
  none
}

// Sailing 1 has left with item 1, and sailing 2 has left empty. Sailing 3 and item 2 are waiting.
fn send_two_boats() {
  coast = settle_coast()
  route = coast.add_route()
  _ = (coast.ola.add_letter(), coast.kari.add_letter())
  for _ in 0..3 { _ = add_sailing(route, "2027-03-01") }
  expect depart(postmaster(), 1, coast.sund, "2027-03-01", [1]).status() == 200
  expect depart(postmaster(), 2, coast.sund, "2027-03-01", []).status() == 200
}

fn broke(rule: Str) -> Text? { "it broke the rule {rule}" }

test "the database won't undo or alter a departure, or record an early one" {
  with_server(() => {
    send_two_boats()
    expect refusal(["update sailing set departed_on = null where id = 2"])
      == broke("departure_is_final")
    expect refusal(["update sailing set departed_on = '2027-03-02' where id = 1"])
      == broke("departure_is_final")
    expect refusal(["delete from sailing where id = 2"]) == broke("departure_is_kept")
    expect refusal(["update sailing set departed_on = '2027-02-28' where id = 3"])
      == some("a value is invalid")
  })
}

test "the database only lets an item go together with its boat" {
  with_server(() => {
    send_two_boats()
    board: sql.Statement =
      "update item set sailing_id = 3, landing_id = 1, arrives_on = '2027-03-01' where id = 2"
    leave: sql.Statement = "update sailing set departed_on = '2027-03-01' where id = 3"
    expect refusal([board]) == broke("only_a_departed_boat_has_cargo")
    expect refusal([
      "update item set sailing_id = 1, landing_id = 1, arrives_on = '2027-03-01' where id = 2",
    ]) == some("it failed")  // A plain trigger has no name to report.
    expect refusal([
      """
        insert into item (description, household_id, sailing_id, landing_id, arrives_on)
        values ('stowaway', 1, 1, 1, '2027-03-01')
        """,
    ]) == broke("item_begins_ashore")
    expect refusal([board, leave]) is none
  })
}

test "the database won't move an item from one boat to another" {
  with_server(() => {
    send_two_boats()
    move: sql.Statement = "update item set sailing_id = 3 where id = 1"
    leave: sql.Statement = "update sailing set departed_on = '2027-03-01' where id = 3"
    expect refusal([move]) is not none
    expect refusal([move, leave]) == broke("item_is_on_one_boat")
    expect postmaster().get("/items/1").int_at("sailing_id") == 1
  })
}

test "the database won't forget an item that has gone" {
  with_server(() => {
    send_two_boats()
    expect refusal(["delete from item where id = 1"]) == broke("sent_item_is_kept")
    expect refusal(["delete from item where id = 2"]) is none
  })
}

// A hold for one of the Hansens, or for them all.
fn file_hold(person: Int?, filed_by: Int) -> Text? {
  refusal([
    """
      insert into mail_order (household_id, person_id, kind, landing_id, starts_on, filed_by)
      values (1, {person}, 'hold', 1, '2027-03-01', {filed_by})
      """,
  ])
}

test "the database won't take an order from a relative or a neighbor who has no right to file it" {
  with_server(() => {
    coast = settle_coast()
    (ola, kari) = (coast.ola.id, coast.kari.id)
    nils = add_resident("Nils", add_household("Berg", coast.sund)).id
    refused = broke("order_is_filed_by_its_owner")
    for other in [kari, nils] { expect file_hold(ola, filed_by: other) == refused }
    expect file_hold(none, filed_by: nils) == refused

    for owner in [ola, 1] { expect file_hold(ola, filed_by: owner) is none }
    for member in [kari, 1] { expect file_hold(none, filed_by: member) is none }
  })
}

test "the database won't turn a personal order into the family's" {
  with_server(() => {
    _ = created(settle_coast().ola.file(hold("2027-03-01", "2027-03-09")))
    expect refusal(["update mail_order set person_id = null"]) == broke("order_is_never_edited")
  })
}
