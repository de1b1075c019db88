// All dates are in 2027.
import json
import keys
import tasks
import server/scenarios { TestClient, anonymous, move_clock }
import ./fleet { both, describe_planned, enter, sund, vik }
import ./office {
  Coast, add_household, add_member, add_resident, add_staff, created, forward, hold, mark_doubtful,
  postmaster, with_server,
}

with scenarios
with Keys, keys.KeyChecks = office.fake_keys()

// The Hansens live at Sund. Item 1 is a parcel for them all, and item 2 is a letter for Ola.
fn parcel_and_letter() -> Coast {
  coast = fleet.settle_coast()
  _ = (coast.add_family_parcel(), coast.ola.add_letter())
  coast
}

// The Hansens' mail, with each item's plan or else its reason.
fn mail(reader: TestClient) -> List<Text> {
  reply = json.parse(reader.get("/households/1/mail").body)
  reply.at("items").items().map(line => {
    id = line.at("id").int()
    expect line.json().contains(`"planned"`) != line.json().contains(`"reason"`)
    if line.at("reason").opt_text() is some(reason) { return "{id} {reason}" }
    "{id} boat {describe_planned(line.at("planned"))}"
  })
}

test "an item is shown until it leaves, and again when it's taken back" {
  with_server(() => {
    (ola, boat) = (parcel_and_letter().ola.client, enter(:express, "03-01"))
    planned =
      `"planned":{"sailing_id":1,"leaves_on":"2027-03-01","landing_id":1,"arrives_on":"2027-03-02"}`
        + `,"uncertain":false`
    expect ola.get("/households/1/mail").body
      == `{"items":[{"id":1,"description":"parcel","addressee":"Hansen",`
        + planned
        + `},{"id":2,"description":"letter","addressee":"Ola",`
        + planned
        + "}]}"

    expect office.depart(add_staff("crew"), boat, sund, "2027-03-02", [1]).status() == 200
    expect ola.get("/households/1/mail").body
      == `{"items":[{"id":2,"description":"letter","addressee":"Ola","reason":"no_sailing"}]}`

    expect add_staff("sorter").delete("/sailings/{boat}/cargo/1").status() == 204
    expect mail(ola) == both("no_sailing")
  })
}

test "my own mail follows my own order, and the family's doesn't" {
  with_server(() => {
    ola = parcel_and_letter().ola
    _ = (enter(:express, "03-01"), enter(:local, "03-04"), created(ola.file(forward(sund, vik))))
    expect mail(ola.client)
      == ["1 boat 1 leaves 03-01 for Sund 03-02", "2 boat 2 leaves 03-04 for Vik 03-04"]
  })
}

test "mail that's on hold only has that reason if it has no plan" {
  with_server(() => {
    coast = parcel_and_letter()
    _ = (enter(:express, "03-01"), enter(:express, "03-15"))
    _ = created(coast.file_for_family(hold("2027-03-01", "2027-03-09")))
    expect mail(coast.ola.client) == both("boat 2 leaves 03-15 for Sund 03-16")
    expect postmaster().delete("/sailings/2").status() == 204
    expect mail(coast.ola.client) == both("on_hold")
  })
}

test "a doubtful mark changes the boat to expect at once" {
  with_server(() => {
    ola = parcel_and_letter().ola.client
    _ = (enter(:slow_boat, "03-01"), enter(:express, "03-02"))
    expect mail(ola) == both("boat 2 leaves 03-02 for Sund 03-03")
    expect mark_doubtful(2).status() == 204
    expect mail(ola) == both("boat 1 leaves 03-01 for Sund 03-06")
  })
}

// The Hansens' last line, from its plan or its reason on. Ola and the postmaster are told the same.
fn told_of_letter(coast: Coast) -> Text {
  reply = coast.ola.client.get("/households/1/mail")
  expect postmaster().get("/households/1/mail").body == reply.body
  reply.json_at("items.1").trim_prefix(`{"id":2,"description":"letter","addressee":"Ola",`)
}

test "a plan is uncertain while its boat is doubtful, or overdue" {
  with_server(() => {
    (coast, boat) = (parcel_and_letter(), enter(:express, "03-01"))
    on_time =
      `"planned":{"sailing_id":1,"leaves_on":"2027-03-01","landing_id":1,"arrives_on":"2027-03-02"}`
    expect told_of_letter(coast) == on_time + `,"uncertain":false}`
    expect mark_doubtful(boat).status() == 204
    expect told_of_letter(coast) == on_time + `,"uncertain":true}`
    expect office.clear_doubtful(boat).status() == 204
    expect told_of_letter(coast) == on_time + `,"uncertain":false}`

    move_clock(scenarios.day)
    late =
      `"planned":{"sailing_id":1,"leaves_on":"2027-03-02","landing_id":1,"arrives_on":"2027-03-03"}`
    expect told_of_letter(coast) == late + `,"uncertain":true}`
    expect postmaster().delete("/sailings/{boat}").status() == 204
    expect told_of_letter(coast) == `"reason":"no_sailing"}`
  })
}

test "the postmaster gets all of a household's mail, and a member none of a relative's" {
  with_server(() => {
    coast = parcel_and_letter()
    _ = (enter(:express, "03-01"), coast.kari.add_letter())
    line = "boat 1 leaves 03-01 for Sund 03-02"
    expect mail(postmaster()) == ["1 {line}", "2 {line}", "3 {line}"]
    expect mail(coast.ola.client) == ["1 {line}", "2 {line}"]
    expect mail(coast.kari.client) == ["1 {line}", "3 {line}"]
    for role in ["crew", "sorter"] {
      expect mail(add_member(role, role, coast.hansens).client) == ["1 {line}"]
    }
  })
}

test "a second postmaster, who has no household, acts for everyone too" {
  with_server(() => {
    coast = fleet.settle_coast()
    _ = (coast.ola.add_letter(), coast.kari.add_letter())
    order = created(coast.kari.file(`{"kind":"hold","starts_on":"2027-03-01"}`))
    second = add_staff("postmaster")
    expect mail(second) == ["1 no_sailing", "2 on_hold"]
    expect second.get("/orders").int_at("items.0.id") == order
    expect second.delete("/orders/{order}").status() == 204

    whereabouts = "/people/{second.get("/me").int_at("id")}/whereabouts"
    expect office.conflict(second.get(whereabouts)) == "no_household"
    expect coast.ola.client.get(whereabouts).status() == 404
  })
}

test "only its members and the postmaster may ask about a household" {
  with_server(() => {
    _ = parcel_and_letter()
    berg = add_household("Berg", sund)
    nils = add_resident("Nils", berg).client
    for reader in [nils, postmaster()] {
      expect reader.get("/households/{berg}/mail").body == `{"items":[]}`
    }

    for outsider in [
      nils,
      add_staff("crew"),
      add_staff("sorter"),
      add_member("Siri", "sorter", berg).client,
    ] {
      expect outsider.get("/households/1/mail").status() == 404
    }

    expect postmaster().get("/households/9/mail").status() == 404
    expect anonymous().get("/households/1/mail").status() == 401
  })
}

type Meanwhile = hold_filed | boat_canceled | boat_leaves | midnight

test "one reply is from before a change or from after it, and never from both" {
  (change, after): (Meanwhile, List<Text>) = each(
    (:hold_filed, both("on_hold")),
    (:boat_canceled, both("no_sailing")),
    (:boat_leaves, ["2 no_sailing"]),
    (:midnight, both("boat 1 leaves 03-02 for Sund 03-03")),
  )
  with_server(() => {
    (coast, boat) = (parcel_and_letter(), enter(:express, "03-01"))
    before = both("boat 1 leaves 03-01 for Sund 03-02")
    seen = simulate(only: [], () => tasks.map_index(3, i => {
      if i > 0 { return mail(coast.ola.client) }
      match change {
        :hold_filed => _ = created(coast.file_for_family(hold("2027-03-01", "2027-03-09")))
        :boat_canceled => _ = postmaster().delete("/sailings/{boat}")
        :boat_leaves => _ = office.depart(postmaster(), boat, sund, "2027-03-02", [1])
        :midnight => move_clock(scenarios.day)
      }

      mail(coast.ola.client)
    }))

    expect seen[0] == after and seen.all(lines => lines == before or lines == after)
  })
}
