import json
import keys
import tasks
import server/scenarios { day, move_clock }
import ./fleet
import ./office {
  add_route, add_sailing, add_staff, bad_field, created, forward, hold, holding, ids_of, loading,
  postmaster, settle_coast, stop, summer_address, three_letters_and_a_boat, with_server,
}

with scenarios
with Keys, keys.KeyChecks = office.fake_keys()

fn first_explanation() -> Text {
  postmaster().get("/holding-list").text_at("items.0.explanation")
}

test "the crew get a list for each landing, and sorters the reasons for the rest" {
  with_server(() => {
    (coast, crew, sorter) = (settle_coast(), add_staff("crew"), add_staff("sorter"))
    _ = created(coast.ola.file(forward(coast.sund, coast.station, starts_on: "2027-05-31")))
    _ = created(coast.file_for_family(summer_address(coast.island)))
    _ = created(coast.kari.file(hold("2027-05-01", "2027-06-30")))
    _ = (coast.ola.add_letter(), coast.kari.add_letter(), coast.add_family_parcel())
    _ = add_sailing(coast.add_route(), "2027-06-01")

    expect crew.get("/loading-lists").body
      == `{"leaves_on":"2027-06-01","lists":[`
        + `{"sailing_id":1,"landing_id":1,"landing":"Sund","arrives_on":"2027-06-01","items":[]},`
        + `{"sailing_id":1,"landing_id":2,"landing":"Island","arrives_on":"2027-06-02",`
        + `"items":[{"id":3,"description":"parcel","addressee":"Hansen"}]},`
        + `{"sailing_id":1,"landing_id":3,"landing":"Station","arrives_on":"2027-06-03",`
        + `"items":[{"id":1,"description":"letter","addressee":"Ola"}]}]}`
    expect sorter.get("/holding-list").body
      == `{"leaves_on":"2027-06-01","items":[`
        + `{"id":2,"description":"letter","addressee":"Kari","reason":"on_hold",`
        + `"explanation":"On 2027-06-01 it is on hold, by order 3.","on":"2027-06-01","order_ids":[3]}]}`

    expect crew.get("/holding-list").status() == 403
    expect coast.ola.client.get("/loading-lists").status() == 403
  })
}

test "with no sailing, everything is on the holding list" {
  with_server(() => {
    _ = settle_coast().ola.add_letter()
    expect loading().is_empty() and holding() == ["1 no_sailing"]
    expect first_explanation() == "It is due at Sund, and no sailing has been entered."
  })
}

test "mail for a summer island waits until the boat calls there" {
  with_server(() => {
    coast = settle_coast()
    route = coast.add_route()
    _ = (created(coast.ola.file(forward(coast.sund, coast.island))), coast.ola.add_letter())
    spring = add_sailing(route, "2027-05-30")
    expect loading().is_empty() and holding() == ["1 out_of_season"]
    expect first_explanation()
      == "On 2027-05-31 it is due at Island, but that stop is out of season."

    _ = add_sailing(route, "2027-05-31")
    expect loading().is_empty() and holding() == ["1 later_boat"]
    expect postmaster().delete("/sailings/{spring}").status() == 204
    expect loading() == ["2 Island 2027-06-01: [1]"] and holding().is_empty()
  })
}

test "mail in a loop is held until the postmaster withdraws one of its orders" {
  with_server(() => {
    coast = settle_coast()
    _ = created(coast.ola.file(forward(coast.sund, coast.station)))
    back = created(coast.ola.file(forward(coast.station, coast.sund)))
    _ = created(coast.kari.file(hold("2027-03-01", "2027-03-09")))
    _ = (coast.kari.add_letter(), coast.ola.add_letter(), coast.add_family_parcel())
    _ = add_sailing(coast.add_route(), "2027-03-01")
    expect loading() == ["1 Sund 2027-03-01: [3]"]
    expect holding() == ["1 on_hold", "2 forwarding_loop"]

    looping = postmaster().get("/holding-list?reason=forwarding_loop")
    expect looping.int_at("items.size") == 1 and looping.json_at("items.0.order_ids") == "[1,2]"
    expect postmaster().delete("/orders/{back}").status() == 204
    expect loading() == ["1 Sund 2027-03-01: [3]", "1 Station 2027-03-03: [2]"]
    expect holding() == ["1 on_hold"]
  })
}

test "mail in a household's loop has no landing, and its recipient is told why" {
  with_server(() => {
    coast = fleet.settle_coast()
    _ = (fleet.enter(:express, "03-01"), coast.ola.add_letter())
    _ = created(coast.file_for_family(forward(fleet.sund, fleet.vik)))
    _ = created(coast.file_for_family(forward(fleet.vik, fleet.sund)))
    expect first_explanation()
      == "On 2027-03-02 its forwarding orders go round in a loop. Hold it for the postmaster."
    expect not postmaster().get("/holding-list").contains("landing_id")
    expect coast.ola.client.get("/households/1/mail").text_at("items.0.reason") == "forwarding_loop"
    expect bad_field(postmaster().get("/holding-list?reason=lost")) == "reason"
  })
}

test "when two boats leave on one day, an item is on the list of the one that gets there first" {
  with_server(() => {
    coast = settle_coast()
    _ = created(coast.ola.file(forward(coast.sund, coast.station)))
    _ = (coast.ola.add_letter(), coast.kari.add_letter())
    _ = add_sailing(coast.add_route(), "2027-03-01")
    _ = add_sailing(add_route([stop(coast.station, 0)]), "2027-03-01")
    expect loading() == ["1 Sund 2027-03-01: [2]", "2 Station 2027-03-01: [1]"]

    _ = postmaster().delete("/sailings/1")
    expect holding() == ["2 no_call"]
    expect first_explanation()
      == "It is due at Sund, and no boat calls there within 30 days of the next sailing."
  })
}

test "a late boat's lists follow the orders for when it will really arrive" {
  with_server(() => {
    coast = settle_coast()
    _ = created(coast.ola.file(forward(coast.sund, coast.station, starts_on: "2027-03-02")))
    _ = (coast.ola.add_letter(), add_sailing(coast.add_route(), "2027-03-01"))
    expect loading() == ["1 Sund 2027-03-01: [1]"]
    move_clock(day)
    expect loading() == ["1 Station 2027-03-04: [1]"]
  })
}

test "mail waits if its recipient will have moved when the boat gets there" {
  with_server(() => {
    coast = settle_coast()
    _ = coast.ola.file(
      `{"kind":"forward","to_landing_id":3,"starts_on":"2027-03-01","ends_on":"2027-03-02"}`
    )
    _ = (coast.ola.add_letter(), add_sailing(coast.add_route(), "2027-03-01"))
    expect loading().is_empty() and holding() == ["1 elsewhere"]
    expect first_explanation()
      == "The recipient is moving. On 2027-03-01 it is due at Station, and no boat calls there that day."
  })
}

test "sorters and the postmaster get both lists in one reply" {
  with_server(() => {
    coast = three_letters_and_a_boat()
    _ = created(coast.ola.file(`{"kind":"hold","starts_on":"2027-03-01"}`))
    for reader in [add_staff("sorter"), postmaster()] {
      expect reader.get("/lists").body
        == `{"leaves_on":"2027-03-01","lists":[`
          + `{"sailing_id":1,"landing_id":1,"landing":"Sund","arrives_on":"2027-03-02","items":[`
          + `{"id":2,"description":"letter","addressee":"Kari"},`
          + `{"id":3,"description":"letter","addressee":"Kari"}]}],"holding":[`
          + `{"id":1,"description":"letter","addressee":"Ola","reason":"on_hold",`
          + `"explanation":"On 2027-03-02 it is on hold, by order 1.","on":"2027-03-02","order_ids":[1]}]}`
    }

    for other in [add_staff("crew"), coast.ola.client] {
      expect other.get("/lists").status() == 403
    }
  })
}

// The ids on each loading list, and on the holding list.
fn printout() -> Text {
  reply = json.parse(postmaster().get("/lists").body)
  loads = reply.at("lists").items().map(list => ids_of(list.at("items")))
  "load {loads}, hold {ids_of(reply.at("holding"))}"
}

type Meanwhile = hold_filed | hold_withdrawn | boat_leaves | midnight

test "one reply is from before a change or from after it, and never from both" {
  (change, after): (Meanwhile, Str) = each(
    (:hold_filed, "load [[]], hold [1, 2, 3]"),
    (:hold_withdrawn, "load [[1, 2, 3]], hold []"),
    (:boat_leaves, "load [], hold [1, 3]"),
    (:midnight, "load [[1, 2, 3]], hold []"),
  )
  with_server(() => {
    coast = three_letters_and_a_boat()
    until_tomorrow = hold("2027-03-01", "2027-03-02")
    _ = created(coast.ola.file(until_tomorrow))
    before = "load [[2, 3]], hold [1]"
    expect printout() == before

    seen = simulate(only: [], () => tasks.map_index(3, i => {
      if i > 0 { return printout() }
      match change {
        :hold_filed => _ = created(coast.kari.file(until_tomorrow))
        :hold_withdrawn => _ = postmaster().delete("/orders/1")
        :boat_leaves => _ = office.depart(postmaster(), 1, coast.sund, "2027-03-02", [2])
        :midnight => move_clock(day)
      }

      printout()
    }))

    expect seen[0] == after and seen.all(lists => lists == before or lists == after)
  })
}

test "the crew can see what's coming for a later boat, but no reasons or orders" {
  with_server(() => {
    (coast, crew) = (three_letters_and_a_boat(), add_staff("crew"))
    _ = (created(coast.ola.file(hold("2027-03-01", "2027-03-04"))), add_sailing(1, "2027-03-08"))
    expect crew.get("/sailings/2/plan").body
      == `{"leaves_on":"2027-03-08","provisional":true,"lists":[`
        + `{"sailing_id":2,"landing_id":1,"landing":"Sund","arrives_on":"2027-03-09",`
        + `"items":[{"id":1,"description":"letter","addressee":"Ola"}]}]}`

    next = crew.get("/sailings/1/plan")
    expect next.json_at("provisional") == "false"
    expect next.json_at("lists") == crew.get("/loading-lists").json_at("lists")

    expect coast.ola.client.get("/sailings/2/plan").status() == 403
    expect crew.get("/sailings/9/plan").status() == 404
    expect office.depart(crew, 1, coast.sund, "2027-03-02", [2, 3]).status() == 200
    expect crew.get("/sailings/1/plan").text_at("code") == "already_departed"
  })
}

test "a boat that calls at a landing twice in a day has an item in its plan once" {
  with_server(() => {
    sund = three_letters_and_a_boat().sund
    _ = add_sailing(add_route([stop(sund, 0), stop(sund, 0)]), "2027-03-03")
    _ = created(postmaster().post("/households/1/orders", hold("2027-03-01", "2027-03-02")))
    plan = json.parse(postmaster().get("/sailings/2/plan").body)
    expect "{plan.at("lists").items().map(list => ids_of(list.at("items")))}" == "[[1, 2, 3], []]"
  })
}
