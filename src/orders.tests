import json
import keys
import tasks
import server/scenarios { day, move_clock }
import ./fleet { sund, vik }
import ./office {
  Coast, add_household, add_resident, add_staff, created, forward, hold, postmaster, settle_coast,
  with_server,
}

with scenarios
with Keys, keys.KeyChecks = office.fake_keys()

test "a personal order is its owner's and the postmaster's alone" {
  with_server(() => {
    coast = settle_coast()
    (ola, order) = (coast.ola, forward(coast.sund, coast.station))
    id = created(ola.file(order))
    for other in [coast.kari.client, add_staff("sorter")] {
      expect other.get("/orders").int_at("items.size") == 0
      expect other.post("/people/{ola.id}/orders", order).status() == 404
      expect other.delete("/orders/{id}").status() == 404
    }

    expect postmaster().post("/people/{ola.id}/orders", order).int_at("filed_by") == 1
    expect postmaster().get("/orders?household_id={coast.hansens}").int_at("items.size") == 2
    expect ola.client.delete("/orders/{id}").status() == 204
    expect ola.client.get("/orders").int_at("items.size") == 1
  })
}

test "a household's order is shared by its members, and not by the neighbors" {
  with_server(() => {
    coast = settle_coast()
    (nils, order) =
      (add_resident("Nils", add_household("Berg", coast.sund)), hold("2027-03-01", "2027-03-09"))
    id = created(coast.file_for_family(order))
    expect nils.client.get("/orders").int_at("items.size") == 0
    expect nils.client.post("/households/{coast.hansens}/orders", order).status() == 404
    expect nils.client.delete("/orders/{id}").status() == 404

    expect coast.ola.client.get("/orders").int_at("items.0.landing_id") == coast.sund
    expect coast.ola.client.delete("/orders/{id}").status() == 204
  })
}

test "an order that makes no sense is refused, with the field that's wrong" {
  with_server(() => {
    coast = settle_coast()
    for (order, field) in [
      (forward(coast.sund, coast.sund), "to_landing_id"),
      (forward(coast.sund, 99), "to_landing_id"),
      (forward(99, coast.sund), "landing_id"),
      (hold("2027-03-09", "2027-03-08"), "ends_on"),
      (hold("2026-03-01", "2027-02-28"), "ends_on"),
      (hold("2027-02-30", "2027-03-08"), "starts_on"),
      (hold("0000-01-01", "2027-03-08"), "starts_on"),
      (`{"kind":"forward","starts_on":"2027-03-01"}`, "to_landing_id"),
      (`{"kind":"hold","to_landing_id":2,"starts_on":"2027-03-01"}`, "to_landing_id"),
      (`{"kind":"hold","starts_on":"2027-03-01","season":"summer"}`, "season"),
    ] {
      reply = coast.ola.file(order)
      expect reply.status() == 400 and reply.text_at("field") == field
    }

    expect coast.ola.file(hold("0001-01-01", "9999-12-31")).status() == 201
    expect postmaster().post("/people/1/orders", hold("2027-03-01", "2027-03-09")).status() == 409
  })
}

fn seasonal_hold(starts_on: Str, ends_on: Str?, season: Str) -> Text {
  json.object()
    .put("kind", "hold")
    .put("starts_on", starts_on)
    .put("ends_on", ends_on)
    .put("season", season)
    .finish()
}

test "a seasonal order is refused unless it has a day left in its season" {
  with_server(() => {
    ola = settle_coast().ola
    for order in [
      seasonal_hold("2027-03-01", "2027-05-31", "06-01/08-31"),  // It ends before its season.
      seasonal_hold("2026-06-01", "2027-05-31", "06-01/08-31"),  // Its only summer is over.
      seasonal_hold("2028-03-01", "2032-02-28", "02-29/02-29"),
      seasonal_hold("9999-09-01", none, "06-01/08-31"),
    ] {
      reply = ola.file(order)
      expect reply.status() == 400 and reply.text_at("field") == "season"
    }

    for order in [
      seasonal_hold("2027-03-01", "2027-06-01", "06-01/08-31"),
      seasonal_hold("2026-11-01", "2027-03-01", "11-01/03-01"),  // Today is its last day.
      seasonal_hold("2096-03-01", none, "02-29/02-29"),          // The next leap day is in 2104.
      seasonal_hold("2028-02-29", "2028-03-31", "11-01/02-28"),  // It only has the leap day.
    ] {
      expect ola.file(order).status() == 201
    }
  })
}

test "a household has 50 open orders at most, even if two members file at once" {
  with_server(() => {
    coast = settle_coast()
    order = hold("2027-03-01", "2027-03-01")
    for _ in 0..49 { _ = created(coast.file_for_family(order)) }
    members = [coast.ola.client, coast.kari.client]
    statuses =
      tasks.map_index(2, i => members[i].post("/households/{coast.hansens}/orders", order).status())
    expect statuses.sorted() == [201, 409]
    expect coast.ola.file(order).status() == 201

    move_clock(day)
    expect coast.file_for_family(hold("2027-03-02", "2027-03-02")).status() == 201
  })
}

// ## A stay that names no landing

const plain_stay: Str = `{"kind":"stay","starts_on":"2027-03-01"}`

// The freighter leaves today, for Sund on 03-06 and Vik on 03-07, and a letter waits for Kari.
fn letter_and_freighter() -> Coast {
  coast = fleet.settle_coast()
  _ = (fleet.enter(:freighter, "03-01"), coast.kari.add_letter())
  coast
}

test "once the family has moved for good, or is going to, a stay has to name its landing" {
  (moves_on, planned) =
    each(("2027-03-01", "1 Vik 2027-03-07: [1]"), ("2027-06-01", "1 Sund 2027-03-06: [1]"))
  with_server(() => {
    coast = letter_and_freighter()
    _ = created(coast.file_for_family(forward(sund, vik, starts_on: moves_on)))
    refusal = coast.kari.file(plain_stay)
    expect refusal.status() == 400 and refusal.text_at("field") == "landing_id"
    expect office.loading() == [planned]

    _ = created(coast.kari.file(`{"kind":"stay","landing_id":1,"starts_on":"2027-03-01"}`))
    expect office.loading() == ["1 Sund 2027-03-06: [1]"]
    _ = created(coast.kari.file(`{"kind":"hold","starts_on":"2027-03-01"}`))
  })
}

test "a stay is for home if the family is only away for a while, or it's a relative who moved" {
  (path, order): (Str, Text) = each(
    ("/households/1/orders", office.summer_address(vik)),
    (
      "/households/1/orders",
      `{"kind":"forward","to_landing_id":4,"starts_on":"2027-03-01","ends_on":"2027-08-31"}`,
    ),
    ("/households/1/orders", forward(vik, sund)),
    ("/people/2/orders", forward(sund, vik)),
  )
  with_server(() => {
    coast = letter_and_freighter()
    _ = created(coast.ola.client.post(path, order))
    reply = coast.kari.file(plain_stay)
    expect reply.status() == 201 and reply.int_at("landing_id") == sund
  })
}

// Whether the family's own mail is delivered away from home all year round, in the far future.
fn has_moved_away() -> Bool {
  ["9000-01-15", "9000-07-15"].all(on => {
    answer = postmaster().get("/households/1/whereabouts?on={on}")
    answer.text_at("outcome") == "deliver" and answer.int_at("landing_id") != sund
  })
}

test "whatever order is on file, a stay never falls back on a house that the family has left" {
  set_time_limit(120s)
  owner = each("/households/1", "/people/2", "/people/3", "/households/2")
  kind = each("forward", "hold", "stay")
  with_server(() => {
    coast = letter_and_freighter()
    _ = add_household("Berg", sund)
    for n in 0..16 {  // Each bit of n makes one choice.
      order = json.object()
        .put("kind", kind)
        .put("landing_id", if n & 1 == 0 { sund } else { vik })
        .put("to_landing_id", if kind == "forward" { some(coast.station) } else { none })
        .put("starts_on", if n & 2 == 0 { "2027-01-01" } else { "2028-01-01" })
        .put("ends_on", if n & 4 == 0 { none } else { some("2030-12-31") })
        .put("season", if n & 8 == 0 { none } else { some("06-01/08-31") })
      id = created(postmaster().post("{owner}/orders", order.finish()))
      has_moved = has_moved_away()
      for (filer, whose) in [(coast.kari.client, "/households/1"), (postmaster(), "/people/3")] {
        reply = filer.post("{whose}/orders", plain_stay)
        if has_moved {
          expect reply.status() == 400 and reply.text_at("field") == "landing_id"
        } else {
          expect reply.status() == 201 and reply.int_at("landing_id") == sund
          expect filer.delete("/orders/{reply.int_at("id")}").status() == 204
        }
      }

      expect postmaster().delete("/orders/{id}").status() == 204
    }
  })
}
