import json
import keys
import server/scenarios { day, move_clock }
import ./office {
  add_route, add_sailing, add_staff, enter_sailing, ids_of, postmaster, settle_coast, stop,
  with_server,
}

with scenarios
with Keys, keys.KeyChecks = office.fake_keys()

test "a sailing calls at a seasonal stop only in its season" {
  with_server(() => {
    route = settle_coast().add_route()
    expect enter_sailing(route, "2027-05-30").json_at("calls")
      == `[{"landing_id":1,"arrives_on":"2027-05-30"},{"landing_id":3,"arrives_on":"2027-06-01"}]`
    expect enter_sailing(route, "2027-05-31").json_at("calls.1")
      == `{"landing_id":2,"arrives_on":"2027-06-01"}`
  })
}

test "a stop whose season ends on 02-28 is called at on the leap day" {
  with_server(() => {
    route = add_route([stop(settle_coast().sund, 1, "11-01/02-28")])
    expect enter_sailing(route, "2028-02-28").json_at("calls")
      == `[{"landing_id":1,"arrives_on":"2028-02-29"}]`
    expect enter_sailing(route, "2028-02-29").json_at("calls") == "[]"
    expect postmaster().get("/routes").text_at("items.0.stops.0.season") == "11-01/02-28"
  })
}

test "a late boat's arrivals move with it" {
  with_server(() => {
    _ = add_sailing(settle_coast().add_route(), "2027-03-01")
    move_clock(day * 3)
    expect postmaster().get("/sailings").text_at("items.0.calls.1.arrives_on") == "2027-03-06"
  })
}

test "a sailing needs a route, and a day that's still to come" {
  with_server(() => {
    route = settle_coast().add_route()
    expect enter_sailing(9, "2027-03-01").text_at("field") == "route_id"
    for on in ["2027-02-28", "9999-12-30"] {
      expect enter_sailing(route, on).text_at("field") == "departs_on"
    }

    expect enter_sailing(route, "9999-12-29").status() == 201
  })
}

test "sailings come in pages, by day and then by id" {
  with_server(() => {
    route = settle_coast().add_route()
    for on in ["2027-03-08", "2027-03-01", "2027-03-01"] { _ = add_sailing(route, on) }
    first = json.parse(postmaster().get("/sailings?limit=2").body)
    expect ids_of(first.at("items")) == [2, 3]
    last = json.parse(postmaster().get("/sailings?limit=2&after={first.at("next").text()}").body)
    expect ids_of(last.at("items")) == [1] and last.at("next").opt_text() is none
  })
}

test "only the postmaster cancels a sailing" {
  with_server(() => {
    id = add_sailing(settle_coast().add_route(), "2027-03-01")
    expect add_staff("sorter").delete("/sailings/{id}").status() == 403
    expect postmaster().delete("/sailings/{id}").status() == 204
    expect postmaster().delete("/sailings/{id}").status() == 404
    expect postmaster().get("/sailings").int_at("items.size") == 0
  })
}

// Whether each open sailing is shown as doubtful.
fn marks() -> List<Bool> {
  json.parse(postmaster().get("/sailings").body)
    .at("items")
    .items()
    .map(item => item.at("doubtful").bool())
}

test "only the postmaster marks a sailing as doubtful or clears the mark, and may do so twice" {
  with_server(() => {
    coast = settle_coast()
    route = coast.add_route()
    _ = (add_sailing(route, "2027-03-01"), add_sailing(route, "2027-03-02"))
    others = [coast.ola.client, add_staff("crew"), add_staff("sorter")]
    for other in others {
      expect other.post("/sailings/2/doubtful", "").status() == 403
    }

    expect marks() == [false, false]

    for _ in 0..2 {
      expect office.mark_doubtful(2).status() == 204 and marks() == [false, true]
    }

    for other in others { expect other.delete("/sailings/2/doubtful").status() == 403 }
    expect marks() == [false, true]

    for _ in 0..2 {
      expect office.clear_doubtful(2).status() == 204 and marks() == [false, false]
    }
  })
}

test "a doubtful boat can leave, and only an open sailing's mark can be changed" {
  with_server(() => {
    coast = office.three_letters_and_a_boat()
    expect office.mark_doubtful(1).status() == 204
    expect office.depart(postmaster(), 1, coast.sund, "2027-03-02", [1]).status() == 200
    for reply in [office.mark_doubtful(1), office.clear_doubtful(1)] {
      expect reply.status() == 409 and reply.text_at("code") == "already_departed"
    }

    expect office.mark_doubtful(9).status() == 404 and office.clear_doubtful(9).status() == 404
  })
}
