import keys
import server/scenarios
import ./office { add_landing, bad_field, enter_route, settle_coast, stop, with_server }

with scenarios
with Keys, keys.KeyChecks = office.fake_keys()

test "a route keeps its stops in order, with their seasons" {
  with_server(() => {
    coast = settle_coast()
    _ = coast.add_route()
    expect coast.ola.client.get("/routes").json_at("items.0.stops")
      == `[{"landing_id":1,"days_out":0},{"landing_id":2,"days_out":1,"season":"06-01/08-31"},`
        + `{"landing_id":3,"days_out":2}]`
  })
}

test "a route needs stops at real landings, in the order of their days" {
  with_server(() => {
    sund = add_landing("Sund")
    for (reply, field) in [
      (enter_route([]), "stops"),
      (enter_route([stop(9, 0)]), "stops[0].landing_id"),
      (enter_route([stop(sund, -1)]), "stops[0].days_out"),
      (enter_route([stop(sund, 1), stop(sund, 0)]), "stops"),
    ] {
      expect reply.status() == 400 and reply.text_at("field") == field
    }
  })
}

test "a route has up to 100 stops, within 30 days" {
  with_server(() => {
    sund = add_landing("Sund")
    expect enter_route(List.filled(100, stop(sund, 30))).status() == 201
    expect bad_field(enter_route(List.filled(101, stop(sund, 30)))) == "stops"
    expect bad_field(enter_route([stop(sund, 31)])) == "stops[0].days_out"
  })
}
