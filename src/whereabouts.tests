import json
import keys
import server/scenarios
import ./office { User, created, forward, hold, settle_coast, summer_address, with_server }

with scenarios
with Keys, keys.KeyChecks = office.fake_keys()

fn whereabouts(user: User, on: Str) -> Text {
  user.client.get("/people/{user.id}/whereabouts?on={on}").body
}

test "a resident sees where their mail would go, and by which orders" {
  with_server(() => {
    coast = settle_coast()
    _ = created(coast.file_for_family(summer_address(coast.island)))
    _ = created(coast.ola.file(forward(coast.island, coast.station)))
    _ = created(coast.kari.file(hold("2027-07-01", "2027-07-14")))

    expect whereabouts(coast.ola, "")
      == `{"on":"2027-03-01","outcome":"deliver","landing_id":1,"order_ids":[]}`
    expect whereabouts(coast.ola, "2030-07-14")
      == `{"on":"2030-07-14","outcome":"deliver","landing_id":3,"order_ids":[1,2]}`
    expect whereabouts(coast.kari, "2027-07-14")
      == `{"on":"2027-07-14","outcome":"on_hold","order_ids":[3]}`
    expect whereabouts(coast.kari, "2027-07-15")
      == `{"on":"2027-07-15","outcome":"deliver","landing_id":2,"order_ids":[1]}`

    family = coast.ola.client.get("/households/{coast.hansens}/whereabouts?on=2027-07-14")
    expect family.int_at("landing_id") == coast.island
    expect coast.kari.client.get("/people/{coast.ola.id}/whereabouts").status() == 404
  })
}

test "a resident sees that their orders make a loop" {
  with_server(() => {
    coast = settle_coast()
    _ = created(coast.ola.file(forward(coast.sund, coast.island)))
    _ = created(coast.ola.file(forward(coast.island, coast.sund)))
    expect whereabouts(coast.ola, "2027-03-02")
      == `{"on":"2027-03-02","outcome":"forwarding_loop","order_ids":[1,2]}`
  })
}

test "an order for a season that ends on 02-28 is followed on the leap day" {
  (season, is_away) = each(("11-01/02-28", true), ("11-01/02-27", false))
  with_server(() => {
    coast = settle_coast()
    order = json.object()
      .put("kind", "forward")
      .put("to_landing_id", coast.island)
      .put("starts_on", "2027-03-01")
      .put("season", season)
    _ = created(coast.file_for_family(order.finish()))

    landings = ["2028-02-29", "2028-03-01"].map(
      on => json.parse(whereabouts(coast.ola, on)).at("landing_id").int()
    )
    expect landings == [if is_away { coast.island } else { coast.sund }, coast.sund]
    expect coast.ola.client.get("/orders").text_at("items.0.season") == season
  })
}
