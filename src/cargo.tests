import json
import keys
import tasks
import server/scenarios
import ./fleet { sund, vik }
import ./office {
  add_route, add_sailing, add_staff, created, depart, forward, ids_of, load, loading, postmaster,
  settle_coast, stop, with_server,
}

with scenarios
with Keys, keys.KeyChecks = office.fake_keys()

test "cargo comes by day, then by landing, and then by id" {
  with_server(() => {
    ola = fleet.settle_coast().ola
    _ = add_sailing(add_route([stop(vik, 0), stop(sund, 0), stop(vik, 1)]), "2027-03-01")
    for _ in 0..4 { _ = ola.add_letter() }
    expect postmaster().get("/sailings/1/cargo").body == `{"items":[]}`
    expect postmaster().get("/sailings/999/cargo").status() == 404

    loads = [
      load(vik, "2027-03-02", [1]),
      load(vik, "2027-03-01", [2]),
      load(sund, "2027-03-01", [4, 3]),
    ]
    expect office.report(postmaster(), 1, "2027-03-01", loads).json_at("misdirected") == "[1,2]"
    cargo = json.parse(postmaster().get("/sailings/1/cargo").body)
    expect ids_of(cargo.at("items")) == [3, 4, 2, 1]
  })
}

test "an item that comes back is routed afresh" {
  with_server(() => {
    (coast, crew) = (settle_coast(), add_staff("crew"))
    route = coast.add_route()
    _ = (coast.ola.add_letter(), add_sailing(route, "2027-03-01"), add_sailing(route, "2027-03-01"))
    expect depart(crew, 1, coast.sund, "2027-03-01", [1]).status() == 200
    _ = created(coast.ola.file(forward(coast.sund, coast.station)))
    expect crew.get("/sailings/1/cargo").json_at("items")
      == `[{"id":1,"description":"letter","addressee":"Ola","landing_id":1,"arrives_on":"2027-03-01"}]`

    expect crew.delete("/sailings/1/cargo/1").status() == 403
    expect postmaster().delete("/sailings/1/cargo/1").status() == 204
    expect crew.get("/sailings/1/cargo").int_at("items.size") == 0
    expect loading() == ["2 Station 2027-03-03: [1]"]

    expect depart(crew, 2, coast.station, "2027-03-03", [1]).status() == 200
    expect postmaster().delete("/sailings/1/cargo/1").status() == 404
    expect crew.get("/sailings/2/cargo").int_at("items.size") == 1
  })
}

test "when an item is removed or its sailing canceled just as the boat leaves, only one happens" {
  with_server(() => {
    coast = settle_coast()
    _ = (coast.ola.add_letter(), add_sailing(coast.add_route(), "2027-03-01"))
    path = each("/items/1", "/sailings/1")
    statuses = simulate(only: [], () => tasks.map_index(2, i => {
      if i == 0 { return postmaster().delete(path).status() }
      depart(postmaster(), 1, coast.sund, "2027-03-01", [1]).status()
    }))

    if statuses[1] == 200 {
      expect statuses[0] == 409 and postmaster().get("/sailings/1/cargo").int_at("items.size") == 1
    } else {
      expect statuses == [204, if path == "/items/1" { 409 } else { 404 }]
    }
  })
}
