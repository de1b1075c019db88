import keys
import server/scenarios { anonymous }
import ./office { add_landing, postmaster, with_server }

with scenarios
with Keys, keys.KeyChecks = office.fake_keys()

test "the postmaster adds landings, each with a name of its own" {
  with_server(() => {
    _ = add_landing("Værøy")
    expect postmaster().post("/landings", `{"name":"Værøy"}`).status() == 409
    expect postmaster().post("/landings", `{"name":" "}`).status() == 400
    expect anonymous().post("/landings", `{"name":"Røst"}`).status() == 401
    expect postmaster().get("/landings").json_at("items") == `[{"id":1,"name":"Værøy"}]`
  })
}
