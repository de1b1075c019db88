import json
import keys
import tasks
import server/scenarios { anonymous }
import ./office { add_landing, postmaster, with_server }

with scenarios
with Keys, keys.KeyChecks = office.fake_keys()

test "the postmaster adds landings, each with a name of its own" {
  with_server(() => {
    _ = add_landing("Værøy")
    expect postmaster().post("/landings", `{"name":"Værøy"}`).status() == 409
    expect postmaster().post("/landings", `{"name":" "}`).status() == 400
    expect anonymous().post("/landings", `{"name":"Røst"}`).status() == 401
    expect postmaster().get("/landings").json_at("items") == `[{"id":1,"name":"Værøy"}]`
  })
}

test "a landing isn't added again under another spelling of its name" {
  with_server(() => {
    _ = add_landing("Kåfjord")
    for name in ["Kåfjord ", "KÅFJORD", "Ka\u{30a}fjord"] {  // The last has å as a and a ring.
      reply = postmaster().post("/landings", json.object().put("name", name).finish())
      expect reply.status() == 409 and reply.text_at("code") == "name_taken"
    }

    _ = add_landing("Kafjord")
  })
}

test "when a name is added twice at once, however it's spelled, there's one landing" {
  bodies = [`{"name":"Sund"}`, each(`{"name":"Sund"}`, `{"name":"sund "}`)]
  with_server(() => {
    statuses = simulate(
      only: [],
      () => tasks.map(bodies, body => postmaster().post("/landings", body).status()),
    )
    expect statuses.sorted() == [201, 409]
  })
}
