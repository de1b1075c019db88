import json
import keys
import server/scenarios
import server/test_db
import ./office { add_staff, bad_field, created, letter_to, postmaster, settle_coast, with_server }

with scenarios
with Keys, keys.KeyChecks = office.fake_keys()

test "a sorter registers, looks up and removes an item" {
  with_server(() => {
    (coast, sorter) = (settle_coast(), add_staff("sorter"))
    expect add_staff("crew").post("/items", letter_to(coast.ola.id)).status() == 403
    id = created(sorter.post("/items", letter_to(coast.ola.id)))
    expect sorter.get("/items/{id}").body
      == `{"id":1,"description":"letter","household_id":1,"person_id":2}`
    expect sorter.get("/items/{coast.add_family_parcel()}").body
      == `{"id":2,"description":"parcel","household_id":1}`
    expect sorter.delete("/items/{id}").status() == 204
    expect sorter.get("/items/{id}").status() == 404
  })
}

test "an item is for one person who gets mail, or for one household" {
  with_server(() => {
    _ = settle_coast()
    for body in [
      `{"description":"letter"}`,
      `{"description":"letter","person_id":2,"household_id":1}`,
      `{"description":"letter","person_id":1}`,
      `{"description":"letter","person_id":9}`,
      `{"description":"letter","household_id":9}`,
    ] {
      expect postmaster().post("/items", body).status() == 400
    }
  })
}

test "a description has up to 100 characters, however many bytes they take" {
  with_server(() => {
    ola = settle_coast().ola
    replies = [100, 101].map(letters => {
      item = json.object().put("description", "ø".repeat(letters)).put("person_id", ola.id)
      postmaster().post("/items", item.finish())
    })

    expect replies[0].status() == 201 and bad_field(replies[1]) == "description"
  })
}

test "a retry doesn't register an item twice, even if a reply is lost" {
  with_server(() => {
    letter = letter_to(settle_coast().ola.id)
    sorter = postmaster().with_header("idempotency-key", "k")
    _ = simulate(only: [:lost_reply], () => sorter.post("/items", letter))
    expect sorter.post("/items", letter).status() == 201
    expect test_db.rows("select id from item").size == 1
  })
}
