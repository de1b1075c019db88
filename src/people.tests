import json
import keys
import server/scenarios { anonymous }
import ./office {
  add_household, add_landing, add_resident, add_staff, ids_of, postmaster, settle_coast,
  with_server,
}

with scenarios
with Keys, keys.KeyChecks = office.fake_keys()

test "only the postmaster hands out tokens, and a new token ends the last one" {
  with_server(() => {
    ola = add_resident("Ola", add_household("Hansen", add_landing("Sund")))
    expect ola.client.get("/me").text_at("name") == "Ola"
    expect anonymous().get("/me").status() == 401
    expect add_staff("sorter").post("/people/{ola.id}/token", "").status() == 403
    expect postmaster().post("/people/{ola.id}/token", "").status() == 201
    expect ola.client.get("/me").status() == 401
  })
}

test "the first postmaster isn't issued a token, though a second one is" {
  with_server(() => {
    refusal = postmaster().post("/people/1/token", "")
    expect refusal.status() == 409 and refusal.text_at("code") == "token_is_a_setting"
    expect add_staff("sorter").post("/people/1/token", "").status() == 403

    second = add_staff("postmaster")
    expect second.get("/me").text_at("role") == "postmaster"
    expect second.post("/people/1/token", "").text_at("code") == "token_is_a_setting"
  })
}

test "a token that's on record for the first postmaster doesn't sign in" {
  with_server(() => {
    holder = add_staff("crew")
    office.run_sql([
      """
        with issued as (delete from person where id = 2 returning token_hash)
        update person set token_hash = (select token_hash from issued) where id = 1
        """,
    ])

    expect holder.get("/me").status() == 401
    expect postmaster().get("/me").int_at("id") == 1
  })
}

test "a resident sees their own household, and a sorter looks up anyone" {
  with_server(() => {
    sund = add_landing("Sund")
    (hansen, berg) = (add_household("Hansen", sund), add_household("Berg", sund))
    ola = add_resident("Ola", hansen)
    _ = (add_resident("Kari", hansen), add_resident("Nils", berg))
    expect ola.client.get("/people").int_at("items.size") == 2
    expect ola.client.get("/households").int_at("items.size") == 1
    expect add_staff("crew").get("/households").int_at("items.size") == 0

    sorter = add_staff("sorter")
    expect sorter.get("/people?name=nil").text_at("items.0.name") == "Nils"
    expect sorter.get("/households?name=berg").int_at("items.0.id") == berg
  })
}

test "a search finds a name whether its å was typed as one character or two" {
  (stored, sought) = (each("Kåre", "Ka\u{30a}re"), each("kår", "ka\u{30a}r"))
  with_server(() => {
    _ = add_resident(stored, add_household(stored, add_landing("Sund")))
    for list in ["/people", "/households"] {
      expect postmaster().get("{list}?name={sought.percent_encode()}").int_at("items.size") == 1
      expect postmaster().get("{list}?name=ka").int_at("items.size") == 0
    }
  })
}

test "a search has no wildcards" {
  with_server(() => {
    nils = add_resident("Nils_100%", settle_coast().hansens)
    for name in ["%", "_"] {
      found = json.parse(postmaster().get("/people?name={name.percent_encode()}").body)
      expect ids_of(found.at("items")) == [nils.id]
    }

    expect postmaster().get("/people?name=o_a").int_at("items.size") == 0
  })
}

test "a resident needs a household, and a household needs a home" {
  with_server(() => {
    for (path, body, field) in [
      ("/households", `{"name":"Berg","home_id":9}`, "home_id"),
      ("/people", `{"name":"Ola","role":"resident"}`, "household_id"),
      ("/people", `{"name":"Ola","role":"resident","household_id":9}`, "household_id"),
    ] {
      reply = postmaster().post(path, body)
      expect reply.status() == 400 and reply.text_at("field") == field
    }
  })
}
