// Each scene is played in two worlds that differ in one order. Every route, including any that's
// added later, has to send an outsider the same bytes in both, so not even a count or a refusal
// can give the order away.
//
// Orders are numbered along the whole coast, so a gap shows that somebody filed one (NOTES.md). In
// the second world, it's a stranger who did.
import keys
import server/scenarios { Reply, anonymous }
import server/two_worlds
import ./office {
  Coast, User, add_household, add_member, add_resident, add_route, add_sailing, created, forward,
  hold, postmaster, settle_coast, stop, summer_address, with_server,
}

with scenarios
with Keys, keys.KeyChecks = office.fake_keys()

// The Hansens have a summer address, a boat is due, and Kari and the family have mail waiting.
fn busy_coast() -> Coast {
  coast = settle_coast()
  _ = created(coast.file_for_family(summer_address(coast.island)))
  _ = (coast.kari.add_letter(), coast.add_family_parcel())
  _ = add_sailing(coast.add_route(), "2027-03-01")
  coast
}

fn add_neighbor(name: Str) -> User { add_resident(name, add_household(name, 1)) }

const secrets: List<Text> = [
  `{"kind":"forward","to_landing_id":3,"starts_on":"2027-03-01"}`,
  `{"kind":"hold","starts_on":"2027-03-01","ends_on":"2027-07-19","season":"02-17/10-23"}`,
]

test "neither a relative nor a neighbor can tell that I have an order" {
  set_time_limit(5m)
  order = each(secrets)
  two_worlds.run(with_server, worlds => {
    (coast, nils, stranger) = (busy_coast(), add_neighbor("Nils"), add_neighbor("Siri"))
    _ = coast.ola.add_letter()
    _ = worlds.secretly_either(
      owner: coast.ola.client,
      outsiders: [coast.kari.client, nils.client, anonymous()],
      () => coast.ola.file(order),
      () => stranger.file(order),
    )
    worlds.also_get(["/orders?limit=1", "/households/1/whereabouts?on=2027-07-01"])
  })
}

// If my letter were in the family's mail at all, it would outstay the boat for home, and then
// vanish with the one that calls where I've moved.
test "a relative can't tell where I've moved from which boat my mail leaves with" {
  with_server(() => {
    coast = busy_coast()
    seen = coast.kari.client.get("/households/1/mail").body
    letter = coast.ola.add_letter()
    _ = created(coast.ola.file(secrets[0]))
    boat = add_sailing(add_route([stop(coast.station, 0)]), "2027-03-01")
    expect coast.kari.client.get("/households/1/mail").body == seen

    expect office.depart(postmaster(), boat, coast.station, "2027-03-01", [letter]).status() == 200
    expect coast.kari.client.get("/households/1/mail").body == seen
  })
}

test "a neighbor can't tell that my household has an order" {
  set_time_limit(5m)
  two_worlds.run(with_server, worlds => {
    (coast, nils, stranger) = (busy_coast(), add_neighbor("Nils"), add_neighbor("Siri"))
    _ = worlds.secretly_either(
      owner: coast.ola.client,
      outsiders: [nils.client, anonymous()],
      () => coast.file_for_family(secrets[0]),
      () => stranger.file(secrets[0]),
    )
  })
}

// The lists are meant to show where mail goes, so a sorter who registers an item for me can tell.
test "while I have no mail, a relative who's crew or a sorter can't tell that I have an order" {
  set_time_limit(5m)
  two_worlds.run(
    with_server,
    worlds => {
      (coast, stranger) = (busy_coast(), add_neighbor("Siri"))
      staff = ["crew", "sorter"].map(role => add_member(role, role, coast.hansens).client)
      _ = worlds.secretly_either(
        owner: coast.ola.client,
        outsiders: staff,
        () => coast.ola.file(secrets[0]),
        () => stranger.file(secrets[0]),
      )
    },
    except: ["POST /items"],
  )
}

test "a relative can't count my orders by running into the limit on them" {
  with_server(() => {
    coast = settle_coast()
    order = hold("2027-03-01", "2027-03-09")
    for _ in 0..50 { _ = created(coast.ola.file(order)) }
    expect coast.ola.file(order).text_at("code") == "too_many_orders"
    expect coast.kari.file(order).status() == 201 and coast.file_for_family(order).status() == 201
  })
}

test "a relative who repeats my request and its key isn't sent my reply" {
  with_server(() => {
    coast = settle_coast()
    statuses = [coast.ola.client, coast.kari.client].map(
      client => client.with_header("idempotency-key", "k")
        .post("/people/{coast.ola.id}/orders", secrets[0])
        .status()
    )
    expect statuses == [201, 404]
  })
}
