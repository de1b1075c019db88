import keys
import tasks
import server/scenarios { day, move_clock, wait }
import server/test_db
import ./fleet
import ./office {
  Coast, add_sailing, add_staff, bad_field, conflict, created, depart_with, forward, hold, holding,
  load, loading, other_rows, postmaster, settle_coast, summer_address, with_server,
}

with scenarios
with Keys, keys.KeyChecks = office.fake_keys()

// Sailing 1 leaves today on route 1, and item 1 is for Ola and item 2 for Kari, both at Sund.
fn ready_to_sail() -> Coast {
  coast = settle_coast()
  _ = (
    coast.ola.add_letter(),
    coast.kari.add_letter(),
    add_sailing(coast.add_route(), "2027-03-01"),
  )
  coast
}

fn sail(sailing: Int, items: [Int]) -> scenarios.Reply {
  office.depart(postmaster(), sailing, 1, "2027-03-01", items)
}

test "what the crew loaded is gone, and the rest waits for the next boat" {
  with_server(() => {
    coast = ready_to_sail()
    _ = add_sailing(1, "2027-03-08")
    expect office.depart(coast.ola.client, 1, coast.sund, "2027-03-01", [1]).status() == 403
    expect office.depart(add_staff("crew"), 1, coast.sund, "2027-03-01", [1]).body
      == `{"sailing_id":1,"departed_on":"2027-03-01","item_count":1}`
    expect postmaster()
      .get("/items/1")
      .contains(`"sailing_id":1,"landing_id":1,"arrives_on":"2027-03-01"`)
    expect loading() == ["2 Sund 2027-03-08: [2]"] and holding().is_empty()

    expect sail(1, [2]).text_at("code") == "already_departed"
    expect sail(2, []).text_at("code") == "not_due"
    expect postmaster().delete("/sailings/1").text_at("code") == "already_departed"
    expect postmaster().delete("/items/1").text_at("code") == "already_sent"
  })
}

test "a boat can't leave with an item that has been held or forwarded since the list was printed" {
  with_server(() => {
    coast = ready_to_sail()
    for order in [hold("2027-03-01", "2027-03-09"), forward(coast.sund, coast.station)] {
      id = created(coast.kari.file(order))
      expect sail(1, [1, 2]).text_at("error")
        == "Item 2 isn't on that loading list now. Get the lists again."
      _ = postmaster().delete("/orders/{id}")
    }

    expect loading() == ["1 Sund 2027-03-01: [1, 2]"]
  })
}

test "a refused departure sends nothing" {
  with_server(() => {
    coast = ready_to_sail()
    loads = [load(coast.sund, "2027-03-01", [1]), load(coast.station, "2027-03-03", [2])]
    expect conflict(depart_with(postmaster(), 1, loads)) == "not_listed"
    expect sail(1, [1, 9]).text_at("code") == "not_listed"
    expect sail(1, [1, 1]).status() == 400
    expect loading() == ["1 Sund 2027-03-01: [1, 2]"]
  })
}

test "even an empty load has to be for a call that the boat makes" {
  with_server(() => {
    coast = office.three_letters_and_a_boat()  // It only calls at Sund, on 03-02.
    (sund, vik, crew) = (coast.sund, office.add_landing("Vik"), add_staff("crew"))
    for (loads, code) in [
      (load(99, "2027-03-02", []), "no_such_call"),
      (load(vik, "2027-03-02", []), "no_such_call"),
      (load(sund, "2027-03-03", []), "no_such_call"),
      (load(coast.island, "2027-03-03", []), "no_such_call"),  // That stop is out of season.
      (load(sund, "2027-03-02", [1]) + "," + load(vik, "2027-03-02", []), "no_such_call"),
      (load(vik, "2027-03-02", [1]), "not_listed"),
      (load(99, "2027-03-02", []) + "," + load(vik, "2027-03-02", [1]), "not_listed"),
    ] {
      expect conflict(depart_with(crew, 1, [loads])) == code
    }

    expect loading() == ["1 Sund 2027-03-02: [1, 2, 3]"]
    expect office.depart(crew, 1, sund, "2027-03-02", []).int_at("item_count") == 0
  })
}

test "a departure with several faults is refused for the first that's checked" {
  with_server(() => {
    fleet.letter_and_two_expresses()
    (sund, vik, crew) = (fleet.sund, fleet.vik, add_staff("crew"))
    expect conflict(office.depart(crew, 2, sund, "2027-03-09", [1, 1])) == "not_due"

    listed = load(sund, "2027-03-02", [1])
    expect bad_field(depart_with(crew, 1, [listed, load(vik, "2027-03-02", [1])])) == "loads"

    reply =
      depart_with(crew, 1, [listed, load(vik, "2027-03-02", []), load(sund, "2027-03-03", [])])
    expect conflict(reply) == "no_such_call"
    expect reply.text_at("error") == "loads[1] is for a call that this boat doesn't make."
  })
}

// The access test can't run its `never_changes` and `never_sees` around a request that works once.
test "a departure changes only its boat and its cargo, and shows no order" {
  role = each("crew", "sorter", "postmaster")
  with_server(() => {
    (coast, staff) = (ready_to_sail(), add_staff(role))
    _ = (coast.ola.add_letter(), add_sailing(1, "2027-03-01"))
    _ = created(coast.ola.file(forward(coast.sund, coast.station)))
    _ = created(coast.kari.file(hold("2027-03-01", "2031-07-19")))
    _ = created(coast.file_for_family(summer_address(coast.island)))
    before = other_rows()

    // Item 2 is on hold, and item 9 doesn't exist. The refusal doesn't say which.
    for item in [2, 9] {
      expect office.depart(staff, 1, coast.sund, "2027-03-01", [item]).body
        == "\{\"error\":\"Item {item} isn't on that loading list now. Get the lists again.\",\"code\":\"not_listed\"}"
    }

    expect office.depart(staff, 1, coast.station, "2027-03-03", [1]).body
      == `{"sailing_id":1,"departed_on":"2027-03-01","item_count":1}`
    expect other_rows() == before
  })
}

test "a late boat needs that day's lists" {
  with_server(() => {
    coast = ready_to_sail()
    move_clock(day)
    expect sail(1, [1]).text_at("code") == "not_listed"
    expect sail(1, []).text_at("code") == "no_such_call"
    expect office.depart(postmaster(), 1, coast.sund, "2027-03-02", [1]).text_at("departed_on")
      == "2027-03-02"
  })
}

test "when two crews claim an item at once, it leaves on one boat" {
  with_server(() => {
    _ = (ready_to_sail(), add_sailing(1, "2027-03-01"))
    other = each(1, 2)
    statuses =
      simulate(only: [], () => tasks.map([1, other], sailing => sail(sailing, [1]).status()))
    expect statuses.sorted() == [200, 409]
    expect test_db.rows("select id from item where sailing_id is not null").size == 1
  })
}

test "whatever fails, a departure is saved whole or not at all, and a retry finishes it" {
  set_time_limit(120s)
  with_server(() => {
    _ = ready_to_sail()
    crew = postmaster().with_header("idempotency-key", "k")
    _ = simulate(() => office.depart(crew, 1, 1, "2027-03-01", [1, 2]))

    // A departure whose caller was cut off runs on, and may commit between any two reads. So look
    // at it in one statement, and then let it finish.
    saved = test_db.rows("""
      select count(departed_on) || ' left with ' || (select count(sailing_id) from item) from sailing
      """)
    expect saved == [["0 left with 0"]] or saved == [["1 left with 2"]]
    wait(1m)

    has_left = test_db.rows("select id from sailing where departed_on is not null").size == 1
    expect loading() == if has_left { List<Text>() } else { ["1 Sund 2027-03-01: [1, 2]"] }
    expect holding().is_empty()
    expect office.depart(crew, 1, 1, "2027-03-01", [1, 2]).int_at("item_count") == 2
  })
}
