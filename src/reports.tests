import keys
import tasks
import server/scenarios { Reply, day, move_clock, wait }
import server/test_db
import ./fleet { sund, vik }
import ./office {
  add_sailing, add_staff, bad_field, conflict, created, forward, hold, holding, load, loading,
  other_rows, postmaster, report, three_letters_and_a_boat, with_server,
}

with scenarios
with Keys, keys.KeyChecks = office.fake_keys()

// Sailing 1 left on its day, with these items for Sund.
fn report_items(items: [Int]) -> Reply {
  report(postmaster(), 1, "2027-03-01", [load(1, "2027-03-02", items)])
}

fn all_rows() -> List<List<Text?>> {
  test_db.rows("select item::text from item union all select sailing::text from sailing order by 1")
}

test "after midnight, the postmaster can record the departure that the crew no longer can" {
  with_server(() => {
    (coast, crew) = (three_letters_and_a_boat(), add_staff("crew"))
    move_clock(day)
    expect conflict(office.depart(crew, 1, coast.sund, "2027-03-02", [1, 2])) == "not_listed"
    reply = report_items([1, 2])
    expect reply.status() == 200
    expect reply.body
      == `{"sailing_id":1,"departed_on":"2027-03-01","item_count":2,"misdirected":[]}`

    expect crew.get("/sailings/1/cargo").json_at("items")
      == `[{"id":1,"description":"letter","addressee":"Ola","landing_id":1,"arrives_on":"2027-03-02"},`
        + `{"id":2,"description":"letter","addressee":"Kari","landing_id":1,"arrives_on":"2027-03-02"}]`
    expect test_db.rows("select departed_on::text from sailing") == [["2027-03-01"]]
    expect loading().is_empty() and holding() == ["3 no_sailing"]
    expect conflict(report_items([1, 2])) == "already_departed"
  })
}

// The access test can't run its `never_changes` and `never_sees` around a request that works once.
test "only the postmaster reports a boat, and that changes only the boat and its cargo" {
  with_server(() => {
    coast = three_letters_and_a_boat()
    _ = (add_sailing(1, "2027-03-01"), created(coast.ola.file(hold("2027-03-01", "2031-07-19"))))
    move_clock(day)
    outsiders = [add_staff("sorter"), add_staff("crew"), coast.ola.client]
    (before, others) = (all_rows(), other_rows())
    for other in outsiders {
      expect report(other, 1, "2027-03-01", [load(coast.sund, "2027-03-02", [1, 2])]).status()
        == 403
    }

    expect all_rows() == before
    expect report_items([1]).status() == 200 and other_rows() == others
  })
}

test "a report that can't be true is refused, and changes nothing" {
  with_server(() => {
    coast = three_letters_and_a_boat()
    move_clock(day)
    (before, good) = (all_rows(), load(coast.sund, "2027-03-02", [3]))

    for on in ["2027-03-03", "9999-12-31"] {
      reply = report(postmaster(), 1, on, [])
      expect reply.status() == 400 and reply.text_at("field") == "departed_on"
    }

    for on in ["2027-02-28", "0000-01-01"] {
      expect conflict(report(postmaster(), 1, on, [])) == "not_due"
    }

    for bad in [
      load(coast.sund, "2027-03-03", [1, 2]),    // It would get there then if it left today.
      load(coast.island, "2027-03-03", [1, 2]),  // That stop is out of season.
      load(coast.station, "2027-03-02", [1]),
      load(9, "0000-01-01", [1]),
      load(coast.sund, "2027-03-03", []),
    ] {
      expect conflict(report(postmaster(), 1, "2027-03-01", [bad])) == "no_such_call"
      expect conflict(report(postmaster(), 1, "2027-03-01", [good, bad])) == "no_such_call"
    }

    expect report(postmaster(), 9, "2027-03-01", []).status() == 404
    expect report_items([1, 1]).status() == 400
    expect report(postmaster(), 1, "2027-03-01", [good, good]).status() == 400
    expect report_items([1, 9]).body == `{"error":"Item 9 isn't waiting.","code":"not_waiting"}`
    expect all_rows() == before and loading() == ["1 Sund 2027-03-03: [1, 2, 3]"]
  })
}

test "a report with several faults is refused for the first that's checked" {
  with_server(() => {
    fleet.letter_and_two_expresses()
    expect bad_field(report(postmaster(), 999, "2027-03-02", [])) == "departed_on"

    twice = [load(vik, "2027-03-02", [1, 1])]
    expect bad_field(report(postmaster(), 1, "2027-03-01", twice)) == "loads"

    loads = [load(sund, "2027-03-02", [999]), load(vik, "2027-03-02", [])]
    expect conflict(report(postmaster(), 1, "2027-03-01", loads)) == "no_such_call"

    reply = report_items([999, 1, 998])
    expect conflict(reply) == "not_waiting" and reply.text_at("error") == "Item 999 isn't waiting."
  })
}

test "a boat that left late makes the calls of the day that it left" {
  with_server(() => {
    coast = three_letters_and_a_boat()
    move_clock(day * 300)  // The island's season has come and gone.
    expect conflict(report(postmaster(), 1, "2027-05-12", [load(coast.island, "2027-05-14", [1])]))
      == "no_such_call"
    reply = report(postmaster(), 1, "2027-05-13", [load(coast.island, "2027-05-15", [1])])
    expect reply.text_at("departed_on") == "2027-05-13"
    expect postmaster().get("/items/1").contains(`"landing_id":2,"arrives_on":"2027-05-15"`)
  })
}

test "an item may have gone with a boat that it wasn't listed for, but not with two" {
  with_server(() => {
    coast = three_letters_and_a_boat()
    _ = add_sailing(1, "2027-03-01")
    expect loading() == ["1 Sund 2027-03-02: [1, 2, 3]"]
    expect report(postmaster(), 2, "2027-03-01", [load(coast.sund, "2027-03-02", [2])]).body
      == `{"sailing_id":2,"departed_on":"2027-03-01","item_count":1,"misdirected":[]}`

    refused = report_items([1, 2])
    expect conflict(refused) == "not_waiting"
      and refused.text_at("error") == "Item 2 isn't waiting."
    expect loading() == ["1 Sund 2027-03-02: [1, 3]"]
  })
}

fn misdirected_by(reply: Reply) -> Text {
  expect reply.status() == 200
  reply.json_at("misdirected")
}

test "an item is misdirected by a hold that has ended since, and can be taken back" {
  with_server(() => {
    coast = three_letters_and_a_boat()
    _ = created(coast.ola.file(hold("2027-03-02", "2027-03-02")))
    move_clock(day * 4)
    reply = report_items([1, 2])
    expect misdirected_by(reply) == "[1]" and reply.int_at("item_count") == 2

    expect add_staff("sorter").delete("/sailings/1/cargo/1").status() == 204
    expect holding() == ["1 no_sailing", "3 no_sailing"]
  })
}

test "when the family has moved, only the mail of one who stayed behind is expected at home" {
  with_server(() => {
    coast = three_letters_and_a_boat()
    _ = created(coast.file_for_family(forward(coast.sund, coast.island)))
    _ = created(coast.kari.file(`{"kind":"stay","landing_id":1,"starts_on":"2027-03-01"}`))
    expect misdirected_by(report_items([1, 2])) == "[1]"
  })
}

test "it's the orders on file for the day of arrival that count" {
  with_server(() => {
    coast = three_letters_and_a_boat()
    _ = created(coast.kari.file(hold("2027-03-01", "2027-03-01")))
    _ = created(coast.kari.file(hold("2027-03-03", "2027-03-09")))
    withdrawn = created(coast.kari.file(hold("2027-03-02", "2027-03-02")))
    move_clock(day * 4)
    expect postmaster().delete("/orders/{withdrawn}").status() == 204
    _ = created(coast.ola.file(hold("2027-03-02", "2027-03-09")))  // It's dated back.
    expect misdirected_by(report_items([1, 2])) == "[1]"
  })
}

test "each load is judged by its own landing and day, and the ids come lowest first" {
  with_server(() => {
    coast = three_letters_and_a_boat()
    _ = (coast.add_family_parcel(), coast.add_family_parcel(), coast.ola.add_letter())
    _ = created(coast.file_for_family(forward(coast.sund, coast.island, starts_on: "2027-06-03")))
    for (from, to) in [(coast.sund, coast.station), (coast.station, coast.sund)] {
      _ = created(coast.ola.file(forward(from, to)))  // Items 1 and 6 are in a loop.
    }

    _ = created(coast.kari.file(`{"kind":"stay","landing_id":1,"starts_on":"2027-03-01"}`))
    move_clock(day * 100)
    loads = [load(coast.island, "2027-06-03", [6, 4, 3]), load(coast.sund, "2027-06-02", [5, 2, 1])]
    expect misdirected_by(report(postmaster(), 1, "2027-06-01", loads)) == "[1,3,6]"
  })
}

type Rival = same_report | other_report | departure | removal | cancellation

test "when a report races another change to its boat or its item, just one of them happens" {
  rival = each(Rival.all)
  with_server(() => {
    _ = (three_letters_and_a_boat(), add_sailing(1, "2027-03-01"))
    loads = [load(1, "2027-03-02", [1])]
    statuses = simulate(only: [], () => tasks.map_index(2, i => {
      if i == 0 { return report(postmaster(), 2, "2027-03-01", loads).status() }
      reply = match rival {
        :same_report => report(postmaster(), 2, "2027-03-01", loads)
        :other_report => report_items([1])
        :departure => office.depart(postmaster(), 1, 1, "2027-03-02", [1])
        :removal => postmaster().delete("/items/1")
        :cancellation => postmaster().delete("/sailings/2")
      }

      reply.status()
    }))

    (lost, winner): (List<Int>, List<List<Text?>>) = match rival {
      :same_report => ([409, 200], [["2"]])
      :other_report | :departure => ([409, 200], [["1"]])
      :removal => ([409, 204], [])
      :cancellation => ([404, 204], [])
    }

    gone = test_db.rows("select id::text from sailing where departed_on is not null")
    expect gone == test_db.rows("select sailing_id::text from item where sailing_id is not null")
    expect (statuses == [200, 409] and gone == [["2"]]) or (statuses == lost and gone == winner)
  })
}

test "whatever fails, a report is saved whole or not at all, and a retry finishes it" {
  set_time_limit(120s)
  with_server(() => {
    coast = three_letters_and_a_boat()
    _ = created(coast.ola.file(hold("2027-03-02", "2027-03-02")))
    move_clock(day)
    sender = postmaster().with_header("idempotency-key", "k")
    loads = [load(coast.sund, "2027-03-02", [1]), load(coast.sund, "2027-03-02", [2])]
    _ = simulate(() => report(sender, 1, "2027-03-01", loads))

    // A request whose caller was cut off runs on, so this has to be one statement.
    saved = test_db.rows("""
      select count(departed_on) || ' left with ' || (select count(sailing_id) from item) from sailing
      """)
    expect saved == [["0 left with 0"]] or saved == [["1 left with 2"]]
    wait(1m)

    expect report(sender, 1, "2027-03-01", loads).body
      == `{"sailing_id":1,"departed_on":"2027-03-01","item_count":2,"misdirected":[1]}`
    expect loading().is_empty() and holding() == ["3 no_sailing"]
  })
}
