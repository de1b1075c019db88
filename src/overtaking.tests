// Scenes in which a later boat may get there first. All dates are in 2027.
import json
import keys
import tasks
import server/scenarios { Reply }
import server/test_db
import ./fleet { Route, both, day_at, describe_planned, enter, sund, vik }
import ./office {
  Coast, add_staff, clear_doubtful, created, hold, holding, ids_of, loading, mark_doubtful,
  postmaster, with_server,
}

with scenarios
with Keys, keys.KeyChecks = office.fake_keys()

// Item 1 is for Ola and item 2 is for Kari, who live at Sund.
fn two_letters() -> Coast {
  coast = fleet.settle_coast()
  _ = (coast.ola.add_letter(), coast.kari.add_letter())
  coast
}

// Sailing 1 is today's Coaster, and sailing 2 is tomorrow's Express.
fn coaster_then_express() -> Coast {
  coast = two_letters()
  _ = (enter(:coaster, "03-01"), enter(:express, "03-02"))
  coast
}

// The holding list, with each item's reason, its day and any plan.
fn held() -> List<Text> {
  reply = json.parse(postmaster().get("/lists").body)
  reply.at("holding").items().map(line => {
    why = "{line.at("id").int()} {line.at("reason").text()} {day_at(line, "on")}"
    if not line.json().contains(`"planned"`) { return why }
    "{why}: {describe_planned(line.at("planned"))}"
  })
}

fn get_plan(sailing: Int) -> Reply { postmaster().get("/sailings/{sailing}/plan") }

fn plan(sailing: Int) -> Text {
  reply = json.parse(get_plan(sailing).body)
  lists = reply.at("lists")
    .items()
    .map(
      list => "{list.at("landing").text()} {day_at(list, "arrives_on")} {ids_of(list.at("items"))}"
    )
  kind = if reply.at("provisional").bool() { "provisional" } else { "firm" }
  "{day_at(reply.root(), "leaves_on")} {kind}: {lists.join(", ")}"
}

test "mail waits for tomorrow's express, and today's coaster can't take it" {
  with_server(() => {
    coast = coaster_then_express()
    expect postmaster().get("/loading-lists").int_at("lists.size") == 2 and loading().is_empty()
    expect held() == both("later_boat 03-03: 2 leaves 03-02 for Sund 03-03")
    expect postmaster().get("/holding-list?reason=later_boat").json_at("items.1")
      == `{"id":2,"description":"letter","addressee":"Kari","reason":"later_boat","explanation":`
        + `"It waits for a later boat, which leaves on 2027-03-02 and gets to Sund on 2027-03-03.",`
        + `"on":"2027-03-03","landing_id":1,"order_ids":[],"planned":`
        + `{"sailing_id":2,"leaves_on":"2027-03-02","landing_id":1,"arrives_on":"2027-03-03"}}`
    expect plan(2) == "03-02 provisional: Sund 03-03 [1, 2]"
    expect coast.ola.client.get("/sailings/2/plan").status() == 403

    crew = add_staff("crew")
    refusal = office.depart(crew, 1, sund, "2027-03-06", [1])
    expect refusal.status() == 409 and refusal.text_at("code") == "not_listed"
    expect crew.post("/sailings/1/departure", `{"loads":[]}`).status() == 200
    expect loading() == ["2 Sund 2027-03-03: [1, 2]"] and held().is_empty()
    expect plan(2) == "03-02 firm: Sund 03-03 [1, 2]"
  })
}

test "the boat that leaves first takes a tie, and a plan follows the timetable at once" {
  with_server(() => {
    _ = (two_letters(), enter(:express, "03-05"), enter(:coaster, "03-01"))
    expect loading() == ["2 Sund 2027-03-06: [1, 2]"]
    _ = enter(:express, "03-04")
    expect held() == both("later_boat 03-05: 3 leaves 03-04 for Sund 03-05")
    expect postmaster().delete("/sailings/3").status() == 204
    expect loading() == ["2 Sund 2027-03-06: [1, 2]"] and held().is_empty()
  })
}

test "mail doesn't miss a boat to wait for a doubtful one" {
  with_server(() => {
    _ = coaster_then_express()
    before = postmaster().get("/lists").body
    expect add_staff("sorter").post("/sailings/2/doubtful", "").status() == 403
    expect mark_doubtful(2).status() == 204
    expect loading() == ["1 Sund 2027-03-06: [1, 2]"] and held().is_empty()
    expect plan(2) == "03-02 provisional: Sund 03-03 []"
    expect clear_doubtful(2).status() == 204
    expect postmaster().get("/lists").body == before
  })
}

test "a doubtful boat counts until an earlier one could take the mail" {
  with_server(() => {
    _ = (two_letters(), enter(:local, "03-01"))
    expect mark_doubtful(enter(:express, "03-03")).status() == 204
    expect held() == both("later_boat 03-04: 2 leaves 03-03 for Sund 03-04")
    _ = enter(:coaster, "03-02")
    expect held() == both("later_boat 03-07: 3 leaves 03-02 for Sund 03-07")
  })
}

test "a doubtful boat keeps the mail from a sure one on its day, until it's canceled" {
  with_server(() => {
    _ = (two_letters(), enter(:coaster, "03-01"))
    expect mark_doubtful(enter(:express, "03-01")).status() == 204
    expect loading() == ["2 Sund 2027-03-02: [1, 2]"]
    expect postmaster().delete("/sailings/2").status() == 204
    expect loading() == ["1 Sund 2027-03-06: [1, 2]"]

    // Entered again, it's a sure boat until it's marked.
    again = enter(:express, "03-03")
    expect held() == both("later_boat 03-04: 3 leaves 03-03 for Sund 03-04")
    expect mark_doubtful(again).status() == 204
    expect loading() == ["1 Sund 2027-03-06: [1, 2]"]
  })
}

test "a plan goes by the orders for the day of arrival" {
  with_server(() => {
    coast = coaster_then_express()
    _ = enter(:local, "03-04")
    order = created(coast.ola.file(office.forward(sund, vik, starts_on: "2027-03-03")))
    expect held() == [
      "1 later_boat 03-04: 3 leaves 03-04 for Vik 03-04",
      "2 later_boat 03-03: 2 leaves 03-02 for Sund 03-03",
    ]
    reply = postmaster().get("/holding-list")
    expect reply.json_at("items.0.order_ids") == "[{order}]"
    expect reply.int_at("items.0.landing_id") == vik
  })
}

test "mail that's on hold or in a loop keeps its line, and gets a plan for when that's over" {
  reason = each("on_hold", "forwarding_loop")
  with_server(() => {
    coast = two_letters()
    _ = enter(:express, "03-01")
    if reason == "on_hold" {
      _ = created(coast.ola.file(hold("2027-03-01", "2027-03-09")))
    } else {
      _ = created(coast.ola.file(office.forward(sund, vik, ends_on: "2027-03-09")))
      _ = created(coast.ola.file(office.forward(vik, sund, ends_on: "2027-03-09")))
    }

    alone = postmaster().get("/holding-list").json_at("items.0")
    _ = (enter(:express, "03-08"), enter(:express, "03-15"))
    expect loading() == ["1 Sund 2027-03-02: [2]"]
    expect held() == ["1 {reason} 03-02: 3 leaves 03-15 for Sund 03-16"]
    line = postmaster().get("/holding-list?reason={reason}").json_at("items.0")
    expect line.starts_with(alone.trim_suffix("}") + `,"planned":`)
    expect postmaster().get("/holding-list?reason=later_boat").int_at("items.size") == 0
    expect plan(3) == "03-15 provisional: Sund 03-16 [1]"
  })
}

test "only calls in season, up to the 30th day after the next boats leave, are planned for" {
  (route, day, line, lists): (Route, Str, Str, Str) = each(
    (:express, "03-30", "later_boat 03-31: 2 leaves 03-30 for Sund 03-31", "Sund 03-31 [1, 2]"),
    (:express, "03-31", "no_call 03-01", ""),
    (:summer_boat, "03-02", "out_of_season 03-03", ""),
  )
  with_server(() => {
    _ = (two_letters(), enter(:local, "03-01"), enter(route, day))
    expect held() == both(line)
    expect plan(2) == "{day} provisional: {lists}"
  })
}

test "an overdue boat is overtaken too, and can still be reported as having sailed" {
  with_server(() => {
    _ = (two_letters(), enter(:coaster, "03-01"), enter(:express, "03-03"))
    office.run_sql(["update sailing set departs_on = '2027-02-26' where id = 1"])
    expect held() == both("later_boat 03-04: 2 leaves 03-03 for Sund 03-04")
    expect plan(1) == "03-01 firm: Vik 03-01 [], Sund 03-06 []"
    reply = office.report(postmaster(), 1, "2027-02-26", [office.load(sund, "2027-03-03", [1])])
    expect reply.status() == 200 and reply.json_at("misdirected") == "[]"
    for refusal in [get_plan(1), mark_doubtful(1)] {
      expect refusal.status() == 409 and refusal.text_at("code") == "already_departed"
    }
  })
}

test "if the mark is cleared as the coaster leaves, the mail is on one boat or the other" {
  // A departure is the longer request, so it needs a head start to win.
  head_start = each(0ms, 5ms, 1s)
  with_server(() => {
    _ = (coaster_then_express(), mark_doubtful(2))
    replies = simulate(only: [], () => tasks.map_index(3, i => match i {
      0 => office.depart(postmaster(), 1, sund, "2027-03-06", [1])
      1 => {
        scenarios.wait(head_start)
        clear_doubtful(2)
      }
      else => postmaster().get("/lists")
    }))

    expect replies[1].status() == 204
    if replies[0].status() == 200 {
      expect plan(2) == "03-02 firm: Sund 03-03 [2]"
    } else {
      expect replies[0].text_at("code") == "not_listed"
      expect plan(2) == "03-02 provisional: Sund 03-03 [1, 2]"
    }

    // The reader saw Kari's letter once, wherever it was.
    expect replies[2].body.count(`"addressee":"Kari"`) == 1
  })
}

test "a boat that's marked as it leaves is either marked first, or not at all" {
  with_server(() => {
    _ = coaster_then_express()
    statuses = simulate(only: [], () => tasks.map_index(2, i => {
      if i == 0 { office.depart(postmaster(), 1, vik, "2027-03-01", []) } else { mark_doubtful(1) }
    })).map(reply => reply.status())

    is_marked = test_db.rows("select id from sailing where is_doubtful").size == 1
    expect statuses == [200, if is_marked { 204 } else { 409 }]
  })
}
