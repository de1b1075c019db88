// The crew record that a boat has left, and with what. The lists may have changed since they were
// printed, so the crew say what they really loaded, and that's checked against the lists as they
// are now. Mail that they don't name keeps waiting.
import error
import json { Json }
import time { Date }
import server/db { Tx }
import server/http { SignedIn }
import server/verbs { Verbs }
import ./access { Crew, ItemId, LandingId, SailingId }
import ./boats { Sailing }
import ./calendar
import ./desks { Desk }
import ./fields
import ./routes
import ./sailings
import ./sorting { Lists, Mail }
import ./timetable { Arrival, Call }
import ./turns
import ./voyage { Stop, Visit }

pub fn add_routes(edit router: http.Router<Text>) {
  router.with(http.Options { max_body: 2 << 20, cpu: 10s }, group => {
    group.change("POST /sailings/:id/departure", depart)
  })
}

// What was loaded for one call.
pub data Load is Json { landing_id: LandingId, arrives_on: Date, item_ids: List<ItemId> }
data Loaded is Json { loads: List<Load> }
data Departure is Json { sailing_id: SailingId, departed_on: Date, item_count: Int }

fn depart(crew: Crew, edit tx: Tx, id: SailingId, loaded: Loaded) -> Departure {
  // An item is only sent if the crew named it, and only where and when they said.
  claim before access.send_items(_, item_ids, boat, landing_id, arrives_on) {
    boat == id and loaded.loads.has(Load { landing_id, arrives_on, item_ids })
  }

  // Nothing is sent unless all of it is on this boat's lists as they are now.
  claim before access.send_items(_, _, _, _, _) {
    any desks.load(_, _, _, day) returned found {
      (any calendar.today() returned now { day == now })
        and first_unlisted(found, id, loaded.loads) is none
    }
  }

  // All that they named is sent.
  claim if succeeds {
    every load in loaded.loads {
      load.item_ids.is_empty()
        or any access.send_items(_, item_ids, boat, landing_id, arrives_on) returned statement {
          boat == id
            and load == Load { landing_id, arrives_on, item_ids }
            and Tx.execute(_, statement) called
        }
    }
  }

  // The boat is recorded as having left today.
  claim if succeeds {
    any access.close_sailing(_, boat, day) returned statement {
      boat == id
        and Tx.must_change(_, statement) called
        and any calendar.today() returned now { day == now }
    }
  }

  // No boat leaves twice, or before its day.
  claim before access.close_sailing(_, boat, day) {
    boat == id and any sailings.find_open(_, asked) returned found {
      asked == id and found.departed_on is none and found.departs_on <= day
    }
  }

  // No boat is closed on lists that aren't its own: it makes the call of every load, even an empty
  // one, when it leaves on the day that's recorded.
  claim before access.close_sailing(_, _, day) {
    any sailings.find_open(_, asked) returned sailing {
      asked == id and any routes.stops_of(_, _) returned book {
        book.get(sailing.route_id) is some(stops)
          and every load in loaded.loads { makes_call(stops, day, load) }
      }
    }
  }

  // Nothing is read until it has its turn, so nothing that it has checked can change.
  claim before Tx.find(_, _, _) { turns.take_alone(_) returned _ }
  claim before Tx.all(_, _) { turns.take_alone(_) returned _ }

  turns.take_alone(edit tx)
  today = calendar.today()
  sailing = sailings.find_due(edit tx, id, today)
  ids = named_items(loaded.loads)

  // No item's place depends on another's, so the rest of the mail needn't be read.
  named = access.waiting_mail(crew.caller).where("id = any({ids})")
  desk = desks.load(edit tx, crew.caller, named, today)
  if first_unlisted(desk, id, loaded.loads) is some(item) {
    fail error.conflict(
      "Item {item.value} isn't on that loading list now. Get the lists again.",
      code: "not_listed",
    )
  }

  check_calls(edit tx, sailing, today, loaded.loads)
  save(edit tx, crew.caller, id, today, loaded.loads)
  Departure { sailing_id: id, departed_on: today, item_count: ids.size }
}

// Fails with 400 if an item is named twice.
pub fn named_items(loads: [Load]) -> List<ItemId> {
  ids = loads.flat_map(load => load.item_ids)
  if Set.of(ids).size != ids.size { fail fields.invalid("loads", "names an item twice") }
  ids
}

// Fails with 409 unless the boat makes the call of each load, when it leaves on that day.
pub fn check_calls(edit tx: Tx, sailing: Sailing, leaves_on: Date, loads: [Load]) {
  stops = routes.stops_of(edit tx, [sailing.route_id])
  route = stops.get(sailing.route_id) else panic("every route has a stop")
  if first_without_call(route, leaves_on, loads) is some(at) {
    fail error.conflict(
      "loads[{at}] is for a call that this boat doesn't make.",
      code: "no_such_call",
    )
  }
}

// The position of the first load, even an empty one, that's for a call which the boat doesn't make.
fn first_without_call(stops: [Stop], leaves_on: Date, loads: [Load]) -> Size? {
  claim (result is none) == every load in loads { makes_call(stops, leaves_on, load) }
  claim if result is some(at) {
    at < loads.size and not makes_call(stops, leaves_on, loads[at])
  }

  visits = voyage.visits(stops, leaves_on)
    else panic("a boat that has left by today arrives before the year 10000")
  loads.find_where(load => not visits.has(Visit {
    landing_id: load.landing_id,
    day: load.arrives_on,
    is_call: true,
  }))
}

// The mail goes first, since the database lets nothing aboard a boat that has left.
pub fn save(edit tx: Tx, staff: SignedIn<Text>, id: SailingId, day: Date, loads: [Load]) {
  for load in loads {
    if load.item_ids.is_empty() { continue }
    tx.execute(access.send_items(staff, load.item_ids, id, load.landing_id, load.arrives_on))
  }

  tx.must_change(access.close_sailing(staff, id, day))
}

fn Load.call(self, sailing_id: SailingId) -> Call {
  Call { sailing_id, landing_id: @landing_id, arrives_on: @arrives_on }
}

// The first item that's named for a call, and isn't on that call's loading list.
fn first_unlisted(desk: Desk, boat: SailingId, loads: [Load]) -> ItemId? {
  // A crew that loaded by the lists is never turned away.
  claim if result is some(item) {
    any load in loads {
      load.item_ids.has(item) and not is_on_list(desk, item, boat, load)
    }
  }

  // Nothing leaves for a call that this boat doesn't make, or that another call should take.
  claim if result is none {
    every load in loads {
      every item in load.item_ids { is_on_list(desk, item, boat, load) }
    }
  }

  // No boat leaves with mail for a landing where its recipient won't be that day.
  claim if result is none {
    every load in loads {
      every item in load.item_ids {
        any mail in desk.waiting { mail.id == item and desk.should_load(mail, load.call(boat)) }
      }
    }
  }

  listed = listed_items(desk.sort(), desk.outlook.arrivals)
  for load in loads {
    for item in load.item_ids {
      if not listed.has((item, load.call(boat))) { return item }
    }
  }

  none
}

fn listed_items(sorted: Lists, arrivals: [Arrival]) -> Set<(ItemId, Call)> {
  require sorted.loading.size == arrivals.size
  claim every item: ItemId {
    every call: Call {
      result.has((item, call)) == is_listed(sorted.loading, arrivals, item, call)
    }
  }

  var listed = Set<(ItemId, Call)>()
  for at, load in sorted.loading {
    spec earlier = listed
    for i, mail in load {
      invariant every item: ItemId {
        every call: Call {
          listed.has((item, call))
            == (earlier.has((item, call))
              or (call == arrivals[at].call() and load[..i].any(other => other.id == item)))
        }
      }

      listed.add((mail.id, arrivals[at].call()))
    }
  }

  listed
}

spec fn is_on_list(desk: Desk, item: ItemId, boat: SailingId, load: Load) -> Bool {
  call = Call { sailing_id: boat, landing_id: load.landing_id, arrives_on: load.arrives_on }
  is_listed(desk.sort().loading, desk.outlook.arrivals, item, call)
}

spec fn is_listed(loading: [List<Mail>], arrivals: [Arrival], item: ItemId, call: Call) -> Bool {
  any at, load in loading {
    arrivals.get(at)?.call() == call and any mail in load { mail.id == item }
  }
}

pub spec fn makes_call(stops: [Stop], leaves_on: Date, load: Load) -> Bool {
  any stop in stops {
    stop.landing_id == load.landing_id
      and leaves_on.plus_days(stop.days_out) == load.arrives_on
      and if stop.season is some(season) { season.includes(load.arrives_on) } else { true }
  }
}
