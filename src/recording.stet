// What the two ways of recording a boat share. Each takes its turn, checks the sailing and the
// loads, and saves them. This is how they differ:
//
//                 | The crew's, in departures.stet | The postmaster's, in reports.stet
//   The boat left | today                          | on any day from its own until today
//   Each item is  | on its call's loading list     | waiting, whatever the lists say
//   The reply has | a count of the items           | that, and the misdirected items
import error
import json { Json }
import time { Date }
import server/db { Tx }
import server/http { SignedIn }
import ./access { ItemId, LandingId, SailingId }
import ./boats { Sailing }
import ./fields
import ./routes
import ./sailings
import ./timetable { Call }
import ./voyage { Stop, Visit }

// What was loaded for one call.
pub data Load is Json { landing_id: LandingId, arrives_on: Date, item_ids: List<ItemId> }

pub fn Load.call(self, sailing_id: SailingId) -> Call {
  Call { sailing_id, landing_id: @landing_id, arrives_on: @arrives_on }
}

// Fails with 400 if an item is named twice.
pub fn named_items(loads: [Load]) -> List<ItemId> {
  ids = loads.flat_map(load => load.item_ids)
  if Set.of(ids).size != ids.size { fail fields.invalid("loads", "names an item twice") }
  ids
}

// Fails with 409 unless the boat makes the call of each load, when it leaves on that day.
pub fn check_calls(edit tx: Tx, sailing: Sailing, leaves_on: Date, loads: [Load]) {
  claim if succeeds {
    every load in loads { leaves_on <= load.arrives_on }
  }

  stops = routes.stops_of(edit tx, [sailing.route_id])
  route = stops.get(sailing.route_id) else panic("every route has a stop")
  if first_without_call(route, leaves_on, loads) is some(at) {
    fail error.conflict(
      "loads[{at}] is for a call that this boat doesn't make.",
      code: "no_such_call",
    )
  }
}

// The position of the first load, even an empty one, that's for a call which the boat doesn't make.
fn first_without_call(stops: [Stop], leaves_on: Date, loads: [Load]) -> Size? {
  claim (result is none) == every load in loads { makes_call(stops, leaves_on, load) }
  claim if result is some(at) {
    at < loads.size and not makes_call(stops, leaves_on, loads[at])
  }

  visits = voyage.visits(stops, leaves_on)
    else panic("a boat that has left by today arrives before the year 10000")
  loads.find_where(load => not visits.has(Visit {
    landing_id: load.landing_id,
    day: load.arrives_on,
    is_call: true,
  }))
}

// The mail goes first, since the database lets nothing aboard a boat that has left.
pub fn save(edit tx: Tx, staff: SignedIn<Text>, id: SailingId, day: Date, loads: [Load]) {
  // An item is only sent if it's in a load, and only to that load's call.
  claim before access.send_items(_, item_ids, boat, landing_id, arrives_on) {
    boat == id and loads.has(Load { landing_id, arrives_on, item_ids })
  }

  // Every load is sent.
  claim if succeeds {
    every load in loads {
      load.item_ids.is_empty()
        or any access.send_items(_, item_ids, boat, landing_id, arrives_on) returned statement {
          boat == id
            and load == Load { landing_id, arrives_on, item_ids }
            and Tx.execute(_, statement) called
        }
    }
  }

  // This boat is recorded as having left on this day, and no other is.
  claim before access.close_sailing(_, boat, left_on) { boat == id and left_on == day }
  claim if succeeds {
    any access.close_sailing(_, _, _) returned statement { Tx.must_change(_, statement) called }
  }

  for load in loads {
    if load.item_ids.is_empty() { continue }
    tx.execute(access.send_items(staff, load.item_ids, id, load.landing_id, load.arrives_on))
  }

  tx.must_change(access.close_sailing(staff, id, day))
}

// ## The rules, as the claims state them

// No boat leaves twice, before its day, or on lists that aren't its own: it was found open and due,
// and it makes the call of every load, even an empty one, when it leaves on `day`.
pub spec fn may_leave(id: SailingId, day: Date, loads: [Load]) -> Bool {
  any sailings.find_open(_, asked) returned sailing {
    asked == id
      and sailing.departed_on is none
      and sailing.departs_on <= day
      and any routes.stops_of(_, _) returned book {
        book.get(sailing.route_id) is some(stops)
          and every load in loads { makes_call(stops, day, load) }
      }
  }
}

spec fn makes_call(stops: [Stop], leaves_on: Date, load: Load) -> Bool {
  any stop in stops {
    stop.landing_id == load.landing_id
      and leaves_on.plus_days(stop.days_out) == load.arrives_on
      and if stop.season is some(season) { season.includes(load.arrives_on) } else { true }
  }
}
