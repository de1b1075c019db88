// The crew record that a boat has left, and with what. The lists may have changed since they were
// printed, so the crew say what they really loaded, and that's checked against the lists as they
// are now. Mail that they don't name keeps waiting. recording.stet compares this with a report.
import error
import json { Json }
import time { Date }
import server/db { Tx }
import server/http
import server/verbs { Verbs }
import ./access { Crew, ItemId, SailingId }
import ./calendar
import ./desks { SortedDesk }
import ./recording { Load, may_leave }
import ./request_limits
import ./sailings
import ./sorting { Mail }
import ./timetable { Arrival, Call }
import ./turns

pub fn add_routes(edit router: http.Router<Text>) {
  router.with(request_limits.whole_cargo, group => {
    group.change("POST /sailings/:id/departure", depart)
  })
}

data Loaded is Json { loads: List<Load> }
data Departure is Json { sailing_id: SailingId, departed_on: Date, item_count: Int }

fn depart(crew: Crew, edit tx: Tx, id: SailingId, loaded: Loaded) -> Departure {
  // What's saved is just what the crew named, on a boat that may leave today.
  claim if succeeds { recording.save returned _ }
  claim before recording.save(_, _, boat, day, loads) {
    boat == id and loads == loaded.loads and calendar.is_today(day) and may_leave(id, day, loads)
  }

  // All of it is on this boat's lists as they are now.
  claim before recording.save(_, _, _, day, _) {
    any desks.read_for_staff(_, _, _, read_on) returned desk {
      read_on == day and first_unlisted(desk.sort(), id, loaded.loads) is none
    }
  }

  // Nothing is read until it has its turn, so nothing that it has checked can change.
  claim before Tx.find(_, _, _) { turns.take_alone(_) returned _ }
  claim before Tx.all(_, _) { turns.take_alone(_) returned _ }

  turns.take_alone(edit tx)
  today = calendar.today()
  sailing = sailings.find_due(edit tx, id, today)
  ids = recording.named_items(loaded.loads)

  // No item's place depends on another's, so the rest of the mail needn't be read.
  named = access.waiting_mail(crew.caller).where("id = any({ids})")
  desk = desks.read_for_staff(edit tx, crew.caller, named, today)
  if first_unlisted(desk.sort(), id, loaded.loads) is some(item) {
    fail error.conflict(
      "Item {item.value} isn't on that loading list now. Get the lists again.",
      code: "not_listed",
    )
  }

  recording.check_calls(edit tx, sailing, today, loaded.loads)
  recording.save(edit tx, crew.caller, id, today, loaded.loads)
  Departure { sailing_id: id, departed_on: today, item_count: ids.size }
}

// The first item that's named for a call, and isn't on that call's loading list.
fn first_unlisted(sorted: SortedDesk, boat: SailingId, loads: [Load]) -> ItemId? {
  // A crew that loaded by the lists is never turned away.
  claim if result is some(item) {
    any load in loads {
      load.item_ids.has(item) and not is_on_list(sorted, item, boat, load)
    }
  }

  // Nothing leaves for a call that this boat doesn't make, or that another call should take.
  claim if result is none {
    every load in loads {
      every item in load.item_ids { is_on_list(sorted, item, boat, load) }
    }
  }

  // No boat leaves with mail for a landing where its recipient won't be that day.
  claim if result is none {
    every load in loads {
      every item in load.item_ids {
        any mail in sorted.desk.waiting {
          mail.id == item and sorted.desk.should_load(mail, load.call(boat))
        }
      }
    }
  }

  listed = listed_items(sorted.lists.loading, sorted.desk.outlook.arrivals)
  for load in loads {
    for item in load.item_ids {
      if not listed.has((item, load.call(boat))) { return item }
    }
  }

  none
}

fn listed_items(loading: [List<Mail>], arrivals: [Arrival]) -> Set<(ItemId, Call)> {
  require loading.size == arrivals.size
  claim every item: ItemId {
    every call: Call {
      result.has((item, call)) == is_listed(loading, arrivals, item, call)
    }
  }

  var listed = Set<(ItemId, Call)>()
  for at, load in loading {
    spec earlier = listed
    for i, mail in load {
      invariant every item: ItemId {
        every call: Call {
          listed.has((item, call))
            == (earlier.has((item, call))
              or (call == arrivals[at].call() and load[..i].any(other => other.id == item)))
        }
      }

      listed.add((mail.id, arrivals[at].call()))
    }
  }

  listed
}

// ## The rules, as the claims state them

spec fn is_on_list(sorted: SortedDesk, item: ItemId, boat: SailingId, load: Load) -> Bool {
  call = Call { sailing_id: boat, landing_id: load.landing_id, arrives_on: load.arrives_on }
  is_listed(sorted.lists.loading, sorted.desk.outlook.arrivals, item, call)
}

spec fn is_listed(loading: [List<Mail>], arrivals: [Arrival], item: ItemId, call: Call) -> Bool {
  any at, load in loading {
    arrivals.get(at)?.call() == call and any mail in load { mail.id == item }
  }
}
