// The crew record that a boat has left, and with what. The lists may have changed since they were
// printed, so the crew say what they really loaded, and that's checked against the lists as they
// are now. Mail that they don't name keeps waiting.
import error
import json { Json }
import time { Date }
import server/db { Tx }
import server/http
import server/verbs { Verbs }
import ./access { Crew, ItemId, LandingId, SailingId }
import ./calendar
import ./desks
import ./fields
import ./placement { Arrival }
import ./sailings
import ./sorting { Lists }
import ./voyage { Visit }

pub fn add_routes(edit router: http.Router<Text>) {
  router.with(http.Options { max_body: 2 << 20, cpu: 10s }, group => {
    group.change("POST /sailings/:id/departure", depart)
  })
}

// What was loaded for one call.
data Load is Json { landing_id: LandingId, arrives_on: Date, item_ids: List<ItemId> }
data Loaded is Json { loads: List<Load> }
data Departure is Json { sailing_id: SailingId, departed_on: Date, item_count: Int }

fn depart(crew: Crew, edit tx: Tx, id: SailingId, loaded: Loaded) -> Departure {
  today = calendar.today()
  sailing = sailings.find_open(edit tx, id)
  if sailing.departs_on > today {
    fail error.conflict("That boat isn't due to leave yet.", code: "not_due")
  }

  ids = loaded.loads.flat_map(load => load.item_ids)
  if Set.of(ids).size != ids.size { fail fields.invalid("loads", "names an item twice") }

  // No item's place depends on another's, so the rest of the mail needn't be read.
  named = access.waiting_mail(crew.caller).where("id = any({ids})")
  desk = desks.load(edit tx, crew.caller, named, today)
  listed = arrivals_by_item(desk.sort(), desk.boats.arrivals)
  for load in loaded.loads {
    visit = Visit { landing_id: load.landing_id, day: load.arrives_on, is_call: true }
    for item in load.item_ids {
      if listed.get(item) != (Arrival { sailing_id: id, visit }) {
        fail error.conflict(
          "Item {item.value} isn't on that loading list now. Get the lists again.",
          code: "not_listed",
        )
      }
    }

    if load.item_ids.is_empty() { continue }
    tx.execute(access.send_items(crew, load.item_ids, id, load.landing_id, load.arrives_on))
  }

  tx.must_change(access.close_sailing(crew, id, today))
  Departure { sailing_id: id, departed_on: today, item_count: ids.size }
}

fn arrivals_by_item(sorted: Lists, arrivals: [Arrival]) -> Map<ItemId, Arrival> {
  var listed = Map<ItemId, Arrival>()
  for at, load in sorted.loading {
    for mail in load { listed[mail.id] = arrivals[at] }
  }

  listed
}
