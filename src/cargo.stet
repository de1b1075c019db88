// What a boat has left with. It's fixed at departure, whatever orders are filed later.
import error
import json { Json }
import sql { Row }
import time { Date }
import server/db { Tx }
import server/http
import server/verbs { Verbs }
import ./access { Crew, ItemId, LandingId, SailingId, Sorter }
import ./boats { Sailing }
import ./request_limits

pub fn add_routes(edit router: http.Router<Text>) {
  router.with(request_limits.long_list, group => group.query("GET /sailings/:id/cargo", show_cargo))
  router.change("DELETE /sailings/:id/cargo/:item_id", take_back)
}

pub data CargoLine is Json, Row {
  id: ItemId,
  description: Text,
  addressee: Text,
  landing_id: LandingId,
  arrives_on: Date,
}

data Cargo is Json { items: List<CargoLine> }

fn show_cargo(crew: Crew, edit tx: Tx, id: SailingId) -> Cargo {
  _ = error.found(tx.find<Sailing>(access.sailings(), id))
  items = tx.all<CargoLine>(
    "select * from {access.cargo_of(crew, id)} order by arrives_on, landing_id, id"
  )
  Cargo { items }
}

// An item that couldn't be put ashore has come back, and waits again. The path names the boat, so
// a request that's sent twice can't take the item off a later one.
fn take_back(sorter: Sorter, edit tx: Tx, id: SailingId, item_id: ItemId) {
  tx.must_change("""
    update {access.editable_items(sorter)}
    set sailing_id = null, landing_id = null, arrives_on = null
    where id = {item_id} and sailing_id = {id}
    """)
}
