// The places where a boat can put mail ashore.
import error
import json { Json }
import sql { Row }
import unicode
import server/db { Page, Tx }
import server/http { Created, SignedIn }
import server/row
import server/verbs { Verbs }
import ./access { LandingId, Postmaster }
import ./fields { Label, Paging }
import ./turns

pub fn add_routes(edit router: http.Router<Text>) {
  router.read("GET /landings", list_landings)
  router.change("POST /landings", create_landing)
}

pub data Landing is Json, Row { id: LandingId, name: Text }
data NewLanding is Json { name: Label }

fn list_landings(_: SignedIn<Text>, paging: Paging) -> Page<Landing> {
  db.page<Landing>(access.landings(), "id", paging.page())
}

fn create_landing(postmaster: Postmaster, edit tx: Tx, new: NewLanding) -> Created<Landing> {
  // The unique index only knows exact names. If "Sund" and "sund" shared a turn, each could miss
  // the other, and both would be added.
  turns.take_alone(edit tx)
  key = unicode.name_key(new.name)
  if names(edit tx).any((_, name) => unicode.name_key(name) == key) {
    fail error.conflict("There is already a landing of that name.", code: "name_taken")
  }

  Created(
    row.required(
      tx.execute_one<Landing>(
        "insert into {access.editable_landings(postmaster)} (name) values ({new.name}) returning *"
      )
    )
  )
}

// Fails with 400, naming the request's field, if there's no such landing.
pub fn check_exists(edit tx: Tx, field: Str, id: LandingId) {
  _ = error.check_field(field, tx.find<Landing>(access.landings(), id), "isn't a landing")
}

pub fn names(edit tx: Tx) -> Map<LandingId, Text> {
  Map.of(
    tx.all<Landing>("select * from {access.landings()}"),
    landing => (landing.id, landing.name),
  )
}
