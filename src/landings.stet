// The places where a boat can put mail ashore.
import error
import json { Json }
import sql { Row }
import server/db { Tx }
import server/http { Created }
import server/verbs { Verbs }
import ./access { LandingId, Postmaster }
import ./fields { Label }

pub fn add_routes(edit router: http.Router<Text>) {
  router.change("POST /landings", create_landing)
}

pub data Landing is Json, Row { id: LandingId, name: Text }
data NewLanding is Json { name: Label }

fn create_landing(postmaster: Postmaster, edit tx: Tx, new: NewLanding) -> Created<Landing> {
  Created(
    tx.execute_one<Landing>("""
      insert into {access.editable_landings(postmaster)} (name) values ({new.name})
      on conflict (name) do nothing returning *
      """)
      else fail error.conflict("There is already a landing of that name.", code: "name_taken")
  )
}
