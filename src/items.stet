// Items of mail, which sorters register as they come in.
import error
import json { Json }
import sql { Row }
import time { Date }
import server/db { Tx }
import server/http { Created }
import server/row
import server/verbs { Verbs }
import ./access { HouseholdId, ItemId, LandingId, PersonId, SailingId, Sorter }
import ./fields { Label }
import ./people { Household, Person }
import ./turns

pub fn add_routes(edit router: http.Router<Text>) {
  router.change("POST /items", register)
  router.read("GET /items/:id", show_item)
  router.change("DELETE /items/:id", remove)
}

// An item with no `person_id` is for the household as a whole. It's waiting until it has a
// `sailing_id`, and then `landing_id` and `arrives_on` say where and when it's put ashore.
data Item is Json, Row {
  id: ItemId,
  description: Text,
  household_id: HouseholdId,
  person_id: PersonId?,
  sailing_id: SailingId?,
  landing_id: LandingId?,
  arrives_on: Date?,
}

data NewItem is Json { description: Label, person_id: PersonId?, household_id: HouseholdId? }

fn register(sorter: Sorter, edit tx: Tx, new: NewItem) -> Created<Item> {
  household_id = household_of(edit tx, sorter, new)
  Created(row.required(tx.execute_one<Item>("""
    insert into {access.editable_items(sorter)} (description, household_id, person_id)
    values ({new.description}, {household_id}, {new.person_id}) returning *
    """)))
}

fn household_of(edit tx: Tx, sorter: Sorter, new: NewItem) -> HouseholdId {
  match (new.person_id, new.household_id) {
    (some(id), none) => {
      person = tx.find<Person>(access.visible_people(sorter.caller), id)
      error.check_field("person_id", person?.household_id, "isn't a member of any household")
    }
    (none, some(id)) => {
      household = tx.find<Household>(access.visible_households(sorter.caller), id)
      error.check_field("household_id", household, "isn't a household").id
    }
    else => fail error.bad_request("An item needs a person_id or a household_id, and not both.")
  }
}

fn show_item(sorter: Sorter, id: ItemId) -> Item {
  error.found(db.find<Item>(access.editable_items(sorter), id))
}

// For an item that was registered by mistake, or was collected at the counter.
fn remove(sorter: Sorter, edit tx: Tx, id: ItemId) {
  turns.take_shared(edit tx)
  item = error.found(tx.find<Item>(access.editable_items(sorter), id))
  if item.sailing_id is not none {
    fail error.conflict("That item has left.", code: "already_sent")
  }

  tx.delete(access.editable_items(sorter), item)
}
