// The register of households and people, and the tokens that people sign in with.
import error
import json { Json }
import sql { Row }
import server/auth
import server/db { Page, Tx }
import server/http { Created, SignedIn }
import server/row
import server/verbs { Verbs }
import ./access { HouseholdId, LandingId, PersonId, Postmaster, Role }
import ./fields { Label, Paging }
import ./forwarding { Recipient }
import ./landings

pub fn add_routes(edit router: http.Router<Text>) {
  router.read("GET /households", list_households)
  router.change("POST /households", create_household)
  router.read("GET /me", show_self)
  router.read("GET /people", list_people)
  router.change("POST /people", create_person)

  // A token is never stored, so a retry can't be sent the same one. It gets a new one.
  router.change("POST /people/:id/token", replace_token, key: :ignored)
}

pub data Household is Json, Row { id: HouseholdId, name: Text, home_id: LandingId }

// Only staff can be without a household, and then they get no mail.
pub data Person is Json, Row { id: PersonId, name: Text, role: Role, household_id: HouseholdId? }

// These two fail with 404 unless the caller may act for that recipient.
pub fn represented_person(edit tx: Tx, caller: SignedIn<Text>, id: PersonId) -> Recipient {
  person = error.found(tx.find<Person>(access.represented_people(caller), id))
  household_id = person.household_id
    else fail error.conflict("That person has no household, so gets no mail.", code: "no_household")
  Recipient { ..represented_household(edit tx, caller, household_id), person_id: id }
}

pub fn represented_household(edit tx: Tx, caller: SignedIn<Text>, id: HouseholdId) -> Recipient {
  household = error.found(tx.find<Household>(access.represented_households(caller), id))
  Recipient { household_id: id, person_id: none, home_id: household.home_id }
}

// Finds those whose name has this text in it.
data Search is http.Query { name: Text = "" }

// An å may have been typed as one character or two, on either side.
fn Search.narrow<T: sql.Named>(self, take rows: sql.Rows<T>) -> sql.Rows<T> {
  rows.where("normalize(name) ilike '%' || normalize({db.escape_like(@name)}) || '%'")
}

fn list_households(caller: SignedIn<Text>, search: Search, paging: Paging) -> Page<Household> {
  db.page<Household>(search.narrow(access.visible_households(caller)), "id", paging.page())
}

fn list_people(caller: SignedIn<Text>, search: Search, paging: Paging) -> Page<Person> {
  db.page<Person>(search.narrow(access.visible_people(caller)), "id", paging.page())
}

fn show_self(caller: SignedIn<Text>) -> Person {
  error.found(db.find<Person>(access.visible_people(caller), access.id_of(caller)))
}

data NewHousehold is Json { name: Label, home_id: LandingId }

fn create_household(postmaster: Postmaster, edit tx: Tx, new: NewHousehold) -> Created<Household> {
  landings.check_exists(edit tx, "home_id", new.home_id)
  Created(row.required(tx.execute_one<Household>("""
    insert into {access.editable_households(postmaster)} (name, home_id)
    values ({new.name}, {new.home_id}) returning *
    """)))
}

data NewPerson is Json { name: Label, role: Role, household_id: HouseholdId? }

fn create_person(postmaster: Postmaster, edit tx: Tx, new: NewPerson) -> Created<Person> {
  if new.household_id is some(id) {
    household = tx.find<Household>(access.editable_households(postmaster), id)
    _ = error.check_field("household_id", household, "isn't a household")
  } else if new.role is :resident {
    fail fields.invalid("household_id", "is needed for a resident")
  }

  Created(row.required(tx.execute_one<Person>("""
    insert into {access.editable_people(postmaster)} (name, role, household_id)
    values ({new.name}, {new.role}, {new.household_id}) returning *
    """)))
}

// The person's last token stops working.
fn replace_token(postmaster: Postmaster, edit tx: Tx, id: PersonId) -> http.Response {
  if id == access.first_postmaster {
    fail error.conflict(
      "The first postmaster signs in with POSTMASTER_TOKEN. Change that setting instead.",
      code: "token_is_a_setting",
    )
  }

  token = auth.new_token()
  tx.must_change(
    "update {access.editable_people(postmaster)} set token_hash = {token.hash} where id = {id}"
  )
  http.json_with_token(201, "token", token)
}
