// Who is calling, and which rows they may reach. A statement takes each table from one of these
// functions, so every test of a caller's rights is in this file.

import error
import json { Json }
import keys
import sql { Row }
import time { Date }
import server/auth
import server/http { SignedIn, Staff }
import server/row_ids { Id }
import server/tables
import server/verbs { HasRole }
import ./cargo
import ./sorting

// ## Callers

// In order of rank: each role may do all that the ones before it may.
pub type Role = resident | crew | sorter | postmaster
pub Role is Json
pub Role is Row

pub type Crew = HasRole<Text, 1>
pub type Sorter = HasRole<Text, 2>
pub type Postmaster = Staff<Text>

expect Int(Role.crew) == 1 and Int(Role.sorter) == 2

// A migration adds this person.
pub const first_postmaster = PersonId(1)

data TokenOwner is Row { id: Int, role: Role }

// The first postmaster's token is a setting. Every other is stored, as its hash.
pub fn sign_in(request: http.SignInRequest, postmaster_token: keys.Key) -> auth.SignIn<Text> {
  proof = auth.verify_key("POSTMASTER_TOKEN", request.bearer(), postmaster_token) catch e {
    return auth.key_unavailable(e)
  }

  if proof is not none {
    return auth.by_proof_lookup(
      proof,
      _ => :found("{first_postmaster.value}", Int(Role.postmaster)),
    )
  }

  auth.by_hash(request.bearer(), hash => find_token_owner(hash))
}

fn find_token_owner(hash: [u8; 32]) -> auth.LookupResult<Text> {
  // Whatever is stored, changing POSTMASTER_TOKEN shuts everyone else out as the first postmaster.
  claim if succeeds {
    if result is :found(id, _) { id.to_int() != first_postmaster.value }
  }

  owner = People.whole().find_by_token<TokenOwner>("token_hash", hash) else return :unknown
  if PersonId(owner.id) == first_postmaster { return :unknown }
  :found("{owner.id}", Int(owner.role))
}

pub fn id_of(caller: SignedIn<Text>) -> PersonId {
  PersonId(caller.id.to_int() else panic("sign_in names each caller by a person's id"))
}

fn is_postmaster(caller: SignedIn<Text>) -> Bool { caller.role == Int(Role.postmaster) }

fn check_is_staff(caller: SignedIn<Text>) {
  if caller.role < Int(Role.crew) { fail error.forbidden() }
}

// ## Landings

pub type Landings {}
pub type LandingId = Id<Landings>
Landings is tables.Shared { name = "landing" }

pub Landings is row_ids.Table {
  Key = Int
  fn column() -> row_ids.Column { Landings.whole().ids_in("id") }
}

pub fn landings() -> sql.Rows<Landings> { Landings.rows().read_only() }

pub fn editable_landings(_: Postmaster) -> sql.Writable<Landings, sql.Everyone> { Landings.rows() }

// ## Households and people

pub type Households {}
pub type HouseholdId = Id<Households>
Households is tables.Shared { name = "household" }

pub Households is row_ids.Table {
  Key = Int
  fn column() -> row_ids.Column { Households.whole().ids_in("id") }
}

pub type People {}
pub type PersonId = Id<People>

People is tables.Shared {
  name = "person"
  fixed = ["role", "household_id"]
}

pub People is row_ids.Table {
  Key = Int
  fn column() -> row_ids.Column { People.whole().ids_in("id") }
}

fn own_row(caller: SignedIn<Text>) -> sql.Rows<People> {
  People.rows().where("id = {id_of(caller)}").read_only()
}

// The column has the id of the caller's household. That's never so for staff who have none.
fn is_my_household<T: sql.Named>(column: sql.Fragment<T>, caller: SignedIn<Text>) -> sql.Where<T> {
  "{column} = (select household_id from {own_row(caller)})"
}

// An order or an item is the caller's, or their whole household's. A relative's is neither.
fn is_mine_or_my_households<T: sql.Named>(caller: SignedIn<Text>) -> sql.Where<T> {
  ours = is_my_household<T>("household_id", caller)
  "{ours} and (person_id is null or person_id = {id_of(caller)})"
}

// Sorters look up anyone, to address an item. Others see only their own household.
pub fn visible_households(caller: SignedIn<Text>) -> sql.Rows<Households> {
  all = Households.rows().read_only()
  if caller.role >= Int(Role.sorter) { return all }
  all.where(is_my_household<Households>("id", caller))
}

pub fn visible_people(caller: SignedIn<Text>) -> sql.Rows<People> {
  all = People.rows().read_only()
  if caller.role >= Int(Role.sorter) { return all }
  lives_with_me = is_my_household<People>("household_id", caller)
  all.where("id = {id_of(caller)} or {lives_with_me}")
}

pub fn editable_households(_: Postmaster) -> sql.Writable<Households, sql.Everyone> {
  Households.rows()
}

pub fn editable_people(_: Postmaster) -> sql.Writable<People, sql.Everyone> { People.rows() }

// ## Orders

pub type Orders {}
pub type OrderId = Id<Orders>
Orders is tables.Shared { name = "mail_order" }

pub Orders is row_ids.Table {
  Key = Int
  fn column() -> row_ids.Column { Orders.whole().ids_in("id") }
}

// Everyone acts for themselves and for their household, and the postmaster for anyone.
pub fn represented_people(caller: SignedIn<Text>) -> sql.Rows<People> {
  if is_postmaster(caller) { People.rows().read_only() } else { own_row(caller) }
}

pub fn represented_households(caller: SignedIn<Text>) -> sql.Rows<Households> {
  all = Households.rows().read_only()
  if is_postmaster(caller) { return all }
  all.where(is_my_household<Households>("id", caller))
}

// The orders of those whom the caller acts for. A relative's personal orders aren't among them.
pub fn orders(caller: SignedIn<Text>) -> sql.Writable<Orders, sql.Everyone> {
  if is_postmaster(caller) { return Orders.rows() }
  Orders.rows().restrict_to(is_mine_or_my_households(caller))
}

// ## The timetable
// Anyone who's signed in may read it, and the postmaster writes it.

pub type Routes {}
pub type RouteId = Id<Routes>
Routes is tables.Shared { name = "route" }

pub Routes is row_ids.Table {
  Key = Int
  fn column() -> row_ids.Column { Routes.whole().ids_in("id") }
}

pub type Stops {}
Stops is tables.Shared { name = "stop" }

pub fn routes() -> sql.Rows<Routes> { Routes.rows().read_only() }

pub fn editable_routes(_: Postmaster) -> sql.Writable<Routes, sql.Everyone> { Routes.rows() }

pub fn stops() -> sql.Rows<Stops> { Stops.rows().read_only() }

pub fn editable_stops(_: Postmaster) -> sql.Writable<Stops, sql.Everyone> { Stops.rows() }

pub type Sailings {}
pub type SailingId = Id<Sailings>
Sailings is tables.Shared { name = "sailing" }

pub Sailings is row_ids.Table {
  Key = Int
  fn column() -> row_ids.Column { Sailings.whole().ids_in("id") }
}

pub fn sailings() -> sql.Rows<Sailings> { Sailings.rows().read_only() }

pub fn editable_sailings(_: Postmaster) -> sql.Writable<Sailings, sql.Everyone> { Sailings.rows() }

// ## Mail

pub type Items {}
pub type ItemId = Id<Items>

Items is tables.Shared {
  name = "item"
  fixed = ["household_id", "person_id"]
}

pub Items is row_ids.Table {
  Key = Int
  fn column() -> row_ids.Column { Items.whole().ids_in("id") }
}

pub fn editable_items(_: Sorter) -> sql.Writable<Items, sql.Everyone> { Items.rows() }

// What the lists are worked out from. The crew only see the outcome, and never the orders.
pub fn waiting_mail(staff: SignedIn<Text>) -> sql.Rows<sorting.Mail> {
  check_is_staff(staff)
  all_waiting_mail()
}

// The waiting mail of those whom the caller acts for. What's addressed to a relative isn't among
// it, since where and when it goes would give away their own orders.
pub fn represented_mail(caller: SignedIn<Text>) -> sql.Rows<sorting.Mail> {
  if is_postmaster(caller) { return all_waiting_mail() }
  all_waiting_mail().where(is_mine_or_my_households(caller))
}

data AddressedItem is Row {
  mail: sorting.Mail,
  sailing_id: SailingId?,
  landing_id: LandingId?,
  arrives_on: Date?,
}

// Every item, waiting or gone. Its addressee is its person's name, or else its household's.
fn addressed_items() -> sql.Rows<AddressedItem> {
  """
    select item.id, item.description, coalesce(person.name, household.name) as addressee,
      item.household_id, item.person_id, household.home_id,
      item.sailing_id, item.landing_id, item.arrives_on
    from {Items.rows()}
    join {Households.rows()} on household.id = item.household_id
    left join {People.rows()} on person.id = item.person_id
    """
}

fn all_waiting_mail() -> sql.Rows<sorting.Mail> {
  """
    select id, description, addressee, household_id, person_id, home_id
    from {addressed_items()} where sailing_id is null
    """
}

pub fn orders_for_routing(staff: SignedIn<Text>) -> sql.Rows<Orders> {
  claim succeeds == (staff.role > Int(Role.resident))

  check_is_staff(staff)
  Orders.rows().read_only()
}

pub fn cargo_of(_: Crew, sailing: SailingId) -> sql.Rows<cargo.CargoLine> {
  """
    select id, description, addressee, landing_id, arrives_on
    from {addressed_items()} where sailing_id = {sailing}
    """
}

// These are the only two changes that the crew make.
pub fn send_items(
  staff: SignedIn<Text>,
  ids: [ItemId],
  sailing: SailingId,
  landing: LandingId,
  arrives_on: Date,
) -> sql.Statement {
  claim succeeds == (staff.role > Int(Role.resident))

  check_is_staff(staff)
  """
    update {Items.rows()}
    set sailing_id = {sailing}, landing_id = {landing}, arrives_on = {arrives_on}
    where id = any({ids})
    """
}

pub fn close_sailing(staff: SignedIn<Text>, id: SailingId, day: Date) -> sql.Statement {
  claim succeeds == (staff.role > Int(Role.resident))

  check_is_staff(staff)
  "update {Sailings.rows()} set departed_on = {day} where id = {id} and departed_on is null"
}
