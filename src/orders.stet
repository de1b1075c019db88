// Filing, listing and withdrawing orders. The path says whether an order is for one person or for a
// whole household, so no field that's left out can move a family.
import error
import json { Json }
import sql { Row }
import time { Date }
import server/db { Page, Tx }
import server/http { Created, SignedIn }
import server/row
import server/verbs { Verbs }
import ./access { HouseholdId, LandingId, OrderId, PersonId }
import ./calendar
import ./fields { Day, Paging }
import ./forwarding { Order, Recipient }
import ./landings
import ./people
import ./season { Season }
import ./turns

pub fn add_routes(edit router: http.Router<Text>) {
  router.change("POST /people/:id/orders", file_for_person)
  router.change("POST /households/:id/orders", file_for_household)
  router.read("GET /orders", list_orders)
  router.change("DELETE /orders/:id", withdraw)
}

// How many orders one person, or one household, may have whose `ends_on` hasn't passed.
const max_open_orders = 50

pub type Kind = forward | hold | stay
pub Kind is Json
pub Kind is Row

// An order as it's stored and shown.
pub data FiledOrder is Json, Row {
  id: OrderId,
  household_id: HouseholdId,
  person_id: PersonId?,
  kind: Kind,
  landing_id: LandingId,
  to_landing_id: LandingId?,
  starts_on: Date,
  ends_on: Date?,
  season: Season?,
  filed_by: PersonId,
}

fn FiledOrder.to_order(self) -> Order {
  Order {
    id: @id,
    household_id: @household_id,
    person_id: @person_id,
    landing_id: @landing_id,
    instruction: match @kind {
      :forward => :forward(@to_landing_id else panic("a constraint gives each forward a target"))
      :hold => :hold
      :stay => :stay
    },
    starts_on: @starts_on,
    ends_on: @ends_on,
    season: @season,
  }
}

// The orders of these households and their members, apart from those that ended before `since`.
pub fn read_for_households(
  edit tx: Tx,
  rows: sql.Rows<access.Orders>,
  households: [HouseholdId],
  since: Date,
) -> List<Order> {
  filed = tx.all<FiledOrder>("""
    select * from {rows}
    where household_id = any({households}) and (ends_on is null or ends_on >= {since})
    """)
  filed.map(order => order.to_order())
}

data NewOrder is Json {
  kind: Kind,
  landing_id: LandingId?,  // It's the household's home if it's left out.
  to_landing_id: LandingId?,
  starts_on: Day,
  ends_on: Day?,
  season: Season?,
}

fn file_for_person(
  caller: SignedIn<Text>,
  edit tx: Tx,
  id: PersonId,
  new: NewOrder,
) -> Created<FiledOrder> {
  recipient = people.represented_person(edit tx, caller, id)
  Created(file(edit tx, caller, recipient, new))
}

fn file_for_household(
  caller: SignedIn<Text>,
  edit tx: Tx,
  id: HouseholdId,
  new: NewOrder,
) -> Created<FiledOrder> {
  recipient = people.represented_household(edit tx, caller, id)
  Created(file(edit tx, caller, recipient, new))
}

fn file(edit tx: Tx, caller: SignedIn<Text>, recipient: Recipient, new: NewOrder) -> FiledOrder {
  turns.take_for_household(edit tx, recipient.household_id)
  today = calendar.today()
  landing_id = new.landing_id else recipient.home_id
  new.check(landing_id, today)
  if new.kind is :stay and new.landing_id is none and moves_for_good(edit tx, caller, recipient) {
    fail fields.invalid(
      "landing_id",
      "is needed: name the landing, as the household has moved or is moving",
    )
  }

  landings.check_exists(edit tx, "landing_id", landing_id)
  if new.to_landing_id is some(to) { landings.check_exists(edit tx, "to_landing_id", to) }

  open_orders = row.required(tx.one<Int>("""
    select count(*) from {access.orders(caller)}
    where household_id = {recipient.household_id}
      and person_id is not distinct from {recipient.person_id}
      and (ends_on is null or ends_on >= {today})
    """))
  if open_orders >= max_open_orders {
    fail error.conflict("There are too many orders. Withdraw one first.", code: "too_many_orders")
  }

  row.required(tx.execute_one<FiledOrder>("""
    insert into {access.orders(caller)} (
      household_id, person_id, kind, landing_id, to_landing_id, starts_on, ends_on, season, filed_by)
    values (
      {recipient.household_id}, {recipient.person_id}, {new.kind}, {landing_id}, {new.to_landing_id},
      {new.starts_on}, {new.ends_on}, {new.season}, {access.id_of(caller)})
    returning *
    """))
}

// Whether the household has a forward from home that never ends, even one that hasn't begun.
fn moves_for_good(edit tx: Tx, caller: SignedIn<Text>, recipient: Recipient) -> Bool {
  forward = tx.one<OrderId>("""
    select id from {access.orders(caller)}
    where household_id = {recipient.household_id} and person_id is null
      and kind = {Kind.forward} and landing_id = {recipient.home_id}
      and ends_on is null and season is null
    limit 1
    """)
  forward is not none
}

fn NewOrder.check(self, landing_id: LandingId, today: Date) {
  // An order is only accepted if there's still a day on which it will be in force.
  claim if succeeds {
    any day: Date { today <= day and covers(self, day) }
  }

  // And one that has such a day is only refused for where it leads.
  claim every day: Date {
    if today <= day and covers(self, day) {
      succeeds
        == if @kind is :forward {
          @to_landing_id is some(to) and to != landing_id
        } else {
          @to_landing_id is none
        }
    }
  }

  if (@kind is :forward) != (@to_landing_id is not none) {
    fail fields.invalid("to_landing_id", "is needed for a forward, and for no other kind")
  }

  if @to_landing_id == landing_id {
    fail fields.invalid("to_landing_id", "is the landing that the order forwards from")
  }

  first = max(@starts_on, today)
  if @ends_on is some(last) and last < first {
    fail fields.invalid("ends_on", "is before starts_on, or has passed")
  }

  if @season is some(season) and not season.has_day_in(first, @ends_on) {
    fail fields.invalid("season", "has no day left between starts_on and ends_on")
  }
}

spec fn covers(order: NewOrder, day: Date) -> Bool {
  if day < order.starts_on or (order.ends_on is some(last) and last < day) { return false }
  if order.season is some(season) { season.includes(day) } else { true }
}

data Filter is http.Query { household_id: HouseholdId? }

fn list_orders(caller: SignedIn<Text>, filter: Filter, paging: Paging) -> Page<FiledOrder> {
  var rows = access.orders(caller)
  if filter.household_id is some(id) { rows = rows.where("household_id = {id}") }
  db.page<FiledOrder>(rows, "id", paging.page())
}

// Someone else's order gets 404, as if it didn't exist.
fn withdraw(caller: SignedIn<Text>, edit tx: Tx, id: OrderId) {
  turns.take_shared(edit tx)
  tx.must_change("delete from {access.orders(caller)} where id = {id}")
}
