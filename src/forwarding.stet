// Where a recipient's mail should go on one day, by the orders that are in force then.
import time { Date }
import ./access { HouseholdId, LandingId, OrderId, PersonId }
import ./season { Season, is_in_season }

// One person, or with no `person_id`, a household as a whole.
pub data Recipient { household_id: HouseholdId, person_id: PersonId?, home_id: LandingId }

// `stay` stops mail from being sent on, as when one person stays behind while the family moves.
pub type Instruction = forward(LandingId) | hold | stay

// What to do with mail that would otherwise be put ashore at `landing_id`. An order with no
// `person_id` is for the whole household, and one with a season, such as a summer address, comes
// back every year. A later order has a higher id.
pub data Order {
  id: OrderId,
  household_id: HouseholdId,
  person_id: PersonId?,
  landing_id: LandingId,
  instruction: Instruction,
  starts_on: Date,
  ends_on: Date?,
  season: Season?,
}

pub type Whereabouts = at(LandingId) | on_hold(Order) | in_loop

// The orders that were followed from the recipient's home, in turn, and where they led.
pub data Trail { followed: List<Order>, end: Whereabouts }

fn Order.is_personal(self) -> Bool { @person_id is not none }

fn Order.is_for(self, recipient: Recipient) -> Bool {
  @household_id == recipient.household_id
    and (@person_id is none or @person_id == recipient.person_id)
}

fn Order.is_in_force(self, day: Date) -> Bool {
  @starts_on <= day and day <= (@ends_on else day) and is_in_season(@season, day)
}

// A personal order beats a household's. Between two of a kind a hold wins, since mail that waits
// isn't lost, and otherwise the later order does.
fn Order.rank(self) -> (Bool, Bool, Int) { (@is_personal(), @instruction is :hold, @id.value) }

// The order that decides what happens at a landing. Once mail has followed a personal order, the
// household's orders no longer move it.
fn ruling_order(in_force: [Order], landing: LandingId, is_personal_only: Bool) -> Order? {
  claim if result is some(order) { prevails(order, in_force, landing, is_personal_only) }
  claim if result is none {
    every order in in_force { not has_a_say(order, landing, is_personal_only) }
  }

  in_force
    .filter(order => order.landing_id == landing and (order.is_personal() or not is_personal_only))
    .max_by(order => order.rank())
}

fn follow(in_force: [Order], home: LandingId) -> Trail {
  claim terminates
  claim is_chain(result.followed, in_force, home)
  claim ends_rightly(result, in_force, home)
  claim every order in result.followed {
    if order.instruction is :hold { result.end == :on_hold(order) }
  }

  var followed = List<Order>(), landing = home, is_personal_only = false
  loop {
    // The orders so far make a chain, and it leads to `landing`.
    invariant is_chain(followed, in_force, home)
    invariant leads_to(followed, home, landing) and is_personal_only == ends_personal(followed)
    decreases in_force.count(order => not followed.has(order))

    order = ruling_order(in_force, landing, is_personal_only)
      else return Trail { followed, end: :at(landing) }

    // What comes next depends only on the last order, so meeting one twice means going round
    // forever.
    if followed.has(order) { return Trail { followed, end: :in_loop } }
    followed.push(order)
    is_personal_only = order.is_personal()
    match order.instruction {
      :forward(next) => landing = next
      :hold => return Trail { followed, end: :on_hold(order) }
      :stay => return Trail { followed, end: :at(landing) }
    }
  }
}

// `orders` may be anyone's, for any dates, in any order.
pub fn trail_on(day: Date, recipient: Recipient, orders: [Order]) -> Trail {
  spec applying = orders.filter(order => applies(order, recipient, day))
  claim terminates
  claim is_chain(result.followed, applying, recipient.home_id)
  claim ends_rightly(result, applying, recipient.home_id)

  // No mail is moved or held by a relative's or a stranger's order.
  claim every order in result.followed {
    order.household_id == recipient.household_id
      and (order.person_id is none or order.person_id == recipient.person_id)
  }

  // If I have an order of my own at home, my household has no say over my mail.
  claim every mine in applying {
    if mine.person_id is not none and mine.landing_id == recipient.home_id {
      result.followed.size > 0 and every order in result.followed { order.person_id is not none }
    }
  }

  // If I have a hold of my own at home, nothing sends my mail anywhere.
  claim every mine in applying {
    if mine.person_id is not none and mine.landing_id == recipient.home_id {
      if mine.instruction is :hold { result.end is :on_hold(_) }
    }
  }

  in_force = orders.filter(order => order.is_for(recipient) and order.is_in_force(day))
  trail = follow(in_force, recipient.home_id)
  prove if trail.followed.size > 0 {
    prevails(trail.followed[0], in_force, recipient.home_id, false)
  }

  trail
}

// Somebody else's order makes no difference to where my mail goes.
pub proof fn others_orders_are_ignored(
  day: Date,
  me: Recipient,
  orders: [Order],
  other: Order,
  more: [Order],
) {
  require more == orders + [other]
  require other.household_id != me.household_id
    or (other.person_id is not none and other.person_id != me.person_id)

  claim trail_on(day, me, more) == trail_on(day, me, orders)
}

// So it's enough to read my own orders and my household's.
pub proof fn my_orders_are_enough(day: Date, me: Recipient, few: [Order], all: [Order]) {
  require orders_for(me, few) == orders_for(me, all)

  claim trail_on(day, me, few) == trail_on(day, me, all)

  mine_in_force(day, me, few)
  mine_in_force(day, me, all)
}

proof fn mine_in_force(day: Date, me: Recipient, orders: [Order]) {
  claim identical(
    orders.filter(order => order.is_for(me) and order.is_in_force(day)),
    orders_for(me, orders).filter(order => order.is_in_force(day)),
  )

  if orders.size > 0 { mine_in_force(day, me, orders[..orders.size - 1]) }
}

// ## The rules, as the claims state them

pub spec fn orders_for(me: Recipient, orders: [Order]) -> [Order] {
  orders.filter(
    order => order.household_id == me.household_id
      and (order.person_id is none or order.person_id == me.person_id)
  )
}

spec fn applies(order: Order, recipient: Recipient, day: Date) -> Bool {
  if order.household_id != recipient.household_id { return false }
  if order.person_id is some(person) and recipient.person_id != some(person) { return false }
  if day < order.starts_on or (order.ends_on is some(last) and last < day) { return false }
  if order.season is some(season) { season.includes(day) } else { true }
}

spec fn has_a_say(order: Order, landing: LandingId, is_after_personal: Bool) -> Bool {
  order.landing_id == landing and if is_after_personal { order.person_id is not none }
}

spec fn beats(a: Order, b: Order) -> Bool {
  if (a.person_id is none) != (b.person_id is none) { return b.person_id is none }
  if (a.instruction is :hold) != (b.instruction is :hold) { return a.instruction is :hold }
  a.id.value > b.id.value
}

spec fn prevails(
  order: Order,
  orders: [Order],
  landing: LandingId,
  is_after_personal: Bool,
) -> Bool {
  orders.has(order) and has_a_say(order, landing, is_after_personal) and every other in orders {
    if has_a_say(other, landing, is_after_personal) { not beats(other, order) }
  }
}

spec fn ends_personal(chain: [Order]) -> Bool {
  chain.size > 0 and chain[chain.size - 1].person_id is not none
}

spec fn leads_to(chain: [Order], home: LandingId, landing: LandingId) -> Bool {
  if chain.size == 0 {
    landing == home
  } else {
    chain[chain.size - 1].instruction == :forward(landing)
  }
}

// Each order is the one that prevails where the orders before it led.
spec fn is_chain(chain: [Order], orders: [Order], home: LandingId) -> Bool {
  every i in 0..chain.size {
    leads_to(chain[..i], home, chain[i].landing_id)
      and prevails(chain[i], orders, chain[i].landing_id, ends_personal(chain[..i]))
  }
}

// A chain goes on until an order stops it, no order has a say, or it meets one of its own again.
spec fn ends_rightly(trail: Trail, orders: [Order], home: LandingId) -> Bool {
  chain = trail.followed
  match trail.end {
    :at(landing) => {
      (chain.last() is some(last) and last.instruction is :stay and last.landing_id == landing)
        or (leads_to(chain, home, landing)
          and every order in orders { not has_a_say(order, landing, ends_personal(chain)) })
    }
    :on_hold(hold) => chain.last() == hold and hold.instruction is :hold
    :in_loop => any again in chain {
      leads_to(chain, home, again.landing_id)
        and prevails(again, orders, again.landing_id, ends_personal(chain))
    }
  }
}
