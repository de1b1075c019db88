// Where a recipient's mail should go on one day, by the orders that are in force then.
import time { Date }
import ./access { HouseholdId, LandingId, OrderId, PersonId }
import ./season { Season, is_in_season }

// One person, or with no `person_id`, a household as a whole.
pub data Recipient { household_id: HouseholdId, person_id: PersonId?, home_id: LandingId }

// `stay` stops mail from being sent on, as when one person stays behind while the family moves.
pub type Instruction = forward(LandingId) | hold | stay

// What to do with mail that would otherwise be put ashore at `landing_id`. An order with no
// `person_id` is for the whole household, and one with a season, such as a summer address, comes
// back every year. A later order has a higher id.
pub data Order {
  id: OrderId,
  household_id: HouseholdId,
  person_id: PersonId?,
  landing_id: LandingId,
  instruction: Instruction,
  starts_on: Date,
  ends_on: Date?,
  season: Season?,
}

pub type Whereabouts = at(LandingId) | on_hold(Order) | in_loop

// The orders that were followed from the recipient's home, in turn, and where they led.
pub data Trail { followed: List<Order>, end: Whereabouts }

fn Order.is_personal(self) -> Bool { @person_id is not none }

fn Order.is_for(self, recipient: Recipient) -> Bool {
  @household_id == recipient.household_id
    and (@person_id is none or @person_id == recipient.person_id)
}

fn Order.is_in_force(self, day: Date) -> Bool {
  @starts_on <= day and day <= (@ends_on else day) and is_in_season(@season, day)
}

// A personal order beats a household's. Between two of a kind a hold wins, since mail that waits
// isn't lost, and otherwise the later order does.
fn Order.rank(self) -> (Bool, Bool, Int) { (@is_personal(), @instruction is :hold, @id.value) }

// The order that decides what happens at a landing. Once mail has followed a personal order, the
// household's orders no longer move it.
fn ruling_order(in_force: [Order], landing: LandingId, is_personal_only: Bool) -> Order? {
  in_force
    .filter(order => order.landing_id == landing and (order.is_personal() or not is_personal_only))
    .max_by(order => order.rank())
}

fn follow(in_force: [Order], home: LandingId) -> Trail {
  var followed = List<Order>(), landing = home, is_personal_only = false
  loop {
    order = ruling_order(in_force, landing, is_personal_only)
      else return Trail { followed, end: :at(landing) }

    // What comes next depends only on the last order, so meeting one twice means going round
    // forever.
    if followed.has(order) { return Trail { followed, end: :in_loop } }
    followed.push(order)
    is_personal_only = order.is_personal()
    match order.instruction {
      :forward(next) => landing = next
      :hold => return Trail { followed, end: :on_hold(order) }
      :stay => return Trail { followed, end: :at(landing) }
    }
  }
}

// `orders` may be anyone's, for any dates, in any order.
pub fn trail_on(day: Date, recipient: Recipient, orders: [Order]) -> Trail {
  in_force = orders.filter(order => order.is_for(recipient) and order.is_in_force(day))
  follow(in_force, recipient.home_id)
}
