// A small coast, for the tests that need no server.
import time { Date }
import ./access { HouseholdId, LandingId, OrderId, PersonId, SailingId }
import ./forwarding { Instruction, Order, Recipient }
import ./timetable { Arrival }
import ./voyage { Visit }

pub const home = LandingId(1)
pub const island = LandingId(2)
pub const station = LandingId(3)

// Ola and Kari are Hansens. The Bergs are another household, at the same landing.
pub const hansens = Recipient { household_id: HouseholdId(1), person_id: none, home_id: home }
pub const ola = Recipient { ..hansens, person_id: PersonId(1) }
pub const kari = Recipient { ..hansens, person_id: PersonId(2) }
pub const berg = Recipient { ..hansens, household_id: HouseholdId(2) }

pub fn date(text: Str) -> Date { Date.parse(text) else panic("a date") }

// It's in force from the start of 2027.
pub fn order(id: Int, whose: Recipient, landing_id: LandingId, instruction: Instruction) -> Order {
  Order {
    id: OrderId(id),
    household_id: whose.household_id,
    person_id: whose.person_id,
    landing_id,
    instruction,
    starts_on: date("2027-01-01"),
    ends_on: none,
    season: none,
  }
}

pub fn july(day: Int) -> Date { Date.of(2027, 7, day) else panic("a day in July") }

// An order of Ola's at home, from one day in July to another.
pub fn during(first: Int, last: Int, instruction: Instruction) -> Order {
  Order { ..order(1, ola, home, instruction), starts_on: july(first), ends_on: july(last) }
}

pub fn call(landing_id: LandingId, day: Int, sailing: Int = 1, leaves: Int = 1) -> Arrival {
  Arrival {
    sailing_id: SailingId(sailing),
    leaves_on: july(leaves),
    is_doubtful: false,
    is_overdue: false,
    visit: Visit { landing_id, day: july(day), is_call: true },
  }
}

pub fn doubtful(arrival: Arrival) -> Arrival { Arrival { ..arrival, is_doubtful: true } }

pub fn overdue(arrival: Arrival) -> Arrival { Arrival { ..arrival, is_overdue: true } }
