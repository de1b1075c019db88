// Shows a resident where their orders would send their mail on a day, so that they can find a
// mistake before the boat does.
import json { Json }
import time { Date }
import server/db { Tx }
import server/http { SignedIn }
import server/verbs { Verbs }
import ./access { HouseholdId, LandingId, OrderId, PersonId }
import ./calendar
import ./fields { Day }
import ./forwarding { Recipient }
import ./orders
import ./people

pub fn add_routes(edit router: http.Router<Text>) {
  router.query("GET /people/:id/whereabouts", show_for_person)
  router.query("GET /households/:id/whereabouts", show_for_household)
}

data When is http.Query { on: Day? }

type Outcome = deliver | on_hold | forwarding_loop
data Answer is Json { on: Date, outcome: Outcome, landing_id: LandingId?, order_ids: List<OrderId> }

fn show_for_person(caller: SignedIn<Text>, edit tx: Tx, id: PersonId, when: When) -> Answer {
  recipient = people.represented_person(edit tx, caller, id)
  answer(edit tx, caller, recipient, when)
}

fn show_for_household(caller: SignedIn<Text>, edit tx: Tx, id: HouseholdId, when: When) -> Answer {
  recipient = people.represented_household(edit tx, caller, id)
  answer(edit tx, caller, recipient, when)
}

fn answer(edit tx: Tx, caller: SignedIn<Text>, recipient: Recipient, when: When) -> Answer {
  on = when.on else calendar.today()
  filed = orders.read_for_households(
    edit tx,
    access.orders(caller).read_only(),
    [recipient.household_id],
    since: on,
  )
  trail = forwarding.trail_on(on, recipient, filed)
  order_ids = trail.followed.map(order => order.id)
  match trail.end {
    :at(landing_id) => Answer { on, outcome: :deliver, landing_id, order_ids }
    :on_hold(_) => Answer { on, outcome: :on_hold, landing_id: none, order_ids }
    :in_loop => Answer { on, outcome: :forwarding_loop, landing_id: none, order_ids }
  }
}
