// The sorters' list of the mail that stays ashore, and the wording of each reason.
import json { Json }
import time { Date }
import ./access { ItemId, LandingId, OrderId }
import ./boats
import ./desks { SortedDesk }
import ./placement { Holdup, Reason }
import ./sorting { Held }
import ./timetable { Arrival, Planned, is_plan_for, plan_for }

// `order_ids` are the orders that were followed for the day `on`, and `landing_id` is where they
// lead, if they lead anywhere.
pub data HeldLine is Json {
  id: ItemId,
  description: Text,
  addressee: Text,
  reason: Reason,
  explanation: Text,
  on: Date,
  landing_id: LandingId?,
  order_ids: List<OrderId>,
  planned: Planned?,
}

pub data HoldingList is Json { leaves_on: Date?, items: List<HeldLine> }

pub fn build(sorted: SortedDesk, names: Map<LandingId, Text>, only: Reason?) -> HoldingList {
  spec desk = sorted.desk
  claim result.leaves_on == desk.outlook.leaves_on

  // A filter leaves out the other reasons, and nothing else.
  claim every id: ItemId {
    result.items.count(line => line.id == id) == sorted.lists.holding.count(
      held => held.mail.id == id and (only is none or only == held.holdup.reason)
    )
  }

  // Sorters are only told to keep an item that isn't planned for a next boat, and they're told the
  // true reason and plan.
  claim every line in result.items {
    any held in sorted.lists.holding {
      describes_held(line, held, desk.outlook.arrivals) and desk.should_hold(held)
    }
  }

  outlook = sorted.desk.outlook
  items = sorted.lists.holding
    .filter(held => only is none or only == held.holdup.reason)
    .map(held => held_line(held, outlook.arrivals, names))
  HoldingList { leaves_on: outlook.leaves_on, items }
}

fn held_line(held: Held, arrivals: [Arrival], names: Map<LandingId, Text>) -> HeldLine {
  claim result.id == held.mail.id and describes_held(result, held, arrivals)

  trail = held.holdup.trail
  planned = held.holdup.planned.map(at => plan_for(arrivals[at]))
  HeldLine {
    id: held.mail.id,
    description: held.mail.description,
    addressee: held.mail.addressee,
    reason: held.holdup.reason,
    explanation: explanation(held.holdup, planned, names),
    on: held.holdup.day,
    landing_id: if trail.end is :at(landing) { landing } else { none },
    order_ids: trail.followed.map(order => order.id),
    planned,
  }
}

fn explanation(holdup: Holdup, planned: Planned?, names: Map<LandingId, Text>) -> Text {
  day = holdup.day
  name = match holdup.trail.end {
    :in_loop =>
      return "On {day} its forwarding orders go round in a loop. Hold it for the postmaster."
    :on_hold(hold) => return "On {day} it is on hold, by order {hold.id}."
    :at(landing) => names[landing]
  }

  match holdup.reason {
    :later_boat => {
      leaves_on = planned?.leaves_on else panic("mail only waits for a later boat that's planned")
      "It waits for a later boat, which leaves on {leaves_on} and gets to {name} on {day}."
    }
    :out_of_season => "On {day} it is due at {name}, but that stop is out of season."
    :elsewhere =>
      "The recipient is moving. On {day} it is due at {name}, and no boat calls there that day."
    :no_call => "It is due at {name}, and no boat calls there "
      + "within {boats.days_ahead} days of the next sailing."
    :no_sailing => "It is due at {name}, and no sailing has been entered."
    :forwarding_loop | :on_hold => panic("place only gives these for a trail that ends that way")
  }
}

// ## The rules, as the claims state them

spec fn describes_held(line: HeldLine, held: Held, arrivals: [Arrival]) -> Bool {
  (mail, holdup) = (held.mail, held.holdup)
  line.id == mail.id
    and line.description == mail.description
    and line.addressee == mail.addressee
    and line.reason == holdup.reason
    and line.on == holdup.day
    and line.order_ids == holdup.trail.followed.map(order => order.id)
    and if holdup.trail.end is :at(landing) {
      line.landing_id == landing
    } else {
      line.landing_id is none
    }
    and if holdup.planned is some(at) {
      line.planned is some(planned)
        and arrivals.get(at) is some(arrival)
        and is_plan_for(planned, arrival)
    } else {
      line.planned is none
    }
}
