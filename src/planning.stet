// Plans one recipient's mail over all the boats ahead. It's loaded if its call is a next boat's,
// and otherwise it's held.
import time { Date }
import ./boats { Outlook }
import ./forwarding { Order, Recipient, trail_on }
import ./placement { Holdup, Placement, is_best_call, is_why_ashore, place, reaches }
import ./timetable { Arrival, Timetable }

// An outlook with its indexes, which are built once for all recipients.
pub type Planner { pub readonly outlook: Outlook, all: Timetable, next: Timetable }
  claim @all.arrivals == @outlook.arrivals
  claim @next.arrivals == next_stops(@outlook)

pub fn Planner.new(take outlook: Outlook) -> Planner {
  claim identical(result.outlook, outlook)

  next = Timetable(outlook.arrivals.filter(arrival => outlook.is_next(arrival)))
  Planner { all: Timetable(outlook.arrivals), next, outlook }
}

pub fn Planner.plan(self, recipient: Recipient, orders: [Order], today: Date) -> Placement {
  claim is_planned_rightly(result, recipient, orders, @outlook, today)

  // Mail that waits for a later boat is only said to be on hold or in a loop if the next boats
  // alone would hold it so, and then it has just what they would give it.
  claim if result is :hold(holdup) and holdup.planned is not none {
    if place(recipient, orders, @next, today) is :hold(alone)
        and alone.reason is :on_hold | :forwarding_loop {
      holdup.reason == alone.reason and holdup.day == alone.day and holdup.trail == alone.trail
    } else {
      holdup.reason is :later_boat
    }
  }

  placed = place(recipient, orders, @all, today)
  :load(at) = placed else return placed
  arrival = @outlook.arrivals[at]
  if @outlook.is_next(arrival) { return placed }

  if place(recipient, orders, @next, today) is :hold(alone)
      and alone.reason is :on_hold | :forwarding_loop {
    return :hold(Frozen.of(Holdup {
      reason: alone.reason,
      day: alone.day,
      trail: alone.trail,
      planned: at,
    }))
  }

  day = arrival.visit.day
  :hold(Frozen.of(Holdup {
    reason: :later_boat,
    day,
    trail: trail_on(day, recipient, orders),
    planned: at,
  }))
}

// ## The rules, as the claims state them

pub spec fn is_planned_rightly(
  placed: Placement,
  recipient: Recipient,
  orders: [Order],
  outlook: Outlook,
  today: Date,
) -> Bool {
  opaque
  arrivals = outlook.arrivals
  match placed {
    :load(at) => at < arrivals.size
      and is_best_call(arrivals[at], recipient, orders, arrivals)
      and outlook.leaves_on == arrivals[at].leaves_on
    :hold(holdup) => if holdup.planned is some(at) {
      at < arrivals.size
        and is_best_call(arrivals[at], recipient, orders, arrivals)
        and outlook.leaves_on != arrivals[at].leaves_on
        and is_why_waiting(holdup, arrivals[at], recipient, orders, outlook, today)
    } else {
      is_why_ashore(holdup, recipient, orders, arrivals, today)
    }
  }
}

// The reason is about the planned arrival, or else it's a hold or a loop that stops the next boats.
spec fn is_why_waiting(
  holdup: Holdup,
  planned: Arrival,
  recipient: Recipient,
  orders: [Order],
  outlook: Outlook,
  today: Date,
) -> Bool {
  if holdup.reason is :later_boat {
    holdup.day == planned.visit.day and holdup.trail == trail_on(holdup.day, recipient, orders)
  } else {
    holdup.reason is :on_hold | :forwarding_loop
      and is_why_ashore(holdup, recipient, orders, next_stops(outlook), today)
  }
}

spec fn next_stops(outlook: Outlook) -> [Arrival] {
  outlook.arrivals.filter(arrival => outlook.leaves_on == arrival.leaves_on)
}

// Mail is never planned for a day after one on which a boat that isn't doubtful would reach me.
pub proof fn no_sure_boat_is_sooner(
  planned: Arrival,
  other: Arrival,
  me: Recipient,
  orders: [Order],
  outlook: Outlook,
) {
  require is_best_call(planned, me, orders, outlook.arrivals)
  require outlook.arrivals.has(other), reaches(other.visit, me, orders), not other.is_doubtful

  claim planned.visit.day <= other.visit.day
}

// If a next boat could take my mail, it only waits for a sure one that reaches me sooner.
pub proof fn waiting_is_worth_it(
  planned: Arrival,
  next: Arrival,
  me: Recipient,
  orders: [Order],
  outlook: Outlook,
) {
  require outlook.arrivals.has(planned), is_best_call(planned, me, orders, outlook.arrivals)
  require outlook.arrivals.has(next), reaches(next.visit, me, orders)
  require outlook.leaves_on == next.leaves_on, outlook.leaves_on != planned.leaves_on

  claim not planned.is_doubtful and planned.visit.day < next.visit.day
}
