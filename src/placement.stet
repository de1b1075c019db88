// Decides which of a timetable's calls takes one recipient's mail, and if none can, why.
import time { Date }
import ./forwarding { Order, Recipient, Trail, orders_for, trail_on }
import ./timetable { Arrival, Timetable }
import ./voyage { Visit }

// Why an item stays ashore. "The boats" are all those in the outlook, and not just the next ones.
pub type Reason =
  | forwarding_loop  // The recipient's orders go round in a loop.
  | on_hold          // They end in a hold.
  | later_boat       // It's planned for a boat that leaves after the next ones.
  | out_of_season    // One of the boats would find the recipient, but passes without calling.
  | elsewhere        // The boats only call at the recipient's landings on days when they're away.
  | no_call          // None of the boats calls at the recipient's landing.
  | no_sailing       // There's no open sailing.

// `trail` is where the orders lead on `day`, which is the day that the reason is about. Mail that
// waits for a later boat has that arrival's position in `planned`.
pub data Holdup { reason: Reason, day: Date, trail: Trail, planned: Size? = none }

// `load` has a position in the timetable's arrivals.
pub type Placement = load(Size) | hold(Frozen<Holdup>)

// The mail goes to the earliest call that finds the recipient there. The arrivals may be in any
// order.
pub fn place(
  recipient: Recipient,
  orders: [Order],
  timetable: Timetable,
  today: Date,
) -> Placement {
  spec arrivals = timetable.arrivals
  claim (result is :load(_))
    == any arrival in arrivals { reaches(arrival.visit, recipient, orders) }
  claim if result is :load(at) {
    at < arrivals.size and is_best_call(arrivals[at], recipient, orders, arrivals)
  }

  claim if result is :hold(holdup) {
    holdup.planned is none and is_why_ashore(holdup, recipient, orders, arrivals, today)
  }

  trails = trails_by_day(recipient, orders, timetable)
  calls = meetings(trails, timetable, is_call: true)
  if best_call(calls, timetable.arrivals) is some(at) { return :load(at) }

  (reason, day) = explain(trails, timetable) else (:no_sailing, today)
  trail = trail_on(day, recipient, orders)
  :hold(Frozen.of(match trail.end {
    :in_loop => Holdup { reason: :forwarding_loop, day, trail }
    :on_hold(_) => Holdup { reason: :on_hold, day, trail }
    :at(_) => Holdup { reason, day, trail }
  }))
}

// `calls` has the position of each call that could take the mail. A doubtful boat only counts if
// none of them leaves on an earlier day.
fn best_call(calls: [Size], arrivals: [Arrival]) -> Size? {
  first_chance = try calls.map(at => arrivals[at].leaves_on).min()
  calls
    .filter(at => not arrivals[at].is_doubtful or arrivals[at].leaves_on == first_chance)
    .min_by(at => sort_key(arrivals[at]))
}

// The earliest call comes first. In a tie it's the boat that leaves first, and then the sailing
// that was entered first.
fn sort_key(arrival: Arrival) -> (Date, Date, Int) {
  (arrival.visit.day, arrival.leaves_on, arrival.sailing_id.value)
}

// Many stops share a day, so each day's orders are followed once.
fn trails_by_day(recipient: Recipient, orders: [Order], timetable: Timetable) -> Map<Date, Trail> {
  claim every day: Date { result.has(day) == timetable.days.has(day) }
  claim every day, trail in result { trail == trail_on(day, recipient, orders) }

  var trails = Map<Date, Trail>()
  for day in timetable.days { trails[day] = trail_on(day, recipient, orders) }
  trails
}

// The positions at which a boat is where that day's trail ends, and either calls or passes by.
fn meetings(trails: Map<Date, Trail>, timetable: Timetable, is_call: Bool) -> List<Size> {
  spec arrivals = timetable.arrivals
  claim every at in result {
    at < arrivals.size and meets(arrivals[at].visit, trails, is_call)
  }

  claim every at, arrival in arrivals {
    if meets(arrival.visit, trails, is_call) { result.has(at) }
  }

  var found = List<Size>()
  for i, day in timetable.days {
    invariant every at, arrival in arrivals {
      if meets(arrival.visit, trails, is_call) and timetable.days[..i].has(arrival.visit.day) {
        found.has(at)
      }
    }

    :at(landing_id) = trails[day].end else continue
    found.extend(timetable.positions_of(Visit { landing_id, day, is_call }))
  }

  found
}

// For mail that no call can take: the day that best shows why, and the reason to give unless the
// mail is on hold that day. Of the stops that show it, the first in the timetable is chosen. It's
// none if there are no arrivals.
fn explain(trails: Map<Date, Trail>, timetable: Timetable) -> (Reason, Date)? {
  spec arrivals = timetable.arrivals
  proved require every day: Date { trails.has(day) == timetable.days.has(day) }
  claim (result is none) == arrivals.is_empty()
  claim if result is some((reason, day)) {
    any arrival in arrivals {
      arrival.visit.day == day and suggests(arrival.visit, reason, trails, arrivals)
    }
  }

  claim every arrival in arrivals {
    if trails.get(arrival.visit.day) is some(trail) and trail.end is :in_loop {
      result is some((:forwarding_loop, _))
    }
  }

  if timetable.days.first_where(day => trails[day].end is :in_loop) is some(day) {
    return (:forwarding_loop, day)
  }

  if meetings(trails, timetable, is_call: false).min() is some(at) {
    return (:out_of_season, timetable.arrivals[at].visit.day)
  }

  missed = timetable.days.filter_map(day => {
    :at(landing) = trails[day].end else return none
    timetable.first_call_at(landing)
  })

  if missed.min() is some(at) { return (:elsewhere, timetable.arrivals[at].visit.day) }
  (:no_call, try timetable.days.min())
}

// A member's mail is planned from fewer orders than the office reads. So long as those include
// their own and their household's, the two choose the same call.
pub proof fn my_orders_give_the_same_plan(
  me: Recipient,
  few: [Order],
  all: [Order],
  arrivals: [Arrival],
) {
  require orders_for(me, few) == orders_for(me, all)
  require every arrival in arrivals {
    trail_on(arrival.visit.day, me, few) returns _
      and trail_on(arrival.visit.day, me, all) returns _
  }

  claim every arrival in arrivals {
    is_best_call(arrival, me, few, arrivals) == is_best_call(arrival, me, all, arrivals)
  }

  prove every arrival in arrivals {
    reaches(arrival.visit, me, few) == reaches(arrival.visit, me, all)
  } by {
    forwarding.my_orders_are_enough(arrival.visit.day, me, few, all)
  }
}

// ## The rules, as the claims state them

pub spec fn is_best_call(
  arrival: Arrival,
  recipient: Recipient,
  orders: [Order],
  arrivals: [Arrival],
) -> Bool {
  counts(arrival, recipient, orders, arrivals) and every other in arrivals {
    if counts(other, recipient, orders, arrivals) { not comes_before(other, arrival) }
  }
}

// A doubtful sailing is left out if any boat that leaves on an earlier day could take the mail.
spec fn counts(
  arrival: Arrival,
  recipient: Recipient,
  orders: [Order],
  arrivals: [Arrival],
) -> Bool {
  is_left_out = arrival.is_doubtful and any other in arrivals {
    other.leaves_on < arrival.leaves_on and reaches(other.visit, recipient, orders)
  }

  reaches(arrival.visit, recipient, orders) and not is_left_out
}

pub spec fn is_why_ashore(
  holdup: Holdup,
  recipient: Recipient,
  orders: [Order],
  arrivals: [Arrival],
  today: Date,
) -> Bool {
  is_missed = every arrival in arrivals { not reaches(arrival.visit, recipient, orders) }

  // Sorters are told of a hold or a loop only if there is one, and no other reason hides a loop.
  matches_trail = holdup.trail == trail_on(holdup.day, recipient, orders)
    and (holdup.reason is :on_hold) == (holdup.trail.end is :on_hold(_))
    and (holdup.reason is :forwarding_loop) == (holdup.trail.end is :in_loop)
  hides_no_loop = every arrival in arrivals {
    if trail_on(arrival.visit.day, recipient, orders).end is :in_loop {
      holdup.reason is :forwarding_loop
    }
  }

  // The reason is about a day on which a boat is at a stop, and it's true of that day.
  is_true = if arrivals.is_empty() {
    holdup.day == today and holdup.reason is :no_sailing | :on_hold | :forwarding_loop
  } else {
    any arrival in arrivals {
      arrival.visit.day == holdup.day
        and shows_why(arrival.visit, holdup.reason, recipient, orders, arrivals)
    }
  }

  is_missed and matches_trail and hides_no_loop and is_true
}

spec fn shows_why(
  visit: Visit,
  reason: Reason,
  recipient: Recipient,
  orders: [Order],
  arrivals: [Arrival],
) -> Bool {
  end = trail_on(visit.day, recipient, orders).end
  match reason {
    :forwarding_loop => end is :in_loop
    :on_hold => end is :on_hold(_)
    :out_of_season => not visit.is_call and end == :at(visit.landing_id)
    :elsewhere => visit.is_call and end != :at(visit.landing_id) and any other in arrivals {
      trail_on(other.visit.day, recipient, orders).end == :at(visit.landing_id)
    }
    :no_call => every other in arrivals {
      not (other.visit.is_call and end == :at(other.visit.landing_id))
    }
    :later_boat | :no_sailing => false
  }
}

spec fn meets(visit: Visit, trails: Map<Date, Trail>, is_call: Bool) -> Bool {
  visit.is_call == is_call
    and trails.get(visit.day) is some(trail)
    and trail.end == :at(visit.landing_id)
}

// What `explain` has found out, in terms of the trails that it was given.
spec fn suggests(
  visit: Visit,
  reason: Reason,
  trails: Map<Date, Trail>,
  arrivals: [Arrival],
) -> Bool {
  that_day = trails.get(visit.day) else return false
  end = that_day.end
  match reason {
    :forwarding_loop => end is :in_loop
    :out_of_season => not visit.is_call and end == :at(visit.landing_id)
    :elsewhere => visit.is_call and any _, trail in trails { trail.end == :at(visit.landing_id) }
    :no_call => every other in arrivals {
      not (other.visit.is_call and end == :at(other.visit.landing_id))
    }
    :on_hold | :later_boat | :no_sailing => false
  }
}

// The sailing that was entered first has the lower id.
spec fn comes_before(a: Arrival, b: Arrival) -> Bool {
  if a.visit.day != b.visit.day { return a.visit.day < b.visit.day }
  if a.leaves_on != b.leaves_on { return a.leaves_on < b.leaves_on }
  a.sailing_id.value < b.sailing_id.value
}

// The boat calls there, and the orders for that day lead there.
pub spec fn reaches(visit: Visit, recipient: Recipient, orders: [Order]) -> Bool {
  visit.is_call and trail_on(visit.day, recipient, orders).end == :at(visit.landing_id)
}
