// Decides whether one recipient's mail goes with the next boats, and if it doesn't, why.
import time { Date }
import ./access { SailingId }
import ./forwarding { Order, Recipient, Trail, trail_on }
import ./voyage { Visit }

pub data Arrival { sailing_id: SailingId, visit: Visit }

fn Arrival.turn(self) -> (Date, Int) { (@visit.day, @sailing_id.value) }

pub type Reason =
  | forwarding_loop
  | on_hold
  | out_of_season  // The boat passes the recipient's landing without calling.
  | elsewhere      // It calls at the recipient's landing, but they aren't there that day.
  | no_call        // It doesn't call at the recipient's landing.
  | no_sailing

// `trail` is where the orders lead on `day`, which is the day that the reason is about.
pub data Holdup { reason: Reason, day: Date, trail: Trail }

// `load` has a position in the list of arrivals.
pub type Placement = load(Size) | hold(Frozen<Holdup>)

// The mail goes to the earliest call that finds the recipient there. `arrivals` may be in any
// order.
pub fn place(recipient: Recipient, orders: [Order], arrivals: [Arrival], today: Date) -> Placement {
  claim (result is :load(_))
    == any arrival in arrivals { reaches(arrival.visit, recipient, orders) }
  claim if result is :load(at) {
    at < arrivals.size and is_first_to_reach(arrivals[at], recipient, orders, arrivals)
  }

  claim if result is :hold(holdup) { is_why_ashore(holdup, recipient, orders, arrivals, today) }

  trails = trails_by_day(recipient, orders, arrivals)
  var best: Size? = none
  for i, arrival in arrivals {
    invariant if best is some(at) { at < i and reaches(arrivals[at].visit, recipient, orders) }
    invariant every other in arrivals[..i] {
      if reaches(other.visit, recipient, orders) {
        best is some(at) and not comes_before(other, arrivals[at])
      }
    }

    visit = arrival.visit
    if not visit.is_call or trails[visit.day].end != :at(visit.landing_id) { continue }
    if best is some(earlier) and arrivals[earlier].turn() <= arrival.turn() { continue }
    best = i
  }

  if best is some(i) { return :load(i) }

  (reason, day) = explain(trails, arrivals) else (:no_sailing, today)
  trail = trail_on(day, recipient, orders)
  :hold(Frozen.of(match trail.end {
    :in_loop => Holdup { reason: :forwarding_loop, day, trail }
    :on_hold(_) => Holdup { reason: :on_hold, day, trail }
    :at(_) => Holdup { reason, day, trail }
  }))
}

// Many stops share a day, so each day's orders are followed once.
fn trails_by_day(recipient: Recipient, orders: [Order], arrivals: [Arrival]) -> Map<Date, Trail> {
  claim every arrival in arrivals { result.has(arrival.visit.day) }
  claim every day, trail in result { trail == trail_on(day, recipient, orders) }
  claim every day, _ in result {
    any arrival in arrivals { arrival.visit.day == day }
  }

  var trails = Map<Date, Trail>()
  for arrival in arrivals {
    day = arrival.visit.day
    if not trails.has(day) { trails[day] = trail_on(day, recipient, orders) }
  }

  trails
}

// For mail that no call can take: the day that best shows why, and the reason to give unless the
// mail is on hold that day. It's none if there are no arrivals.
fn explain(trails: Map<Date, Trail>, arrivals: [Arrival]) -> (Reason, Date)? {
  claim (result is none) == arrivals.is_empty()
  claim if result is some((reason, day)) {
    any arrival in arrivals {
      arrival.visit.day == day and suggests(arrival.visit, reason, trails, arrivals)
    }
  }

  claim every arrival in arrivals {
    if trails.get(arrival.visit.day) is some(trail) and trail.end is :in_loop {
      result is some((:forwarding_loop, _))
    }
  }

  visits = arrivals.map(arrival => arrival.visit)
  if visits.first_where(visit => trails[visit.day].end is :in_loop) is some(visit) {
    return (:forwarding_loop, visit.day)
  }

  if visits.first_where(visit => trails[visit.day].end == :at(visit.landing_id)) is some(visit) {
    return (:out_of_season, visit.day)
  }

  for visit in visits {
    if visit.is_call and trails.any((_, trail) => trail.end == :at(visit.landing_id)) {
      return (:elsewhere, visit.day)
    }
  }

  (:no_call, try visits.map(visit => visit.day).min())
}

// ## The rules, as the claims state them

pub spec fn is_first_to_reach(
  arrival: Arrival,
  recipient: Recipient,
  orders: [Order],
  arrivals: [Arrival],
) -> Bool {
  reaches(arrival.visit, recipient, orders) and every other in arrivals {
    if reaches(other.visit, recipient, orders) { not comes_before(other, arrival) }
  }
}

pub spec fn is_why_ashore(
  holdup: Holdup,
  recipient: Recipient,
  orders: [Order],
  arrivals: [Arrival],
  today: Date,
) -> Bool {
  is_missed = every arrival in arrivals { not reaches(arrival.visit, recipient, orders) }

  // Sorters are told of a hold or a loop only if there is one, and no other reason hides a loop.
  matches_trail = holdup.trail == trail_on(holdup.day, recipient, orders)
    and (holdup.reason is :on_hold) == (holdup.trail.end is :on_hold(_))
    and (holdup.reason is :forwarding_loop) == (holdup.trail.end is :in_loop)
  hides_no_loop = every arrival in arrivals {
    if trail_on(arrival.visit.day, recipient, orders).end is :in_loop {
      holdup.reason is :forwarding_loop
    }
  }

  // The reason is about a day on which a boat is at a stop, and it's true of that day.
  is_true = if arrivals.is_empty() {
    holdup.day == today and holdup.reason is :no_sailing | :on_hold | :forwarding_loop
  } else {
    any arrival in arrivals {
      arrival.visit.day == holdup.day
        and shows_why(arrival.visit, holdup.reason, recipient, orders, arrivals)
    }
  }

  is_missed and matches_trail and hides_no_loop and is_true
}

spec fn shows_why(
  visit: Visit,
  reason: Reason,
  recipient: Recipient,
  orders: [Order],
  arrivals: [Arrival],
) -> Bool {
  end = trail_on(visit.day, recipient, orders).end
  match reason {
    :forwarding_loop => end is :in_loop
    :on_hold => end is :on_hold(_)
    :out_of_season => not visit.is_call and end == :at(visit.landing_id)
    :elsewhere => visit.is_call and end != :at(visit.landing_id) and any other in arrivals {
      trail_on(other.visit.day, recipient, orders).end == :at(visit.landing_id)
    }
    :no_call => every other in arrivals {
      not (other.visit.is_call and end == :at(other.visit.landing_id))
    }
    :no_sailing => false
  }
}

// What `explain` has found out, in terms of the trails that it was given.
spec fn suggests(
  visit: Visit,
  reason: Reason,
  trails: Map<Date, Trail>,
  arrivals: [Arrival],
) -> Bool {
  that_day = trails.get(visit.day) else return false
  end = that_day.end
  match reason {
    :forwarding_loop => end is :in_loop
    :out_of_season => end == :at(visit.landing_id)
    :elsewhere => visit.is_call and any _, trail in trails { trail.end == :at(visit.landing_id) }
    :no_call => every other in arrivals {
      not (other.visit.is_call and end == :at(other.visit.landing_id))
    }
    :on_hold | :no_sailing => false
  }
}

// On the same day, the sailing that was entered first has the lower id.
spec fn comes_before(a: Arrival, b: Arrival) -> Bool {
  if a.visit.day == b.visit.day { return a.sailing_id.value < b.sailing_id.value }
  a.visit.day < b.visit.day
}

// The boat calls there, and the orders for that day lead there.
pub spec fn reaches(visit: Visit, recipient: Recipient, orders: [Order]) -> Bool {
  visit.is_call and trail_on(visit.day, recipient, orders).end == :at(visit.landing_id)
}
