import ./placement { Reason }
import ./samples { call, doubtful, during, home, island, july, ola, order }

// The next boats leave on 1 July.
fn planned(orders: [Order], arrivals: [Arrival]) -> Placement {
  Planner(Outlook { leaves_on: july(1), arrivals }).plan(ola, orders, july(1))
}

// The reason, its day in July, and the position of the planned arrival.
fn held(orders: [Order], arrivals: [Arrival]) -> (Reason, Int, Size?)? {
  :hold(holdup) = planned(orders, arrivals) else return none
  (holdup.reason, holdup.day.day, holdup.planned)
}

fn later(day: Int) -> Arrival { call(home, day, sailing: 2, leaves: 2) }

test "mail waits for a later boat that gets there first, unless it's doubtful" {
  expect held([], [call(home, 6), later(3)]) == (:later_boat, 3, 1)
  expect planned([], [call(home, 6), later(6)]) == :load(0)
  expect planned([], [call(home, 6), doubtful(later(3))]) == :load(0)
  expect held([], [call(island, 1), doubtful(later(3))]) == (:later_boat, 3, 1)
}

test "a hold or a loop that stops the next boats is still the reason" {
  (boats, back) = ([call(home, 2), later(9)], order(2, ola, island, :forward(home)))
  expect held([during(1, 8, :hold)], boats) == (:on_hold, 2, 1)
  expect held([during(1, 8, :forward(island)), back], boats) == (:forwarding_loop, 2, 1)
  expect held([during(1, 8, :forward(island))], boats) == (:later_boat, 9, 1)
}

test "one that wouldn't stop the next boats isn't" {
  back = order(2, ola, island, :forward(home))
  expect held([during(1, 2, :hold)], [call(home, 2), call(home, 9), later(3)])
    == (:later_boat, 3, 2)
  expect held([during(3, 3, :forward(island)), back], [call(island, 1), later(3), later(4)])
    == (:later_boat, 4, 2)
}

test "mail with no plan has its reason from all the boats" {
  var closed = later(3)
  closed.visit.is_call = false
  expect held([], [call(island, 1), closed]) == (:out_of_season, 3, none)
  expect held([during(3, 3, :hold)], [call(island, 1), later(3)]) == (:on_hold, 3, none)
  expect held([during(3, 3, :forward(island))], [call(island, 1), later(3)])
    == (:elsewhere, 1, none)
}
