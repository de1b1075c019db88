import ./samples { call, doubtful, during, home, island, july, ola, order, station }

fn placed(orders: [Order], arrivals: [Arrival]) -> Placement {
  place(ola, orders, Timetable(arrivals), july(1))
}

// The reason, and its day in July.
fn held(orders: [Order], arrivals: [Arrival]) -> (Reason, Int)? {
  :hold(holdup) = placed(orders, arrivals) else return none
  (holdup.reason, holdup.day.day)
}

test "mail goes by the orders on the day of arrival, and not the day of loading" {
  boat = [call(home, 2), call(island, 3)]
  expect placed([during(2, 9, :forward(island))], boat) == :load(1)
  expect placed([during(1, 1, :forward(island))], boat) == :load(0)
  expect placed([during(1, 1, :hold)], boat) == :load(0)
  expect held([during(2, 9, :hold)], boat) == (:on_hold, 2)
}

test "the earliest call takes it, whichever boat that is, and the first of a tie" {
  expect placed([], [call(home, 3), call(home, 2, sailing: 2), call(home, 2, sailing: 3)])
    == :load(1)
}

test "the sailing that was entered first takes a tie, wherever it is in the list" {
  expect placed([], [call(home, 2, sailing: 3), call(home, 2, sailing: 2), call(home, 3)])
    == :load(1)
}

test "in a tie, the boat that leaves first takes it, even if it was entered later" {
  expect placed([], [call(home, 6, sailing: 1, leaves: 5), call(home, 6, sailing: 2)]) == :load(1)
}

test "a doubtful boat is left out if any that leaves on an earlier day could take the mail" {
  (slow, fast) = (call(home, 6), call(home, 3, sailing: 2, leaves: 2))
  expect placed([], [slow, fast]) == :load(1)
  expect placed([], [slow, doubtful(fast)]) == :load(0)
  expect placed([], [doubtful(slow), doubtful(fast)]) == :load(0)
  expect placed([], [doubtful(slow), fast]) == :load(1)
}

test "a doubtful boat counts if the earlier ones can't take the mail, or leave on its own day" {
  fast = doubtful(call(home, 3, sailing: 2, leaves: 2))
  expect placed([], [call(island, 6), fast]) == :load(1)
  expect placed([during(6, 6, :hold)], [call(home, 6), fast]) == :load(1)
  expect placed([], [call(home, 6, leaves: 2), fast]) == :load(1)
  expect placed([], [call(home, 6, leaves: 3), fast]) == :load(1)
}

test "mail is put ashore on the way back if a hold has ended by then" {
  expect placed([during(1, 2, :hold)], [call(home, 1), call(island, 2), call(home, 3)]) == :load(2)
}

test "mail stays ashore if the boat would miss a recipient who's moving" {
  expect held([during(2, 9, :forward(island))], [call(island, 1), call(home, 2)]) == (:elsewhere, 1)
}

test "a hold is the reason if it starts before the boat gets there" {
  expect held([during(2, 9, :hold)], [call(island, 1), call(home, 2)]) == (:on_hold, 2)
}

test "mail stays ashore if the boat doesn't call there" {
  var closed = call(home, 2)
  closed.visit.is_call = false
  expect held([], [call(station, 1), closed]) == (:out_of_season, 2)
  expect held([during(2, 2, :hold)], [call(station, 1), call(island, 2)]) == (:no_call, 1)
  expect held([], []) == (:no_sailing, 1)
}

test "a loop is held for the postmaster, even with no boat, unless the mail can arrive without it" {
  back = order(2, ola, island, :forward(home))
  boat = [call(station, 1), call(home, 2), call(island, 3)]
  expect held([during(2, 9, :forward(island)), back], boat) == (:forwarding_loop, 2)
  expect held([during(1, 9, :forward(island)), back], []) == (:forwarding_loop, 1)
  expect placed([during(1, 1, :forward(island)), back], boat) == :load(1)
}
