import ./samples { call, date, doubtful, home, island, july, overdue }

fn sailing(id: Int, day: Int) -> Sailing {
  Sailing {
    id: SailingId(id),
    route_id: RouteId(1),
    departs_on: july(day),
    departed_on: none,
    is_doubtful: false,
  }
}

// The boat is at home on the day that it leaves, and at the island two days later.
fn one_route() -> RouteBook {
  stops: List<Stop> = [
    Stop { landing_id: home, days_out: 0, season: none },
    Stop { landing_id: island, days_out: 2, season: none },
  ]
  Map.of_pairs([(RouteId(1), stops)])
}

// The day in July on which the next boats leave, and their ids.
fn next(open: [Sailing], today: Int) -> (Int?, List<Int>) {
  ahead = outlook(open, one_route(), july(today))
  stops = ahead.arrivals.filter(arrival => ahead.is_next(arrival))
  (ahead.leaves_on?.day, Set.of(stops.map(arrival => arrival.sailing_id.value)).keys())
}

test "the next boats are all those of the earliest day, and late ones leave with today's" {
  open = [sailing(1, 9), sailing(2, 5), sailing(3, 7), sailing(4, 5)]
  expect next(open, today: 1) == (5, [2, 4])
  expect next(open, today: 6) == (6, [2, 4])
  expect next(open, today: 7) == (7, [2, 3, 4])
  expect next([], today: 1) == (none, [])
}

test "each boat's stops are counted from the day that it can leave" {
  routes = one_route()
  expect arrivals([sailing(1, 1), Sailing { ..sailing(2, 9), is_doubtful: true }], routes, july(4))
    == [
      overdue(call(home, 4, leaves: 4)),
      overdue(call(island, 6, leaves: 4)),
      doubtful(call(home, 9, sailing: 2, leaves: 9)),
      doubtful(call(island, 11, sailing: 2, leaves: 9)),
    ]
}

test "the outlook ends with the 30th day after the next boats leave, even if they're late" {
  open = [sailing(1, 1), sailing(2, 29), sailing(3, 30), sailing(4, 31)]
  (today, last, count) = each(("2027-06-01", "2027-07-31", 6), ("2027-07-02", "2027-08-01", 7))
  days = outlook(open, one_route(), date(today)).arrivals.map(arrival => arrival.visit.day)
  expect days.max() == date(last) and days.size == count
}

test "the outlook may run to the end of the calendar" {
  last = Sailing { ..sailing(1, 1), departs_on: date("9999-12-29") }
  expect outlook([last], one_route(), july(1)).arrivals.size == 2
}
