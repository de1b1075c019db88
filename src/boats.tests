import ./samples { call, doubtful, home, island, july }

fn sailing(id: Int, day: Int) -> Sailing {
  Sailing {
    id: SailingId(id),
    route_id: RouteId(1),
    departs_on: july(day),
    departed_on: none,
    is_doubtful: false,
  }
}

// The day in July on which the next boats leave, and their ids.
fn next(open: [Sailing], today: Int) -> (Int?, List<Int>) {
  first = first_out(open, july(today))
  (first.leaves_on?.day, first.sailings.map(each => each.id.value))
}

test "the next boats are all those of the earliest day, and late ones leave with today's" {
  open = [sailing(1, 9), sailing(2, 5), sailing(3, 7), sailing(4, 5)]
  expect next(open, today: 1) == (5, [2, 4])
  expect next(open, today: 6) == (6, [2, 4])
  expect next(open, today: 7) == (7, [2, 3, 4])
  expect next([], today: 1) == (none, [])
}

test "each boat's stops are counted from the day that it can leave" {
  stops: List<Stop> = [
    Stop { landing_id: home, days_out: 0, season: none },
    Stop { landing_id: island, days_out: 2, season: none },
  ]
  routes = Map.of_pairs([(RouteId(1), stops)])
  expect arrivals([sailing(1, 1), Sailing { ..sailing(2, 9), is_doubtful: true }], routes, july(4))
    == [
      call(home, 4, leaves: 4),
      call(island, 6, leaves: 4),
      doubtful(call(home, 9, sailing: 2, leaves: 9)),
      doubtful(call(island, 11, sailing: 2, leaves: 9)),
    ]
}
