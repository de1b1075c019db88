import ./samples { date, home, island }

const stops: List<Stop> = [
  Stop { landing_id: home, days_out: 0, season: none },
  Stop { landing_id: island, days_out: 2, season: Season.read("06-01/08-31") },
]

test "a stop is called at if it's in season when the boat gets there" {
  for (leaves_on, arrives_on, is_call) in [
    ("2027-05-29", "2027-05-31", false),
    ("2027-05-30", "2027-06-01", true),
    ("2027-08-29", "2027-08-31", true),
    ("2027-08-30", "2027-09-01", false),
  ] {
    expect visits(stops, date(leaves_on)) == some([
      Visit { landing_id: home, day: date(leaves_on), is_call: true },
      Visit { landing_id: island, day: date(arrives_on), is_call },
    ])
  }
}

expect visits(stops, date("9999-12-30")) is none
