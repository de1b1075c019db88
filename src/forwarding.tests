import ./samples { berg, date, hansens, home, island, kari, ola, order, station }

fn end(recipient: Recipient, orders: [Order], day: Str = "2027-07-01") -> Whereabouts {
  trail_on(date(day), recipient, orders).end
}

test "with no orders, mail goes home" { expect end(ola, []) == :at(home) }

test "an order is in force from its first day to its last" {
  trip = Order {
    ..order(1, ola, home, :forward(island)),
    starts_on: date("2027-07-01"),
    ends_on: date("2027-07-14"),
  }

  expect end(ola, [trip], each("2027-07-01", "2027-07-14")) == :at(island)
  expect end(ola, [trip], each("2027-06-30", "2027-07-15", "2028-07-01")) == :at(home)
}

test "a summer address comes back every year, once it has started" {
  summer = Order { ..order(1, hansens, home, :forward(island)), season: Season.read("06-01/08-31") }
  expect end(ola, [summer], each("2027-06-01", "2028-08-31", "9999-07-01")) == :at(island)
  expect end(ola, [summer], each("2026-07-01", "2027-09-01", "9999-12-31")) == :at(home)
}

test "a chain is followed to its end, in whatever order it was filed" {
  orders = [order(1, ola, island, :forward(station)), order(2, hansens, home, :forward(island))]
  expect trail_on(date("2027-07-01"), ola, orders)
    == Trail { followed: [orders[1], orders[0]], end: :at(station) }
}

test "a personal order moves nobody else, nor the household's own mail" {
  orders = [order(1, ola, home, :forward(station))]
  expect end(ola, orders) == :at(station)
  expect end(each(kari, hansens, berg), orders) == :at(home)
}

test "a guest's mail doesn't follow the hosts' orders" {
  orders = [order(1, ola, home, :forward(island)), order(2, berg, island, :forward(station))]
  expect end(ola, orders) == :at(island)
}

test "a personal order beats a household's later order, even a hold" {
  family = order(2, hansens, home, each(Instruction.forward(island), Instruction.hold))
  expect end(ola, [order(1, ola, home, :forward(station)), family]) == :at(station)
  expect end(ola, [order(1, ola, home, :stay), family]) == :at(home)
}

test "the household's orders don't move mail on from where a personal order sent it" {
  onward = [order(1, ola, home, :forward(island)), order(2, hansens, island, :forward(station))]
  expect end(ola, onward) == :at(island)

  back = [order(1, hansens, home, :forward(island)), order(2, ola, island, :forward(home))]
  expect end(ola, back) == :at(home) and end(kari, back) == :at(island)
}

test "between two orders of a kind, a hold wins, and otherwise the later one" {
  (first, second) = (order(2, ola, home, :forward(island)), order(3, ola, home, :forward(station)))
  expect end(ola, [first, second]) == :at(station) and end(ola, [second, first]) == :at(station)

  hold = order(1, ola, home, :hold)
  expect end(ola, [hold, first, second]) == :on_hold(hold)
}

test "a hold at the end of a chain holds the mail" {
  hold = order(2, hansens, island, :hold)
  expect end(ola, [order(1, hansens, home, :forward(island)), hold]) == :on_hold(hold)
  expect end(ola, [hold]) == :at(home)
}

test "a loop is found, whether or not it passes home" {
  orders = [
    order(1, ola, home, :forward(island)),
    order(2, ola, island, :forward(station)),
    order(3, ola, station, :forward(each(home, island))),
  ]
  expect trail_on(date("2027-07-01"), ola, orders) == Trail { followed: orders, end: :in_loop }
}

test "orders that are never in force together make no loop" {
  out = Order { ..order(1, ola, home, :forward(island)), ends_on: date("2027-06-30") }
  back = Order { ..order(2, ola, island, :forward(home)), starts_on: date("2027-07-01") }
  expect end(ola, [out, back], "2027-06-30") == :at(island)
  expect end(ola, [out, back], "2027-07-01") == :at(home)
}
