// The boats between Sund and Vik, for the scenes that choose among several. A day here is written
// without its year, which is 2027.
import json
import ./office { Coast, stop }

pub const sund = 1
pub const vik = 4

pub type Route = express | slow_boat | summer_boat | local | coaster | freighter

fn Route.stops(self) -> List<Text> {
  match self {
    :express => [stop(sund, 1)]
    :slow_boat => [stop(sund, 5)]
    :summer_boat => [stop(sund, 1, "05-15/09-15")]
    :local => [stop(vik, 0)]
    :coaster => [stop(vik, 0), stop(sund, 5)]
    :freighter => [stop(sund, 5), stop(vik, 6)]
  }
}

// The usual coast, with Vik and each of those routes.
pub fn settle_coast() -> Coast {
  coast = office.settle_coast()
  expect coast.sund == sund and office.add_landing("Vik") == vik
  for route in Route.all { expect office.add_route(route.stops()) == route.id() }
  coast
}

fn Route.id(self) -> Int { Int(self) + 1 }

// Enters a sailing, and returns its id.
pub fn enter(route: Route, day: Str) -> Int { office.add_sailing(route.id(), "2027-{day}") }

// Sailing 1 is today's express, and sailing 2 is next week's. Item 1 waits for Ola.
pub fn letter_and_two_expresses() {
  _ = (settle_coast().ola.add_letter(), enter(:express, "03-01"), enter(:express, "03-08"))
}

pub fn day_at(node: json.Node, name: Str) -> Text { node.at(name).text().trim_prefix("2027-") }

// A line's `planned`, as in "2 leaves 03-02 for Sund 03-03".
pub fn describe_planned(planned: json.Node) -> Text {
  landing = if planned.at("landing_id").int() == sund { "Sund" } else { "Vik" }
  boat = "{planned.at("sailing_id").int()} leaves {day_at(planned, "leaves_on")}"
  "{boat} for {landing} {day_at(planned, "arrives_on")}"
}

// The same line for items 1 and 2.
pub fn both(line: Str) -> List<Text> { ["1 {line}", "2 {line}"] }
