// The crew's loading lists and the sorters' holding list, for the next boats to leave. They aren't
// stored, so they always follow the latest orders.
import json { Json }
import time { Date }
import server/db { Tx }
import server/http { SignedIn }
import server/verbs { Verbs }
import ./access { Crew, ItemId, LandingId, OrderId, SailingId, Sorter }
import ./calendar
import ./desks
import ./landings
import ./orders
import ./placement { Holdup, Reason }
import ./sailings { NextBoats }
import ./sorting { Held, Lists, Mail }

pub fn add_routes(edit router: http.Router<Text>) {
  // A list isn't paged, since an item could then slip between two pages.
  router.with(http.Options { cpu: 10s }, group => {
    group.query("GET /loading-lists", show_loading_lists)
    group.query("GET /holding-list", show_holding_list)
  })
}

data Line is Json { id: ItemId, description: Text, addressee: Text }

data LoadingList is Json {
  sailing_id: SailingId,
  landing_id: LandingId,
  landing: Text,
  arrives_on: Date,
  items: List<Line>,
}

data LoadingLists is Json { leaves_on: Date?, lists: List<LoadingList> }

// Every call has a list, even if it's empty.
fn show_loading_lists(crew: Crew, edit tx: Tx) -> LoadingLists {
  desk = desks.load(edit tx, crew.caller, access.waiting_mail(crew.caller), calendar.today())
  sorted = desk.sort()
  names = landings.names(edit tx)
  var lists = List<LoadingList>()
  for at, arrival in desk.boats.arrivals {
    visit = arrival.visit
    if not visit.is_call { continue }
    lists.push(LoadingList {
      sailing_id: arrival.sailing_id,
      landing_id: visit.landing_id,
      landing: names[visit.landing_id],
      arrives_on: visit.day,
      items: sorted.loading[at].map(mail => Line {
        id: mail.id,
        description: mail.description,
        addressee: mail.addressee,
      }),
    })
  }

  LoadingLists { leaves_on: desk.boats.leaves_on, lists }
}

// `order_ids` are the orders that were followed for the day `on`, and `landing_id` is where they
// lead, if they lead anywhere.
data HeldLine is Json {
  id: ItemId,
  description: Text,
  addressee: Text,
  reason: Reason,
  explanation: Text,
  on: Date,
  landing_id: LandingId?,
  order_ids: List<OrderId>,
}

data HoldingList is Json { leaves_on: Date?, items: List<HeldLine> }
data Filter is http.Query { reason: Reason? }

fn show_holding_list(sorter: Sorter, edit tx: Tx, filter: Filter) -> HoldingList {
  desk = desks.load(edit tx, sorter.caller, access.waiting_mail(sorter.caller), calendar.today())
  sorted = desk.sort()
  names = landings.names(edit tx)
  items = sorted.holding
    .filter(held => filter.reason is none or filter.reason == held.holdup.reason)
    .map(held => held_line(held, names))
  HoldingList { leaves_on: desk.boats.leaves_on, items }
}

fn held_line(held: Held, names: Map<LandingId, Text>) -> HeldLine {
  trail = held.holdup.trail
  HeldLine {
    id: held.mail.id,
    description: held.mail.description,
    addressee: held.mail.addressee,
    reason: held.holdup.reason,
    explanation: explanation(held.holdup, names),
    on: held.holdup.day,
    landing_id: if trail.end is :at(landing) { landing } else { none },
    order_ids: trail.followed.map(order => order.id),
  }
}

fn explanation(holdup: Holdup, names: Map<LandingId, Text>) -> Text {
  day = holdup.day
  name = match holdup.trail.end {
    :in_loop =>
      return "On {day} its forwarding orders go round in a loop. Hold it for the postmaster."
    :on_hold(hold) => return "On {day} it is on hold, by order {hold.id}."
    :at(landing) => names[landing]
  }

  match holdup.reason {
    :out_of_season => "On {day} it is due at {name}, but that stop is out of season."
    :elsewhere =>
      "The recipient is moving. On {day} it is due at {name}, and no boat calls there that day."
    :no_call => "It is due at {name}, and the next boats don't call there."
    :no_sailing => "It is due at {name}, and no sailing has been entered."
    :forwarding_loop | :on_hold => panic("place only gives these for a trail that ends that way")
  }
}
