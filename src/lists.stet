// The crew's loading lists and the sorters' holding list, for the next boats to leave, and any one
// boat's plan. They aren't stored, so they always follow the latest orders and sailings.
import json { Json }
import time { Date }
import server/db { Tx }
import server/http { SignedIn }
import server/verbs { Verbs }
import ./access { Crew, ItemId, LandingId, OrderId, SailingId, Sorter }
import ./boats { Sailing }
import ./desks { SortedDesk }
import ./landings
import ./placement { Holdup, Reason }
import ./sailings
import ./sorting { Held, Mail }
import ./timetable { Arrival, Call }

pub fn add_routes(edit router: http.Router<Text>) {
  // A list isn't paged, since an item could then slip between two pages.
  router.with(http.Options { cpu: 10s }, group => {
    group.query("GET /lists", show_both_lists)
    group.query("GET /loading-lists", show_loading_lists)
    group.query("GET /holding-list", show_holding_list)
    group.query("GET /sailings/:id/plan", show_plan)
  })
}

data Line is Json { id: ItemId, description: Text, addressee: Text }

data LoadingList is Json {
  sailing_id: SailingId,
  landing_id: LandingId,
  landing: Text,
  arrives_on: Date,
  items: List<Line>,
}

data LoadingLists is Json { leaves_on: Date?, lists: List<LoadingList> }

fn show_loading_lists(crew: Crew, edit tx: Tx) -> LoadingLists {
  claim if succeeds {
    any desks.load_all(_, _) returned found {
      any landings.names(_) returned names { result == loading_lists(found.sort(), names) }
    }
  }

  desk = desks.load_all(edit tx, crew.caller)
  loading_lists(desk.sort(), landings.names(edit tx))
}

fn loading_lists(sorted: SortedDesk, names: Map<LandingId, Text>) -> LoadingLists {
  spec desk = sorted.desk
  claim result.leaves_on == desk.outlook.leaves_on

  // Every call of a next boat has a list, even if it's empty, and a stop that's out of season has
  // none.
  claim result.lists.map(list => call_of(list))
    == desk.outlook.arrivals
      .filter(arrival => arrival.visit.is_call and desk.outlook.leaves_on == arrival.leaves_on)
      .map(arrival => arrival.call())
  claim every list in result.lists { names.get(list.landing_id) == list.landing }

  // Leaving out the other stops loses no mail.
  claim every id: ItemId {
    times_loaded(result.lists, id)
      == sorted.lists.loading.sum(load => load.count(mail => mail.id == id))
  }

  // The crew are only told to load an item for the call that it's planned for.
  claim every list in result.lists {
    every line in list.items {
      any mail in desk.waiting {
        describes(line, mail) and desk.should_load(mail, call_of(list))
      }
    }
  }

  var lists = List<LoadingList>()
  for at, arrival in sorted.desk.outlook.arrivals {
    invariant every id: ItemId {
      times_loaded(lists, id)
        == sorted.lists.loading[..at].sum(load => load.count(mail => mail.id == id))
    }

    invariant every list in lists {
      every line in list.items {
        any mail in desk.waiting {
          describes(line, mail) and desk.should_load(mail, call_of(list))
        }
      }
    }

    has_list = arrival.visit.is_call and sorted.desk.outlook.is_next(arrival)
    prove if not has_list { sorted.lists.loading[at].is_empty() }

    if not has_list { continue }
    prove every mail in sorted.lists.loading[at] {
      desk.waiting.has(mail) and desk.should_load(mail, arrival.call())
    }

    lists.push(list_for(arrival, sorted.lists.loading[at].map(mail => line_of(mail)), names))
  }

  LoadingLists { leaves_on: sorted.desk.outlook.leaves_on, lists }
}

fn list_for(arrival: Arrival, take items: List<Line>, names: Map<LandingId, Text>) -> LoadingList {
  LoadingList {
    sailing_id: arrival.sailing_id,
    landing_id: arrival.visit.landing_id,
    landing: names[arrival.visit.landing_id],
    arrives_on: arrival.visit.day,
    items,
  }
}

fn line_of(mail: Mail) -> Line {
  Line { id: mail.id, description: mail.description, addressee: mail.addressee }
}

// `order_ids` are the orders that were followed for the day `on`, and `landing_id` is where they
// lead, if they lead anywhere.
data HeldLine is Json {
  id: ItemId,
  description: Text,
  addressee: Text,
  reason: Reason,
  explanation: Text,
  on: Date,
  landing_id: LandingId?,
  order_ids: List<OrderId>,
  planned: Planned?,
}

pub data Planned is Json {
  sailing_id: SailingId,
  leaves_on: Date,
  landing_id: LandingId,
  arrives_on: Date,
}

pub fn plan_for(arrival: Arrival) -> Planned {
  Planned {
    sailing_id: arrival.sailing_id,
    leaves_on: arrival.leaves_on,
    landing_id: arrival.visit.landing_id,
    arrives_on: arrival.visit.day,
  }
}

data HoldingList is Json { leaves_on: Date?, items: List<HeldLine> }
data Filter is http.Query { reason: Reason? }

fn show_holding_list(sorter: Sorter, edit tx: Tx, filter: Filter) -> HoldingList {
  claim if succeeds {
    any desks.load_all(_, _) returned found {
      any landings.names(_) returned names {
        result == holding_list(found.sort(), names, filter.reason)
      }
    }
  }

  desk = desks.load_all(edit tx, sorter.caller)
  holding_list(desk.sort(), landings.names(edit tx), filter.reason)
}

fn holding_list(sorted: SortedDesk, names: Map<LandingId, Text>, only: Reason?) -> HoldingList {
  spec desk = sorted.desk
  claim result.leaves_on == desk.outlook.leaves_on

  // A filter leaves out the other reasons, and nothing else.
  claim every id: ItemId {
    result.items.count(line => line.id == id) == sorted.lists.holding.count(
      held => held.mail.id == id and (only is none or only == held.holdup.reason)
    )
  }

  // Sorters are only told to keep an item that isn't planned for a next boat, and they're told the
  // true reason and plan.
  claim every line in result.items {
    any held in sorted.lists.holding {
      reports(line, held, desk.outlook.arrivals) and desk.should_hold(held)
    }
  }

  outlook = sorted.desk.outlook
  items = sorted.lists.holding
    .filter(held => only is none or only == held.holdup.reason)
    .map(held => held_line(held, outlook.arrivals, names))
  HoldingList { leaves_on: outlook.leaves_on, items }
}

fn held_line(held: Held, arrivals: [Arrival], names: Map<LandingId, Text>) -> HeldLine {
  claim result.id == held.mail.id and reports(result, held, arrivals)

  trail = held.holdup.trail
  planned = held.holdup.planned.map(at => plan_for(arrivals[at]))
  HeldLine {
    id: held.mail.id,
    description: held.mail.description,
    addressee: held.mail.addressee,
    reason: held.holdup.reason,
    explanation: explanation(held.holdup, planned, names),
    on: held.holdup.day,
    landing_id: if trail.end is :at(landing) { landing } else { none },
    order_ids: trail.followed.map(order => order.id),
    planned,
  }
}

fn explanation(holdup: Holdup, planned: Planned?, names: Map<LandingId, Text>) -> Text {
  day = holdup.day
  name = match holdup.trail.end {
    :in_loop =>
      return "On {day} its forwarding orders go round in a loop. Hold it for the postmaster."
    :on_hold(hold) => return "On {day} it is on hold, by order {hold.id}."
    :at(landing) => names[landing]
  }

  match holdup.reason {
    :later_boat => {
      leaves_on = planned?.leaves_on else panic("mail only waits for a later boat that's planned")
      "It waits for a later boat, which leaves on {leaves_on} and gets to {name} on {day}."
    }
    :out_of_season => "On {day} it is due at {name}, but that stop is out of season."
    :elsewhere =>
      "The recipient is moving. On {day} it is due at {name}, and no boat calls there that day."
    :no_call => "It is due at {name}, and no boat calls there "
      + "within {boats.days_ahead} days of the next sailing."
    :no_sailing => "It is due at {name}, and no sailing has been entered."
    :forwarding_loop | :on_hold => panic("place only gives these for a trail that ends that way")
  }
}

data BothLists is Json { leaves_on: Date?, lists: List<LoadingList>, holding: List<HeldLine> }

// A query sees the database as it was at one moment, and the desk is read once, with one date.
fn show_both_lists(sorter: Sorter, edit tx: Tx) -> BothLists {
  claim if succeeds {
    any desks.load_all(_, _) returned found {
      any landings.names(_) returned names { result == both_lists(found.sort(), names) }
    }
  }

  desk = desks.load_all(edit tx, sorter.caller)
  both_lists(desk.sort(), landings.names(edit tx))
}

fn both_lists(sorted: SortedDesk, names: Map<LandingId, Text>) -> BothLists {
  spec desk = sorted.desk
  claim result.leaves_on == desk.outlook.leaves_on
  claim result.lists == loading_lists(sorted, names).lists
  claim result.holding == holding_list(sorted, names, none).items

  // One printout has each waiting item once, and has nothing else.
  claim every id: ItemId {
    times_loaded(result.lists, id) + result.holding.count(line => line.id == id)
      == desk.waiting.count(mail => mail.id == id)
  }

  LoadingLists { leaves_on, lists } = loading_lists(sorted, names)
  BothLists { leaves_on, lists, holding: holding_list(sorted, names, none).items }
}

data BoatPlan is Json { leaves_on: Date, provisional: Bool, lists: List<LoadingList> }

fn show_plan(crew: Crew, edit tx: Tx, id: SailingId) -> BoatPlan {
  claim if succeeds {
    any sailings.find_open(_, asked) returned boat {
      asked == id and any desks.load_all(_, _) returned found {
        any landings.names(_) returned names { result == boat_plan(found.sort(), boat, names) }
      }
    }
  }

  sailing = sailings.find_open(edit tx, id)
  desk = desks.load_all(edit tx, crew.caller)
  boat_plan(desk.sort(), sailing, landings.names(edit tx))
}

fn boat_plan(sorted: SortedDesk, sailing: Sailing, names: Map<LandingId, Text>) -> BoatPlan {
  spec desk = sorted.desk
  claim result.leaves_on == sailing.leaving_day(desk.today)
  claim result.provisional == (desk.outlook.leaves_on != result.leaves_on)
  claim result.lists
    == if result.provisional {
      later_lists(sorted, sailing.id, names)
    } else {
      loading_lists(sorted, names).lists.filter(list => list.sailing_id == sailing.id)
    }

  // No crew is told to expect an item that's planned for another call, or for none.
  claim every list in result.lists {
    list.sailing_id == sailing.id and every line in list.items {
      any mail in desk.waiting {
        describes(line, mail) and desk.is_planned(mail, call_of(list))
      }
    }
  }

  prove every mail in desk.waiting {
    every call: Call {
      if desk.should_load(mail, call) { desk.is_planned(mail, call) }
    }
  }

  leaves_on = sailing.leaving_day(sorted.desk.today)
  provisional = sorted.desk.outlook.leaves_on != leaves_on
  lists = if provisional {
    later_lists(sorted, sailing.id, names)
  } else {
    loading_lists(sorted, names).lists.filter(list => list.sailing_id == sailing.id)
  }

  BoatPlan { leaves_on, provisional, lists }
}

// A later boat's mail is still on the holding list.
fn later_lists(
  sorted: SortedDesk,
  boat: SailingId,
  names: Map<LandingId, Text>,
) -> List<LoadingList> {
  spec desk = sorted.desk
  spec arrivals = desk.outlook.arrivals

  // Each of its calls in the outlook has a list, even if it's empty.
  claim result.map(list => call_of(list))
    == arrivals
      .filter(arrival => arrival.visit.is_call and arrival.sailing_id == boat)
      .map(arrival => arrival.call())
  claim every list in result {
    list.sailing_id == boat and names.get(list.landing_id) == list.landing
  }

  // They have each item that the holding list plans for this boat once, and have nothing else.
  claim every id: ItemId {
    times_loaded(result, id)
      == sorted.lists.holding.count(held => held.mail.id == id and waits_for(held, boat, arrivals))
  }

  claim every list in result {
    every line in list.items {
      any mail in desk.waiting {
        describes(line, mail) and desk.is_planned(mail, call_of(list))
      }
    }
  }

  var lists = List<LoadingList>()
  for at, arrival in sorted.desk.outlook.arrivals {
    invariant every id: ItemId {
      times_loaded(lists, id) == sorted.lists.holding.count(
        held => held.mail.id == id and waits_for(held, boat, arrivals[..at])
      )
    }

    invariant every list in lists {
      every line in list.items {
        any mail in desk.waiting {
          describes(line, mail) and desk.is_planned(mail, call_of(list))
        }
      }
    }

    prove every held in sorted.lists.holding {
      if held.holdup.planned == at {
        arrival.visit.is_call
          and desk.waiting.has(held.mail)
          and desk.is_planned(held.mail, arrival.call())
      }
    }

    if not arrival.visit.is_call or arrival.sailing_id != boat { continue }
    items =
      sorted.lists.holding.filter(held => held.holdup.planned == at).map(held => line_of(held.mail))
    lists.push(list_for(arrival, items, names))
  }

  lists
}

// ## The rules, as the claims state them

// Between them, the two replies have each waiting item once, and have nothing else.
pub proof fn each_item_is_on_one_list(sorted: SortedDesk, names: Map<LandingId, Text>, id: ItemId) {
  claim if loading_lists(sorted, names) returns loading {
    if holding_list(sorted, names, none) returns holding {
      times_loaded(loading.lists, id) + holding.items.count(line => line.id == id)
        == sorted.desk.waiting.count(mail => mail.id == id)
    }
  }
}

spec fn times_loaded(lists: [LoadingList], id: ItemId) -> Int {
  lists.sum(list => list.items.count(line => line.id == id))
}

spec fn waits_for(held: Held, boat: SailingId, arrivals: [Arrival]) -> Bool {
  held.holdup.planned is some(at) and at < arrivals.size and arrivals[at].sailing_id == boat
}

spec fn call_of(list: LoadingList) -> Call {
  Call { sailing_id: list.sailing_id, landing_id: list.landing_id, arrives_on: list.arrives_on }
}

spec fn describes(line: Line, mail: Mail) -> Bool {
  line.id == mail.id and line.description == mail.description and line.addressee == mail.addressee
}

spec fn reports(line: HeldLine, held: Held, arrivals: [Arrival]) -> Bool {
  (mail, holdup) = (held.mail, held.holdup)
  line.id == mail.id
    and line.description == mail.description
    and line.addressee == mail.addressee
    and line.reason == holdup.reason
    and line.on == holdup.day
    and line.order_ids == holdup.trail.followed.map(order => order.id)
    and if holdup.trail.end is :at(landing) {
      line.landing_id == landing
    } else {
      line.landing_id is none
    }
    and if holdup.planned is some(at) {
      line.planned is some(planned)
        and arrivals.get(at) is some(arrival)
        and is_plan_for(planned, arrival)
    } else {
      line.planned is none
    }
}

pub spec fn is_plan_for(planned: Planned, arrival: Arrival) -> Bool {
  planned.sailing_id == arrival.sailing_id
    and planned.leaves_on == arrival.leaves_on
    and planned.landing_id == arrival.visit.landing_id
    and planned.arrives_on == arrival.visit.day
}
