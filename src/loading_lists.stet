// The crew's lists of what to load for each call.
import json { Json }
import time { Date }
import ./access { ItemId, LandingId, SailingId }
import ./boats { Outlook }
import ./desks { Desk, SortedDesk }
import ./sorting { Held, Mail }
import ./timetable { Arrival, Call }

pub data LoadingLine is Json { id: ItemId, description: Text, addressee: Text }

pub data LoadingList is Json {
  sailing_id: SailingId,
  landing_id: LandingId,
  landing: Text,
  arrives_on: Date,
  items: List<LoadingLine>,
}

pub data LoadingLists is Json { leaves_on: Date?, lists: List<LoadingList> }

pub type Boats = next | only(SailingId)

pub fn for_next_boats(sorted: SortedDesk, names: Map<LandingId, Text>) -> LoadingLists {
  claim result.leaves_on == sorted.desk.outlook.leaves_on
  claim result.lists == for_boats(sorted, :next, names)

  LoadingLists { leaves_on: sorted.desk.outlook.leaves_on, lists: for_boats(sorted, :next, names) }
}

pub fn for_boats(
  sorted: SortedDesk,
  which: Boats,
  names: Map<LandingId, Text>,
) -> List<LoadingList> {
  spec desk = sorted.desk
  spec arrivals = desk.outlook.arrivals

  // Each of their calls in the outlook has a list, even if it's empty, and a stop that's out of
  // season has none.
  claim result.map(list => call_of(list))
    == arrivals
      .filter(arrival => has_list(arrival, which, desk.outlook))
      .map(arrival => arrival.call())
  claim every list in result { names.get(list.landing_id) == list.landing }

  // The next boats' lists have all the mail that was sorted for loading.
  claim if which is :next {
    every id: ItemId {
      times_loaded(result, id)
        == sorted.lists.loading.sum(load => load.count(mail => mail.id == id))
    }
  }

  // A later boat's have each item that the holding list plans for it once, and have nothing else.
  claim if which is :only(boat) and is_later(boat, desk.outlook) {
    every id: ItemId {
      times_loaded(result, id) == sorted.lists.holding.count(
        held => held.mail.id == id and waits_for(held, boat, arrivals)
      )
    }
  }

  claim every list in result { is_as_planned(list, which, desk) }

  // A call has the same list whichever boats are asked for.
  claim identical(result, lists_before(arrivals.size, sorted, which, names))

  outlook = sorted.desk.outlook
  var lists = List<LoadingList>()
  for at, arrival in outlook.arrivals {
    invariant identical(lists, lists_before(at, sorted, which, names))
    invariant if which is :next {
      every id: ItemId {
        times_loaded(lists, id)
          == sorted.lists.loading[..at].sum(load => load.count(mail => mail.id == id))
      }
    }

    invariant if which is :only(boat) and is_later(boat, outlook) {
      every id: ItemId {
        times_loaded(lists, id) == sorted.lists.holding.count(
          held => held.mail.id == id and waits_for(held, boat, arrivals[..at])
        )
      }
    }

    invariant every list in lists { is_as_planned(list, which, desk) }

    is_wanted = match which {
      :next => outlook.is_next(arrival)
      :only(boat) => arrival.sailing_id == boat
    }

    if is_wanted and arrival.visit.is_call { lists.push(list_for(sorted, at, names)) }
  }

  lists
}

// The list for the arrival at this position. A later boat's mail is still on the holding list.
fn list_for(sorted: SortedDesk, at: Size, names: Map<LandingId, Text>) -> LoadingList {
  spec desk = sorted.desk
  spec is_next = desk.outlook.leaves_on == desk.outlook.arrivals[at].leaves_on
  claim call_of(result) == desk.outlook.arrivals[at].call()
  claim names.get(result.landing_id) == result.landing
  claim every id: ItemId {
    result.items.count(line => line.id == id)
      == if is_next {
        sorted.lists.loading[at].count(mail => mail.id == id)
      } else {
        sorted.lists.holding.count(held => held.mail.id == id and held.holdup.planned == at)
      }
  }

  claim is_as_planned(result, :only(result.sailing_id), desk)
  claim if is_next { is_as_planned(result, :next, desk) }

  arrival = sorted.desk.outlook.arrivals[at]
  items = if sorted.desk.outlook.is_next(arrival) {
    prove every mail in sorted.lists.loading[at] {
      desk.waiting.has(mail) and desk.is_planned(mail, arrival.call())
    }

    sorted.lists.loading[at].map(mail => line_of(mail))
  } else {
    sorted.lists.holding.filter(held => held.holdup.planned == at).map(held => line_of(held.mail))
  }

  LoadingList {
    sailing_id: arrival.sailing_id,
    landing_id: arrival.visit.landing_id,
    landing: names[arrival.visit.landing_id],
    arrives_on: arrival.visit.day,
    items,
  }
}

fn line_of(mail: Mail) -> LoadingLine {
  LoadingLine { id: mail.id, description: mail.description, addressee: mail.addressee }
}

// A next boat gets the same lists alone as it does among the others.
pub proof fn next_boat_has_same_lists(
  end: Size,
  sorted: SortedDesk,
  boat: SailingId,
  names: Map<LandingId, Text>,
) {
  require every arrival in sorted.desk.outlook.arrivals {
    if arrival.sailing_id == boat { sorted.desk.outlook.leaves_on == arrival.leaves_on }
  }

  claim lists_before(end, sorted, :only(boat), names)
    == lists_before(end, sorted, :next, names).filter(list => list.sailing_id == boat)

  if end > 0 { next_boat_has_same_lists(end - 1, sorted, boat, names) }
}

// ## The rules, as the claims state them

// The lists for the first `end` arrivals. This is only for comparing two calls of `for_boats`.
spec fn lists_before(
  end: Size,
  sorted: SortedDesk,
  which: Boats,
  names: Map<LandingId, Text>,
) -> [LoadingList] {
  if end == 0 { return [] }
  earlier = lists_before(end - 1, sorted, which, names)
  arrival = sorted.desk.outlook.arrivals.get(end - 1) else return earlier
  if not has_list(arrival, which, sorted.desk.outlook) { return earlier }
  if not (list_for(sorted, end - 1, names) returns _) { return earlier }
  earlier + [list_for(sorted, end - 1, names)]
}

spec fn has_list(arrival: Arrival, which: Boats, outlook: Outlook) -> Bool {
  arrival.visit.is_call and match which {
    :next => outlook.leaves_on == arrival.leaves_on
    :only(boat) => arrival.sailing_id == boat
  }
}

pub spec fn is_later(boat: SailingId, outlook: Outlook) -> Bool {
  every arrival in outlook.arrivals {
    if arrival.sailing_id == boat { outlook.leaves_on != arrival.leaves_on }
  }
}

// The crew are only told to load an item, or to expect it, for the call that it's planned for.
spec fn is_as_planned(list: LoadingList, which: Boats, desk: Desk) -> Bool {
  opaque
  every line in list.items {
    any mail in desk.waiting {
      describes(line, mail)
        and desk.is_planned(mail, call_of(list))
        and if which is :next { desk.should_load(mail, call_of(list)) }
    }
  }
}

pub spec fn times_loaded(lists: [LoadingList], id: ItemId) -> Int {
  lists.sum(list => list.items.count(line => line.id == id))
}

spec fn waits_for(held: Held, boat: SailingId, arrivals: [Arrival]) -> Bool {
  held.holdup.planned is some(at) and at < arrivals.size and arrivals[at].sailing_id == boat
}

pub spec fn call_of(list: LoadingList) -> Call {
  Call { sailing_id: list.sailing_id, landing_id: list.landing_id, arrives_on: list.arrives_on }
}

pub spec fn describes(line: LoadingLine, mail: Mail) -> Bool {
  line.id == mail.id and line.description == mail.description and line.addressee == mail.addressee
}
