// The crew's lists of what to load for each call.
import json { Json }
import time { Date }
import ./access { ItemId, LandingId, SailingId }
import ./desks { SortedDesk }
import ./sorting { Held, Mail }
import ./timetable { Arrival, Call }

pub data Line is Json { id: ItemId, description: Text, addressee: Text }

pub data LoadingList is Json {
  sailing_id: SailingId,
  landing_id: LandingId,
  landing: Text,
  arrives_on: Date,
  items: List<Line>,
}

pub data LoadingLists is Json { leaves_on: Date?, lists: List<LoadingList> }

pub fn for_next_boats(sorted: SortedDesk, names: Map<LandingId, Text>) -> LoadingLists {
  spec desk = sorted.desk
  claim result.leaves_on == desk.outlook.leaves_on

  // Every call of a next boat has a list, even if it's empty, and a stop that's out of season has
  // none.
  claim result.lists.map(list => call_of(list))
    == desk.outlook.arrivals
      .filter(arrival => arrival.visit.is_call and desk.outlook.leaves_on == arrival.leaves_on)
      .map(arrival => arrival.call())
  claim every list in result.lists { names.get(list.landing_id) == list.landing }

  // Leaving out the other stops loses no mail.
  claim every id: ItemId {
    times_loaded(result.lists, id)
      == sorted.lists.loading.sum(load => load.count(mail => mail.id == id))
  }

  // The crew are only told to load an item for the call that it's planned for.
  claim every list in result.lists {
    every line in list.items {
      any mail in desk.waiting {
        describes(line, mail) and desk.should_load(mail, call_of(list))
      }
    }
  }

  var lists = List<LoadingList>()
  for at, arrival in sorted.desk.outlook.arrivals {
    invariant every id: ItemId {
      times_loaded(lists, id)
        == sorted.lists.loading[..at].sum(load => load.count(mail => mail.id == id))
    }

    invariant every list in lists {
      every line in list.items {
        any mail in desk.waiting {
          describes(line, mail) and desk.should_load(mail, call_of(list))
        }
      }
    }

    has_list = arrival.visit.is_call and sorted.desk.outlook.is_next(arrival)
    prove if not has_list { sorted.lists.loading[at].is_empty() }

    if not has_list { continue }
    prove every mail in sorted.lists.loading[at] {
      desk.waiting.has(mail) and desk.should_load(mail, arrival.call())
    }

    lists.push(list_for(arrival, sorted.lists.loading[at].map(mail => line_of(mail)), names))
  }

  LoadingLists { leaves_on: sorted.desk.outlook.leaves_on, lists }
}

fn list_for(arrival: Arrival, take items: List<Line>, names: Map<LandingId, Text>) -> LoadingList {
  LoadingList {
    sailing_id: arrival.sailing_id,
    landing_id: arrival.visit.landing_id,
    landing: names[arrival.visit.landing_id],
    arrives_on: arrival.visit.day,
    items,
  }
}

fn line_of(mail: Mail) -> Line {
  Line { id: mail.id, description: mail.description, addressee: mail.addressee }
}

// A later boat's mail is still on the holding list.
pub fn for_later_boat(
  sorted: SortedDesk,
  boat: SailingId,
  names: Map<LandingId, Text>,
) -> List<LoadingList> {
  spec desk = sorted.desk
  spec arrivals = desk.outlook.arrivals

  // Each of its calls in the outlook has a list, even if it's empty.
  claim result.map(list => call_of(list))
    == arrivals
      .filter(arrival => arrival.visit.is_call and arrival.sailing_id == boat)
      .map(arrival => arrival.call())
  claim every list in result {
    list.sailing_id == boat and names.get(list.landing_id) == list.landing
  }

  // They have each item that the holding list plans for this boat once, and have nothing else.
  claim every id: ItemId {
    times_loaded(result, id)
      == sorted.lists.holding.count(held => held.mail.id == id and waits_for(held, boat, arrivals))
  }

  claim every list in result {
    every line in list.items {
      any mail in desk.waiting {
        describes(line, mail) and desk.is_planned(mail, call_of(list))
      }
    }
  }

  var lists = List<LoadingList>()
  for at, arrival in sorted.desk.outlook.arrivals {
    invariant every id: ItemId {
      times_loaded(lists, id) == sorted.lists.holding.count(
        held => held.mail.id == id and waits_for(held, boat, arrivals[..at])
      )
    }

    invariant every list in lists {
      every line in list.items {
        any mail in desk.waiting {
          describes(line, mail) and desk.is_planned(mail, call_of(list))
        }
      }
    }

    prove every held in sorted.lists.holding {
      if held.holdup.planned == at {
        arrival.visit.is_call
          and desk.waiting.has(held.mail)
          and desk.is_planned(held.mail, arrival.call())
      }
    }

    if not arrival.visit.is_call or arrival.sailing_id != boat { continue }
    items =
      sorted.lists.holding.filter(held => held.holdup.planned == at).map(held => line_of(held.mail))
    lists.push(list_for(arrival, items, names))
  }

  lists
}

// ## The rules, as the claims state them

pub spec fn times_loaded(lists: [LoadingList], id: ItemId) -> Int {
  lists.sum(list => list.items.count(line => line.id == id))
}

spec fn waits_for(held: Held, boat: SailingId, arrivals: [Arrival]) -> Bool {
  held.holdup.planned is some(at) and at < arrivals.size and arrivals[at].sailing_id == boat
}

pub spec fn call_of(list: LoadingList) -> Call {
  Call { sailing_id: list.sailing_id, landing_id: list.landing_id, arrives_on: list.arrives_on }
}

pub spec fn describes(line: Line, mail: Mail) -> Bool {
  line.id == mail.id and line.description == mail.description and line.addressee == mail.addressee
}
