// Sorts the waiting mail into a loading list for each arrival, and one holding list.
import sql { Row }
import time { Date }
import ./access { ItemId }
import ./boats { Outlook }
import ./forwarding { Recipient }
import ./order_book { OrderBook }
import ./placement { Holdup, Placement }
import ./planning { Planner, is_planned_rightly }

pub data Mail is Row { id: ItemId, description: Text, addressee: Text, recipient: Recipient }

// All of one recipient's items share their holdup.
pub data Held { mail: Mail, holdup: Frozen<Holdup> }

// `loading` has a list for each of the outlook's arrivals, in the same order. Only the next boats'
// have any mail.
pub data Lists { loading: List<List<Mail>>, holding: List<Held> }

fn place_by_book(
  recipient: Recipient,
  book: OrderBook,
  planner: Planner,
  today: Date,
) -> Placement {
  claim result == planner.plan(recipient, book.of_household(recipient.household_id), today)
  claim is_right(result, recipient, book, planner.outlook, today)

  planner.plan(recipient, book.of_household(recipient.household_id), today)
}

pub fn sort_mail(waiting: [Mail], book: OrderBook, planner: Planner, today: Date) -> Lists {
  claim result.loading.size == planner.outlook.arrivals.size

  // No item is lost, listed twice, altered or made up.
  claim every item: Mail {
    times_listed(result, item) == waiting.count(mail => mail == item)
  }

  claim every id: ItemId {
    times_listed_by_id(result, id) == waiting.count(mail => mail.id == id)
  }

  // Each is on the list that was chosen for its own recipient.
  claim every at, load in result.loading {
    every mail in load {
      place_by_book(mail.recipient, book, planner, today) == :load(at)
    }
  }

  claim every held in result.holding {
    place_by_book(held.mail.recipient, book, planner, today) == :hold(held.holdup)
  }

  // And that list is the one that the rules call for.
  claim every at, load in result.loading {
    every mail in load {
      waiting.has(mail) and is_right(:load(at), mail.recipient, book, planner.outlook, today)
    }
  }

  claim every held in result.holding {
    waiting.has(held.mail)
      and is_right(:hold(held.holdup), held.mail.recipient, book, planner.outlook, today)
  }

  var lists = Lists {
    loading: List.filled(planner.outlook.arrivals.size, List<Mail>()),
    holding: [],
  }

  var placements = Map<Recipient, Placement>()
  for i, mail in waiting {
    invariant every id: ItemId {
      times_listed_by_id(lists, id) == waiting[..i].count(other => other.id == id)
    }

    invariant every recipient, placed in placements {
      placed == place_by_book(recipient, book, planner, today)
        and is_right(placed, recipient, book, planner.outlook, today)
    }

    if not placements.has(mail.recipient) {
      placements[mail.recipient] = place_by_book(mail.recipient, book, planner, today)
    }

    match placements[mail.recipient] {
      :load(at) => lists.loading[at].push(mail)
      :hold(holdup) => lists.holding.push(Held { mail, holdup })
    }
  }

  lists
}

pub spec fn is_right(
  placed: Placement,
  recipient: Recipient,
  book: OrderBook,
  outlook: Outlook,
  today: Date,
) -> Bool {
  opaque
  is_planned_rightly(placed, recipient, book.of_household(recipient.household_id), outlook, today)
}

spec fn times_listed(lists: Lists, item: Mail) -> Int {
  lists.loading.sum(load => load.count(mail => mail == item))
    + lists.holding.count(held => held.mail == item)
}

// The lists that are sent know an item by its id.
pub spec fn times_listed_by_id(lists: Lists, id: ItemId) -> Int {
  lists.loading.sum(load => load.count(mail => mail.id == id))
    + lists.holding.count(held => held.mail.id == id)
}
