// Sorts the waiting mail into a loading list for each arrival, and one holding list.
import sql { Row }
import time { Date }
import ./access { HouseholdId, ItemId }
import ./forwarding { Order, Recipient }
import ./placement { Holdup, Placement, is_best_call, is_why_ashore, place }
import ./timetable { Timetable }

pub data Mail is Row { id: ItemId, description: Text, addressee: Text, recipient: Recipient }

// All of one recipient's items share their holdup.
pub data Held { mail: Mail, holdup: Frozen<Holdup> }

// `loading` has a list for each arrival, in the same order.
pub data Lists { loading: List<List<Mail>>, holding: List<Held> }

// Each household's orders, with its members' personal ones.
pub type OrderBook = Map<HouseholdId, List<Order>>

fn place_by_book(
  recipient: Recipient,
  book: OrderBook,
  timetable: Timetable,
  today: Date,
) -> Placement {
  claim result == place(recipient, book.get(recipient.household_id) else [], timetable, today)
  claim is_right(result, recipient, book, timetable, today)

  orders = book.get(recipient.household_id) else return place(recipient, [], timetable, today)
  place(recipient, orders, timetable, today)
}

pub fn sort_mail(waiting: [Mail], book: OrderBook, timetable: Timetable, today: Date) -> Lists {
  claim result.loading.size == timetable.arrivals.size

  // No item is lost, listed twice, altered or made up.
  claim every item: Mail {
    times_listed(result, item) == waiting.count(mail => mail == item)
  }

  claim every id: ItemId {
    times_listed_by_id(result, id) == waiting.count(mail => mail.id == id)
  }

  // Each is on the list that was chosen for its own recipient.
  claim every at, load in result.loading {
    every mail in load {
      place_by_book(mail.recipient, book, timetable, today) == :load(at)
    }
  }

  claim every held in result.holding {
    place_by_book(held.mail.recipient, book, timetable, today) == :hold(held.holdup)
  }

  // And that list is the one that the rules call for.
  claim every at, load in result.loading {
    every mail in load {
      waiting.has(mail) and is_right(:load(at), mail.recipient, book, timetable, today)
    }
  }

  claim every held in result.holding {
    waiting.has(held.mail)
      and is_right(:hold(held.holdup), held.mail.recipient, book, timetable, today)
  }

  var lists = Lists { loading: List.filled(timetable.arrivals.size, List<Mail>()), holding: [] }
  var placements = Map<Recipient, Placement>()
  for mail in waiting {
    invariant every recipient, placed in placements {
      placed == place_by_book(recipient, book, timetable, today)
        and is_right(placed, recipient, book, timetable, today)
    }

    if not placements.has(mail.recipient) {
      placements[mail.recipient] = place_by_book(mail.recipient, book, timetable, today)
    }

    match placements[mail.recipient] {
      :load(at) => lists.loading[at].push(mail)
      :hold(holdup) => lists.holding.push(Held { mail, holdup })
    }
  }

  lists
}

pub spec fn is_right(
  placed: Placement,
  recipient: Recipient,
  book: OrderBook,
  timetable: Timetable,
  today: Date,
) -> Bool {
  orders = book.get(recipient.household_id) else []
  arrivals = timetable.arrivals
  match placed {
    :load(at) => at < arrivals.size and is_best_call(arrivals[at], recipient, orders, arrivals)
    :hold(holdup) => is_why_ashore(holdup, recipient, orders, arrivals, today)
  }
}

spec fn times_listed(lists: Lists, item: Mail) -> Int {
  lists.loading.sum(load => load.count(mail => mail == item))
    + lists.holding.count(held => held.mail == item)
}

// The lists that are sent know an item by its id.
pub spec fn times_listed_by_id(lists: Lists, id: ItemId) -> Int {
  lists.loading.sum(load => load.count(mail => mail.id == id))
    + lists.holding.count(held => held.mail.id == id)
}
