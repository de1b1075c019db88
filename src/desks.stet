// All that the lists are worked out from. Both lists, and the check of a departure, start here.
import sql
import time { Date }
import server/db { Tx }
import server/http { SignedIn }
import ./access { HouseholdId, ItemId }
import ./calendar
import ./orders
import ./placement { Holdup, is_best_call, is_why_ashore }
import ./sailings { NextBoats }
import ./sorting { Lists, Mail, OrderBook }
import ./timetable { Timetable }

// `book` has the orders of every household that has mail in `waiting`.
pub data Desk { today: Date, boats: NextBoats, waiting: List<Mail>, book: OrderBook }

pub fn load_all(edit tx: Tx, staff: SignedIn<Text>) -> Desk {
  claim if succeeds {
    any load(_, _, _, day) returned found {
      result == found and any calendar.today() returned now { day == now }
    }
  }

  load(edit tx, staff, access.waiting_mail(staff), calendar.today())
}

pub fn load(edit tx: Tx, staff: SignedIn<Text>, rows: sql.Rows<Mail>, today: Date) -> Desk {
  claim if succeeds {
    result.today == today
      and any sailings.next_boats(_, day) returned next { day == today and next == result.boats }
  }

  claim if succeeds {
    any Tx.all<Mail>(_, _) returned found { result.waiting == found }
  }

  // Each household's mail is sorted by all of that household's orders.
  claim if succeeds {
    any orders.load(_, _, ids, since) returned found {
      since == today
        and (every mail in result.waiting { ids.has(mail.recipient.household_id) })
        and every id: HouseholdId {
          (result.book.get(id) else []) == found.filter(order => order.household_id == id)
        }
    }
  }

  boats = sailings.next_boats(edit tx, today)
  waiting = tx.all<Mail>("select * from {rows} order by id")
  households = Set.of(waiting.map(mail => mail.recipient.household_id)).keys()
  filed = orders.load(edit tx, access.orders_for_routing(staff), households, since: today)
  Desk { today, boats, waiting, book: filed.group_by(order => order.household_id) }
}

pub fn Desk.sort(self) -> Lists {
  claim result.loading.size == @boats.arrivals.size
  claim every id: ItemId {
    sorting.times_listed_by_id(result, id) == @waiting.count(mail => mail.id == id)
  }

  claim every at, load in result.loading {
    every mail in load { @should_load(mail, @boats.arrivals[at].call()) }
  }

  claim every held in result.holding { @should_hold(held.mail, held.holdup) }

  sorting.sort_mail(@waiting, @book, Timetable(@boats.arrivals), @today)
}

pub spec fn Desk.should_load(self, mail: Mail, call: timetable.Call) -> Bool {
  opaque
  orders = @book.get(mail.recipient.household_id) else []
  @waiting.has(mail) and any arrival in @boats.arrivals {
    arrival.call() == call and is_best_call(arrival, mail.recipient, orders, @boats.arrivals)
  }
}

pub spec fn Desk.should_hold(self, mail: Mail, holdup: Holdup) -> Bool {
  opaque
  @waiting.has(mail)
    and is_why_ashore(
      holdup,
      mail.recipient,
      @book.get(mail.recipient.household_id) else [],
      @boats.arrivals,
      @today,
    )
}
