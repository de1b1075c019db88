// All that the lists are worked out from. Both lists, each boat's plan, a household's mail and the
// check of a departure start here.
import sql
import time { Date }
import server/db { Tx }
import server/http { SignedIn }
import ./access { HouseholdId, ItemId }
import ./boats { Outlook }
import ./calendar
import ./order_book { OrderBook }
import ./orders
import ./placement { is_best_call }
import ./planning { Planner }
import ./sailings
import ./sorting { Held, Lists, Mail, is_right }
import ./timetable

// `book` has every order that could move the mail in `waiting`.
pub data Desk { today: Date, outlook: Outlook, waiting: List<Mail>, book: OrderBook }

pub fn read_all(edit tx: Tx, staff: SignedIn<Text>) -> Desk {
  claim if succeeds {
    any read_for_staff(_, _, _, day) returned found { result == found and calendar.is_today(day) }
  }

  read_for_staff(edit tx, staff, access.waiting_mail(staff), calendar.today())
}

pub fn read_for_staff(
  edit tx: Tx,
  staff: SignedIn<Text>,
  rows: sql.Rows<Mail>,
  today: Date,
) -> Desk {
  claim if succeeds {
    any read_desk(_, _, _, day) returned found { result == found and day == today }
  }

  read_desk(edit tx, rows, access.orders_for_routing(staff), today)
}

// The part of a household's mail that the caller may see. Only the caller's own orders and their
// household's can move it, so no others are read.
pub fn read_for_household(edit tx: Tx, caller: SignedIn<Text>, id: HouseholdId) -> Desk {
  claim if succeeds {
    any read_desk(_, _, _, day) returned found { result == found and calendar.is_today(day) }
  }

  rows = access.represented_mail(caller).where("household_id = {id}")
  read_desk(edit tx, rows, access.orders(caller).read_only(), calendar.today())
}

fn read_desk(
  edit tx: Tx,
  rows: sql.Rows<Mail>,
  order_rows: sql.Rows<access.Orders>,
  today: Date,
) -> Desk {
  claim if succeeds {
    result.today == today and any sailings.read_outlook(_, day) returned found {
      day == today and found == result.outlook
    }
  }

  claim if succeeds {
    any Tx.all<Mail>(_, _) returned found { result.waiting == found }
  }

  // Each household's mail is sorted by all of that household's orders that were read.
  claim if succeeds {
    any orders.read_for_households(_, _, ids, since) returned found {
      since == today
        and (every mail in result.waiting { ids.has(mail.recipient.household_id) })
        and every id: HouseholdId {
          result.book.of_household(id) == found.filter(order => order.household_id == id)
        }
    }
  }

  outlook = sailings.read_outlook(edit tx, today)
  waiting = tx.all<Mail>("select * from {rows} order by id")
  households = Set.of(waiting.map(mail => mail.recipient.household_id)).keys()
  filed = orders.read_for_households(edit tx, order_rows, households, since: today)
  Desk { today, outlook, waiting, book: OrderBook(filed) }
}

// A desk, with the lists that its mail has been sorted into.
pub type SortedDesk { pub readonly desk: Desk, pub readonly lists: Lists }
  claim @lists.loading.size == @desk.outlook.arrivals.size
  claim every id: ItemId {
    sorting.times_listed_by_id(@lists, id) == @desk.waiting.count(mail => mail.id == id)
  }
  claim every at, load in @lists.loading {
    every mail in load { @desk.should_load(mail, @desk.outlook.arrivals[at].call()) }
  }
  claim every held in @lists.holding { @desk.should_hold(held) }
  // A held item's `planned` is the call that it's planned for.
  claim every held in @lists.holding {
    if held.holdup.planned is some(at) {
      @desk.outlook.arrivals.get(at) is some(arrival)
        and arrival.visit.is_call
        and @desk.waiting.has(held.mail)
        and @desk.is_planned(held.mail, arrival.call())
    }
  }
  // Only a next boat's call has mail to load.
  claim every at, arrival in @desk.outlook.arrivals {
    @lists.loading[at].is_empty()
      or (arrival.visit.is_call and @desk.outlook.leaves_on == arrival.leaves_on)
  }

// This is the slow part of a request, so each does it once.
pub fn Desk.sort(take self) -> SortedDesk {
  claim identical(result.desk, self)

  lists = sorting.sort_mail(@waiting, @book, Planner(@outlook), @today)
  SortedDesk { desk: self, lists }
}

pub spec fn Desk.should_load(self, mail: Mail, call: timetable.Call) -> Bool {
  opaque
  @waiting.has(mail) and any at, arrival in @outlook.arrivals {
    arrival.call() == call and is_right(:load(at), mail.recipient, @book, @outlook, @today)
  }
}

pub spec fn Desk.should_hold(self, held: Held) -> Bool {
  opaque
  @waiting.has(held.mail)
    and is_right(:hold(held.holdup), held.mail.recipient, @book, @outlook, @today)
}

pub spec fn Desk.is_planned(self, mail: Mail, call: timetable.Call) -> Bool {
  opaque
  orders = @book.of_household(mail.recipient.household_id)
  any arrival in @outlook.arrivals {
    arrival.call() == call and is_best_call(arrival, mail.recipient, orders, @outlook.arrivals)
  }
}

// An item is planned for one call at most. So no two plans have it, and the loading lists and a
// departure have it for that same call.
pub proof fn one_call_for_each_item(desk: Desk, mail: Mail, a: timetable.Call, b: timetable.Call) {
  require desk.is_planned(mail, a), desk.is_planned(mail, b) or desk.should_load(mail, b)

  claim a == b
}
