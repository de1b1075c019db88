// The postmaster reports a boat that has already sailed. The mail is at sea whatever the orders and
// the lists say now, so a report is only checked against the route and against what's waiting.
// The reply says which items have gone against their orders. recording.stet compares this with the
// crew's departure.
import error
import json { Json }
import time { Date }
import server/db { Tx }
import server/http { SignedIn }
import server/verbs { Verbs }
import ./access { ItemId, Postmaster, SailingId }
import ./calendar
import ./fields
import ./forwarding { Recipient, trail_on }
import ./order_book { OrderBook }
import ./orders
import ./recording { Load, may_leave }
import ./request_limits
import ./sailings
import ./sorting { Mail }
import ./turns

pub fn add_routes(edit router: http.Router<Text>) {
  router.with(request_limits.whole_cargo, group => {
    group.change("POST /sailings/:id/sailed", record)
  })
}

data Report is Json { departed_on: Date, loads: List<Load> }

data Sailed is Json {
  sailing_id: SailingId,
  departed_on: Date,
  item_count: Int,
  misdirected: List<ItemId>,
}

fn record(postmaster: Postmaster, edit tx: Tx, id: SailingId, report: Report) -> Sailed {
  // What's saved is just what the postmaster named, on a boat that could have left that day.
  claim if succeeds { recording.save returned _ }
  claim before recording.save(_, _, boat, day, loads) {
    boat == id and loads == report.loads and day == report.departed_on and may_leave(id, day, loads)
  }

  // That day has come, and all of it was found waiting.
  claim before recording.save(_, _, _, day, loads) {
    (any calendar.today() returned now { day <= now })
      and any read_waiting(_, _, _) returned found {
        every load in loads { load.item_ids.all(item => found.has(item)) }
      }
  }

  // Each item is judged by its household's orders, even those that have ended since it arrived.
  claim if succeeds {
    any read_waiting(_, _, _) returned found {
      any orders.read_for_households(_, _, asked, since) returned on_file {
        result.misdirected == misdirected(report.loads, found, OrderBook(on_file))
          and (every _, recipient in found { asked.has(recipient.household_id) })
          and every load in report.loads { since <= load.arrives_on }
      }
    }
  }

  // Nothing is read until it has its turn, so nothing that it has checked can change.
  claim before Tx.find(_, _, _) { turns.take_alone(_) returned _ }
  claim before Tx.all(_, _) { turns.take_alone(_) returned _ }

  turns.take_alone(edit tx)
  (staff, departed_on) = (http.caller_of_staff(postmaster), report.departed_on)
  if departed_on > calendar.today() { fail fields.invalid("departed_on", "is after today") }
  sailing = sailings.find_due(edit tx, id, departed_on)
  ids = recording.named_items(report.loads)
  recording.check_calls(edit tx, sailing, departed_on, report.loads)

  recipients = read_waiting(edit tx, staff, ids)
  if ids.first_where(item => not recipients.has(item)) is some(item) {
    fail error.conflict("Item {item.value} isn't waiting.", code: "not_waiting")
  }

  households = Set.of(recipients.values().map(recipient => recipient.household_id)).keys()
  filed = orders.read_for_households(
    edit tx,
    access.orders(staff).read_only(),
    households,
    since: departed_on,
  )

  recording.save(edit tx, staff, id, departed_on, report.loads)
  Sailed {
    sailing_id: id,
    departed_on,
    item_count: ids.size,
    misdirected: misdirected(report.loads, recipients, OrderBook(filed)),
  }
}

// Whom each of these items is for. One that has gone, or doesn't exist, is left out.
fn read_waiting(edit tx: Tx, staff: SignedIn<Text>, ids: [ItemId]) -> Map<ItemId, Recipient> {
  waiting = tx.all<Mail>("select * from {access.waiting_mail(staff)} where id = any({ids})")
  Map.of(waiting, mail => (mail.id, mail.recipient))
}

fn misdirected(loads: [Load], recipients: Map<ItemId, Recipient>, book: OrderBook) -> List<ItemId> {
  proved require every load in loads {
    every item in load.item_ids { recipients.has(item) }
  }

  // The postmaster is told of every item that its recipient's orders don't send there.
  claim every load in loads {
    every item in load.item_ids {
      if not is_expected(recipients[item], load, book) { result.has(item) }
    }
  }

  // And of no other.
  claim every item in result {
    any load in loads {
      load.item_ids.has(item) and not is_expected(recipients[item], load, book)
    }
  }

  claim result.map(item => item.value).is_sorted()

  var found = List<ItemId>()
  for load in loads { found.append(misdirected_in(load, recipients, book)) }

  found.sorted_by(item => item.value)
}

// Many items share a recipient, so each recipient's orders are followed once.
fn misdirected_in(load: Load, recipients: Map<ItemId, Recipient>, book: OrderBook) -> List<ItemId> {
  claim every item: ItemId {
    result.has(item) == (load.item_ids.has(item) and not is_expected(recipients[item], load, book))
  }

  var answers = Map<Recipient, Bool>(), found = List<ItemId>()
  for item in load.item_ids {
    invariant every recipient, answer in answers { answer == is_expected(recipient, load, book) }

    recipient = recipients[item]
    if not answers.has(recipient) { answers[recipient] = is_led_there(recipient, load, book) }
    if not answers[recipient] { found.push(item) }
  }

  found
}

fn is_led_there(recipient: Recipient, load: Load, book: OrderBook) -> Bool {
  claim result == is_expected(recipient, load, book)

  theirs = book.of_household(recipient.household_id)
  trail_on(load.arrives_on, recipient, theirs).end == :at(load.landing_id)
}

// ## The rules, as the claims state them

spec fn is_expected(recipient: Recipient, load: Load, book: OrderBook) -> Bool {
  opaque
  theirs = book.of_household(recipient.household_id)
  trail_on(load.arrives_on, recipient, theirs).end is :at(landing) and landing == load.landing_id
}
