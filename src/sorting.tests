import ./access { LandingId, OrderId }
import ./forwarding { Instruction, Order }
import ./model { Fate, Form, Place, Whose }
import ./placement { Reason }
import ./samples { berg, call, hansens, home, island, july, kari, ola, order, station }
import ./timetable { Arrival }

fn letters(recipients: [Recipient]) -> List<Mail> {
  List.filled_by(recipients.size, i => Mail {
    id: ItemId(i),
    description: "letter",
    addressee: "someone",
    recipient: recipients[i],
  })
}

fn planner_for(arrivals: [Arrival]) -> Planner {
  Planner(Outlook { leaves_on: arrivals.map(arrival => arrival.leaves_on).min(), arrivals })
}

test "a family's mail is split among the lists" {
  orders = [order(1, hansens, home, :forward(island)), order(2, kari, home, :hold)]
  mail = letters([ola, kari, berg, hansens, ola])
  boat = [call(home, 1), call(island, 2), call(station, 3)]
  lists = sort_mail(mail, OrderBook(orders), planner_for(boat), july(1))
  expect lists.loading.map(load => load.map(item => item.id.value)) == [[2], [0, 3, 4], []]
  expect lists.holding.map(held => (held.mail.id.value, held.holdup.reason)) == [(1, :on_hold)]
}

// ## Against the plain model

type JulyDay = Int where 1 <= it <= 4
data Dated { form: Form, first: JulyDay, last: JulyDay? }
data Halt { at: Place, day: JulyDay, is_call: Bool }

fn model_fate(who: Whose, forms: [Dated], day: JulyDay) -> Fate {
  in_force = forms.filter(dated => dated.first <= day <= (dated.last else day))
  model.fate(who, 1, in_force.map(dated => dated.form))
}

fn recipient_of(who: Whose) -> Recipient {
  match who {
    :ola => ola
    :kari => kari
    :hansens => hansens
    :berg => berg
  }
}

fn order_of(id: Int, dated: Dated) -> Order {
  form = dated.form
  instruction: Instruction = match form.wish {
    :forward(to) => :forward(LandingId(to))
    :hold => :hold
    :stay => :stay
  }

  Order {
    ..order(id, recipient_of(form.whose), LandingId(form.at), instruction),
    starts_on: july(dated.first),
    ends_on: dated.last.map(last => july(last)),
  }
}

test "the lists agree with a plain model" (forms: List<Dated>, halts: List<Halt>) {
  orders = List.filled_by(forms.size, i => order_of(i, forms[i]))
  arrivals = halts.map(halt => {
    var arrival = call(LandingId(halt.at), halt.day)
    arrival.visit.is_call = halt.is_call
    arrival
  })

  mail = letters(Whose.all.map(who => recipient_of(who)))
  lists = sort_mail(mail, OrderBook(orders.reversed()), planner_for(arrivals), july(1))

  for i, who in Whose.all {
    met = halts.filter(halt => halt.is_call and model_fate(who, forms, halt.day) == :at(halt.at))
    expected = met.min_by(halt => halt.day).map(halt => halts.find(halt) else panic("it's there"))
    expect lists.loading.find_where(load => load.has(mail[i])) == expected

    held = lists.holding.filter(held => held.mail == mail[i])
    expect held.size == if expected is none { 1 } else { 0 }
    if held.first() is some(first) {
      fate = model_fate(who, forms, first.holdup.day.day)
      expect (first.holdup.reason is :on_hold) == (fate is :held)
      expect (first.holdup.reason is :forwarding_loop) == (fate is :looping)
    }
  }
}

// ## With boats that leave on different days

data Boat { leaves: JulyDay, is_doubtful: Bool, halts: List<Halt> }
data Stop { boat: Int, leaves: JulyDay, is_doubtful: Bool, halt: Halt }

// The position of the stop that the mail is planned for.
fn model_plan(who: Whose, forms: [Dated], stops: [Stop]) -> Size? {
  able = stops.filter(
    stop => stop.halt.is_call and model_fate(who, forms, stop.halt.day) == :at(stop.halt.at)
  )
  counted =
    able.filter(stop => not (stop.is_doubtful and able.any(other => other.leaves < stop.leaves)))
  stops.find(try counted.min_by(stop => (stop.halt.day, stop.leaves, stop.boat)))
}

// Why none of these stops takes the mail, and the day that shows it.
fn model_reason(who: Whose, forms: [Dated], stops: [Stop]) -> (Reason, Int) {
  halts = stops.map(stop => stop.halt)
  fates = halts.map(halt => model_fate(who, forms, halt.day))
  if fates.find(:looping) is some(at) { return (:forwarding_loop, halts[at].day) }
  if halts.first_where(halt => model_fate(who, forms, halt.day) == :at(halt.at)) is some(halt) {
    return (:out_of_season, halt.day)
  }

  missed = halts.first_where(halt => halt.is_call and fates.has(:at(halt.at)))
  day = missed?.day else halts.map(halt => halt.day).min() else 1
  match model_fate(who, forms, day) {
    :held => (:on_hold, day)
    :looping => (:forwarding_loop, day)
    :at(_) if halts.is_empty() => (:no_sailing, day)
    :at(_) => (if missed is none { :no_call } else { :elsewhere }, day)
  }
}

test "plans and reasons agree with a plain model" (forms: List<Dated>, boats: List<Boat>) {
  var stops = List<Stop>()
  for id, boat in boats {
    for halt in boat.halts {
      stops.push(Stop { boat: id, leaves: boat.leaves, is_doubtful: boat.is_doubtful, halt })
    }
  }

  arrivals = stops.map(stop => {
    var arrival = call(LandingId(stop.halt.at), stop.halt.day, stop.boat, stop.leaves)
    arrival.visit.is_call = stop.halt.is_call
    Arrival { ..arrival, is_doubtful: stop.is_doubtful }
  })

  book = OrderBook(List.filled_by(forms.size, i => order_of(i, forms[i])))
  mail = letters(Whose.all.map(who => recipient_of(who)))
  lists = sort_mail(mail, book, planner_for(arrivals), july(1))
  next = stops.filter(stop => stops.all(other => stop.leaves <= other.leaves))

  for i, who in Whose.all {
    planned = model_plan(who, forms, stops)
    if planned is some(at) and next.has(stops[at]) {
      expect lists.loading[at].has(mail[i])
      continue
    }

    var why = model_reason(who, forms, if planned is none { stops } else { next })
    if planned is some(at) {
      is_stopped = model_plan(who, forms, next) is none and why.0 is :on_hold | :forwarding_loop
      if not is_stopped { why = (:later_boat, stops[at].halt.day) }
    }

    held = lists.holding.first_where(held => held.mail == mail[i]) else panic("it isn't held")
    expect held.holdup.planned == planned and (held.holdup.reason, Int(held.holdup.day.day)) == why
  }
}
