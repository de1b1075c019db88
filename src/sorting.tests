import ./access { LandingId, OrderId }
import ./forwarding { Instruction }
import ./samples { berg, call, hansens, home, island, july, kari, ola, order, station }

fn letters(recipients: [Recipient]) -> List<Mail> {
  List.filled_by(recipients.size, i => Mail {
    id: ItemId(i),
    description: "letter",
    addressee: "someone",
    recipient: recipients[i],
  })
}

test "a family's mail is split among the lists" {
  orders = [order(1, hansens, home, :forward(island)), order(2, kari, home, :hold)]
  mail = letters([ola, kari, berg, hansens, ola])
  boat = [call(home, 1), call(island, 2), call(station, 3)]
  lists = sort_mail(mail, orders.group_by(order => order.household_id), boat, july(1))
  expect lists.loading.map(load => load.map(item => item.id.value)) == [[2], [0, 3, 4], []]
  expect lists.holding.map(held => (held.mail.id.value, held.holdup.reason)) == [(1, :on_hold)]
}

// ## A plain model, written from NOTES.md
// Its world is small, so that random orders often meet.

type Place = Int where 1 <= it <= 3
type JulyDay = Int where 1 <= it <= 4
type Whose = ola | kari | hansens | berg
type Wish = forward(Place) | hold | stay
data Form { whose: Whose, at: Place, wish: Wish, first: JulyDay, last: JulyDay? }
data Halt { at: Place, day: JulyDay, is_call: Bool }
type Fate = at(Place) | held | looping

fn model_fate(who: Whose, forms: [Form], day: JulyDay) -> Fate {
  var at: Place = 1, has_followed_own = false
  for _ in 0..=forms.size {  // Only a loop can take more steps than there are forms.
    here = forms.filter(form => form.at == at and form.first <= day <= (form.last else day))
    var mine = here.filter(form => form.whose == who)
    if not mine.is_empty() {
      has_followed_own = true
    } else if who is :ola | :kari and not has_followed_own {
      mine = here.filter(form => form.whose is :hansens)
    }

    if mine.any(form => form.wish is :hold) { return :held }
    :forward(next) = (mine.last() else return :at(at)).wish else return :at(at)
    at = next
  }

  :looping
}

fn recipient_of(who: Whose) -> Recipient {
  match who {
    :ola => ola
    :kari => kari
    :hansens => hansens
    :berg => berg
  }
}

fn order_of(id: Int, form: Form) -> Order {
  instruction: Instruction = match form.wish {
    :forward(to) => :forward(LandingId(to))
    :hold => :hold
    :stay => :stay
  }

  Order {
    ..order(id, recipient_of(form.whose), LandingId(form.at), instruction),
    starts_on: july(form.first),
    ends_on: form.last.map(last => july(last)),
  }
}

test "the lists agree with a plain model" (forms: List<Form>, halts: List<Halt>) {
  orders = List.filled_by(forms.size, i => order_of(i, forms[i]))
  arrivals = halts.map(halt => {
    var arrival = call(LandingId(halt.at), halt.day)
    arrival.visit.is_call = halt.is_call
    arrival
  })

  mail = letters(Whose.all.map(who => recipient_of(who)))
  lists =
    sort_mail(mail, orders.reversed().group_by(order => order.household_id), arrivals, july(1))

  for i, who in Whose.all {
    met = halts.filter(halt => halt.is_call and model_fate(who, forms, halt.day) == :at(halt.at))
    expected = met.min_by(halt => halt.day).map(halt => halts.find(halt) else panic("it's there"))
    expect lists.loading.find_where(load => load.has(mail[i])) == expected

    held = lists.holding.filter(held => held.mail == mail[i])
    expect held.size == if expected is none { 1 } else { 0 }
    if held.first() is some(first) {
      fate = model_fate(who, forms, first.holdup.day.day)
      expect (first.holdup.reason is :on_hold) == (fate is :held)
      expect (first.holdup.reason is :forwarding_loop) == (fate is :looping)
    }
  }
}
