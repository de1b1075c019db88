// Tells a household what mail is coming, and when. It's sorted just as the office's lists are.
import json { Json }
import server/db { Tx }
import server/http { SignedIn }
import server/verbs { Verbs }
import ./access { HouseholdId, ItemId }
import ./desks { Desk }
import ./lists { Planned, plan_for }
import ./orders
import ./placement { Reason }
import ./sorting { Held, Mail }
import ./timetable { Arrival }

pub fn add_routes(edit router: http.Router<Text>) {
  // It reads the whole timetable, as the lists do.
  router.with(http.Options { cpu: 10s }, group => {
    group.query("GET /households/:id/mail", show_mail)
  })
}

// A line has either `planned` or `reason`.
data Line is Json {
  id: ItemId,
  description: Text,
  addressee: Text,
  planned: Planned?,
  reason: Reason?,
}

data Incoming is Json { items: List<Line> }

fn show_mail(caller: SignedIn<Text>, edit tx: Tx, id: HouseholdId) -> Incoming {
  _ = orders.represented_household(edit tx, caller, id)
  Incoming { items: lines(desks.load_household(edit tx, caller, id)) }
}

fn lines(desk: Desk) -> List<Line> {
  sorted = desk.sort()
  arrivals = desk.outlook.arrivals
  var found = sorted.holding.map(held => held_line(held, arrivals))
  for at, load in sorted.loading {
    found.append(load.map(mail => line_of(mail, plan_for(arrivals[at]), none)))
  }

  found.sort_by(line => line.id.value)
  found
}

fn held_line(held: Held, arrivals: [Arrival]) -> Line {
  at = held.holdup.planned else return line_of(held.mail, none, held.holdup.reason)
  line_of(held.mail, plan_for(arrivals[at]), none)
}

fn line_of(mail: Mail, planned: Planned?, reason: Reason?) -> Line {
  Line { id: mail.id, description: mail.description, addressee: mail.addressee, planned, reason }
}
