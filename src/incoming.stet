// Tells a household what mail is coming, and when. It's sorted just as the office's lists are.
import json { Json }
import server/db { Tx }
import server/http { SignedIn }
import server/verbs { Verbs }
import ./access { HouseholdId, ItemId }
import ./desks { Desk, SortedDesk }
import ./people
import ./placement { Reason }
import ./request_limits
import ./sorting { Held, Mail }
import ./timetable { Arrival, Call, Planned, is_plan_for, plan_for }

pub fn add_routes(edit router: http.Router<Text>) {
  // It reads the whole timetable, as the lists do.
  router.with(request_limits.long_list, group => {
    group.query("GET /households/:id/mail", show_mail)
  })
}

// A line has either `planned` and `uncertain`, or `reason`.
data IncomingLine is Json {
  id: ItemId,
  description: Text,
  addressee: Text,
  planned: Planned?,
  uncertain: Bool?,
  reason: Reason?,
}

data Incoming is Json { items: List<IncomingLine> }

fn show_mail(caller: SignedIn<Text>, edit tx: Tx, id: HouseholdId) -> Incoming {
  claim if succeeds {
    any desks.read_for_household(_, who, asked) returned found {
      who == caller and asked == id and result.items == lines(found.sort())
    }
  }

  // Whoever may not ask gets 404, and not an empty list.
  _ = people.represented_household(edit tx, caller, id)
  Incoming { items: lines(desks.read_for_household(edit tx, caller, id).sort()) }
}

fn lines(sorted: SortedDesk) -> List<IncomingLine> {
  spec desk = sorted.desk

  // Each waiting item is there once, lowest id first, and nothing else is.
  claim every id: ItemId {
    result.count(line => line.id == id) == desk.waiting.count(mail => mail.id == id)
  }

  claim every i in 1..result.size { result[i - 1].id.value <= result[i].id.value }

  // Nobody rows out to a call that their item isn't planned for, or stays home from one that it is.
  // And nobody rows out to a boat that may not come without having been warned.
  claim every line in result {
    any mail in desk.waiting { tells_of(line, mail, desk) }
  }

  // A reason is the one on the holding list.
  claim every line in result {
    if line.reason is some(reason) {
      any held in sorted.lists.holding { held.mail.id == line.id and held.holdup.reason == reason }
    }
  }

  arrivals = sorted.desk.outlook.arrivals
  var found = sorted.lists.holding.map(held => held_line(held, arrivals))
  prove every held in sorted.lists.holding {
    desk.waiting.has(held.mail) and tells_of(held_line(held, arrivals), held.mail, desk)
  }

  for at, load in sorted.lists.loading {
    invariant every id: ItemId {
      found.count(line => line.id == id)
        == sorted.lists.holding.count(held => held.mail.id == id)
          + sorted.lists.loading[..at].sum(done => done.count(mail => mail.id == id))
    }

    invariant every line in found {
      any mail in desk.waiting { tells_of(line, mail, desk) }
    }

    prove every mail in load {
      desk.waiting.has(mail) and desk.is_planned(mail, arrivals[at].call())
    }

    found.append(load.map(mail => line_of(mail, arrivals[at], none)))
  }

  found.sort_by(line => line.id.value)
  found
}

fn held_line(held: Held, arrivals: [Arrival]) -> IncomingLine {
  at = held.holdup.planned else return line_of(held.mail, none, held.holdup.reason)
  line_of(held.mail, arrivals[at], none)
}

fn line_of(mail: Mail, planned: Arrival?, reason: Reason?) -> IncomingLine {
  IncomingLine {
    id: mail.id,
    description: mail.description,
    addressee: mail.addressee,
    planned: planned.map(arrival => plan_for(arrival)),
    uncertain: planned.map(arrival => arrival.is_doubtful or arrival.is_overdue),
    reason,
  }
}

// ## The rules, as the claims state them

spec fn tells_of(line: IncomingLine, mail: Mail, desk: Desk) -> Bool {
  line.id == mail.id
    and line.description == mail.description
    and line.addressee == mail.addressee
    and if line.planned is some(planned) {
      line.reason is none and any arrival in desk.outlook.arrivals {
        is_plan_for(planned, arrival)
          and desk.is_planned(mail, arrival.call())
          and line.uncertain == some(arrival.is_doubtful or arrival.is_overdue)
      }
    } else {
      line.reason is not none
        and line.uncertain is none
        and every call: Call { not desk.is_planned(mail, call) }
    }
}
