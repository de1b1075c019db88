import ./model { Place }
import ./samples { call, july }

type JulyDay = Int where 1 <= it <= 4
data Halt { at: Place, day: JulyDay, is_call: Bool }

fn Halt.arrival(self) -> Arrival {
  var arrival = call(LandingId(@at), @day)
  arrival.visit.is_call = @is_call
  arrival
}

// The claims say what the index has, but not in which order.
test "the index finds what a search from the top does" (halts: List<Halt>, sought: Halt) {
  timetable = Timetable(halts.map(halt => halt.arrival()))
  positions = List.filled_by(halts.size, at => at).filter(at => halts[at] == sought)
  expect timetable.positions_of(sought.arrival().visit).map(at => Int(at)) == positions
  expect timetable.first_call_at(LandingId(sought.at))
    == halts.find_where(halt => halt.is_call and halt.at == sought.at)

  var days = List<Date>()
  for halt in halts { days.push_unique(july(halt.day)) }
  expect timetable.days == days
}
