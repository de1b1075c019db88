// Shows the crew what's planned for any one open sailing, even if it isn't a next boat.
import json { Json }
import time { Date }
import server/db { Tx }
import server/http
import server/verbs { Verbs }
import ./access { Crew, LandingId, SailingId }
import ./boats { Sailing }
import ./desks { SortedDesk }
import ./landings
import ./loading_lists { LoadingList, call_of, describes }
import ./request_limits
import ./sailings

pub fn add_routes(edit router: http.Router<Text>) {
  router.with(request_limits.long_list, group => group.query("GET /sailings/:id/plan", show_plan))
}

data BoatPlan is Json { leaves_on: Date, provisional: Bool, lists: List<LoadingList> }

fn show_plan(crew: Crew, edit tx: Tx, id: SailingId) -> BoatPlan {
  claim if succeeds {
    any sailings.find_open(_, asked) returned boat {
      asked == id and any desks.read_all(_, _) returned found {
        any landings.names(_) returned names { result == boat_plan(found.sort(), boat, names) }
      }
    }
  }

  sailing = sailings.find_open(edit tx, id)
  desk = desks.read_all(edit tx, crew.caller)
  boat_plan(desk.sort(), sailing, landings.names(edit tx))
}

fn boat_plan(sorted: SortedDesk, sailing: Sailing, names: Map<LandingId, Text>) -> BoatPlan {
  // The sailing and the desk were read at the same moment.
  require every arrival in sorted.desk.outlook.arrivals {
    if arrival.sailing_id == sailing.id {
      arrival.leaves_on == sailing.leaving_day(sorted.desk.today)
    }
  }

  spec desk = sorted.desk
  claim result.leaves_on == sailing.leaving_day(desk.today)
  claim result.provisional == (desk.outlook.leaves_on != result.leaves_on)
  claim result.lists == loading_lists.for_boats(sorted, :only(sailing.id), names)

  // A later boat's plan is provisional, and a next boat's is its loading lists.
  claim if result.provisional { loading_lists.is_later(sailing.id, desk.outlook) }
  claim if not result.provisional {
    if loading_lists.for_boats(sorted, :next, names) returns next {
      result.lists == next.filter(list => list.sailing_id == sailing.id)
    }
  }

  // No crew is told to expect an item that's planned for another call, or for none.
  claim every list in result.lists {
    list.sailing_id == sailing.id and every line in list.items {
      any mail in desk.waiting {
        describes(line, mail) and desk.is_planned(mail, call_of(list))
      }
    }
  }

  leaves_on = sailing.leaving_day(sorted.desk.today)
  provisional = sorted.desk.outlook.leaves_on != leaves_on
  proof if not provisional {
    loading_lists.next_boat_has_same_lists(desk.outlook.arrivals.size, sorted, sailing.id, names)
  }

  lists = loading_lists.for_boats(sorted, :only(sailing.id), names)
  BoatPlan { leaves_on, provisional, lists }
}
