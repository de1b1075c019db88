// The routes for the next boats' loading lists and the holding list. Those aren't stored, so they
// always follow the latest orders and sailings.
import json { Json }
import time { Date }
import server/db { Tx }
import server/http
import server/verbs { Verbs }
import ./access { Crew, ItemId, LandingId, Sorter }
import ./desks { SortedDesk }
import ./holding_list { HeldLine, HoldingList }
import ./landings
import ./loading_lists { LoadingList, LoadingLists, times_loaded }
import ./placement { Reason }
import ./request_limits

pub fn add_routes(edit router: http.Router<Text>) {
  // A list isn't paged, since an item could then slip between two pages.
  router.with(request_limits.long_list, group => {
    group.query("GET /lists", show_both_lists)
    group.query("GET /loading-lists", show_loading_lists)
    group.query("GET /holding-list", show_holding_list)
  })
}

fn show_loading_lists(crew: Crew, edit tx: Tx) -> LoadingLists {
  claim if succeeds {
    any desks.read_all(_, _) returned found {
      any landings.names(_) returned names {
        result == loading_lists.for_next_boats(found.sort(), names)
      }
    }
  }

  desk = desks.read_all(edit tx, crew.caller)
  loading_lists.for_next_boats(desk.sort(), landings.names(edit tx))
}

data Filter is http.Query { reason: Reason? }

fn show_holding_list(sorter: Sorter, edit tx: Tx, filter: Filter) -> HoldingList {
  claim if succeeds {
    any desks.read_all(_, _) returned found {
      any landings.names(_) returned names {
        result == holding_list.build(found.sort(), names, filter.reason)
      }
    }
  }

  desk = desks.read_all(edit tx, sorter.caller)
  holding_list.build(desk.sort(), landings.names(edit tx), filter.reason)
}

data BothLists is Json { leaves_on: Date?, lists: List<LoadingList>, holding: List<HeldLine> }

// A query sees the database as it was at one moment, and the desk is read once, with one date.
fn show_both_lists(sorter: Sorter, edit tx: Tx) -> BothLists {
  claim if succeeds {
    any desks.read_all(_, _) returned found {
      any landings.names(_) returned names { result == both_lists(found.sort(), names) }
    }
  }

  desk = desks.read_all(edit tx, sorter.caller)
  both_lists(desk.sort(), landings.names(edit tx))
}

fn both_lists(sorted: SortedDesk, names: Map<LandingId, Text>) -> BothLists {
  spec desk = sorted.desk
  claim result.leaves_on == desk.outlook.leaves_on
  claim result.lists == loading_lists.for_next_boats(sorted, names).lists
  claim result.holding == holding_list.build(sorted, names, none).items

  // One printout has each waiting item once, and has nothing else.
  claim every id: ItemId {
    times_loaded(result.lists, id) + result.holding.count(line => line.id == id)
      == desk.waiting.count(mail => mail.id == id)
  }

  LoadingLists { leaves_on, lists } = loading_lists.for_next_boats(sorted, names)
  BothLists { leaves_on, lists, holding: holding_list.build(sorted, names, none).items }
}

// ## The rules, as the claims state them

// Between them, the two replies have each waiting item once, and have nothing else.
pub proof fn each_item_is_on_one_list(sorted: SortedDesk, names: Map<LandingId, Text>, id: ItemId) {
  claim if loading_lists.for_next_boats(sorted, names) returns loading {
    if holding_list.build(sorted, names, none) returns holding {
      times_loaded(loading.lists, id) + holding.items.count(line => line.id == id)
        == sorted.desk.waiting.count(mail => mail.id == id)
    }
  }
}
