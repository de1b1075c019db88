// Orders by household, so that a recipient's can be found without going through everybody's.
import ./access { HouseholdId }
import ./forwarding { Order }

pub type OrderBook { by_household: Map<HouseholdId, List<Order>> }

pub fn OrderBook.new(orders: [Order]) -> OrderBook {
  claim every id: HouseholdId {
    result.of_household(id) == orders.filter(order => order.household_id == id)
  }

  OrderBook { by_household: orders.group_by(order => order.household_id) }
}

// The household's orders, with its members' personal ones.
pub fn OrderBook.of_household(self, id: HouseholdId) -> [Order] { @by_household.get(id) else [] }
