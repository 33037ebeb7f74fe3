// The orders that the player has planned for each season. They're kept apart from the game, so that
// planning can't change it.
import ./calendar { Season, Week }
import ./game { Order }

pub type Plans {
  pub readonly by_season: Map<Season, List<Order>>,
  pub readonly taken: Set<Int>,  // the numbers of the weeks whose plans were given or skipped
}
  claim every method { @taken.has_all(old @taken) }

pub fn Plans.new() -> Plans { Plans { by_season: Map(), taken: Set() } }

// A season with no plan has no orders.
pub fn Plans.orders(self, season: Season) -> List<Order> { @by_season.get(season) else [] }

pub fn Plans.set(edit self, season: Season, take orders: List<Order>) {
  @by_season[season] = orders
}

pub fn Plans.due(self, week: Week) -> List<Order> {
  claim result.is_empty() or (week.of_season() == 1 and not @taken.has(week.number))

  if week.of_season() == 1 and not @taken.has(week.number) { @orders(week.season()) } else { [] }
}

// Returns the orders that are due. If there are any, their season has no more until next year.
pub fn Plans.take_due(edit self, week: Week) -> List<Order> {
  orders = @due(week)
  if not orders.is_empty() { @taken.add(week.number) }
  orders
}
