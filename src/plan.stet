// The orders that the player has planned for each season. They're kept apart from the game, so that
// planning can't change it.
import ./calendar { Season, Week }
import ./game { Order }

pub type Plans {
  pub readonly by_season: Map<Season, List<Order>>,
  pub readonly given: Set<Week>,    // the weeks whose plans were given or cut short
  pub readonly skipped: Set<Week>,  // and those whose plans were skipped
}
  claim every method except [go_back_to] { @given.has_all(old @given) }
  claim every method { @skipped.has_all(old @skipped) }

pub fn Plans.new() -> Plans { Plans { by_season: Map(), given: Set(), skipped: Set() } }

// A season with no plan has no orders.
pub fn Plans.orders(self, season: Season) -> List<Order> { @by_season.get(season) else [] }

pub fn Plans.set(edit self, season: Season, take orders: List<Order>) {
  @by_season[season] = orders
}

pub fn Plans.due(self, week: Week) -> List<Order> {
  spec is_used_up = @given.has(week) or @skipped.has(week)
  claim if week.of_season() == 1 and not is_used_up {
    result == @orders(week.season())
  } else {
    result.is_empty()
  }

  if week.of_season() > 1 or @given.has(week) or @skipped.has(week) { return [] }
  @orders(week.season())
}

// Returns the orders that are due. If there are any, their season has no more until next year.
pub fn Plans.take_due(edit self, week: Week) -> List<Order> {
  orders = @due(week)
  if not orders.is_empty() { @given.add(week) }
  orders
}

// Returns whether a plan was due.
pub fn Plans.skip(edit self, week: Week) -> Bool {
  is_due = not @due(week).is_empty()
  if is_due { @skipped.add(week) }
  is_due
}

// Makes the plans of later weeks due again, unless they were skipped. Undo never goes back past a
// planned order that was carried out, so any that this revives had stopped with none.
pub fn Plans.go_back_to(edit self, week: Week) { @given.retain(each => each.number <= week.number) }
