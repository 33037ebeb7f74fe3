// The orders that the player has planned for each season. They're kept apart from the game, so that
// planning can't change it.
import ./calendar { Season }
import ./game { Order }

pub type Plans { by_season: Map<Season, List<Order>> }

pub fn Plans.new() -> Plans { Plans { by_season: Map() } }

// A season with no plan has no orders.
pub fn Plans.orders(self, season: Season) -> List<Order> { @by_season.get(season) else [] }

pub fn Plans.set(edit self, season: Season, take orders: List<Order>) {
  @by_season[season] = orders
}
