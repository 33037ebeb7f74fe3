// The things that a herder would want to be woken for.
import ./game { Game }
import ./pasture
import ./places { Place }
import ./snow

// The two about digging don't line up with snow.Digging. The first begins partway through hard, and
// the second covers both severe and LOCKED.
pub table Trouble    | warning: Str {
  digging_short      | "The snow at the camp keeps the animals from digging up enough."
  digging_under_half | "The animals at the camp can dig up less than half of what they need."
  thin_lichen        | "The lichen at the camp is too thin to fill the animals."
  feed_low           | "The herd is relying on feed, and there's less than a week of it left."
  starving           | "One animal in ten is starving."
  scattered          | "Most of the herd is away from the camp."
  debt               | "Unless you sell, the trader will take the herd for your debts when winter begins."
}

// From this effort on, the snow costs the animals a fifth of their food.
const hungry_effort = 520

pub fn of(state: Game) -> List<Trouble> {
  // Snow that keeps a fifth of their food from the animals has one warning, whatever the feed.
  spec reach = snow.reach(state.pasture(state.camp).snow.effort())
  claim result.has(:digging_short) == (50 <= reach <= 80)
  claim result.has(:digging_under_half) == (reach < 50)

  Trouble.all.filter(trouble => holds(trouble, state))
}

// The troubles that the player has been shown, and where the camp was then.
pub data Known { troubles: List<Trouble>, camp: Place }

pub fn Known.new(state: Game) -> Known { Known { troubles: of(state), camp: state.camp } }

// The troubles that are new.
pub fn since(known: Known, state: Game) -> List<Trouble> {
  of(state).filter(trouble => not known.covers(trouble, state.camp))
}

pub fn has_new(known: Known, state: Game) -> Bool { not since(known, state).is_empty() }

// A warning about one pasture says nothing of another, and digging that has eased is no news.
fn Known.covers(self, trouble: Trouble, camp: Place) -> Bool {
  match trouble {
    :digging_short =>
      camp == @camp and (@troubles.has(:digging_short) or @troubles.has(:digging_under_half))
    :digging_under_half | :thin_lichen => camp == @camp and @troubles.has(trouble)
    :feed_low | :starving | :scattered | :debt => @troubles.has(trouble)
  }
}

// Whether playing this week would lose the herd to the trader.
pub fn is_last_chance(state: Game) -> Bool {
  holds(:debt, state) and state.week.next().begins_winter()
}

fn holds(trouble: Trouble, state: Game) -> Bool {
  (herd, land) = (state.herd, state.pasture(state.camp))
  match trouble {
    :digging_short => land.snow.effort() >= hungry_effort and land.snow.digging() == :hard
    :digging_under_half => land.snow.digging() is :severe | :locked
    :thin_lichen => land.lichen_percent() < pasture.thin_percent
      and lacks_greens(land, herd.appetite_at(state.camp))
    :feed_low => state.store.kilograms < state.fed_last_week
      and state.store.runs_short(land, herd.appetite_at(state.camp))
    :starving => herd.starving() * 10 >= herd.size()
    :scattered => herd.count_at(state.camp) * 2 < herd.size()
    :debt => match state.week.season() {
      :autumn => state.crowns - 2 * game.living_cost < -game.credit_limit
      :autumn_winter => state.crowns - game.living_cost < -game.credit_limit
      else => false
    }
  }
}

fn lacks_greens(land: pasture.Pasture, appetite: Size) -> Bool {
  land.offer(appetite).greens < appetite / 2
}
