// The terms in which the claims about a whole command are written. They restate the game's rules,
// and no code uses them.
import ./game { Game }
import ./places { Place }
import ./trouble

// No mat has gained more than 0.2% of its best for each week that has passed.
pub spec fn regrew_slowly(before: Game, after: Game) -> Bool {
  weeks = after.week.number - before.week.number
  weeks >= 0 and every place: Place {
    after.pasture(place).lichen <= before.pasture(place).lichen + weeks * place.lichen * 2
  }
}

pub spec fn goes_bankrupt(before: Game, after: Game) -> Bool {
  not before.is_over() and after.ending() == game.Ending.bankrupt
}

pub spec fn is_warned_in_last_week(state: Game) -> Bool {
  state.week.season() == :autumn_winter
    and state.week.ends_season()
    and trouble.of(state).has(:debt)
}
