// The rules that hold whatever is typed, for the claims of Session.answer and the functions that it
// calls. They restate the code and are never run, so keep them independent of it.
//
// `typed` is the command that a line was read as, or none if it wasn't understood. `before` and
// `after` are how things stood on either side of that line.
import ./calendar { Week }
import ./command { Command }
import ./game { Game, Order }
import ./places { Place }
import ./plan { Plans }
import ./session { Session }
import ./trouble

pub spec fn command_in(line: Str) -> Command? {
  if command.parse(line) returns wish { wish } else { none }
}

pub spec fn is_order(typed: Command?) -> Bool { typed is some(:order(_)) }

spec fn is_obeyed(typed: Command?, state: Game) -> Bool {
  typed is some(:order(order)) and state.allows(order)
}

spec fn passes_time(typed: Command?) -> Bool { typed is some(:next | :week | :year) }

// Orders

// A look, a plan, a skip or an order that's refused costs nothing.
pub spec fn only_play_changes_the_game(typed: Command?, before: Game, after: Game) -> Bool {
  identical(after, before)
    or is_obeyed(typed, before)
    or passes_time(typed)
    or typed == Command.undo
}

// The order is the one that was typed, or else it's in the plan that's due in this week.
pub spec fn was_asked_for(order: Order, week: Week, typed: Command?, plans: Plans) -> Bool {
  typed == Command.order(order) or (passes_time(typed) and plans.due(week).has(order))
}

// Lichen

// It comes back no faster than the weeks pass. Only undo can turn them back, and it adds to no mat.
pub spec fn lichen_only_comes_back_slowly(typed: Command?, before: Game, after: Game) -> Bool {
  if typed == Command.undo {
    every place: Place { after.pasture(place).lichen <= before.pasture(place).lichen }
  } else {
    regrew_slowly(before, after)
  }
}

// No mat has gained more than 0.2% of its best for each week that has passed.
pub spec fn regrew_slowly(before: Game, after: Game) -> Bool {
  weeks = after.week.number - before.week.number
  weeks >= 0 and every place: Place {
    after.pasture(place).lichen <= before.pasture(place).lichen + weeks * place.lichen * 2
  }
}

// Debt

// Undo is let off, since it only puts back a game that the player has already had.
pub spec fn trader_never_comes_unwarned(typed: Command?, before: Game, after: Game) -> Bool {
  if goes_bankrupt(before, after) { is_warned_in_last_week(before) or typed == Command.undo }
}

pub spec fn goes_bankrupt(before: Game, after: Game) -> Bool {
  not before.is_over() and after.ending() == game.Ending.bankrupt
}

pub spec fn is_warned_in_last_week(state: Game) -> Bool {
  state.week.season() == :autumn_winter
    and state.week.ends_season()
    and trouble.of(state).has(:debt)
}

// Plans

// A skip leaves nothing due, no other line skips a plan, and nothing brings a skipped one back.
pub spec fn skip_drops_the_due_plan_for_good(
  typed: Command?,
  before: Session,
  after: Session,
) -> Bool {
  today = after.state.week
  (typed != Command.skip or after.plans.due(today).is_empty())
    and after.plans.skipped.has_all(before.plans.skipped)
    and every week in after.plans.skipped {
      before.plans.skipped.has(week) or (typed == Command.skip and week == today)
    }
}

// A plan that was given only comes back if its week is ahead again, and one that's beyond undo
// stays so.
pub spec fn given_plans_stay_given(before: Session, after: Session) -> Bool {
  every week in before.plans.given {
    (after.plans.given.has(week) or week.number > after.state.week.number)
      and if is_plan_beyond_undo(week, before) { is_plan_beyond_undo(week, after) }
  }
}

// This week's plan was given, and undo can't go back to an earlier week to make it due again.
pub spec fn is_plan_beyond_undo(week: Week, session: Session) -> Bool {
  session.plans.given.has(week)
    and week.number <= session.state.week.number
    and if session.undo.last is some(change) {
      change.gave_plan or week.number <= change.before.week.number
    }
}

// No plan counts as given in a week that's still ahead. A new game has given none at all.
pub spec fn no_plan_is_used_up_early(before: Session, after: Session) -> Bool {
  if has_given_no_later_plan(before) { has_given_no_later_plan(after) }
}

spec fn has_given_no_later_plan(session: Session) -> Bool {
  every week in session.plans.given { week.number <= session.state.week.number }
}

// Undo

// What undo would take back is the last command that changed the game. An order can always be taken
// back unless it ended the game, and weeks that used up a plan never can.
pub spec fn undo_follows_the_last_change(typed: Command?, before: Session, after: Session) -> Bool {
  undo = after.undo
  if is_obeyed(typed, before.state) {
    undo.leads_to(before.state) and (undo.is_possible(after.state) or after.state.is_over())
  } else if passes_time(typed) and not is_passed_over(before, after) {
    undo.leads_to(before.state)
      and (undo.is_barred_by_plan() or identical(after.plans, before.plans))
  } else {
    typed == Command.undo or is_passed_over(before, after)
  }
}

// The line changed nothing in the game, so undo still reaches for the command before it.
spec fn is_passed_over(before: Session, after: Session) -> Bool {
  identical(after.undo, before.undo) and identical(after.state, before.state)
}

// An undo puts the game back if it can, and otherwise leaves it alone. Either way it leaves nothing
// more to take back, and neither changes a plan's orders nor uses one up.
pub spec fn went_back_one_step(before: Session, after: Session) -> Bool {
  after.undo.last is none
    and identical(after.plans.by_season, before.plans.by_season)
    and before.plans.given.has_all(after.plans.given)
    and if before.undo.is_possible(before.state) {
      before.undo.leads_to(after.state)
    } else {
      identical(after.state, before.state)
    }
}
