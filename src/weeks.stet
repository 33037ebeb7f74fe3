// Plays the weeks for `week`, `next` and `year`, and follows each plan that comes due on the way.
import ./calendar { Week }
import ./game { Game }
import ./giving { follow_plan }
import ./overview
import ./plan { Plans }
import ./report
import ./rules
import ./trouble

// How far a command plays, if nothing stops it. The player sees both columns: `command` when it's
// taken back, and `title` when trouble cuts it short.
pub table Span | command: Str | title: Str {
  week         | "week"       | "week"
  season       | "next"       | "season"
  year         | "year"       | "year"
}

fn Span.ends_with(self, week: Week) -> Bool {
  match self {
    :week => true
    :season => week.ends_season()
    :year => week.ends_year()
  }
}

// What a command that plays weeks did. It changes nothing in the game if it stops at once, at a
// plan with no order carried out.
pub data Played { text: Text, has_changed_game: Bool, has_given_plan: Bool }

// The text is what happened, and then the overview, unless the game is over.
pub fn play(edit state: Game, edit plans: Plans, span: Span) -> Played {
  claim rules.regrew_slowly(old state, state)
  claim never uses Game.obey except [follow_plan]
  claim if rules.goes_bankrupt(old state, state) { rules.is_warned_in_last_week(old state) }

  // The result owns up to every change, since undo goes by it.
  claim result.has_changed_game or identical(state, old state)
  claim result.has_given_plan or identical(plans, old plans)

  // It only uses up the plans of weeks that it reaches.
  claim plans.given.has_all(old plans.given)
  claim every week in plans.given {
    (old plans.given).has(week) or week.number <= state.week.number
  }

  // A plan that's followed counts as given, and any order of it that's carried out is a change.
  claim every follow_plan(then, orders, _) returned _ {
    orders.is_empty() or plans.given.has(then.week)
  }

  claim every Game.obey(then, _) returned _ {
    result.has_changed_game
      and result.has_given_plan
      and plans.given.has(then.week)
      and then.week.number <= state.week.number
  }

  // What's followed is the whole plan that's due, and no week's is followed twice.
  claim before follow_plan(now, orders, _) {
    orders == (old plans).due(now.week)
      and every follow_plan(earlier, _, _) returned _ { earlier.week.number < now.week.number }
  }

  var shown = List<Text>(), has_changed_game = false, has_given_plan = false
  loop {
    invariant rules.regrew_slowly(old state, state)
    invariant has_changed_game or identical(state, old state)
    invariant has_given_plan or identical(plans, old plans)
    invariant identical(state, old state) or (state.week.of_season() == 1 and not state.is_over())

    // Only the plans of weeks that have passed were taken.
    invariant identical(plans.by_season, old plans.by_season)
    invariant identical(plans.skipped, old plans.skipped)
    invariant plans.given.has_all(old plans.given)
    invariant every week in plans.given {
      (old plans.given).has(week) or week.number < state.week.number
    }

    invariant every follow_plan(then, orders, _) returned _ {
      then.week.number < state.week.number and (orders.is_empty() or plans.given.has(then.week))
    }

    invariant every Game.obey(then, _) returned _ {
      has_changed_game
        and has_given_plan
        and plans.given.has(then.week)
        and then.week.number <= state.week.number
    }

    due = plans.take_due(state.week)
    if not due.is_empty() { has_given_plan = true }

    followed = follow_plan(edit state, due, edit shown)
    if followed.has_changed_game { has_changed_game = true }
    if not followed.can_play_on { break }

    has_changed_game = true
    if not pass_weeks(edit state, span, edit shown) { break }
  }

  if not state.is_over() { shown.push(overview.of(state, plans)) }
  Played { text: shown.join("\n\n"), has_changed_game, has_given_plan }
}

// Plays no further than the season's report, and returns whether play goes on into the next season.
fn pass_weeks(edit state: Game, span: Span, edit shown: List<Text>) -> Bool {
  claim rules.regrew_slowly(old state, state)
  claim state.week.number > old state.week.number
  claim if rules.goes_bankrupt(old state, state) { rules.is_warned_in_last_week(old state) }
  claim if result { state.week.of_season() == 1 and not state.is_over() }

  // A trouble that the player has been shown doesn't stop the same season again.
  known = trouble.Known(state)
  loop {
    invariant rules.regrew_slowly(old state, state)
    invariant identical(state, old state) or not (state.is_over() or trouble.is_last_chance(state))

    week = state.week
    if state.pass_week() is some(review) { shown.push(report.season(review, state)) }
    if state.is_over() or span.ends_with(week) { return false }
    if trouble.has_new(known, state) or trouble.is_last_chance(state) {
      shown.push("There's trouble, so you stop before the {span.title}'s end.")
      return false
    }

    if week.ends_season() { return true }
  }
}
