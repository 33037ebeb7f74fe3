// Answers each line that the player types.
import ./calendar { Week }
import ./command { Command }
import ./game { Game, Order, Refusal }
import ./help
import ./legacy
import ./overview
import ./places { Place }
import ./plan { Plans }
import ./report
import ./trouble
import ./undo { Change, Undo }
import ./views
import ./wording

pub data Reply { text: Text, is_last: Bool = false }

fn has_new_trouble(state: Game, known: trouble.Known) -> Bool {
  not trouble.since(known, state).is_empty()
}

spec fn passes_time(wish: Command) -> Bool { wish is :next | :week | :year }

spec fn is_obeyed(wish: Command, state: Game) -> Bool {
  wish is :order(order) and state.allows(order)
}

spec fn goes_bankrupt(before: Game, after: Game) -> Bool {
  not before.is_over() and after.ending() == game.Ending.bankrupt
}

spec fn is_warned_in_last_week(state: Game) -> Bool {
  state.week.season() == :autumn_winter
    and state.week.ends_season()
    and trouble.of(state).has(:debt)
}

spec fn is_given_for_good(number: Int, state: Game, plans: Plans, undo: Undo) -> Bool {
  plans.given.has(number) and undo.has_reached_for_good(state, number)
}

pub fn answer(edit state: Game, edit plans: Plans, edit undo: Undo, line: Str) -> Reply {
  // A line that isn't understood changes nothing, and nor does a look or an order that's refused.
  claim if command.parse(line) returns wish {
    identical(state, old state) or passes_time(wish) or is_obeyed(wish, old state) or wish == :undo
  } else {
    identical(state, old state) and identical(plans, old plans) and not result.is_last
  }

  // An order is given once, just as it was read. Any other is in the plan that's due in its week.
  claim before Game.obey(now, order) {
    command.parse(line) returns wish
      and (wish == :order(order) or (passes_time(wish) and (old plans).due(now.week).has(order)))
  }

  claim if command.parse(line) returns wish and wish is :order(_) {
    Game.obey.calls.size == 1 and state.week == old state.week
  }

  // Nothing brings back a plan that was skipped, or one that was given unless its week is ahead
  // again.
  claim plans.skipped.has_all(old plans.skipped)
  claim every number in old plans.given { plans.given.has(number) or number > state.week.number }
  claim if command.parse(line) returns wish and wish == :skip { plans.due(state.week).is_empty() }
  claim every follow_plan(then, orders, _) returned _ {
    orders.is_empty() or plans.given.has(then.week.number)
  }

  // Once a planned order is carried out, that week's plan is never due again.
  claim every Game.obey(then, _) returned _ {
    is_given_for_good(then.week.number, state, plans, undo)
      or (command.parse(line) returns wish and wish is :order(_))
  }

  claim every number in old plans.given {
    if is_given_for_good(number, old state, old plans, old undo) {
      is_given_for_good(number, state, plans, undo)
    }
  }

  // A plan is never used up for a week that's still ahead, unless the player skipped it.
  claim if (old plans).has_given_none_after(old state.week) {
    plans.has_given_none_after(state.week)
  }

  claim every number in plans.skipped {
    (old plans.skipped).has(number)
      or (number == state.week.number and command.parse(line) returns wish and wish == :skip)
  }

  // Whatever is typed, lichen comes back no faster than the weeks pass. Only undo can turn them
  // back, and it adds to no mat.
  claim if command.parse(line) returns wish and wish == :undo {
    every place: Place {
      state.pasture(place).lichen <= (old state).pasture(place).lichen
    }
  } else {
    regrew_slowly(old state, state)
  }

  // Undo goes back one step, to just before the last command that changed the game.
  claim if command.parse(line) returns wish {
    match wish {
      :undo => undo.last is none
        and identical(plans.by_season, old plans.by_season)
        and (old plans.given).has_all(plans.given)
        and if (old undo).is_possible(old state) {
          (old undo).leads_to(state)
        } else {
          identical(state, old state)
        }
      :order(_) if is_obeyed(wish, old state) =>
        undo.leads_to(old state) and (undo.is_possible(state) or state.is_over())
      :next | :week | :year => (undo.leads_to(old state)
          and (undo.is_barred_by_plan() or identical(plans, old plans)))
        or (identical(undo, old undo) and identical(state, old state))
      else => identical(undo, old undo)
    }
  } else {
    identical(undo, old undo)
  }

  // Undo doesn't reopen a game that has ended.
  claim if command.parse(line) returns wish and wish == :undo and (old state).is_over() {
    result.is_last
  }

  // The trader only takes the herd on a command that's typed in the last week of autumn-winter,
  // with the debt warning up. Undo only puts back a game that the player has already had.
  claim if goes_bankrupt(old state, state) {
    is_warned_in_last_week(old state) or (command.parse(line) returns wish and wish == :undo)
  }

  wish = command.parse(line) catch e { return Reply { text: e.advice } }
  text: Text = match wish {
    :order(order) => give(edit state, edit undo, order)
    :plan(season, orders) => {
      plans.set(season, orders)
      wording.list_plans(plans)
    }
    :plans => wording.list_plans(plans)
    :skip => if plans.skip(state.week) {
      "You skip the plan this year."
    } else {
      "No orders are due."
    }
    :undo => match undo.take_back(edit state, edit plans) {
      some(spelled) => "You take back: {spelled}\n\n{overview.of(state, plans)}"
      none => "There's nothing that you can take back."
    }
    :next => play_on(edit state, edit plans, edit undo, :season)
    :week => play_on(edit state, edit plans, edit undo, :week)
    :year => play_on(edit state, edit plans, edit undo, :year)
    :range => overview.of(state, plans)
    :look(place) => views.look(state, place)
    :map => views.map(state)
    :prices => views.prices()
    :goals => legacy.standing(state)
    :help => help.text
    :quit => return Reply { text: "You leave the herd to the wind. Farewell.", is_last: true }
  }

  ending = state.ending() else return Reply { text }
  Reply { text: "{text}\n\n{legacy.epilogue(state, ending)}", is_last: true }
}

// No mat has gained more than 0.2% of its best for each week that has passed.
spec fn regrew_slowly(before: Game, after: Game) -> Bool {
  weeks = after.week.number - before.week.number
  weeks >= 0 and every place: Place {
    after.pasture(place).lichen <= before.pasture(place).lichen + weeks * place.lichen * 2
  }
}

// How far a command plays, if nothing stops it.
table Span | command: Str {
  week     | "week"
  season   | "next"
  year     | "year"
}

fn Span.ends_with(self, week: Week) -> Bool {
  match self {
    :week => true
    :season => week.ends_season()
    :year => week.ends_year()
  }
}

// What a command that plays weeks did. It changes nothing in the game if it stops at once, at a
// plan with no order carried out.
data Played { text: Text, has_changed_game: Bool, has_given_plan: Bool }

// The text is what happened, and then the overview, unless the game is over.
fn play(edit state: Game, edit plans: Plans, span: Span) -> Played {
  claim regrew_slowly(old state, state)
  claim never uses Game.obey except [follow_plan]
  claim if goes_bankrupt(old state, state) { is_warned_in_last_week(old state) }

  // The result owns up to every change, since undo goes by it.
  claim result.has_changed_game or identical(state, old state)
  claim result.has_given_plan or identical(plans, old plans)

  // A plan that's followed counts as given, and any order of it that's carried out is a change.
  claim every follow_plan(then, orders, _) returned _ {
    orders.is_empty() or plans.given.has(then.week.number)
  }

  claim every Game.obey(then, _) returned _ {
    result.has_changed_game
      and result.has_given_plan
      and plans.given.has(then.week.number)
      and then.week.number <= state.week.number
  }

  // What's followed is the whole plan that's due, and no week's is followed twice.
  claim before follow_plan(now, orders, _) {
    orders == (old plans).due(now.week)
      and every follow_plan(earlier, _, _) returned _ { earlier.week.number < now.week.number }
  }

  var shown = List<Text>(), has_changed_game = false, has_given_plan = false
  loop {
    invariant regrew_slowly(old state, state)
    invariant has_changed_game or identical(state, old state)
    invariant has_given_plan or identical(plans, old plans)
    invariant identical(state, old state) or (state.week.of_season() == 1 and not state.is_over())

    // Only the plans of weeks that have passed were taken.
    invariant identical(plans.by_season, old plans.by_season)
    invariant identical(plans.skipped, old plans.skipped)
    invariant plans.given.has_all(old plans.given)
    invariant every number in plans.given {
      (old plans.given).has(number) or number < state.week.number
    }

    invariant every follow_plan(then, orders, _) returned _ {
      then.week.number < state.week.number
        and (orders.is_empty() or plans.given.has(then.week.number))
    }

    invariant every Game.obey(then, _) returned _ {
      has_changed_game
        and has_given_plan
        and plans.given.has(then.week.number)
        and then.week.number <= state.week.number
    }

    due = plans.take_due(state.week)
    if not due.is_empty() { has_given_plan = true }

    followed = follow_plan(edit state, due, edit shown)
    if followed.has_changed_game { has_changed_game = true }
    if not followed.can_play_on { break }

    has_changed_game = true
    if not pass_weeks(edit state, span, edit shown) { break }
  }

  if not state.is_over() { shown.push(overview.of(state, plans)) }
  Played { text: shown.join("\n\n"), has_changed_game, has_given_plan }
}

data Followed { has_changed_game: Bool, can_play_on: Bool }

// Gives the orders in turn, and adds their answers to `shown`.
fn follow_plan(edit state: Game, orders: [Order], edit shown: List<Text>) -> Followed {
  claim state.week == old state.week
  claim if orders.is_empty() { identical(state, old state) }
  claim not goes_bankrupt(old state, state)
  claim if result.can_play_on { not state.is_over() or (old state).is_over() }
  claim before Game.obey(_, order) { orders.get(Game.obey.calls.size) == order }
  claim if result.can_play_on { Game.obey.calls.size == orders.size }
  claim result.has_changed_game or identical(state, old state)

  // Any order that's carried out counts as a change.
  claim every Game.obey(then, _) returned _ {
    then.week == state.week and result.has_changed_game and not orders.is_empty()
  }

  // No order follows the end of the game.
  claim before Game.obey(now, _) { not now.is_over() or (old state).is_over() }

  if orders.is_empty() {
    return Followed { has_changed_game: false, can_play_on: true }
  }

  known = trouble.Known(state)
  var lines = List<Text>(), has_changed_game = false, is_cut_short = false
  for order in orders {
    lines.push("Plan: {command.spell(order)}")
    {
      lines.push(carry_out(edit state, order))
      has_changed_game = true
    } catch refusal {
      lines.push(wording.explain(refusal, state))
      is_cut_short = interrupts_plan(refusal)
    }

    if is_cut_short or state.is_over() { break }
  }

  shown.push(lines.join("\n"))
  if state.is_over() { return Followed { has_changed_game, can_play_on: false } }

  must_rethink = is_cut_short or has_new_trouble(state, known)
  if must_rethink { shown.push("You stop to rethink the plan.") }
  Followed { has_changed_game, can_play_on: not must_rethink }
}

// A plan goes on past an order that wasn't needed.
table interrupts_plan(refusal: Refusal) -> Bool {
  :already_there or :already_gathered or :nothing_to_sell or :nothing_to_buy => false
  :no_buyer or :not_gathered or :too_few(_) or :too_dear(_)                  => true
}

// Plays no further than the season's report, and returns whether play goes on into the next season.
fn pass_weeks(edit state: Game, span: Span, edit shown: List<Text>) -> Bool {
  claim regrew_slowly(old state, state)
  claim state.week.number > old state.week.number
  claim if goes_bankrupt(old state, state) { is_warned_in_last_week(old state) }
  claim if result { state.week.of_season() == 1 and not state.is_over() }

  // A trouble that the player has been shown doesn't stop the same season again.
  known = trouble.Known(state)
  loop {
    invariant regrew_slowly(old state, state)
    invariant identical(state, old state) or not (state.is_over() or trouble.is_last_chance(state))

    week = state.week
    if state.pass_week() is some(review) { shown.push(report.season(review, state)) }
    if state.is_over() or span.ends_with(week) { return false }
    if has_new_trouble(state, known) or trouble.is_last_chance(state) {
      shown.push("There's trouble, so you stop before the {span.name}'s end.")
      return false
    }

    if week.ends_season() { return true }
  }
}

// Gives an order that was typed by hand.
fn give(edit state: Game, edit undo: Undo, order: Order) -> Text {
  before = copy state
  said = carry_out(edit state, order) catch refusal { return wording.explain(refusal, state) }
  undo.remember(Change { command: command.spell(order), before, gave_plan: false })
  said
}

fn play_on(edit state: Game, edit plans: Plans, edit undo: Undo, span: Span) -> Text {
  before = copy state
  played = play(edit state, edit plans, span)
  if played.has_changed_game {
    undo.remember(Change { command: span.command, before, gave_plan: played.has_given_plan })
  }

  played.text
}

// Fails with the refusal, if the order is refused.
fn carry_out(edit state: Game, order: Order) -> Text {
  known = trouble.Known(state)
  outcome = state.obey(order)
  var lines: List<Text> = [wording.confirm(outcome, state)]
  if not state.is_over() { lines.append(wording.warnings(trouble.since(known, state))) }
  lines.join("\n")
}
