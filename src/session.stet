// Answers each line that the player types.
import ./calendar { Season, Week }
import ./command { Command }
import ./game { Game, Order, Outcome, Refusal }
import ./legacy
import ./places { Place }
import ./plan { Plans }
import ./report
import ./trouble
import ./undo { Undo }
import ./views

pub data Reply { text: Text, is_last: Bool = false }

const help = """
  move (m) PASTURE    migrate with the animals at the camp. Each leg costs condition
  move (m) A or B     move to the better digging: bare, easy or hard alike, then severe, then LOCKED.
                      Between equals, the higher mat wins, and then A
  gather (g)          bring all the animals to the camp, and ask after strays
  sell (s) N KIND     sell cows, bulls or calves, in the week of a gathering
  keep N KIND         sell those over N, which may be 0
  buy (b) N           buy N tonnes of feed
  stock N             buy the fewest whole tonnes that bring the store to N or more
  feed (f) RATION     off, topup (what the camp's animals can't graze) or full
  plan SEASON ORDERS  replace a season's plan, or remove it with "plan SEASON none"
  plan                list your plans
  skip                drop the plan that's due, for this year
  next (n)            play to the end of the season, or until there's new trouble
  week (w)            play one week
  year (y)            play to the end of autumn-summer, with every report, or until there's new trouble
  undo                take back your last command that changed the game, within the limits below
  range (r)           every pasture's reindeer, food and snow
  look (l) PASTURE    one pasture, and the layers of its snow
  map                 how the pastures lie
  prices              what things cost and fetch
  goals               what you have to hand over, and how you stand
  help (?), quit
  A pasture's first letter is enough to name it.

  Digging of 520 or more at the camp is a trouble, whatever the feed. It's a new one if it turns severe.
  After a move, any warning about the new camp's digging or lichen is new, whatever the old camp had.
  If the debt warning is up, however old it is, next and year stop before the last week of autumn-winter.
  That's your last chance to sell. Typed in that week, they play it.

  A plan names its season in full, and has any orders from move to feed, with commas between them:
    plan autumn-winter gather, keep 200 cows, move pineheath or lakemoor
  It's due in that season's first week, and is given when next, week or year is about to play that week.
  Being already there, already gathered, or having nothing to sell or buy doesn't interrupt it. Any other
  refusal drops the rest, and stops you before the week. So does a new trouble that the plan leaves.
  Once given, cut short or skipped, it isn't due until next year, even if you replace it (but see undo).
  If a season's last week brings new trouble, year stops after the report, before the new season's plan.

  undo is free, and puts things as they were, luck included. It goes back one step, and can't be undone.
  It takes back any order that you typed, unless that ended the game. It takes back a next, week or year
  only if that gave no plan and left no mat any thinner. Most weeks of grazing do thin one, so they stand.
  It passes over lines that changed nothing, and over plan and skip, whose work stands.
  If it returns to an earlier week, a later plan that stopped with no order carried out comes due again.
  """

pub fn welcome(state: Game) -> Text {
  """
    EIGHT SEASONS OF REINDEER (seed {state.seed})

    In {views.years(state.years)} your daughter will take over the herd, and the range has to last for her.
    Your reindeer dig for lichen all winter, and it takes years to grow back. About one winter in
    three, rain on the snow locks the usual pastures under ice. Keep something back for those.

    {views.map(state)}

    {legacy.standing(state)}

    {help}

    {overview(state, Plans())}
    """
}

fn overview(state: Game, plans: Plans) -> Text {
  var lines: List<Text> = [views.range(state), "", views.status(state)]
  lines.append(warnings(trouble.of(state)))
  if state.week.year() == 1 { lines.push("Advice: {report.advice(state.week.season())}") }

  due = plans.due(state.week)
  if not due.is_empty() { lines.push("Plan due: {list_orders(due)}") }
  lines.join("\n")
}

fn warnings(troubles: [trouble.Trouble]) -> List<Text> { troubles.map(each => "! {each.warning}") }

fn has_new_trouble(state: Game, known: trouble.Known) -> Bool {
  not trouble.since(known, state).is_empty()
}

fn list_plans(plans: Plans) -> Text {
  planned = Season.all.filter(season => not plans.orders(season).is_empty())
  if planned.is_empty() { return "You have no plans." }
  planned.map(season => "{season.title}: {list_orders(plans.orders(season))}").join("\n")
}

fn list_orders(orders: [Order]) -> Text { orders.map(command.spell).join(", ") }

spec fn passes_time(wish: Command) -> Bool { wish is :next | :week | :year }

spec fn is_obeyed(wish: Command, state: Game) -> Bool {
  wish is :order(order) and state.allows(order)
}

spec fn goes_bankrupt(before: Game, after: Game) -> Bool {
  not before.is_over() and after.ending() == game.Ending.bankrupt
}

spec fn is_warned_in_last_week(state: Game) -> Bool {
  state.week.season() == :autumn_winter
    and state.week.ends_season()
    and trouble.of(state).has(:debt)
}

spec fn is_given_for_good(number: Int, state: Game, plans: Plans, undo: Undo) -> Bool {
  plans.given.has(number) and undo.has_reached_for_good(state, number)
}

pub fn answer(edit state: Game, edit plans: Plans, edit undo: Undo, line: Str) -> Reply {
  // A line that isn't understood changes nothing, and nor does a look or an order that's refused.
  claim if command.parse(line) returns wish {
    identical(state, old state) or passes_time(wish) or is_obeyed(wish, old state) or wish == :undo
  } else {
    identical(state, old state) and identical(plans, old plans) and not result.is_last
  }

  // An order is given once, just as it was read. Any other is in the plan that's due in its week.
  claim before Game.obey(now, order) {
    command.parse(line) returns wish
      and (wish == :order(order) or (passes_time(wish) and (old plans).due(now.week).has(order)))
  }

  claim if command.parse(line) returns wish and wish is :order(_) {
    Game.obey.calls.size == 1 and state.week == old state.week
  }

  // Nothing brings back a plan that was skipped, or one that was given unless its week is ahead
  // again.
  claim plans.skipped.has_all(old plans.skipped)
  claim every number in old plans.given { plans.given.has(number) or number > state.week.number }
  claim if command.parse(line) returns wish and wish == :skip { plans.due(state.week).is_empty() }
  claim every follow_plan(then, _, orders, _) returned _ {
    orders.is_empty() or plans.given.has(then.week.number)
  }

  // Once a planned order is carried out, that week's plan is never due again.
  claim every Game.obey(then, _) returned _ {
    is_given_for_good(then.week.number, state, plans, undo)
      or (command.parse(line) returns wish and wish is :order(_))
  }

  claim every number in old plans.given {
    if is_given_for_good(number, old state, old plans, old undo) {
      is_given_for_good(number, state, plans, undo)
    }
  }

  // A plan is never used up for a week that's still ahead, unless the player skipped it.
  claim if (old plans).has_given_none_after(old state.week) {
    plans.has_given_none_after(state.week)
  }

  claim every number in plans.skipped {
    (old plans.skipped).has(number)
      or (number == state.week.number and command.parse(line) returns wish and wish == :skip)
  }

  // Whatever is typed, lichen comes back no faster than the weeks pass. Only undo can turn them
  // back, and it adds to no mat.
  claim if command.parse(line) returns wish and wish == :undo {
    every place: Place {
      state.pasture(place).lichen <= (old state).pasture(place).lichen
    }
  } else {
    regrew_slowly(old state, state)
  }

  // Undo goes back one step, to just before the last command that changed the game.
  claim if command.parse(line) returns wish {
    match wish {
      :undo => undo.last is none
        and identical(plans.by_season, old plans.by_season)
        and (old plans.given).has_all(plans.given)
        and if (old undo).is_possible(old state) {
          (old undo).leads_to(state)
        } else {
          identical(state, old state)
        }
      :order(_) if is_obeyed(wish, old state) =>
        undo.leads_to(old state) and (undo.is_possible(state) or state.is_over())
      :next | :week | :year => undo.last is none
        or (undo.leads_to(old state) and identical(plans, old plans))
        or (identical(undo, old undo) and identical(state, old state))
      else => identical(undo, old undo)
    }
  } else {
    identical(undo, old undo)
  }

  // Undo doesn't reopen a game that has ended.
  claim if command.parse(line) returns wish and wish == :undo and (old state).is_over() {
    result.is_last
  }

  // The trader only takes the herd on a command that's typed in the last week of autumn-winter,
  // with the debt warning up. Undo only puts back a game that the player has already had.
  claim if goes_bankrupt(old state, state) {
    is_warned_in_last_week(old state) or (command.parse(line) returns wish and wish == :undo)
  }

  wish = command.parse(line) catch e { return Reply { text: e.advice } }
  text: Text = match wish {
    :order(order) => give(edit state, edit undo, order)
    :plan(season, orders) => {
      plans.set(season, orders)
      list_plans(plans)
    }
    :plans => list_plans(plans)
    :skip => if plans.skip(state.week) {
      "You skip the plan this year."
    } else {
      "No orders are due."
    }
    :undo => match undo.take_back(edit state) {
      some(spelled) => {
        plans.go_back_to(state.week)
        "You take back: {spelled}\n\n{overview(state, plans)}"
      }
      none => "There's nothing that you can take back."
    }
    :next => play(edit state, edit plans, edit undo, :season)
    :week => play(edit state, edit plans, edit undo, :week)
    :year => play(edit state, edit plans, edit undo, :year)
    :range => overview(state, plans)
    :look(place) => views.look(state, place)
    :map => views.map(state)
    :prices => views.prices()
    :goals => legacy.standing(state)
    :help => help
    :quit => return Reply { text: "You leave the herd to the wind. Farewell.", is_last: true }
  }

  ending = state.ending() else return Reply { text }
  Reply { text: "{text}\n\n{legacy.epilogue(state, ending)}", is_last: true }
}

// No mat has gained more than 0.2% of its best for each week that has passed.
spec fn regrew_slowly(before: Game, after: Game) -> Bool {
  weeks = after.week.number - before.week.number
  weeks >= 0 and every place: Place {
    after.pasture(place).lichen <= before.pasture(place).lichen + weeks * place.lichen * 2
  }
}

// How far a command plays, if nothing stops it.
table Span | command: Str {
  week     | "week"
  season   | "next"
  year     | "year"
}

fn Span.ends_with(self, week: Week) -> Bool {
  match self {
    :week => true
    :season => week.ends_season()
    :year => week.ends_year()
  }
}

// Returns what happened, and then the overview, unless the game is over.
fn play(edit state: Game, edit plans: Plans, edit undo: Undo, span: Span) -> Text {
  claim regrew_slowly(old state, state)
  claim never uses Game.obey except [follow_plan]
  claim if goes_bankrupt(old state, state) { is_warned_in_last_week(old state) }

  // Only weeks that gave no plan are remembered, and any other change leaves nothing to take back.
  claim undo.last is none
    or (undo.leads_to(old state) and identical(plans, old plans))
    or (identical(undo, old undo) and identical(state, old state))

  // A plan that's followed counts as given, and for good if any of its orders was carried out.
  claim every follow_plan(then, _, orders, _) returned _ {
    orders.is_empty() or plans.given.has(then.week.number)
  }

  claim every Game.obey(then, _) returned _ {
    is_given_for_good(then.week.number, state, plans, undo)
  }

  // What's followed is the whole plan that's due, and no week's is followed twice.
  claim before follow_plan(now, _, orders, _) {
    orders == (old plans).due(now.week)
      and every follow_plan(earlier, _, _, _) returned _ { earlier.week.number < now.week.number }
  }

  before = copy state
  var shown = List<Text>(), has_given_plan = false
  loop {
    invariant regrew_slowly(old state, state)
    invariant has_given_plan or identical(plans, old plans)
    invariant undo.last is none or (identical(undo, old undo) and identical(state, old state))

    invariant identical(state, old state) or (state.week.of_season() == 1 and not state.is_over())

    // Only the plans of weeks that have passed were taken.
    invariant identical(plans.by_season, old plans.by_season)
    invariant identical(plans.skipped, old plans.skipped)
    invariant plans.given.has_all(old plans.given)
    invariant every number in plans.given {
      (old plans.given).has(number) or number < state.week.number
    }

    invariant every follow_plan(then, _, orders, _) returned _ {
      then.week.number < state.week.number
        and (orders.is_empty() or plans.given.has(then.week.number))
    }

    invariant every Game.obey(then, _) returned _ {
      has_given_plan and is_given_for_good(then.week.number, state, plans, undo)
    }

    due = plans.take_due(state.week)
    if not due.is_empty() { has_given_plan = true }
    if not follow_plan(edit state, edit undo, due, edit shown) { break }

    undo.forget()
    if not pass_weeks(edit state, span, edit shown) { break }
  }

  // Going back to before a plan would make it due for a second time.
  if not has_given_plan { undo.remember(span.command, before) }

  if not state.is_over() { shown.push(overview(state, plans)) }
  shown.join("\n\n")
}

// Gives the orders in turn, and returns whether play can go on.
fn follow_plan(edit state: Game, edit undo: Undo, orders: [Order], edit shown: List<Text>) -> Bool {
  claim state.week == old state.week
  claim if orders.is_empty() { identical(state, old state) }
  claim not goes_bankrupt(old state, state)
  claim if result { not state.is_over() or (old state).is_over() }
  claim before Game.obey(_, order) { orders.get(Game.obey.calls.size) == order }
  claim if result { Game.obey.calls.size == orders.size }
  claim undo.last is none or (identical(undo, old undo) and identical(state, old state))

  // Once an order is carried out, there's nothing to take back.
  claim every Game.obey(then, _) returned _ {
    then.week == state.week and undo.last is none and not orders.is_empty()
  }

  // No order follows the end of the game.
  claim before Game.obey(now, _) { not now.is_over() or (old state).is_over() }

  if orders.is_empty() { return true }

  known = trouble.Known(state)
  var lines = List<Text>(), is_cut_short = false
  for order in orders {
    lines.push("Plan: {command.spell(order)}")
    said = carry_out(edit state, edit undo, order) catch refusal {
      is_cut_short = interrupts_plan(refusal)
      explain(refusal, state)
    }

    lines.push(said)
    if is_cut_short or state.is_over() { break }
  }

  shown.push(lines.join("\n"))
  if state.is_over() { return false }

  must_rethink = is_cut_short or has_new_trouble(state, known)
  if must_rethink { shown.push("You stop to rethink the plan.") }
  not must_rethink
}

// A plan goes on past an order that wasn't needed.
table interrupts_plan(refusal: Refusal) -> Bool {
  :already_there or :already_gathered or :nothing_to_sell or :nothing_to_buy => false
  :no_buyer or :not_gathered or :too_few(_) or :too_dear(_)                  => true
}

// Plays no further than the season's report, and returns whether play goes on into the next season.
fn pass_weeks(edit state: Game, span: Span, edit shown: List<Text>) -> Bool {
  claim regrew_slowly(old state, state)
  claim state.week.number > old state.week.number
  claim if goes_bankrupt(old state, state) { is_warned_in_last_week(old state) }
  claim if result { state.week.of_season() == 1 and not state.is_over() }

  // A trouble that the player has been shown doesn't stop the same season again.
  known = trouble.Known(state)
  loop {
    invariant regrew_slowly(old state, state)
    invariant identical(state, old state) or not (state.is_over() or trouble.is_last_chance(state))

    week = state.week
    if state.pass_week() is some(review) { shown.push(report.season(review, state)) }
    if state.is_over() or span.ends_with(week) { return false }
    if has_new_trouble(state, known) or trouble.is_last_chance(state) {
      shown.push("There's trouble, so you stop before the {span.name}'s end.")
      return false
    }

    if week.ends_season() { return true }
  }
}

// Gives an order that was typed by hand, which can then be taken back.
fn give(edit state: Game, edit undo: Undo, order: Order) -> Text {
  before = copy state
  said = carry_out(edit state, edit undo, order) catch refusal { return explain(refusal, state) }
  undo.remember(command.spell(order), before)
  said
}

// Fails with the refusal, if the order is refused.
fn carry_out(edit state: Game, edit undo: Undo, order: Order) -> Text {
  known = trouble.Known(state)
  outcome = state.obey(order)
  undo.forget()
  var lines: List<Text> = [confirm(outcome, state)]
  if not state.is_over() { lines.append(warnings(trouble.since(known, state))) }
  lines.join("\n")
}

fn confirm(outcome: Outcome, state: Game) -> Text {
  match outcome {
    :moved(animals, legs) => {
      behind = state.herd.size() - state.herd.count_at(state.camp)
      "You drive {animals} reindeer {legs.with_noun("leg", "legs")} to {state.camp.title}."
        + if behind > 0 { " That leaves {behind} on other pastures." } else { "" }
    }
    :gathered(strays) => {
      found = strays.with_noun("stray", "strays")
      "You gather {views.head_count(state)} for {views.crowns(game.gathering_cost)}."
        + if strays > 0 { " The neighbors brought back {found}." } else { "" }
    }
    :sold(takings) => {
      "The buyer pays {views.crowns(takings)}, so your purse is at {views.crowns(state.crowns)}. "
        + "You keep {views.head_count(state)}."
    }
    :bought(cost) => "You pay {views.crowns(cost)}.\n{views.supplies(state)}"
    :rationed => {
      lacks_feed = state.store.ration != :off and state.store.kilograms == 0
      "From now on, {state.store.ration.meaning}.\n{views.supplies(state)}"
        + if lacks_feed { "\nThere's no feed in the store." } else { "" }
    }
  }
}

fn explain(refusal: Refusal, state: Game) -> Text {
  match refusal {
    :already_there => "The camp is already there."
    :already_gathered => "You've already gathered the herd this week."
    :nothing_to_sell => "There's nothing to sell."
    :nothing_to_buy => "There's nothing to buy."
    :no_buyer => "No buyer comes until autumn."
    :not_gathered => "You have to gather the herd before you can sell."
    :too_few(kind) => "You have only {state.herd.count(kind).with_noun(kind.one, kind.many)}."
    :too_dear(affordable) => "Your purse and your credit will only stretch to {affordable} t."
  }
}
