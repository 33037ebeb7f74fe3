// Answers each line that the player types.
import ./command { Command }
import ./game { Game, Order }
import ./giving
import ./help
import ./legacy
import ./overview
import ./places { Place }
import ./plan { Plans }
import ./rules
import ./trouble
import ./undo { Change, Undo }
import ./views
import ./weeks
import ./wording

// All that lasts from one line to the next.
pub type Session { pub readonly state: Game, plans: Plans = Plans(), undo: Undo = Undo() }

pub fn Session.new(take state: Game) -> Session { Session { state } }

pub data Reply { text: Text, is_last: Bool = false }

spec fn passes_time(wish: Command) -> Bool { wish is :next | :week | :year }

spec fn is_obeyed(wish: Command, state: Game) -> Bool {
  wish is :order(order) and state.allows(order)
}

spec fn is_given_for_good(number: Int, state: Game, plans: Plans, undo: Undo) -> Bool {
  plans.given.has(number) and undo.has_reached_for_good(state, number)
}

pub fn Session.answer(edit self, line: Str) -> Reply {
  // A line that isn't understood changes nothing, and nor does a look or an order that's refused.
  claim if command.parse(line) returns wish {
    identical(@state, old @state)
      or passes_time(wish)
      or is_obeyed(wish, old @state)
      or wish == :undo
  } else {
    identical(@state, old @state) and identical(@plans, old @plans) and not result.is_last
  }

  // An order is given once, just as it was read. Any other is in the plan that's due in its week.
  claim before Game.obey(now, order) {
    command.parse(line) returns wish
      and (wish == :order(order) or (passes_time(wish) and (old @plans).due(now.week).has(order)))
  }

  claim if command.parse(line) returns wish and wish is :order(_) {
    Game.obey.calls.size == 1 and @state.week == old @state.week
  }

  // Nothing brings back a plan that was skipped, or one that was given unless its week is ahead
  // again.
  claim @plans.skipped.has_all(old @plans.skipped)
  claim every number in old @plans.given { @plans.given.has(number) or number > @state.week.number }
  claim if command.parse(line) returns wish and wish == :skip { @plans.due(@state.week).is_empty() }
  claim every giving.follow_plan(then, orders, _) returned _ {
    orders.is_empty() or @plans.given.has(then.week.number)
  }

  // Once a planned order is carried out, that week's plan is never due again.
  claim every Game.obey(then, _) returned _ {
    is_given_for_good(then.week.number, @state, @plans, @undo)
      or (command.parse(line) returns wish and wish is :order(_))
  }

  claim every number in old @plans.given {
    if is_given_for_good(number, old @state, old @plans, old @undo) {
      is_given_for_good(number, @state, @plans, @undo)
    }
  }

  // A plan is never used up for a week that's still ahead, unless the player skipped it.
  claim if (old @plans).has_given_none_after(old @state.week) {
    @plans.has_given_none_after(@state.week)
  }

  claim every number in @plans.skipped {
    (old @plans.skipped).has(number)
      or (number == @state.week.number and command.parse(line) returns wish and wish == :skip)
  }

  // Whatever is typed, lichen comes back no faster than the weeks pass. Only undo can turn them
  // back, and it adds to no mat.
  claim if command.parse(line) returns wish and wish == :undo {
    every place: Place {
      @state.pasture(place).lichen <= (old @state).pasture(place).lichen
    }
  } else {
    rules.regrew_slowly(old @state, @state)
  }

  // Undo goes back one step, to just before the last command that changed the game.
  claim if command.parse(line) returns wish {
    match wish {
      :undo => @undo.last is none
        and identical(@plans.by_season, old @plans.by_season)
        and (old @plans.given).has_all(@plans.given)
        and if (old @undo).is_possible(old @state) {
          (old @undo).leads_to(@state)
        } else {
          identical(@state, old @state)
        }
      :order(_) if is_obeyed(wish, old @state) =>
        @undo.leads_to(old @state) and (@undo.is_possible(@state) or @state.is_over())
      :next | :week | :year => (@undo.leads_to(old @state)
          and (@undo.is_barred_by_plan() or identical(@plans, old @plans)))
        or (identical(@undo, old @undo) and identical(@state, old @state))
      else => identical(@undo, old @undo)
    }
  } else {
    identical(@undo, old @undo)
  }

  // Undo doesn't reopen a game that has ended.
  claim if command.parse(line) returns wish and wish == :undo and (old @state).is_over() {
    result.is_last
  }

  // The trader only takes the herd on a command that's typed in the last week of autumn-winter,
  // with the debt warning up. Undo only puts back a game that the player has already had.
  claim if rules.goes_bankrupt(old @state, @state) {
    rules.is_warned_in_last_week(old @state) or (command.parse(line) returns wish and wish == :undo)
  }

  wish = command.parse(line) catch e { return Reply { text: e.advice } }
  text: Text = match wish {
    :order(order) => @give(order)
    :plan(season, orders) => {
      @plans.set(season, orders)
      wording.list_plans(@plans)
    }
    :plans => wording.list_plans(@plans)
    :skip => if @plans.skip(@state.week) {
      "You skip the plan this year."
    } else {
      "No orders are due."
    }
    :undo => match @undo.take_back(edit @state, edit @plans) {
      some(spelled) => "You take back: {spelled}\n\n{overview.of(@state, @plans)}"
      none => "There's nothing that you can take back."
    }
    :next => @play(:season)
    :week => @play(:week)
    :year => @play(:year)
    :range => overview.of(@state, @plans)
    :look(place) => views.look(@state, place)
    :map => views.map(@state)
    :prices => views.prices()
    :goals => legacy.standing(@state)
    :help => help.text
    :quit => return Reply { text: "You leave the herd to the wind. Farewell.", is_last: true }
  }

  ending = @state.ending() else return Reply { text }
  Reply { text: "{text}\n\n{legacy.epilogue(@state, ending)}", is_last: true }
}

// Gives an order that was typed by hand.
fn Session.give(edit self, order: Order) -> Text {
  before = copy @state
  said = giving.carry_out(edit @state, order) catch refusal {
    return wording.explain(refusal, @state)
  }

  @undo.remember(Change { command: command.spell(order), before, gave_plan: false })
  said
}

fn Session.play(edit self, span: weeks.Span) -> Text {
  before = copy @state
  played = weeks.play(edit @state, edit @plans, span)
  if played.has_changed_game {
    @undo.remember(Change { command: span.command, before, gave_plan: played.has_given_plan })
  }

  played.text
}
