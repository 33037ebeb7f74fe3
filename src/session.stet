// Answers each line that the player types.
import ./command { Command }
import ./game { Game, Order }
import ./giving
import ./help
import ./legacy
import ./overview
import ./plan { Plans }
import ./rules
import ./undo { Change, Undo }
import ./views
import ./weeks
import ./wording

// All that lasts from one line to the next.
pub type Session {
  pub readonly state: Game,
  pub readonly plans: Plans = Plans(),
  pub readonly undo: Undo = Undo(),
}

pub fn Session.new(take state: Game) -> Session { Session { state } }

pub data Reply { text: Text, is_last: Bool = false }

// rules.stet spells out each rule that a claim here names.
pub fn Session.answer(edit self, line: Str) -> Reply {
  spec typed = rules.command_in(line)
  claim if typed is none { identical(self, old self) and not result.is_last }
  claim rules.only_play_changes_the_game(typed, old @state, @state)
  claim rules.lichen_only_comes_back_slowly(typed, old @state, @state)
  claim rules.trader_never_comes_unwarned(typed, old @state, @state)

  // An order is given once, just as it was read. Any other is in the plan that's due in its week.
  claim if rules.is_order(typed) { Game.obey.calls.size == 1 and @state.week == old @state.week }
  claim before Game.obey(now, order) { rules.was_asked_for(order, now.week, typed, old @plans) }

  // A plan is given once.
  claim rules.skip_drops_the_due_plan_for_good(typed, old self, self)
  claim rules.given_plans_stay_given(old self, self)
  claim rules.no_plan_is_used_up_early(old self, self)
  claim every giving.follow_plan(then, orders, _) returned _ {
    orders.is_empty() or @plans.given.has(then.week)
  }

  // Once a planned order is carried out, that week's plan is never due again.
  claim every Game.obey(then, _) returned _ {
    rules.is_order(typed) or rules.is_plan_beyond_undo(then.week, self)
  }

  // Undo goes back one step, to just before the last command that changed the game.
  claim rules.undo_follows_the_last_change(typed, old self, self)
  claim if typed == Command.undo { rules.went_back_one_step(old self, self) }
  claim if typed == Command.undo and (old @state).is_over() { result.is_last }

  wish = command.parse(line) catch e { return Reply { text: e.advice } }
  text: Text = match wish {
    :order(order) => @give(order)
    :plan(season, orders) => {
      @plans.set(season, orders)
      wording.list_plans(@plans)
    }
    :plans => wording.list_plans(@plans)
    :skip => if @plans.skip(@state.week) {
      "You skip the plan this year."
    } else {
      "No orders are due."
    }
    :undo => match @undo.take_back(edit @state, edit @plans) {
      some(spelled) => "You take back: {spelled}\n\n{overview.of(@state, @plans)}"
      none => "There's nothing that you can take back."
    }
    :next => @play(:season)
    :week => @play(:week)
    :year => @play(:year)
    :range => overview.of(@state, @plans)
    :look(place) => views.look(@state, place)
    :map => views.map(@state)
    :prices => views.prices()
    :goals => legacy.standing(@state)
    :help => help.text
    :quit => return Reply { text: "You leave the herd to the wind. Farewell.", is_last: true }
  }

  ending = @state.ending() else return Reply { text }
  Reply { text: "{text}\n\n{legacy.epilogue(@state, ending)}", is_last: true }
}

// Gives an order that was typed by hand.
fn Session.give(edit self, order: Order) -> Text {
  before = copy @state
  said = giving.carry_out(edit @state, order) catch refusal {
    return wording.explain(refusal, @state)
  }

  @undo.remember(Change { command: command.spell(order), before, gave_plan: false })
  said
}

fn Session.play(edit self, span: weeks.Span) -> Text {
  before = copy @state
  played = weeks.play(edit @state, edit @plans, span)
  if played.has_changed_game {
    @undo.remember(Change { command: span.command, before, gave_plan: played.has_given_plan })
  }

  played.text
}
