// Gives orders and says what came of them, one at a time or a whole plan's.
import ./command
import ./game { Game, Order, Refusal }
import ./rules
import ./trouble
import ./wording

// Fails with the refusal, if the order is refused.
pub fn carry_out(edit state: Game, order: Order) -> Text {
  known = trouble.Known(state)
  outcome = state.obey(order)
  var lines: List<Text> = [wording.confirm(outcome, state)]
  if not state.is_over() { lines.append(wording.warnings(trouble.since(known, state))) }
  lines.join("\n")
}

pub data Followed { has_changed_game: Bool, can_play_on: Bool }

// Gives the orders in turn, and adds their answers to `shown`.
pub fn follow_plan(edit state: Game, orders: [Order], edit shown: List<Text>) -> Followed {
  claim state.week == old state.week
  claim if orders.is_empty() { identical(state, old state) }
  claim not rules.goes_bankrupt(old state, state)
  claim if result.can_play_on { not state.is_over() or (old state).is_over() }
  claim before Game.obey(_, order) { orders.get(Game.obey.calls.size) == order }
  claim if result.can_play_on { Game.obey.calls.size == orders.size }
  claim result.has_changed_game or identical(state, old state)

  // Any order that's carried out counts as a change.
  claim every Game.obey(then, _) returned _ {
    then.week == state.week and result.has_changed_game and not orders.is_empty()
  }

  // No order follows the end of the game.
  claim before Game.obey(now, _) { not now.is_over() or (old state).is_over() }

  if orders.is_empty() {
    return Followed { has_changed_game: false, can_play_on: true }
  }

  known = trouble.Known(state)
  var lines = List<Text>(), has_changed_game = false, is_cut_short = false
  for order in orders {
    lines.push("Plan: {command.spell(order)}")
    {
      lines.push(carry_out(edit state, order))
      has_changed_game = true
    } catch refusal {
      lines.push(wording.explain(refusal, state))
      is_cut_short = interrupts_plan(refusal)
    }

    if is_cut_short or state.is_over() { break }
  }

  shown.push(lines.join("\n"))
  if state.is_over() { return Followed { has_changed_game, can_play_on: false } }

  must_rethink = is_cut_short or trouble.has_new(known, state)
  if must_rethink { shown.push("You stop to rethink the plan.") }
  Followed { has_changed_game, can_play_on: not must_rethink }
}

// A plan goes on past an order that wasn't needed.
table interrupts_plan(refusal: Refusal) -> Bool {
  :already_there or :already_gathered or :nothing_to_sell or :nothing_to_buy => false
  :no_buyer or :not_gathered or :too_few(_) or :too_dear(_)                  => true
}
