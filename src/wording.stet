// The words for what an order did or why it was refused, for warnings, and for plans.
import ./calendar { Season }
import ./command
import ./game { Game, Order, Outcome, Refusal }
import ./plan { Plans }
import ./trouble
import ./views

// `state` is the game just after the order.
pub fn confirm(outcome: Outcome, state: Game) -> Text {
  match outcome {
    :moved(animals, legs) => {
      behind = state.herd.size() - state.herd.count_at(state.camp)
      "You drive {animals} reindeer {legs.with_noun("leg", "legs")} to {state.camp.title}."
        + if behind > 0 { " That leaves {behind} on other pastures." } else { "" }
    }
    :gathered(strays) => {
      found = strays.with_noun("stray", "strays")
      "You gather {views.head_count(state)} for {views.crowns(game.gathering_cost)}."
        + if strays > 0 { " The neighbors brought back {found}." } else { "" }
    }
    :sold(takings) => {
      "The buyer pays {views.crowns(takings)}, so your purse is at {views.crowns(state.crowns)}. "
        + "You keep {views.head_count(state)}."
    }
    :bought(cost) => "You pay {views.crowns(cost)}.\n{views.supplies(state)}"
    :rationed => {
      lacks_feed = state.store.ration != :off and state.store.kilograms == 0
      "From now on, {state.store.ration.meaning}.\n{views.supplies(state)}"
        + if lacks_feed { "\nThere's no feed in the store." } else { "" }
    }
  }
}

pub fn explain(refusal: Refusal, state: Game) -> Text {
  match refusal {
    :already_there => "The camp is already there."
    :already_gathered => "You've already gathered the herd this week."
    :nothing_to_sell => "There's nothing to sell."
    :nothing_to_buy => "There's nothing to buy."
    :no_buyer => "No buyer comes until autumn."
    :not_gathered => "You have to gather the herd before you can sell."
    :too_few(kind) => "You have only {state.herd.count(kind).with_noun(kind.one, kind.many)}."
    :too_dear(affordable) => "Your purse and your credit will only stretch to {affordable} t."
  }
}

pub fn warnings(troubles: [trouble.Trouble]) -> List<Text> {
  troubles.map(each => "! {each.warning}")
}

pub fn list_plans(plans: Plans) -> Text {
  planned = Season.all.filter(season => not plans.orders(season).is_empty())
  if planned.is_empty() { return "You have no plans." }
  planned.map(season => "{season.title}: {list_orders(plans.orders(season))}").join("\n")
}

pub fn list_orders(orders: [Order]) -> Text { orders.map(command.spell).join(", ") }
