// The last command that changed the game, and whether the player can take it back. It's kept apart
// from the game, so that a game without undo can't depend on it, and it saves no plans, so that
// plan and skip stand.
import ./game { Game }
import ./places { Place }
import ./plan { Plans }

pub data Change {
  command: Text,    // spelled in full
  before: Game,     // luck included
  gave_plan: Bool,  // even one that stopped with no order carried out
}

// These are all of undo's limits. A game that has ended stays ended, a plan is given only once a
// year, and lost lichen may only come back by growing.
fn Change.can_be_taken_back(self, now: Game) -> Bool {
  not (now.is_over() or @gave_plan or has_lost_lichen(@before, now))
}

fn has_lost_lichen(before: Game, after: Game) -> Bool {
  Place.all.any(place => after.pasture(place).lichen < before.pasture(place).lichen)
}

pub type Undo { pub readonly last: Change? = none }

pub fn Undo.new() -> Undo { Undo {} }

// Every change is remembered, since even one that can't be taken back puts the one before it out
// of reach.
pub fn Undo.remember(edit self, take change: Change) { @last = change }

// Returns the command that was taken back, if any.
pub fn Undo.take_back(edit self, edit state: Game, edit plans: Plans) -> Text? {
  claim (result is not none) == (old self).is_possible(old state)
  claim if result is none { identical(state, old state) } else { (old self).leads_to(state) }
  claim @last is none

  // Going back frees the plans of the weeks that are ahead again, and no others.
  claim (old plans.given).has_all(plans.given)
  claim if result is none { identical(plans, old plans) }
  claim if result is not none {
    every week in plans.given { week.number <= state.week.number }
  }

  claim every week in old plans.given { plans.given.has(week) or week.number > state.week.number }

  change = try @last.take()
  if not change.can_be_taken_back(state) { return none }

  state = change.before
  plans.go_back_to(state.week)
  change.command
}

pub spec fn Undo.is_possible(self, state: Game) -> Bool {
  @last is some(change) and not change.gave_plan and not state.is_over() and every place: Place {
    change.before.pasture(place).lichen <= state.pasture(place).lichen
  }
}

pub spec fn Undo.leads_to(self, state: Game) -> Bool {
  @last is some(change) and identical(change.before, state)
}

pub spec fn Undo.is_barred_by_plan(self) -> Bool { @last is some(change) and change.gave_plan }
