// The one command that the player can take back. It's kept apart from the game, so that a game
// without undo can't depend on it, and it leaves out the plans, so that plan and skip stand.
import ./game { Game }
import ./places { Place }

// A command that changed the game, spelled in full, and the game just before it, luck included.
pub data Change { command: Text, before: Game }

pub type Undo { pub readonly last: Change? = none }

pub fn Undo.new() -> Undo { Undo {} }

pub fn Undo.remember(edit self, command: Str, take before: Game) {
  @last = Change { command, before }
}

// A change that can't be taken back also puts the one before it out of reach.
pub fn Undo.forget(edit self) { @last = none }

pub spec fn Undo.is_possible(self, state: Game) -> Bool {
  @last is some(change) and not state.is_over() and every place: Place {
    change.before.pasture(place).lichen <= state.pasture(place).lichen
  }
}

pub spec fn Undo.leads_to(self, state: Game) -> Bool {
  @last is some(change) and identical(change.before, state)
}

// Whether this week has begun, and undo can't go back to before it.
pub spec fn Undo.has_reached_for_good(self, state: Game, number: Int) -> Bool {
  number <= state.week.number and if @last is some(change) { number <= change.before.week.number }
}

// Returns the command that was taken back, if any.
pub fn Undo.take_back(edit self, edit state: Game) -> Text? {
  claim (result is not none) == (old self).is_possible(old state)
  claim if result is none { identical(state, old state) } else { (old self).leads_to(state) }
  claim @last is none

  change = try @last.take()
  if state.is_over() or has_lost_lichen(change.before, state) { return none }

  state = change.before
  change.command
}

// Lost lichen may only come back by growing, so weeks that cost a mat any can't be taken back.
fn has_lost_lichen(before: Game, after: Game) -> Bool {
  Place.all.any(place => after.pasture(place).lichen < before.pasture(place).lichen)
}
