// Helpers for the tests that play through the lines that a player types.
import ./game { Game }
import ./plan { Plans }
import ./session
import ./undo { Undo }
import ./views

pub data Player { state: Game, plans: Plans = Plans(), undo: Undo = Undo(), is_done: Bool = false }

pub fn Player.new(seed: Int, years: game.Years = 10) -> Player {
  Player { state: Game(seed, years) }
}

// Types one line, whatever is in it, and returns the answer.
pub fn Player.enter(edit self, line: Str) -> Text {
  expect not @is_done
  reply = session.answer(edit @state, edit @plans, edit @undo, line)
  @is_done = reply.is_last
  reply.text
}

// Types each of these commands, which `;` parts, and returns the last answer.
pub fn Player.say(edit self, commands: Str) -> Text {
  var text = ""
  for line in commands.split(';') { text = @enter(line) }
  text
}

pub fn Player.date(self) -> Text { views.status(@state).cut('\n').0 }

pub fn Player.purse_and_store(self) -> (Int, Int) { (@state.crowns, @state.store.kilograms) }
