// Helpers for the tests that play through the lines that a player types.
import ./game { Game }
import ./session { Session }
import ./snow
import ./views

pub data Player { session: Session, is_done: Bool = false }

pub fn Player.new(seed: Int, years: game.Years = 10) -> Player {
  Player { session: Session(Game(seed, years)) }
}

pub fn Player.state(self) -> read Game { @session.state }

// Types one line, whatever is in it, and returns the answer.
pub fn Player.enter(edit self, line: Str) -> Text {
  expect not @is_done
  reply = @session.answer(line)
  @is_done = reply.is_last
  reply.text
}

// Types each of these commands, which `;` parts, and returns the last answer.
pub fn Player.say(edit self, commands: Str) -> Text {
  var text = ""
  for line in commands.split(';') { text = @enter(line) }
  text
}

pub fn Player.date(self) -> Text { views.status(@state()).cut('\n').0 }

pub fn Player.purse_and_store(self) -> (Int, Int) { (@state().crowns, @state().store.kilograms) }

// Plays the first autumn, and moves to Pineheath for the winter.
pub const usual_start = "g; sell 90 calves; n; m p"

pub const winter_plan = "plan autumn-winter gather, keep 200 cows, keep 16 bulls, keep 50 calves, move pineheath or lakemoor"

// The plans for an ordinary year.
pub const round = "plan autumn move birchvale; {winter_plan}; plan spring gather, move sunslope; "
  + "plan spring-summer move gullcape; plan autumn-summer move cloudmire"

// A game whose herd is on Pineheath, in the week that ice locked it.
pub fn iced_in(seed: Int) -> Player {
  var player = Player(seed)
  _ = player.say("gather; sell 120 calves; next; move pineheath")
  while player.state().pasture(:pineheath).snow.effort() < snow.locked_effort {
    before = player.state().week.number
    shown = player.say("gather; keep 200 cows; keep 20 bulls; keep 10 calves; next")
    if player.state().pasture(:pineheath).snow.effort() >= snow.locked_effort {
      expect shown.contains("! The animals at the camp can dig up less than half")
    }

    expect player.state().week.number > before and not player.state().is_over()
  }

  player
}
