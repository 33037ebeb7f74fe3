// Games that are played with plans, through the lines that the player types.
import ./game { Game }
import ./session

data Player { state: Game, plans: Plans = Plans(), is_done: Bool = false }

fn Player.new(seed: Int, years: game.Years = 10) -> Player { Player { state: Game(seed, years) } }

// Types each of these commands, and returns the last answer.
fn Player.say(edit self, commands: Str) -> Text {
  var text = ""
  for line in commands.split(';') {
    expect not @is_done
    reply = session.answer(edit @state, edit @plans, line)
    @is_done = reply.is_last
    text = reply.text
  }

  text
}

test "plans are listed from autumn on, in full, and can be replaced or removed" {
  var player = Player(1)
  expect player.say("plan") == "You have no plans."
  expect player.say("plan spring g,m s") == "spring: gather, move sunslope"
  expect player.say("plan autumn keep 1 calf, b 1")
    == "autumn: keep 1 calves, buy 1\nspring: gather, move sunslope"
  expect player.say("plan spring m p or l, s 1 cow, stock 2, f full; plan autumn none")
    == "spring: move pineheath or lakemoor, sell 1 cows, stock 2, feed full"
  expect player.say("plan spring none; plan winter none") == "You have no plans."
}

test "a plan that isn't understood says what to type, and keeps the old one" {
  var player = Player(1)
  listed = player.say("plan spring g,m s; plan autumn keep 1 calf, b 1")
  (line, advice) = each(
    ("plan autumn gather, next", "Give only orders"),
    ("plan autumn gather,", "Give only orders"),
    ("plan autumn", "Give only orders"),
    ("plan autumn gather, keep 3", "Say how many of what"),
    ("plan fall gather", "Name the season in full"),
  )
  expect player.say(line).starts_with(advice)
  expect player.say("plan") == listed
}
