// What the help tells the player.
import ./playing { Player }
import ./printed { expect_in_order }

test "the help lists the commands for planning, and its sample plan is understood" {
  var player = Player(1)
  shown = player.say("help")
  expect_in_order(shown, [
    "A or B", "keep N KIND", "stock N", "plan SEASON none", "skip", "year (y)",
  ])
  sample = shown.lines().first_where(line => line.contains("plan autumn")) else panic("a sample")
  expect player.say(sample).starts_with("autumn-winter: gather, keep")
}

test "the help says what undo takes back" {
  var player = Player(1)
  expect_in_order(player.say("help"), [
    "\nundo  ",
    "any order that you typed",
    "next, week or year\nonly if",
  ])
}
