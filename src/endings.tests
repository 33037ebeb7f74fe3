// The three ways that a game ends. What ruined pastures do to them is in ruin.tests.
import ./game
import ./playing { Player }
import ./printed { short_rows }

test "selling the last animal ends the game" {
  var player = Player(1)
  _ = player.say("gather; sell 200 cows; sell 130 calves")
  shown = player.say("sell 20 bulls")
  expect player.is_done and shown.contains("nothing to hand on.\nYou lose.")
}

test "a herd that dies out gets a last report, and ends the game" {
  var player = Player(2)
  _ = player.say("gather; sell 199 cows; sell 130 calves; sell 20 bulls")
  var shown = ""
  while not player.is_done {
    // The last cow is driven back and forth until she starves.
    _ = player.say("move ravenwood; move gullcape; ".repeat(10) + "gather")
    shown = player.say("week")
  }

  expect shown.starts_with("=== Report") and shown.contains("found = 0\n")
  expect shown.contains("nothing to hand on.\nYou lose.")
}

test "a debt past the limit is only called in as winter begins" {
  var player = Player(1)
  _ = player.say("buy 76; feed off; next")
  expect player.state().crowns < -game.credit_limit and not player.state().is_over()

  var thrifty = copy player
  expect player.say("move pineheath; next; next").contains("The trader takes the herd.")
  _ = thrifty.say("gather; sell 100 calves; move pineheath; next")
  expect thrifty.state().week.season() == :winter and not thrifty.state().is_over()
}

test "a gathering on credit in winter's first week doesn't lose the herd" {
  var player = Player(1)
  _ = player.say("gather; sell 100 calves; move pineheath; next; next")
  expect player.state().week.season() == :winter and player.state().week.of_season() == 1
  _ = player.say("buy {(player.state().crowns + game.credit_limit) / 260}; gather")
  expect player.state().crowns < -game.credit_limit and not player.state().is_over()
}

test "the handover names each goal that was missed" {
  var player = Player(1, years: 1)
  var shown = player.say("gather; sell 100 cows; move pineheath")
  while not player.state().is_over() { shown = player.say("next") }
  expect shown.contains(
    "your daughter takes over the herd.\nThere are too few cows to keep a family.\nYou lose."
  )
}

test "the handover speaks of worn winter pastures, and then of debts" {
  var player = Player(1, years: 1)
  shown = player.say("g; keep 100 calves; m p; y")
  expect short_rows(shown)
    == ["Lichen on Pineheath and Lakemoor 55% 53% SHORT", "Purse 0 kr -4,733 kr SHORT"]
  expect shown.lines().last_items(4) == [
    "After 1 year, your daughter takes over the herd.",
    "The winter pastures are worn, and she'll spend her youth waiting for them.",
    "Her first calves will go to pay your debts.",
    "You lose.",
  ]
}
