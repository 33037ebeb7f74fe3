// The warnings that a player gets, and where they stop play.
import ./playing { Player, expect_in_order }

const debt_warning = "\n! Unless you sell, the trader will take the herd"

fn stop_line(span: Str) -> Text {
  "There's trouble, so you stop before the {span}'s end.\n\n  Pasture"
}

const short_sale = "buy 70; plan autumn-winter gather, sell 5 calves; year"

test "year stops before the trader comes, in time for a sale that saves the herd" {
  var player = Player(1)
  expect_in_order(player.say(short_sale), [stop_line("year"), "Purse: -8,184 kr", debt_warning])
  expect player.date() == "Year 1 of 10, autumn-winter, week 8 of 8."

  _ = player.say("gather; sell 40 calves; next")
  expect player.date() == "Year 1 of 10, winter, week 1 of 10."
  expect player.state.crowns == -6219 and not player.is_done
}

test "next stops before the trader comes, however old the warning" {
  var player = Player(1)
  shown = player.say("buy 70; next; next")
  expect_in_order(shown, [stop_line("season"), "Purse: -8,400 kr", debt_warning])
  expect player.date() == "Year 1 of 10, autumn-winter, week 8 of 8."
}

test "a command that's typed in the last week of autumn-winter plays it" {
  var player = Player(1)
  shown = player.say("{short_sale}; {each("year", "next", "week")}")
  expect shown.count("=== Report") == 1 and not shown.contains("trouble")
  expect player.is_done and shown.contains("You owe 9,684 kr as winter begins.")
}
