// What next and year print when they play to their end. Where they stop early is in stops.tests.
import ./playing { Player, round }
import ./printed { expect_in_order, reports_and_overviews, stop_line }

test "a quiet season runs to its report" {
  var player = Player(1)
  expect player.say("next").starts_with("=== Report for the autumn of year 1 ===")
  expect trouble.of(player.state()).is_empty()
}

test "year plays the round, with every report and one overview" {
  var player = Player(1)
  shown = player.say("{round}; year")
  expect shown.starts_with("Plan: move birchvale\nThe camp is already there.\n")
  expect_in_order(shown, [
    "Report for the autumn of",
    "Plan: keep 200 cows\nThere's nothing to sell.",
    "Plan: keep 16 bulls\nThe buyer pays 831 kr",
    "Plan: keep 50 calves\nThe buyer pays 7,497 kr",
    "Plan: move pineheath or lakemoor\nYou drive 265 reindeer 1 leg to Pineheath.",
    "Report for the autumn-summer of",
    "Year 2 of 10, autumn, week 1 of 7.\nHerd: 211 cows, 40 bulls, 153 calves",
    "Purse: 828 kr",
  ])
  expect reports_and_overviews(shown) == (8, 1) and not shown.contains("trouble")
  expect shown.ends_with("\nPlan due: move birchvale")
}

test "the last year's reports are followed by the ending" {
  var player = Player(1, years: 1)
  shown = player.say("{round}; year")
  expect reports_and_overviews(shown) == (8, 0)
  expect_in_order(shown, ["Report for the autumn-summer of", "\n\n=== The end ==="])
  expect player.is_done and shown.ends_with("You win.")
}

test "year ends with the game, when the trader takes the herd" {
  var player = Player(1)
  warned = player.say("buy 76; feed off; move pineheath; year")
  expect reports_and_overviews(warned) == (1, 1) and warned.contains(stop_line("year"))

  shown = player.say("year")
  expect player.is_done and shown.contains("The trader takes the herd.")
  expect reports_and_overviews(shown) == (1, 0) and not shown.contains("trouble")
}

test "the overview that follows the first year has no advice" {
  var player = Player(1)
  shown = player.say("g; keep 100 calves; m p; y")
  expect player.date() == "Year 2 of 10, autumn, week 1 of 7."
  expect reports_and_overviews(shown) == (8, 1) and not shown.contains("Advice:")
}
