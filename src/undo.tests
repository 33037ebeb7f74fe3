// Games in which the player takes commands back.
import ./playing { Player }
import ./printed { expect_in_order, nothing_taken_back, rethink, taken_back }

fn sell_calves_after_a_slip(edit player: Player) {
  expect player.say("undo") == nothing_taken_back
  expect player.say("gather; sell 90 cows").contains("your purse is at 17,968 kr")
  expect_in_order(player.say("undo"), [
    taken_back("sell 90 cows"),
    "200 cows, 20 bulls, 130 calves, good (78)",
    "Purse: 4,750 kr",
  ])
  expect player.say("undo") == nothing_taken_back
  expect player.say("sell 90 calves").starts_with("The buyer pays 7,788 kr")
  expect_in_order(player.say("next"), [
    "350 + 0 born - 90 sold - 2 died - 4 strayed + 0 found = 254",
    "Purse: 11,038 kr",
  ])
}

test "a sale is taken back, and the gathering before it stands" {
  var player = Player(1)
  sell_calves_after_a_slip(edit player)
}

test "a gathering that's taken back has the same luck again" {
  var player = Player(1)
  sell_calves_after_a_slip(edit player)
  expect player.say("g").contains("brought back 3 strays")
  expect_in_order(player.say("undo"), [
    taken_back("gather"),
    "195 cows, 19 bulls, 40 calves",
    "228 at the camp",
    "Purse: 11,038 kr",
  ])
  expect_in_order(player.say("gather"), ["197 cows, 20 bulls, 40 calves", "brought back 3 strays"])
  expect_in_order(player.say("move pineheath; next"), [
    "254 + 0 born - 0 sold - 0 died - 1 strayed + 3 found = 256",
    "Purse: 9,288 kr",
  ])
}

test "looking at the damage is passed over" {
  var player = Player(1)
  expect player.say("m r").contains("3 legs")
  expect player.say("range").contains("good (76)")
  expect_in_order(player.say("look r; goals; help; undo"), [
    taken_back("move ravenwood"),
    "fat (80). 350 at the camp on Birchvale",
  ])
  expect player.say("move pineheath").contains("1 leg ")
  expect player.say("range").contains("good (78)")
}

test "lines that are refused, not needed or not understood are passed over" {
  var player = Player(1)
  expect player.say("buy 2; stock 50").contains("Purse: -3,500 kr. Feed: 50 t")
  expect player.say("sell 5 cows").starts_with("You have to gather")
  expect player.say("stock 3") == "There's nothing to buy."
  for line in ["dance", "undo 2", "u"] {
    expect player.say(line).starts_with("That isn't a command")
  }

  expect_in_order(player.say("undo"), [taken_back("stock 50"), "Purse: 4,660 kr. Feed: 2 t"])
}

test "a ration is taken back" {
  var player = Player(1)
  expect player.say("buy 5; f full; undo").starts_with(taken_back("feed full"))
  expect_in_order(player.say("week"), [
    "week 2 of 7",
    "345 at the camp",
    "Purse: 4,150 kr. Feed: 5 t (topup)",
  ])
}

test "plan and skip are passed over, and what they did stands" {
  var player = Player(1)
  _ = player.say("plan autumn buy 1; buy 3; skip; plan spring g")
  expect player.say("plan winter undo").starts_with("Give only orders")

  shown = player.say("undo")
  expect_in_order(shown, [taken_back("buy 3"), "Purse: 5,000 kr. Feed: 0 t"])
  expect not shown.contains("Plan due")
  expect player.say("plan") == "autumn: buy 1\nspring: gather"
  expect_in_order(player.say("week"), ["week 2 of 7", "Purse: 5,000 kr. Feed: 0 t"])
}

test "any order that's carried out is named as a plan would list it, above the old overview" {
  (typed, spelled) = each(
    ("keep 1 calf", "keep 1 calves"),
    ("M l or P", "move lakemoor or pineheath"),
    ("f topup", "feed topup"),  // This repeats the ration.
  )
  var player = Player(1)
  overview = player.say("gather; range")
  expect player.say("{typed}; UNDO") == taken_back(spelled) + overview
}

test "grazed lichen isn't brought back, and nor is the order before the grazing" {
  var player = Player(1)
  overview = player.say("move pineheath; next; next; buy 1; {each("week", "next", "year")}; range")
  expect player.say("undo") == nothing_taken_back
  expect player.say("range") == overview
}

test "a little trampling is enough to make a week stand" {
  var player = Player(1)
  expect player.say("week").contains("Birchvale   345   179 t  59%")
  expect player.say("undo") == nothing_taken_back
}

test "weeks that thinned no mat are taken back whole, and go the same way again" {
  (typed, spelled) = each(("w", "week"), ("n", "next"), ("y", "year"))
  var player = Player(1)
  overview = player.say("buy 55; feed full; range")
  played = player.say(typed)
  expect player.say("undo") == taken_back(spelled) + overview
  expect player.say("undo") == nothing_taken_back
  expect player.say(typed) == played
}

test "weeks that gave a plan stand, even if they thinned no mat" {
  var player = Player(1)
  shown = player.say(
    "buy 55; feed full; plan {each("autumn", "autumn-winter")} {each("buy 1", "stock 0")}; year"
  )
  expect shown.contains("Plan: ")
  expect player.say("undo") == nothing_taken_back
}

test "a skip after weeks that are taken back drops its own plan, and no other" {
  var player = Player(1)
  expect player.say("buy 55; feed full; plan autumn-winter buy 2; next; skip; undo")
    .starts_with(taken_back("next"))

  shown = player.say("plan autumn buy 1; next")
  expect shown.starts_with("Plan: buy 1\n") and not shown.contains("Plan due")
  expect player.date() == "Year 1 of 10, autumn-winter, week 1 of 8."
}

test "a plan that carried out an order isn't taken back, even if it stopped before the week" {
  orders = each("buy 1, sell 1 cow", "feed topup, sell 1 cow", "buy 60")
  var player = Player(1)
  expect player.say("buy 3; plan autumn {orders}; next").contains("You stop to rethink")

  overview = player.say("range")
  expect player.say("undo") == nothing_taken_back
  expect player.say("range") == overview
  expect not player.say("week").contains("Plan")
}

test "a plan that stopped with nothing carried out is passed over, and isn't tried again" {
  var player = Player(1)
  expect player.say("buy 50; plan autumn m b, buy 50; next").contains("You stop to rethink")
  expect player.say("undo").starts_with(taken_back("buy 50"))
  expect not player.say("week").contains("Plan")
  expect player.purse_and_store() == (5000, 0)
}

test "a year that reached a plan stands though nothing was carried out, but next before it doesn't" {
  var by_year = Player(1)
  _ = by_year.say("buy 55; feed full; plan autumn-winter sell 90 calves")
  var by_next = copy by_year
  expect by_year.say("year").contains(rethink)
  expect by_year.say("undo") == nothing_taken_back
  expect by_year.date() == "Year 1 of 10, autumn-winter, week 1 of 8."
  expect by_year.state().crowns == -5850

  expect by_next.say("next; next; undo").starts_with(taken_back("next"))
  expect by_next.date() == "Year 1 of 10, autumn, week 1 of 7."
  expect by_next.state().crowns == -4350
}

// This plan forgets to gather, so it will stop with nothing carried out.
const before_bad_plan = "buy 60; feed full; plan autumn-winter sell 90 calves; next"

test "going back a season makes a plan that carried out nothing due again" {
  var player = Player(1)
  expect player.say("{before_bad_plan}; next; undo").starts_with(taken_back("next"))
  expect_in_order(player.say("plan autumn-winter gather, sell 90 calves; year"), [
    "Report for the autumn of",
    "Plan: gather\n",
    "Plan: sell 90 calves\nThe buyer pays 7,793 kr",
    "There's trouble",
    "Purse: -657 kr",
    "! The herd is relying on feed",
  ])
  expect player.date() == "Year 1 of 10, winter, week 2 of 10."
}

test "going back a season doesn't revive a plan that was skipped" {
  var player = Player(1)
  expect not player.say("{before_bad_plan}; skip; undo; next").contains("Plan")
  expect player.date() == "Year 1 of 10, autumn-winter, week 1 of 8."
}

test "an undo within the same week revives no plan" {
  var player = Player(1)
  shown = player.say("{before_bad_plan}; buy 1; next; undo")
  expect shown.starts_with(taken_back("buy 1")) and not shown.contains("Plan")
  expect player.date() == "Year 1 of 10, autumn-winter, week 1 of 8."
  expect player.state().crowns == -6700
}

test "a game that has ended stays ended" {
  var player = Player(1)
  _ = player.say("gather; keep 0 cows; keep 0 bulls; keep 0 calves")
  expect player.is_done

  // The program reads nothing after the ending, so this goes round the player.
  expect player.session.answer("undo").text.starts_with(nothing_taken_back)
  expect player.state().is_over()
}
