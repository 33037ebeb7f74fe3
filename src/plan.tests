// Games that are played with plans. A plan that stops for trouble is in stops.tests.
import ./playing { Player }
import ./printed { rethink }

test "plans are listed from autumn on, in full, and can be replaced or removed" {
  var player = Player(1)
  expect player.say("plan") == "You have no plans."
  expect player.say("plan spring g,m s") == "spring: gather, move sunslope"
  expect player.say("plan autumn keep 1 calf, b 1")
    == "autumn: keep 1 calves, buy 1\nspring: gather, move sunslope"
  expect player.say("plan spring m p or l, s 1 cow, stock 2, f full; plan autumn none")
    == "spring: move pineheath or lakemoor, sell 1 cows, stock 2, feed full"
  expect player.say("plan spring none; plan winter none") == "You have no plans."
}

test "a plan that isn't understood says what to type, and keeps the old one" {
  var player = Player(1)
  listed = player.say("plan spring g,m s; plan autumn keep 1 calf, b 1")
  (line, advice) = each(
    ("plan autumn gather, next", "Give only orders"),
    ("plan autumn gather,", "Give only orders"),
    ("plan autumn", "Give only orders"),
    ("plan autumn gather, keep 3", "Say how many of what"),
    ("plan fall gather", "Name the season in full"),
  )
  expect player.say(line).starts_with(advice)
  expect player.say("plan") == listed
}

test "a plan that's due ends the overview, and can be skipped" {
  var player = Player(1)
  shown = player.say("plan spring g,m s; plan autumn keep 1 calf, b 1; range")
  expect shown.ends_with("\nPlan due: keep 1 calves, buy 1")
  expect player.say("skip") == "You skip the plan this year."
  expect player.say("skip") == "No orders are due."
  expect not player.say("plan autumn none; plan autumn buy 2; range").contains("Plan")
  expect not player.say("week").contains("Plan")
  expect player.date() == "Year 1 of 10, autumn, week 2 of 7."
  expect player.purse_and_store() == (5000, 0)
}

test "a plan is due only in its season's first week, and again each year" {
  var player = Player(1)
  _ = player.say("gather; keep 40 calves; move pineheath; plan winter feed topup")
  is_skipped = each(false, true)
  for number in 0..70 {
    is_due = number is 15 | 67
    expect player.say("range").ends_with("Plan due: feed topup") == is_due
    if is_skipped {
      expect (player.say("skip") == "You skip the plan this year.") == is_due
    }

    expect player.say("week").starts_with("Plan: feed topup\n") == (is_due and not is_skipped)
  }
}

test "a skip with nothing due doesn't drop a plan that's made afterward" {
  var player = Player(1)
  expect player.say("skip") == "No orders are due."
  expect player.say("plan autumn buy 1; week").starts_with("Plan: buy 1\nYou pay 170 kr.")
}

test "taking one season's plan leaves an earlier season's due" {
  var plans = Plans()
  for season in Season.all { plans.set(season, [:gather]) }
  expect plans.take_due(Week { number: 7 }) == [:gather]
  expect plans.take_due(Week { number: 0 }) == [:gather]
  expect plans.due(Week { number: each(0, 7) }).is_empty()
}

test "orders that aren't needed don't interrupt a plan" {
  var player = Player(1)
  shown = player.say("gather; plan autumn m b, g, keep 200 cows, stock 0, buy 1; next")
  expect shown.lines()[..10] == [
    "Plan: move birchvale",
    "The camp is already there.",
    "Plan: gather",
    "You've already gathered the herd this week.",
    "Plan: keep 200 cows",
    "There's nothing to sell.",
    "Plan: stock 0",
    "There's nothing to buy.",
    "Plan: buy 1",
    "You pay 170 kr.",
  ]
  expect shown.contains("=== Report for the autumn") and not shown.contains("rethink")
}

test "a refusal drops the rest of a plan, which isn't due again that year" {
  var player = Player(1)
  shown = player.say("plan autumn buy 1, sell 10 calves, move pineheath; next")
  expect shown.starts_with("Plan: buy 1\nYou pay 170 kr.")
  expect shown.contains(
    "Plan: sell 10 calves\nYou have to gather the herd before you can sell.{rethink}"
  )
  expect player.date() == "Year 1 of 10, autumn, week 1 of 7."
  expect player.state().camp == :birchvale and not shown.contains("Plan due")

  _ = player.say("plan autumn buy 2; week")
  expect player.date() == "Year 1 of 10, autumn, week 2 of 7."
  expect player.purse_and_store() == (4830, 1000)
}

test "too few animals, too little money or no buyer stops play too" {
  (weeks, season, order, refusal) = each(
    (0, "autumn", "sell 21 bulls", "You have only 20 bulls."),
    (0, "autumn", "stock 99", "Your purse and your credit will only stretch to 75 t."),
    (34, "spring", "keep 0 cows", "No buyer comes until autumn."),
  )
  var player = Player(1)
  shown = player.say("plan {season} gather, {order}, feed off;" + "week;".repeat(weeks) + "week")
  expect shown.contains("Plan: {order}\n{refusal}{rethink}")
  expect player.state().week.number == weeks and player.state().store.ration == :topup
}

test "a plan that sells the last animal ends the game at once" {
  var player = Player(1)
  shown = player.say(
    "plan autumn gather, keep 0 cows, keep 0 bulls, keep 0 calves, buy 1; {each("next", "week", "year")}"
  )
  expect shown.contains("You keep 0 cows, 0 bulls, 0 calves.\n\n=== The end ===")
  expect shown.contains("The last of your reindeer is gone") and not shown.contains("Report")
  expect player.is_done and player.purse_and_store() == (49_459, 0)
}
