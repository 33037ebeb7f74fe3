import ./animal
import ./feed
import ./playing { Player }
import ./printed

test "selling the last animal ends the game" {
  var player = Player(1)
  _ = player.say("gather; sell 200 cows; sell 130 calves")
  shown = player.say("sell 20 bulls")
  expect player.is_done and shown.contains("nothing to hand on.\nYou lose.")
}

test "a herd that dies out gets a last report, and ends the game" {
  var player = Player(2)
  _ = player.say("gather; sell 199 cows; sell 130 calves; sell 20 bulls")
  var shown = ""
  while not player.is_done {
    // The last cow is driven back and forth until she starves.
    _ = player.say("move ravenwood; move gullcape; ".repeat(10) + "gather")
    shown = player.say("week")
  }

  expect shown.starts_with("=== Report") and shown.contains("found = 0\n")
  expect shown.contains("nothing to hand on.\nYou lose.")
}

test "a debt past the limit is only called in as winter begins" {
  var player = Player(1)
  _ = player.say("buy 76; feed off; next")
  expect player.state.crowns < -game.credit_limit and not player.state.is_over()

  var thrifty = copy player
  expect player.say("move pineheath; next; next").contains("The trader takes the herd.")
  _ = thrifty.say("gather; sell 100 calves; move pineheath; next")
  expect thrifty.state.week.season() == :winter and not thrifty.state.is_over()
}

test "a gathering on credit in winter's first week doesn't lose the herd" {
  var player = Player(1)
  _ = player.say("gather; sell 100 calves; move pineheath; next; next")
  expect player.state.week.season() == :winter and player.state.week.of_season() == 1
  _ = player.say("buy {(player.state.crowns + game.credit_limit) / 260}; gather")
  expect player.state.crowns < -game.credit_limit and not player.state.is_over()
}

test "the handover names each goal that was missed" {
  var player = Player(1, years: 1)
  var shown = player.say("gather; sell 100 cows; move pineheath")
  while not player.state.is_over() { shown = player.say("next") }
  expect shown.contains(
    "your daughter takes over the herd.\nThere are too few cows to keep a family.\nYou lose."
  )
}

// The rows of the goals that this text shows, without their padding.
fn goal_rows(text: Str) -> List<Text> {
  goals = text.cut_text("You have\n").1 else panic("no goals are shown")
  goals.cut_text("\n\n").0.lines().map(row => row.words().list().join(" "))
}

fn short_rows(text: Str) -> List<Text> { goal_rows(text).filter(row => row.ends_with("SHORT")) }

// Sells 90 calves, types these commands and plays out the first year. Returns the last answer.
fn first_year(edit player: Player, commands: Str = "") -> Text {
  var shown = player.say("gather; sell 90 calves; {commands}")
  while player.state.week.year() == 1 and not player.state.is_over() { shown = player.say("next") }
  shown
}

fn one_year_game(seed: Int, commands: Str = "") -> Text {
  var player = Player(seed, years: 1)
  first_year(edit player, commands)
}

fn closing_words(text: Str) -> List<Str> {
  handover = "After 1 year, your daughter takes over the herd.\n"
  (text.cut_text(handover).1 else panic("there was no handover")).lines()
}

test "a new game's thinnest mat is the first of nine that are alike, just above the purse" {
  var player = Player(2)
  rows = goal_rows(player.say("goals"))
  expect rows[3..] == ["Thinnest mat (Gullcape) 40% 60%", "Purse 0 kr 5,000 kr"]
  expect goal_rows(welcome(player.state)) == rows
}

test "one ruined pasture loses a game that meets every other goal" {
  shown = one_year_game(1, "move cloudmire")
  expect shown.contains("Cloudmire 13 years (ruined)")
  expect short_rows(shown) == ["Thinnest mat (Cloudmire) 40% 13% SHORT"]
  expect closing_words(shown) == ["Cloudmire is ruined, and needs 13 years of rest.", "You lose."]
}

test "a mat at 40% needs rest, but isn't ruined" {
  shown = one_year_game(3)
  expect shown.contains("Birchvale 4 years") and not shown.contains("ruined")
  expect goal_rows(shown).has("Thinnest mat (Birchvale) 40% 40%")
  expect closing_words(shown) == [
    "She has good cows, and lichen for the winter when the ice comes.",
    "The range will last. You win.",
  ]
}

test "a mat at 39% is ruined" {
  shown = one_year_game(11)
  expect shown.contains("Birchvale 4 years (ruined)")
  expect short_rows(shown) == ["Thinnest mat (Birchvale) 40% 39% SHORT"]
  expect closing_words(shown) == ["Birchvale is ruined, and needs 4 years of rest.", "You lose."]
}

test "the report lists ruined pastures worst first, and the handover in the range's order" {
  shown = one_year_game(1, "move gullcape; next; next; next; gather; move cloudmire")
  expect shown.contains("Cloudmire 13 years (ruined), Gullcape 7 years (ruined)")
  expect short_rows(shown) == ["Thinnest mat (Cloudmire) 40% 13% SHORT"]
  expect closing_words(shown) == [
    "Gullcape is ruined, and needs 7 years of rest.",
    "Cloudmire is ruined, and needs 13 years of rest.",
    "You lose.",
  ]
}

test "the handover speaks of ruin after the cows and the reserves" {
  shown = one_year_game(1, "move highridge")
  expect short_rows(shown) == [
    "Cows 180 171 SHORT",
    "Lichen on Ravenwood and Highridge 55% 46% SHORT",
    "Thinnest mat (Highridge) 40% 23% SHORT",
  ]

  expect closing_words(shown) == [
    "There are too few cows to keep a family.",
    "The reserves are eaten down, and she'll dread every winter rain.",
    "Highridge is ruined, and needs 9 years of rest.",
    "You lose.",
  ]
}

test "the handover speaks of ruin before debts" {
  expect closing_words(one_year_game(1, "feed off; buy 60; move cloudmire")) == [
    "Cloudmire is ruined, and needs 13 years of rest.",
    "Her first calves will go to pay your debts.",
    "You lose.",
  ]
}

test "ruin doesn't end a game early" {
  var player = Player(1, years: 2)
  shown = first_year(edit player, "move cloudmire")
  expect shown.starts_with("=== Report for the autumn-summer of year 1 ===")
  expect shown.contains("Cloudmire 13 years (ruined)")
  expect shown.contains("Year 2 of 2") and not player.state.is_over()
  expect short_rows(player.say("goals")) == ["Thinnest mat (Cloudmire) 40% 13% SHORT"]
}

test "a pasture that has grown back is no longer ruined" {
  var player = Player(11, years: 2)
  expect first_year(edit player).contains("Birchvale 4 years (ruined)")
  shown = player.say("gather; move cloudmire; next")
  expect shown.contains("Birchvale 4 years") and not shown.contains("ruined")
  expect goal_rows(player.say("goals")).has("Thinnest mat (Birchvale) 40% 41%")
}

test "the other two endings show the thinnest mat, but have no lines about ruin" {
  var player = Player(1, years: 2)
  _ = first_year(edit player, "move cloudmire")
  _ = player.say("gather")
  sales = animal.Kind.all.map(kind => "sell {player.state.herd.count(kind)} {kind.many}").join("; ")
  most_feed = (player.state.crowns + game.credit_limit) / game.feed_price(:autumn)
  (commands, last_words) =
    each((sales, "nothing to hand on."), ("buy {most_feed}", "The trader takes the herd."))

  var shown = player.say(commands)
  while not player.state.is_over() { shown = player.say("next") }
  expect short_rows(shown).any(row => row.starts_with("Thinnest mat (Cloudmire)"))
  expect shown.ends_with("{last_words}\nYou lose.") and not shown.contains("is ruined")
}

test "week by week, the goals, the report and the ending agree with the mats that range shows" {
  var player = Player(each(1..4), years: 1)
  _ = player.say("gather; sell 90 calves; move {each(Place.all).name}")
  while not player.state.is_over() {
    shown = player.say("week")
    rows = printed.range_rows(views.range(player.state))
    var thinnest = rows[0]
    for row in rows {
      (name, percent) = (row.title, row.percent)
      if percent < thinnest.percent { thinnest = row }
      expect shown.contains("{name} is ruined") == (percent < 40 and shown.contains("takes over"))
      if shown.cut_text("Needs rest").1 is some(rest) {
        needs = rest.cut_text("\n\n").0.replace("\n", ",")
        is_marked = needs.split(',').any(need => need.contains(name) and need.ends_with("(ruined)"))
        expect is_marked == (percent < 40)
      }
    }

    mark = if thinnest.percent < 40 { " SHORT" } else { "" }
    goals = if player.state.is_over() { shown } else { player.say("goals") }
    expect goal_rows(goals)[3] == "Thinnest mat ({thinnest.title}) 40% {thinnest.percent}%{mark}"
  }
}

test "the same orders in the same weeks always give the same herd, purse and pastures" {
  (seed, heads, crowns, lichen) = each(
    (1, "215 cows, 98 bulls, 142 calves", -16_023, [27, 206, 411, 41, 198, 619, 90, 39, 54]),
    (2, "218 cows, 105 bulls, 150 calves", -17_177, [27, 205, 409, 41, 198, 619, 89, 37, 54]),
    (32, "218 cows, 94 bulls, 151 calves", -14_308, [26, 206, 408, 41, 197, 621, 90, 39, 59]),
  )
  year = "g; keep 60 calves; keep 200 cows; stock 20; f topup; m p;"
    + "w;".repeat(22)
    + "g; m r; f full;"
    + "w;".repeat(12)
    + "g; m s; f off;"
    + "w;".repeat(18)
  var player = Player(seed)
  _ = player.say(year.repeat(3) + "range")
  expect views.head_count(player.state) == heads and player.state.crowns == crowns
  expect player.state.pastures.map(land => land.lichen / 1000) == lichen
}

const idle_lines = [
  "dance", "feed", "feed ful", "move nowhere", "sell 0 cows", "buy -1", "week 2",  // not understood
  "move birchvale", "sell 1 cow", "buy 999",                                       // refused
  "keep 1 cow", "keep 999 cows", "stock 999", "stock 1", "move b or b",
  "range", "look pineheath", "map", "prices", "goals", "help",
]

test "a mistyped line, a refused order and a look leave the game as it was" {
  var player = Player(1)
  _ = player.say("buy 9; feed {each(feed.Ration.all).name}; week")
  var untouched = copy player
  for line in idle_lines { _ = player.say(line) }
  expect not player.is_done
  expect player.state.store == untouched.state.store and player.state.herd == untouched.state.herd
  expect player.say("next") == untouched.say("next")
}
