// Ruined pastures, as the goals, the reports and the ending show them.
import ./animal
import ./game
import ./help { welcome }
import ./places { Place }
import ./playing { Player }
import ./printed { goal_rows, short_rows }
import ./views

// Sells 90 calves, types these commands and plays out the first year. Returns the last answer.
fn first_year(edit player: Player, commands: Str = "") -> Text {
  var shown = player.say("gather; sell 90 calves; {commands}")
  while player.state().week.year() == 1 and not player.state().is_over() {
    shown = player.say("next")
  }

  shown
}

fn one_year_game(seed: Int, commands: Str = "") -> Text {
  var player = Player(seed, years: 1)
  first_year(edit player, commands)
}

fn closing_words(text: Str) -> List<Str> {
  handover = "After 1 year, your daughter takes over the herd.\n"
  (text.cut_text(handover).1 else panic("there was no handover")).lines()
}

test "a new game's thinnest mat is the first of nine that are alike, just above the purse" {
  var player = Player(2)
  rows = goal_rows(player.say("goals"))
  expect rows[3..] == ["Thinnest mat (Gullcape) 40% 60%", "Purse 0 kr 5,000 kr"]
  expect goal_rows(welcome(player.state())) == rows
}

test "one ruined pasture loses a game that meets every other goal" {
  shown = one_year_game(1, "move cloudmire")
  expect shown.contains("Cloudmire 13 years (ruined)")
  expect short_rows(shown) == ["Thinnest mat (Cloudmire) 40% 13% SHORT"]
  expect closing_words(shown) == ["Cloudmire is ruined, and needs 13 years of rest.", "You lose."]
}

test "a mat at 40% needs rest, but isn't ruined" {
  shown = one_year_game(3)
  expect shown.contains("Birchvale 4 years") and not shown.contains("ruined")
  expect goal_rows(shown).has("Thinnest mat (Birchvale) 40% 40%")
  expect closing_words(shown) == [
    "She has good cows, and lichen for the winter when the ice comes.",
    "The range will last. You win.",
  ]
}

test "a mat at 39% is ruined" {
  shown = one_year_game(11)
  expect shown.contains("Birchvale 4 years (ruined)")
  expect short_rows(shown) == ["Thinnest mat (Birchvale) 40% 39% SHORT"]
  expect closing_words(shown) == ["Birchvale is ruined, and needs 4 years of rest.", "You lose."]
}

test "the report lists ruined pastures worst first, and the handover in the range's order" {
  shown = one_year_game(1, "move gullcape; next; next; next; gather; move cloudmire")
  expect shown.contains("Cloudmire 13 years (ruined), Gullcape 7 years (ruined)")
  expect short_rows(shown) == ["Thinnest mat (Cloudmire) 40% 13% SHORT"]
  expect closing_words(shown) == [
    "Gullcape is ruined, and needs 7 years of rest.",
    "Cloudmire is ruined, and needs 13 years of rest.",
    "You lose.",
  ]
}

test "the handover speaks of ruin after the cows and the reserves" {
  shown = one_year_game(1, "move highridge")
  expect short_rows(shown) == [
    "Cows 180 171 SHORT",
    "Lichen on Ravenwood and Highridge 55% 46% SHORT",
    "Thinnest mat (Highridge) 40% 23% SHORT",
  ]

  expect closing_words(shown) == [
    "There are too few cows to keep a family.",
    "The reserves are eaten down, and she'll dread every winter rain.",
    "Highridge is ruined, and needs 9 years of rest.",
    "You lose.",
  ]
}

test "the handover speaks of ruin before debts" {
  expect closing_words(one_year_game(1, "feed off; buy 60; move cloudmire")) == [
    "Cloudmire is ruined, and needs 13 years of rest.",
    "Her first calves will go to pay your debts.",
    "You lose.",
  ]
}

test "ruin doesn't end a game early" {
  var player = Player(1, years: 2)
  shown = first_year(edit player, "move cloudmire")
  expect shown.starts_with("=== Report for the autumn-summer of year 1 ===")
  expect shown.contains("Cloudmire 13 years (ruined)")
  expect shown.contains("Year 2 of 2") and not player.state().is_over()
  expect short_rows(player.say("goals")) == ["Thinnest mat (Cloudmire) 40% 13% SHORT"]
}

test "a pasture that has grown back is no longer ruined" {
  var player = Player(11, years: 2)
  expect first_year(edit player).contains("Birchvale 4 years (ruined)")
  shown = player.say("gather; move cloudmire; next")
  expect shown.contains("Birchvale 4 years") and not shown.contains("ruined")
  expect goal_rows(player.say("goals")).has("Thinnest mat (Birchvale) 40% 41%")
}

test "the other two endings show the thinnest mat, but have no lines about ruin" {
  var player = Player(1, years: 2)
  _ = first_year(edit player, "move cloudmire")
  _ = player.say("gather")
  sales =
    animal.Kind.all.map(kind => "sell {player.state().herd.count(kind)} {kind.many}").join("; ")
  most_feed = (player.state().crowns + game.credit_limit) / game.feed_price(:autumn)
  (commands, last_words) =
    each((sales, "nothing to hand on."), ("buy {most_feed}", "The trader takes the herd."))

  var shown = player.say(commands)
  while not player.state().is_over() { shown = player.say("next") }
  expect short_rows(shown).any(row => row.starts_with("Thinnest mat (Cloudmire)"))
  expect shown.ends_with("{last_words}\nYou lose.") and not shown.contains("is ruined")
}

test "week by week, the goals, the report and the ending agree with the mats that range shows" {
  var player = Player(each(1..4), years: 1)
  _ = player.say("gather; sell 90 calves; move {each(Place.all).name}")
  while not player.state().is_over() {
    shown = player.say("week")
    rows = printed.range_rows(views.range(player.state()))
    var thinnest = rows[0]
    for row in rows {
      (name, percent) = (row.title, row.percent)
      if percent < thinnest.percent { thinnest = row }
      expect shown.contains("{name} is ruined") == (percent < 40 and shown.contains("takes over"))
      if shown.cut_text("Needs rest").1 is some(rest) {
        needs = rest.cut_text("\n\n").0.replace("\n", ",")
        is_marked = needs.split(',').any(need => need.contains(name) and need.ends_with("(ruined)"))
        expect is_marked == (percent < 40)
      }
    }

    mark = if thinnest.percent < 40 { " SHORT" } else { "" }
    goals = if player.state().is_over() { shown } else { player.say("goals") }
    expect goal_rows(goals)[3] == "Thinnest mat ({thinnest.title}) 40% {thinnest.percent}%{mark}"
  }
}
