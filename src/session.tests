import ./snow
import ./weather
import ./calendar
import ./animal
import ./feed
import ./playing

fn answer_unplanned(edit state: Game, line: Str) -> Reply {
  var plans = Plans(), undo = Undo()
  answer(edit state, edit plans, edit undo, line)
}

// Types each of these commands, and returns the last answer.
fn type_in(edit state: Game, commands: Str) -> Text {
  var text = ""
  for line in commands.split(';') { text = answer_unplanned(edit state, line).text }
  text
}

// A game whose herd is on Pineheath, in the week that ice locked it.
fn iced_in(seed: Int) -> Game {
  var state = Game(seed, 10)
  _ = type_in(edit state, "gather; sell 120 calves; next; move pineheath")
  while state.pasture(:pineheath).snow.effort() < snow.locked_effort {
    before = state.week.number
    shown = type_in(edit state, "gather; keep 200 cows; keep 20 bulls; keep 10 calves; next")
    if state.pasture(:pineheath).snow.effort() >= snow.locked_effort {
      expect shown.contains("! The animals at the camp can dig up less than half")
    }

    expect state.week.number > before and not state.is_over()
  }

  state
}

test "next stops in the week that ice locks the camp" {
  state = iced_in(each(1..4))
  expect weather.has_storm(state.seed, calendar.Week { number: state.week.number - 2 })
}

test "next stops while there's still time to buy more feed" {
  var state = iced_in(2)
  shown = type_in(edit state, "buy 5; next")
  expect shown.starts_with("There's trouble") and shown.contains("less than a week of it left")
  expect state.store.kilograms > 0
}

test "a herd that's taken off feed isn't said to rely on it" {
  var state = Game(1, 10)
  expect type_in(edit state, "buy 5; feed full; week").contains("relying on feed")
  expect not type_in(edit state, "feed off; range").contains("relying on feed")
}

test "after any move and ration, the warning about feed stands just if the week will use it up" {
  var state = iced_in(2)
  expect type_in(edit state, "buy 5; next").contains("relying on feed")
  orders = "move {each(Place.all).name}; feed {each(feed.Ration.all).name}"
  is_warned = type_in(edit state, "{orders}; range").contains("relying on feed")
  _ = type_in(edit state, "week")
  expect is_warned == (state.store.kilograms == 0)
}

test "a quiet season runs to its report" {
  var state = Game(1, 10)
  expect type_in(edit state, "next").starts_with("=== Report for the autumn of year 1 ===")
  expect trouble.of(state).is_empty()
}

test "a herd that's left behind is reported as scattered" {
  var state = Game(1, 10)
  shown = type_in(edit state, "next; next; move gullcape; next; next")
  expect shown.contains("! Most of the herd is away from the camp.")
}

test "selling the last animal ends the game" {
  var state = Game(1, 10)
  _ = type_in(edit state, "gather; sell 200 cows; sell 130 calves")
  reply = answer_unplanned(edit state, "sell 20 bulls")
  expect reply.is_last and reply.text.contains("nothing to hand on.\nYou lose.")
}

test "a herd that dies out gets a last report, and ends the game" {
  var state = Game(2, 10)
  _ = type_in(edit state, "gather; sell 199 cows; sell 130 calves; sell 20 bulls")
  var reply = Reply { text: "" }
  while not reply.is_last {
    // The last cow is driven back and forth until she starves.
    _ = type_in(edit state, "move ravenwood; move gullcape; ".repeat(10) + "gather")
    reply = answer_unplanned(edit state, "week")
  }

  expect reply.text.starts_with("=== Report") and reply.text.contains("found = 0\n")
  expect reply.text.contains("nothing to hand on.\nYou lose.")
}

test "a debt past the limit is only called in as winter begins" {
  var state = Game(1, 10)
  _ = type_in(edit state, "buy 76; feed off; next")
  expect state.crowns < -game.credit_limit and not state.is_over()

  var thrifty = copy state
  expect type_in(edit state, "move pineheath; next; next").contains("The trader takes the herd.")
  _ = type_in(edit thrifty, "gather; sell 100 calves; move pineheath; next")
  expect thrifty.week.season() == :winter and not thrifty.is_over()
}

test "a gathering on credit in winter's first week doesn't lose the herd" {
  var state = Game(1, 10)
  _ = type_in(edit state, "gather; sell 100 calves; move pineheath; next; next")
  expect state.week.season() == :winter and state.week.of_season() == 1
  _ = type_in(edit state, "buy {(state.crowns + game.credit_limit) / 260}; gather")
  expect state.crowns < -game.credit_limit and not state.is_over()
}

test "the handover names each goal that was missed" {
  var state = Game(1, 1)
  var shown = type_in(edit state, "gather; sell 100 cows; move pineheath")
  while not state.is_over() { shown = type_in(edit state, "next") }
  expect shown.contains(
    "your daughter takes over the herd.\nThere are too few cows to keep a family.\nYou lose."
  )
}

// The rows of the goals that this text shows, without their padding.
fn goal_rows(text: Str) -> List<Text> {
  goals = text.cut_text("You have\n").1 else panic("no goals are shown")
  goals.cut_text("\n\n").0.lines().map(row => row.words().list().join(" "))
}

fn short_rows(text: Str) -> List<Text> { goal_rows(text).filter(row => row.ends_with("SHORT")) }

// Sells 90 calves, types these commands and plays out the first year. Returns the last answer.
fn first_year(edit state: Game, commands: Str = "") -> Text {
  var shown = type_in(edit state, "gather; sell 90 calves; {commands}")
  while state.week.year() == 1 and not state.is_over() { shown = type_in(edit state, "next") }
  shown
}

fn one_year_game(seed: Int, commands: Str = "") -> Text {
  var state = Game(seed, 1)
  first_year(edit state, commands)
}

fn closing_words(text: Str) -> List<Str> {
  handover = "After 1 year, your daughter takes over the herd.\n"
  (text.cut_text(handover).1 else panic("there was no handover")).lines()
}

test "a new game's thinnest mat is the first of nine that are alike, just above the purse" {
  var state = Game(2, 10)
  rows = goal_rows(type_in(edit state, "goals"))
  expect rows[3..] == ["Thinnest mat (Gullcape) 40% 60%", "Purse 0 kr 5,000 kr"]
  expect goal_rows(welcome(state)) == rows
}

test "one ruined pasture loses a game that meets every other goal" {
  shown = one_year_game(1, "move cloudmire")
  expect shown.contains("Cloudmire 13 years (ruined)")
  expect short_rows(shown) == ["Thinnest mat (Cloudmire) 40% 13% SHORT"]
  expect closing_words(shown) == ["Cloudmire is ruined, and needs 13 years of rest.", "You lose."]
}

test "a mat at 40% needs rest, but isn't ruined" {
  shown = one_year_game(3)
  expect shown.contains("Birchvale 4 years") and not shown.contains("ruined")
  expect goal_rows(shown).has("Thinnest mat (Birchvale) 40% 40%")
  expect closing_words(shown) == [
    "She has good cows, and lichen for the winter when the ice comes.",
    "The range will last. You win.",
  ]
}

test "a mat at 39% is ruined" {
  shown = one_year_game(11)
  expect shown.contains("Birchvale 4 years (ruined)")
  expect short_rows(shown) == ["Thinnest mat (Birchvale) 40% 39% SHORT"]
  expect closing_words(shown) == ["Birchvale is ruined, and needs 4 years of rest.", "You lose."]
}

test "the report lists ruined pastures worst first, and the handover in the range's order" {
  shown = one_year_game(1, "move gullcape; next; next; next; gather; move cloudmire")
  expect shown.contains("Cloudmire 13 years (ruined), Gullcape 7 years (ruined)")
  expect short_rows(shown) == ["Thinnest mat (Cloudmire) 40% 13% SHORT"]
  expect closing_words(shown) == [
    "Gullcape is ruined, and needs 7 years of rest.",
    "Cloudmire is ruined, and needs 13 years of rest.",
    "You lose.",
  ]
}

test "the handover speaks of ruin after the cows and the reserves" {
  shown = one_year_game(1, "move highridge")
  expect short_rows(shown) == [
    "Cows 180 171 SHORT",
    "Lichen on Ravenwood and Highridge 55% 46% SHORT",
    "Thinnest mat (Highridge) 40% 23% SHORT",
  ]

  expect closing_words(shown) == [
    "There are too few cows to keep a family.",
    "The reserves are eaten down, and she'll dread every winter rain.",
    "Highridge is ruined, and needs 9 years of rest.",
    "You lose.",
  ]
}

test "the handover speaks of ruin before debts" {
  expect closing_words(one_year_game(1, "feed off; buy 60; move cloudmire")) == [
    "Cloudmire is ruined, and needs 13 years of rest.",
    "Her first calves will go to pay your debts.",
    "You lose.",
  ]
}

test "ruin doesn't end a game early" {
  var state = Game(1, 2)
  shown = first_year(edit state, "move cloudmire")
  expect shown.starts_with("=== Report for the autumn-summer of year 1 ===")
  expect shown.contains("Cloudmire 13 years (ruined)")
  expect shown.contains("Year 2 of 2") and not state.is_over()
  expect short_rows(type_in(edit state, "goals")) == ["Thinnest mat (Cloudmire) 40% 13% SHORT"]
}

test "a pasture that has grown back is no longer ruined" {
  var state = Game(11, 2)
  expect first_year(edit state).contains("Birchvale 4 years (ruined)")
  shown = type_in(edit state, "gather; move cloudmire; next")
  expect shown.contains("Birchvale 4 years") and not shown.contains("ruined")
  expect goal_rows(type_in(edit state, "goals")).has("Thinnest mat (Birchvale) 40% 41%")
}

test "the other two endings show the thinnest mat, but have no lines about ruin" {
  var state = Game(1, 2)
  _ = first_year(edit state, "move cloudmire")
  _ = type_in(edit state, "gather")
  sales = animal.Kind.all.map(kind => "sell {state.herd.count(kind)} {kind.many}").join("; ")
  most_feed = (state.crowns + game.credit_limit) / game.feed_price(:autumn)
  (commands, last_words) =
    each((sales, "nothing to hand on."), ("buy {most_feed}", "The trader takes the herd."))

  var shown = type_in(edit state, commands)
  while not state.is_over() { shown = type_in(edit state, "next") }
  expect short_rows(shown).any(row => row.starts_with("Thinnest mat (Cloudmire)"))
  expect shown.ends_with("{last_words}\nYou lose.") and not shown.contains("is ruined")
}

// Each pasture's name and percent, as `range` prints them.
fn printed_mats(state: Game) -> List<(Text, Int)> {
  range = views.range(state)
  range.lines()[1..].map(row => {
    name = row[2..].cut(' ').0
    percent = row.cut('%').0.words().last()?.to_int() else panic("a percent")
    ("{name}", percent)
  })
}

test "week by week, the goals, the report and the ending agree with the mats that range shows" {
  var state = Game(each(1..4), 1)
  _ = type_in(edit state, "gather; sell 90 calves; move {each(Place.all).name}")
  while not state.is_over() {
    shown = type_in(edit state, "week")
    mats = printed_mats(state)
    var thinnest = mats[0]
    for (name, percent) in mats {
      if percent < thinnest.1 { thinnest = (name, percent) }
      expect shown.contains("{name} is ruined") == (percent < 40 and shown.contains("takes over"))
      if shown.cut_text("Needs rest").1 is some(rest) {
        needs = rest.cut_text("\n\n").0.replace("\n", ",")
        is_marked = needs.split(',').any(need => need.contains(name) and need.ends_with("(ruined)"))
        expect is_marked == (percent < 40)
      }
    }

    mark = if thinnest.1 < 40 { " SHORT" } else { "" }
    goals = if state.is_over() { shown } else { type_in(edit state, "goals") }
    expect goal_rows(goals)[3] == "Thinnest mat ({thinnest.0}) 40% {thinnest.1}%{mark}"
  }
}

test "an order that would bankrupt the family is followed by a warning" {
  var state = Game(1, 10)
  expect not type_in(edit state, "buy 58").contains("the trader will take the herd")
  expect type_in(edit state, "buy 1").contains("the trader will take the herd")
}

test "keep, stock and a choice of pastures can be typed by hand" {
  var state = Game(1, 10)
  expect type_in(edit state, "keep 200 cows") == "There's nothing to sell."
  expect type_in(edit state, "keep 40 calves") == "You have to gather the herd before you can sell."
  expect type_in(edit state, "gather; keep 40 calves").starts_with("The buyer pays 7,788 kr")
  expect state.herd.count(:calf) == 40
  expect type_in(edit state, "buy 2").starts_with("You pay 340 kr.")
  expect type_in(edit state, "stock 5").starts_with("You pay 510 kr.")
  expect state.store.kilograms == 5000
  expect type_in(edit state, "stock 5") == "There's nothing to buy."
  expect type_in(edit state, "move lakemoor or pineheath")
    == "You drive 260 reindeer 2 legs to Lakemoor."
  expect type_in(edit state, "move lakemoor or pineheath") == "The camp is already there."
}

test "with no buyer, keep is only refused if it has something to sell" {
  var state = Game(1, 10)
  _ = type_in(edit state, "move pineheath; " + "week; ".repeat(34) + "gather")
  cows = state.herd.count(:cow)
  expect type_in(edit state, "keep {cows} cows") == "There's nothing to sell."
  expect type_in(edit state, "keep {cows - 1} cows") == "No buyer comes until autumn."
}

test "stock rounds up to whole tonnes, and is refused like a purchase" {
  var state = iced_in(2)
  _ = type_in(edit state, "buy 5; week")
  expect 2000 < state.store.kilograms < 3000
  expect type_in(edit state, "stock {each(0, 2)}") == "There's nothing to buy."
  expect type_in(edit state, "stock 3").starts_with("You pay 260 kr.")
  expect type_in(edit state, "stock {Int.max_value()}") == type_in(edit state, "buy 999")
}

// A game whose range has easy, hard, severe and LOCKED pastures at once.
fn in_mixed_snow() -> Game {
  var state = Game(32, 10)
  shown = type_in(edit state, "gather; sell 90 calves; next; move pineheath; next; next; next")
  expect ["easy (", "hard (", "severe (", "LOCKED ("].all(word => shown.contains(word))
  state
}

test "a choice of pastures goes by the digging and the percents that range shows" {
  is_iced = each(true, false)
  state = if is_iced { iced_in(2) } else { in_mixed_snow() }
  range = views.range(state)
  hardships = range.lines()[1..].map(playing.hardship)
  mats = printed_mats(state)
  if is_iced { expect range.count("LOCKED") >= 2 and hardships.has(0) }

  for a, first in Place.all {
    for b, second in Place.all {
      is_second = if hardships[a] == hardships[b] {
        mats[b].1 > mats[a].1
      } else {
        hardships[b] < hardships[a]
      }

      var chosen = copy state, named = copy state
      expect type_in(edit chosen, "move {first.name} or {second.name}")
        == type_in(edit named, "move {(if is_second { second } else { first }).name}")
    }
  }
}

test "the same orders in the same weeks always give the same herd, purse and pastures" {
  (seed, heads, crowns, lichen) = each(
    (1, "215 cows, 98 bulls, 142 calves", -16_023, [27, 206, 411, 41, 198, 619, 90, 39, 54]),
    (2, "218 cows, 105 bulls, 150 calves", -17_177, [27, 205, 409, 41, 198, 619, 89, 37, 54]),
    (32, "218 cows, 94 bulls, 151 calves", -14_308, [26, 206, 408, 41, 197, 621, 90, 39, 59]),
  )
  year = "g; keep 60 calves; keep 200 cows; stock 20; f topup; m p;"
    + "w;".repeat(22)
    + "g; m r; f full;"
    + "w;".repeat(12)
    + "g; m s; f off;"
    + "w;".repeat(18)
  var state = Game(seed, 10)
  _ = type_in(edit state, year.repeat(3) + "range")
  expect views.head_count(state) == heads and state.crowns == crowns
  expect state.pastures.map(land => land.lichen / 1000) == lichen
}

const idle_lines = [
  "dance", "feed", "feed ful", "move nowhere", "sell 0 cows", "buy -1", "week 2",  // not understood
  "move birchvale", "sell 1 cow", "buy 999",                                       // refused
  "keep 1 cow", "keep 999 cows", "stock 999", "stock 1", "move b or b",
  "range", "look pineheath", "map", "prices", "goals", "help",
]

test "a mistyped line, a refused order and a look leave the game as it was" {
  var state = Game(1, 10)
  _ = type_in(edit state, "buy 9; feed {each(feed.Ration.all).name}; week")
  var untouched = copy state
  for line in idle_lines { expect not answer_unplanned(edit state, line).is_last }
  expect state.store == untouched.store and state.herd == untouched.herd
  expect type_in(edit state, "next") == type_in(edit untouched, "next")
}

type Count = Int where 1 <= it <= 400
type Weeks = Int where 1 <= it <= 30

type Step =
  | move(Place)
  | gather
  | sell(Count, animal.Kind)
  | buy(Int)
  | feed(feed.Ration)
  | look(Place)
  | wait(Weeks)
  | next
  | year
  | scribble(Text)

fn Step.lines(self) -> List<Text> {
  match self {
    :move(place) => ["move {place.name}"]
    :gather => ["gather"]
    :sell(count, kind) => ["gather", "sell {count} {kind.many}"]
    :buy(tonnes) => ["buy {tonnes}"]
    :feed(ration) => ["feed {ration.name}"]
    :look(place) => ["look {place.name}", "map", "range", "goals"]
    :wait(weeks) => List.filled(weeks, "week")
    :next => ["next"]
    :year => ["year"]
    :scribble(text) => [text]
  }
}

// The numbers in the head count of each report in this text.
fn printed_counts(text: Str) -> List<List<Int>> {
  rows = text.lines().filter(line => line.starts_with("Head count"))
  rows.map(row => row.words().filter_map(word => word.to_int()))
}

fn play_and_audit(seed: Int, steps: [Step]) {
  var state = Game(seed, 2), reported = 350
  for line in steps.flat_map(step => step.lines()) {
    before = copy state
    reply = answer_unplanned(edit state, line)
    expect not reply.text.is_empty() and not reply.text.ends_with("\n")
    if state.week == before.week { expect state.pastures == before.pastures }
    if state.store.kilograms > before.store.kilograms { expect state.crowns < before.crowns }
    if state.week.number == before.week.number + 1 {
      expect state.store.kilograms == before.store.kilograms - state.fed_last_week
      expect state.fed_last_week <= before.herd.appetite_at(before.camp)
    }

    // The printed reports follow on from each other, and the last one leads to today's book.
    counts = printed_counts(reply.text)
    for figures in counts {
      [opening, born, sold, died, strayed, found, closing] = figures else panic("seven numbers")
      expect opening == reported
      expect opening + born - sold - died - strayed + found == closing
      reported = closing
    }

    // Only `year` plays on after a report, and then its last week has brought trouble.
    has_played_on = reply.text.contains("before the year's end") and state.week.of_season() > 1
    if not counts.is_empty() and not has_played_on { expect reported == state.herd.size() }
    expect state.herd.book.opening == reported
    if reply.is_last { return }
  }
}

test "whatever is typed, only time changes the land, only buying fills the store, and reports add up" (
  seed: Int,
  steps: List<Step>,
) {
  set_time_limit(120s)
  play_and_audit(seed, steps)
}

test "the reports add up when year plays on past the last of them" { play_and_audit(0, [:year]) }
