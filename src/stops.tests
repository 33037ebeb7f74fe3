// Where trouble stops play: first as the weeks pass, then before the trader, and then after a plan.
import ./calendar { Season }
import ./feed { Ration }
import ./game { Game }
import ./places { Place }
import ./playing { Player, iced_in, round, usual_start, winter_plan }
import ./printed {
  camp_row, debt_warning, expect_in_order, short_warning, no_feed, reports_and_overviews, rethink,
  row_of, under_half_warning, stop_line,
}
import ./snow
import ./weather

test "next stops in the week that ice locks the camp" {
  player = iced_in(each(1..4))
  expect weather.has_storm(player.state().seed, calendar.Week {
    number: player.state().week.number - 2,
  })
}

test "year stops in the week that ice locks the camp" {
  var player = Player(1)
  shown = player.say("{round}; year; year")
  expect_in_order(shown, [
    "Plan: keep 200 cows\nThe buyer pays 1,923 kr",
    "You drive 266 reindeer 2 legs to Lakemoor.",
    "Report for the autumn-winter of",
    stop_line("year"),
  ])
  expect reports_and_overviews(shown) == (2, 1)
  expect row_of(shown, :lakemoor).digging == "LOCKED (1238)"
  expect player.date() == "Year 2 of 10, winter, week 5 of 10." and player.state().crowns == 14_257
}

test "next stops for thin lichen, and a look says how thin it is" {
  var player = Player(1)
  shown = player.say("m g; n; n")
  expect player.date() == "Year 1 of 10, autumn-winter, week 6 of 8."
  expect shown.starts_with(stop_line("season"))
  expect shown.lines().filter(line => line.starts_with("!"))
    == ["! The lichen at the camp is too thin to fill the animals."]

  look = player.say("look g")
  expect look.contains("\nLichen: 13 t, 34% of a full mat. It needs 6 years of rest.\n")
  expect look.ends_with(
    "\nDigging: easy (101). An animal can dig up 85% of the lichen that it needs."
  )
}

test "next stops while there's still time to buy more feed" {
  var player = iced_in(2)
  shown = player.say("buy 5; next")
  expect shown.starts_with("There's trouble") and shown.contains("less than a week of it left")
  expect player.state().store.kilograms > 0
}

test "year stops for hard snow while the herd is still fat, and again when it worsens" {
  var player = Player(54)
  hard = player.say("{usual_start}; y")
  expect player.date() == "Year 1 of 10, winter, week 3 of 10."
  expect camp_row(hard).title == "Pineheath" and camp_row(hard).digging == "hard (561)"
  expect_in_order(hard, [stop_line("year"), "fat (83)", short_warning])

  severe = player.say("y")
  expect player.date() == "Year 1 of 10, spring-winter, week 7 of 9."
  expect camp_row(severe).digging == "severe (709)" and not severe.contains(short_warning)
  expect_in_order(severe, [
    "Report for the winter",
    under_half_warning,
    "! One animal in ten is starving.",
  ])
}

test "hard snow is a trouble from an effort of 520, whatever the feed" {
  var player = Player(144)
  shown = player.say("{usual_start}; {each("y", "feed off; y", "buy 60; y")}")
  expect player.date() == "Year 1 of 10, winter, week 9 of 10."
  expect camp_row(shown).digging == "hard (520)" and shown.contains(short_warning)
}

test "an effort of 519 is no trouble" {
  var player = Player(482), walker = Player(482)
  passed = walker.say("{usual_start}; n; w; w; w; w")
  expect walker.date() == "Year 1 of 10, winter, week 5 of 10."
  expect camp_row(passed).digging == "hard (519)" and not passed.contains("\n!")

  expect camp_row(player.say("{usual_start}; y")).digging == "hard (532)"
  expect player.date() == "Year 1 of 10, winter, week 6 of 10."
}

test "next stops for hard snow once" {
  var player = Player(32)
  expect camp_row(player.say("{usual_start}; n; n")).digging == "hard (532)"
  expect player.date() == "Year 1 of 10, winter, week 4 of 10."
  expect player.say("n").contains(short_warning)
  expect player.date() == "Year 1 of 10, spring-winter, week 1 of 9."
}

test "severe snow that eases to hard doesn't stop play" {
  var player = Player(32)
  expect player.say("{usual_start}; n; n; n;" + "w;".repeat(9) + "range")
    .contains(under_half_warning)

  var walker = copy player
  expect walker.say("w; w").contains(short_warning)
  expect player.say("n").starts_with("=== Report for the spring of")
}

test "snow that goes from severe to hard and back within one next doesn't stop it" {
  var player = Player(11)
  spring = player.say("g; sell 90 calves; m p; n; n; n; n; m w; stock 30; f full; range")
  expect player.date() == "Year 1 of 10, spring, week 1 of 5."
  expect camp_row(spring).title == "Whitefell" and camp_row(spring).digging == "severe (761)"

  var walker = copy player
  for digging in ["hard (694)", "hard (659)", "severe (763)"] {
    expect camp_row(walker.say("w")).digging == digging
  }

  shown = player.say("n")
  expect shown.starts_with("=== Report for the spring of") and not shown.contains("trouble")
  expect player.date() == "Year 1 of 10, spring-summer, week 1 of 4."
  expect player.state().crowns == -2756
}

// The share of their food that the snow lets the animals at the camp dig up.
fn reach_at_camp(state: Game) -> Int { snow.reach(state.pasture(state.camp).snow.effort()) }

test "next plays no week on snow that costs a fifth of the food, or half, without that warning" (
  seed: Int,
  camp: Place,
  ration: Ration,
) {
  var player = Player(seed, years: 1)
  var shown = player.say("{usual_start}; move {camp.name}; buy 20; feed {ration.name}; range")
  while not player.is_done {
    expect shown.contains(short_warning) == (50 <= reach_at_camp(player.state()) <= 80)
    expect shown.contains(under_half_warning) == (reach_at_camp(player.state()) < 50)

    least = if shown.contains(under_half_warning) {
      0
    } else if shown.contains(short_warning) {
      50
    } else {
      81
    }

    var walked = copy player.state()
    shown = player.say("next")
    while walked.week != player.state().week {
      expect reach_at_camp(walked) >= least
      _ = walked.pass_week()
    }
  }
}

test "a trouble in a season's last week stops year before the next season's plan" {
  var player = Player(23)
  expect player.say("{round}; year").contains("! The snow at the camp")

  shown = player.say("year")
  expect_in_order(shown, [
    "Report for the spring-winter of",
    stop_line("year"),
    "! One animal in ten is starving.",
  ])
  expect shown.ends_with("\nPlan due: gather, move sunslope")
  expect player.date() == "Year 1 of 10, spring, week 1 of 5."
  expect player.state().crowns == 7284 and player.state().camp == :pineheath
  expect player.say("year").starts_with("Plan: gather\n")
}

test "a trouble in the year's last week needs no line" {
  var player = Player(1)
  before = player.say("{round};" + "week;".repeat(51) + "stock 5; feed full; range")
  shown = player.say("year")
  expect not before.contains("relying on feed") and shown.contains("relying on feed")
  expect reports_and_overviews(shown) == (1, 1) and not shown.contains("trouble")
}

const short_sale = "buy 70; plan autumn-winter gather, sell 5 calves; year"

test "year stops before the trader comes, in time for a sale that saves the herd" {
  var player = Player(1)
  expect_in_order(player.say(short_sale), [stop_line("year"), "Purse: -8,184 kr", debt_warning])
  expect player.date() == "Year 1 of 10, autumn-winter, week 8 of 8."

  _ = player.say("gather; sell 40 calves; next")
  expect player.date() == "Year 1 of 10, winter, week 1 of 10."
  expect player.state().crowns == -6219 and not player.is_done
}

test "next stops before the trader comes, however old the warning" {
  var player = Player(1)
  shown = player.say("buy 70; next; next")
  expect_in_order(shown, [stop_line("season"), "Purse: -8,400 kr", debt_warning])
  expect player.date() == "Year 1 of 10, autumn-winter, week 8 of 8."
}

test "a command that's typed in the last week of autumn-winter plays it" {
  var player = Player(1)
  shown = player.say("{short_sale}; {each("year", "next", "week")}")
  expect shown.count("=== Report") == 1 and not shown.contains("trouble")
  expect player.is_done and shown.contains("You owe 9,684 kr as winter begins.")
}

test "a plan stops play just if it leaves a trouble that wasn't there before it" {
  (commands, is_stopped) = each(
    ("plan autumn buy 60, feed off", true),
    ("plan autumn buy 60, move birchvale", true),
    ("plan autumn buy 60, gather, keep 40 calves", false),
    ("buy 60; plan autumn buy 1", false),
  )
  var player = Player(1)
  shown = player.say("{commands}; week")
  expect shown.contains("! Unless you sell")
  expect shown.contains(rethink) == is_stopped
  expect player.state().week.number == if is_stopped { 0 } else { 1 }
}

test "year stops when a plan drives the herd back onto the ice, and doesn't give it again" {
  var player = Player(2)
  iced = player.say("{winter_plan}; plan spring-winter move pineheath, buy 3; year")
  expect player.date() == "Year 1 of 10, winter, week 6 of 10."
  expect row_of(iced, :pineheath).digging == "LOCKED (1073)"
  expect player.say("gather; move pineheath or ravenwood")
    == "You drive 265 reindeer 2 legs to Ravenwood."

  expect_in_order(player.say("year"), [
    "Report for the winter of",
    "You drive 241 reindeer 2 legs to Pineheath.",
    "\n! The animals at the camp can dig up less than half",
    "Plan: buy 3\nYou pay 780 kr.",
    rethink,
  ])
  expect player.date() == "Year 1 of 10, spring-winter, week 1 of 9."
    and player.state().crowns == 7542

  expect not player.say("week").contains("Plan")
  expect player.date() == "Year 1 of 10, spring-winter, week 2 of 9."
    and player.state().crowns == 7542
}

test "a plan that moves from ice to ice stops for a rethink" {
  var player = Player(2)
  shown = player.say("{usual_start}; n; n; plan spring-winter move lakemoor; stock 30; n; n")
  expect_in_order(shown, [
    "You drive 197 reindeer 1 leg to Lakemoor.",
    under_half_warning,
    rethink,
    "LOCKED (1159)",
    "Feed: 16 t",
  ])
  expect camp_row(shown).digging == "LOCKED (1186)"
  expect player.date() == "Year 1 of 10, spring-winter, week 1 of 9."
}

test "a plan that comes back to the ice that it left is warned, but doesn't stop" {
  var player = Player(2)
  shown = player.say("{usual_start}; n; n; plan spring-winter m l, m p; stock 30; n; w")
  expect_in_order(shown, [
    "to Lakemoor.",
    under_half_warning,
    "to Pineheath.",
    under_half_warning,
    "  Pasture",
  ])
  expect player.date() == "Year 1 of 10, spring-winter, week 2 of 9."
}

test "an empty store stops no plan" {
  var player = Player(1)
  expect player.say("plan autumn feed full, stock 5; week").count(no_feed) == 1
  expect player.date() == "Year 1 of 10, autumn, week 2 of 7." and player.state().crowns == 4150
}

// A herd that has eaten Gullcape and Cloudmire thin, as this season of its second year begins.
fn on_worn_range(seed: Int, season: Season) -> Player {
  var player = Player(seed)
  _ = player.say("g; sell 130 calves; m g;" + "w;".repeat(25) + "g; m c;" + "w;".repeat(27) + "g")
  _ = player.say("keep 100 cows; m b")
  while player.state().week.season() != season { _ = player.say("w") }
  player
}

fn land_warnings(text: Str) -> List<Str> {
  text.lines().filter(line => line.starts_with("! ") and line.contains(" at the camp "))
}

test "between any two pastures, a move gives the new camp's warnings, and they stop a plan" {
  var shared = Set<Text>()
  for (seed, season) in [(1, Season.spring_winter), (2, :winter), (3, :spring), (4, :spring)] {
    var player = on_worn_range(seed, season)
    for from in Place.all {
      left = player.say("g; move {from.name}; range")
      for to in Place.all.filter(place => place != from) {
        var typist = copy player, planner = copy player
        moved = typist.say("move {to.name}")
        overview = typist.say("range")
        warned = land_warnings(overview)
        expect land_warnings(moved) == warned

        planned = planner.say("plan {season.title} move {to.name}; week")
        expect planned.contains(rethink) == moved.contains("\n! ")
        for line in warned.filter(line => left.contains(line)) { shared.add(line) }
      }
    }
  }

  // Each of the three warnings was tried with both camps having it.
  expect shared.size == 3
}
