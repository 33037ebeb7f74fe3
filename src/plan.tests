// Games that are played with plans, through the lines that the player types.
import ./animal { Kind }
import ./command
import ./feed { Ration }
import ./places { Place }
import ./playing { Player, round }
import ./printed { expect_in_order, rethink, row_of, stop_line }
import ./trouble
import ./views

test "plans are listed from autumn on, in full, and can be replaced or removed" {
  var player = Player(1)
  expect player.say("plan") == "You have no plans."
  expect player.say("plan spring g,m s") == "spring: gather, move sunslope"
  expect player.say("plan autumn keep 1 calf, b 1")
    == "autumn: keep 1 calves, buy 1\nspring: gather, move sunslope"
  expect player.say("plan spring m p or l, s 1 cow, stock 2, f full; plan autumn none")
    == "spring: move pineheath or lakemoor, sell 1 cows, stock 2, feed full"
  expect player.say("plan spring none; plan winter none") == "You have no plans."
}

test "a plan that isn't understood says what to type, and keeps the old one" {
  var player = Player(1)
  listed = player.say("plan spring g,m s; plan autumn keep 1 calf, b 1")
  (line, advice) = each(
    ("plan autumn gather, next", "Give only orders"),
    ("plan autumn gather,", "Give only orders"),
    ("plan autumn", "Give only orders"),
    ("plan autumn gather, keep 3", "Say how many of what"),
    ("plan fall gather", "Name the season in full"),
  )
  expect player.say(line).starts_with(advice)
  expect player.say("plan") == listed
}

test "a plan that's due ends the overview, and can be skipped" {
  var player = Player(1)
  shown = player.say("plan spring g,m s; plan autumn keep 1 calf, b 1; range")
  expect shown.ends_with("\nPlan due: keep 1 calves, buy 1")
  expect player.say("skip") == "You skip the plan this year."
  expect player.say("skip") == "No orders are due."
  expect not player.say("plan autumn none; plan autumn buy 2; range").contains("Plan")
  expect not player.say("week").contains("Plan")
  expect player.date() == "Year 1 of 10, autumn, week 2 of 7."
  expect player.purse_and_store() == (5000, 0)
}

test "a plan is due only in its season's first week, and again each year" {
  var player = Player(1)
  _ = player.say("gather; keep 40 calves; move pineheath; plan winter feed topup")
  is_skipped = each(false, true)
  for number in 0..70 {
    is_due = number is 15 | 67
    expect player.say("range").ends_with("Plan due: feed topup") == is_due
    if is_skipped {
      expect (player.say("skip") == "You skip the plan this year.") == is_due
    }

    expect player.say("week").starts_with("Plan: feed topup\n") == (is_due and not is_skipped)
  }
}

test "a skip with nothing due doesn't drop a plan that's made afterward" {
  var player = Player(1)
  expect player.say("skip") == "No orders are due."
  expect player.say("plan autumn buy 1; week").starts_with("Plan: buy 1\nYou pay 170 kr.")
}

test "taking one season's plan leaves an earlier season's due" {
  var plans = Plans()
  for season in Season.all { plans.set(season, [:gather]) }
  expect plans.take_due(Week { number: 7 }) == [:gather]
  expect plans.take_due(Week { number: 0 }) == [:gather]
  expect plans.due(Week { number: each(0, 7) }).is_empty()
}

test "orders that aren't needed don't interrupt a plan" {
  var player = Player(1)
  shown = player.say("gather; plan autumn m b, g, keep 200 cows, stock 0, buy 1; next")
  expect shown.lines()[..10] == [
    "Plan: move birchvale",
    "The camp is already there.",
    "Plan: gather",
    "You've already gathered the herd this week.",
    "Plan: keep 200 cows",
    "There's nothing to sell.",
    "Plan: stock 0",
    "There's nothing to buy.",
    "Plan: buy 1",
    "You pay 170 kr.",
  ]
  expect shown.contains("=== Report for the autumn") and not shown.contains("rethink")
}

test "a refusal drops the rest of a plan, which isn't due again that year" {
  var player = Player(1)
  shown = player.say("plan autumn buy 1, sell 10 calves, move pineheath; next")
  expect shown.starts_with("Plan: buy 1\nYou pay 170 kr.")
  expect shown.contains(
    "Plan: sell 10 calves\nYou have to gather the herd before you can sell.{rethink}"
  )
  expect player.date() == "Year 1 of 10, autumn, week 1 of 7."
  expect player.state.camp == :birchvale and not shown.contains("Plan due")

  _ = player.say("plan autumn buy 2; week")
  expect player.date() == "Year 1 of 10, autumn, week 2 of 7."
  expect player.purse_and_store() == (4830, 1000)
}

test "too few animals, too little money or no buyer stops play too" {
  (weeks, season, order, refusal) = each(
    (0, "autumn", "sell 21 bulls", "You have only 20 bulls."),
    (0, "autumn", "stock 99", "Your purse and your credit will only stretch to 75 t."),
    (34, "spring", "keep 0 cows", "No buyer comes until autumn."),
  )
  var player = Player(1)
  shown = player.say("plan {season} gather, {order}, feed off;" + "week;".repeat(weeks) + "week")
  expect shown.contains("Plan: {order}\n{refusal}{rethink}")
  expect player.state.week.number == weeks and player.state.store.ration == :topup
}

test "a plan that sells the last animal ends the game at once" {
  var player = Player(1)
  shown = player.say(
    "plan autumn gather, keep 0 cows, keep 0 bulls, keep 0 calves, buy 1; {each("next", "week", "year")}"
  )
  expect shown.contains("You keep 0 cows, 0 bulls, 0 calves.\n\n=== The end ===")
  expect shown.contains("The last of your reindeer is gone") and not shown.contains("Report")
  expect player.is_done and player.purse_and_store() == (49_459, 0)
}

test "the help names the new commands, and its sample plan is understood" {
  var player = Player(1)
  help = player.say("help")
  expect_in_order(help, [
    "A or B", "keep N KIND", "stock N", "plan SEASON none", "skip", "year (y)",
  ])
  sample = help.lines().first_where(line => line.contains("plan autumn")) else panic("a sample")
  expect player.say(sample).starts_with("autumn-winter: gather, keep")
}

// A slow model, from the ticket's words. This player keeps the round on paper and types it all by
// hand, using none of plan, skip, next, year, keep, stock or "or".
data Typist {
  player: Player,
  paper: Map<Season, List<Order>> = Map(),
  crossed_off: Set<(Int, Season)> = Set(),
}

fn Typist.due(self) -> List<Order> {
  week = @player.state.week
  if week.of_season() > 1 or @crossed_off.has((week.year(), week.season())) { return [] }
  @paper.get(week.season()) else []
}

fn Typist.cross_off(edit self) {
  week = @player.state.week
  if not @due().is_empty() { @crossed_off.add((week.year(), week.season())) }
}

fn Typist.give(edit self, order: Order) -> Text {
  match order {
    :keep(count, kind) => {
      surplus = @player.state.herd.count(kind) - count
      if surplus > 0 {
        @player.say("sell {surplus} {kind.many}")
      } else {
        "There's nothing to sell."
      }
    }
    :stock(wanted) => {
      var tonnes = 0
      while @player.state.store.kilograms + tonnes * 1000 < wanted * 1000 { tonnes += 1 }
      if tonnes > 0 { @player.say("buy {tonnes}") } else { "There's nothing to buy." }
    }
    :move_either(first, second) => {
      range = views.range(@player.state)
      (one, other) = (row_of(range, first), row_of(range, second))
      is_first = if one.hardship() == other.hardship() {
        one.percent >= other.percent
      } else {
        one.hardship() < other.hardship()
      }

      @player.say("move {(if is_first { first } else { second }).name}")
    }
    else => @player.say(command.spell(order))
  }
}

fn Typist.overview(edit self) -> Text {
  due = @due().map(command.spell).join(", ")
  @player.say("range") + if due.is_empty() { "" } else { "\nPlan due: {due}" }
}

fn Typist.has_other_trouble(self, known: [trouble.Trouble]) -> Bool {
  trouble.of(@player.state).any(each => match each {
    :hard_snow => not known.any(was => was is :hard_snow | :severe_snow)
    else => not known.has(each)
  })
}

const interruptions = [
  "No buyer",
  "You have to gather",
  "You have only",
  "Your purse and your credit",
]

// What `week`, `next` or `year` should print.
fn Typist.play(edit self, word: Str) -> Text {
  var text = ""
  loop {
    (orders, before_plan) = (@due(), trouble.of(@player.state))
    camp = @player.state.camp
    @cross_off()
    var is_refused = false
    for order in orders {
      said = @give(order)
      text.add("Plan: {command.spell(order)}\n{said}")
      if @player.is_done { return text }
      text.add("\n")
      is_refused = interruptions.any(start => said.starts_with(start))
      if is_refused { break }
    }

    if not orders.is_empty() { text.add("\n") }
    is_bad_move = @player.state.camp != camp
      and trouble.of(@player.state).any(each => each is :hard_snow | :severe_snow | :thin_lichen)
    if is_refused or is_bad_move or @has_other_trouble(before_plan) {
      return text + "You stop to rethink the plan.\n\n" + @overview()
    }

    if not @play_weeks(word, edit text) { return text }
  }
}

// Types `week` until the season ends or play stops, and returns whether play goes on.
fn Typist.play_weeks(edit self, word: Str, edit text: Text) -> Bool {
  (year, known) = (@player.state.week.year(), trouble.of(@player.state))
  loop {
    said = @player.say("week")
    text.add(said.cut_text("  Pasture").0)
    if @player.is_done { return false }

    has_report = said.starts_with("=== Report")
    if word == "week" or (word == "next" and has_report) or @player.state.week.year() > year {
      break
    }

    is_trader_near = said.contains("autumn-winter, week 8") and said.contains("! Unless you sell")
    if is_trader_near or @has_other_trouble(known) {
      span = if word == "next" { "season" } else { "year" }
      text.add("There's trouble, so you stop before the {span}'s end.\n\n")
      break
    }

    if has_report { return true }
  }

  text.add(@overview())
  false
}

type Heads = Int where 0 <= it <= 250
type Tonnes = Int where 0 <= it <= 70

// Orders of the sizes that a game can often obey.
type Likely =
  | move(Place)
  | move_either(Place, Place)
  | gather
  | sell(Heads, Kind)
  | keep(Heads, Kind)
  | buy(Tonnes)
  | stock(Tonnes)
  | feed(Ration)

fn Likely.order(self) -> Order {
  match self {
    :move(place) => :move(place)
    :move_either(first, second) => :move_either(first, second)
    :gather => :gather
    :sell(count, kind) => :sell(count + 1, kind)
    :keep(count, kind) => :keep(count, kind)
    :buy(tonnes) => :buy(tonnes + 1)
    :stock(tonnes) => :stock(tonnes)
    :feed(ration) => :feed(ration)
  }
}

type Step =
  | order(Likely)
  | plan(Season, List<Likely>)
  | plan_today(List<Likely>)
  | skip
  | week
  | next
  | year

fn Step.line(self, today: Season) -> Text {
  match self {
    :order(likely) => command.spell(likely.order())
    :plan(season, []) => "plan {season.title} none"
    :plan(season, orders) =>
      "plan {season.title} {orders.map(likely => command.spell(likely.order())).join(", ")}"
    :plan_today(orders) => Step.plan(today, orders).line(today)
    :skip => "skip"
    :week => "week"
    :next => "next"
    :year => "year"
  }
}

// Gives the line to both, and expects the same words and the same game.
fn play_both(edit planner: Player, edit typist: Typist, line: Str) {
  shown = planner.say(line)
  match command.parse(line) {
    :order(order) => expect shown == typist.give(order)
    :plan(season, orders) => typist.paper[season] = orders
    :skip => {
      expect (shown == "No orders are due.") == typist.due().is_empty()
      typist.cross_off()
    }
    else => expect shown == typist.play(line)
  }

  (planned, typed) = (planner.state, typist.player.state)
  expect (planned.week, planned.camp, planned.crowns) == (typed.week, typed.camp, typed.crowns)
  expect planned.herd == typed.herd
    and planned.store == typed.store
    and planned.pastures == typed.pastures
  expect planner.is_done == typist.player.is_done
}

test "plans and year give the game that typing the same orders would" (
  seed: Int,
  has_round: Bool,
  steps: List<Step>,
) {
  set_time_limit(120s)
  var planner = Player(seed, years: 2), typist = Typist { player: Player(seed, years: 2) }
  if has_round {
    for line in round.split(';') { play_both(edit planner, edit typist, line) }
  }

  for step in steps + [:year, :year] {
    play_both(edit planner, edit typist, step.line(planner.state.week.season()))
    if planner.is_done { return }
  }
}

test "a whole game of the round is the one that typing it would give" {
  set_time_limit(120s)
  seed = each(1..=10)
  var planner = Player(seed), typist = Typist { player: Player(seed) }
  for line in "{round}; plan winter move ravenwood or pineheath, stock 6".split(';') {
    play_both(edit planner, edit typist, line)
  }

  while not planner.is_done { play_both(edit planner, edit typist, "year") }
}
