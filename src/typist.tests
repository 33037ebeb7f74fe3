// A slow model of plans and of how far play goes. It restates the rules in README.md and NOTES.md,
// so it mustn't share the code that it checks.
import ./animal { Kind }
import ./calendar { Season }
import ./command
import ./feed { Ration }
import ./game { Order }
import ./places { Place }
import ./playing { Player, round }
import ./printed { row_of }
import ./trouble
import ./views

// This player keeps the round on paper and types it all by hand, using none of plan, skip, next,
// year, keep, stock or "or".
data Typist {
  player: Player,
  paper: Map<Season, List<Order>> = Map(),
  crossed_off: Set<(Int, Season)> = Set(),
}

fn Typist.due(self) -> List<Order> {
  week = @player.state().week
  if week.of_season() > 1 or @crossed_off.has((week.year(), week.season())) { return [] }
  @paper.get(week.season()) else []
}

fn Typist.cross_off(edit self) {
  week = @player.state().week
  if not @due().is_empty() { @crossed_off.add((week.year(), week.season())) }
}

fn Typist.give(edit self, order: Order) -> Text {
  match order {
    :keep(count, kind) => {
      surplus = @player.state().herd.count(kind) - count
      if surplus > 0 {
        @player.say("sell {surplus} {kind.many}")
      } else {
        "There's nothing to sell."
      }
    }
    :stock(wanted) => {
      var tonnes = 0
      while @player.state().store.kilograms + tonnes * 1000 < wanted * 1000 { tonnes += 1 }
      if tonnes > 0 { @player.say("buy {tonnes}") } else { "There's nothing to buy." }
    }
    :move_either(first, second) => {
      range = views.range(@player.state())
      (one, other) = (row_of(range, first), row_of(range, second))
      is_first = if one.hardship() == other.hardship() {
        one.percent >= other.percent
      } else {
        one.hardship() < other.hardship()
      }

      @player.say("move {(if is_first { first } else { second }).name}")
    }
    else => @player.say(command.spell(order))
  }
}

fn Typist.overview(edit self) -> Text {
  due = @due().map(command.spell).join(", ")
  @player.say("range") + if due.is_empty() { "" } else { "\nPlan due: {due}" }
}

fn Typist.has_other_trouble(self, known: [trouble.Trouble]) -> Bool {
  trouble.of(@player.state()).any(each => match each {
    :digging_short => not known.any(was => was is :digging_short | :digging_under_half)
    else => not known.has(each)
  })
}

const interruptions = [
  "No buyer",
  "You have to gather",
  "You have only",
  "Your purse and your credit",
]

// What `week`, `next` or `year` should print.
fn Typist.play(edit self, word: Str) -> Text {
  var text = ""
  loop {
    (orders, before_plan) = (@due(), trouble.of(@player.state()))
    camp = @player.state().camp
    @cross_off()
    var is_refused = false
    for order in orders {
      said = @give(order)
      text.add("Plan: {command.spell(order)}\n{said}")
      if @player.is_done { return text }
      text.add("\n")
      is_refused = interruptions.any(start => said.starts_with(start))
      if is_refused { break }
    }

    if not orders.is_empty() { text.add("\n") }
    is_bad_move = @player.state().camp != camp
      and trouble.of(@player.state())
        .any(each => each is :digging_short | :digging_under_half | :thin_lichen)
    if is_refused or is_bad_move or @has_other_trouble(before_plan) {
      return text + "You stop to rethink the plan.\n\n" + @overview()
    }

    if not @play_weeks(word, edit text) { return text }
  }
}

// Types `week` until the season ends or play stops, and returns whether play goes on.
fn Typist.play_weeks(edit self, word: Str, edit text: Text) -> Bool {
  (year, known) = (@player.state().week.year(), trouble.of(@player.state()))
  loop {
    said = @player.say("week")
    text.add(said.cut_text("  Pasture").0)
    if @player.is_done { return false }

    has_report = said.starts_with("=== Report")
    if word == "week" or (word == "next" and has_report) or @player.state().week.year() > year {
      break
    }

    is_trader_near = said.contains("autumn-winter, week 8") and said.contains("! Unless you sell")
    if is_trader_near or @has_other_trouble(known) {
      span = if word == "next" { "season" } else { "year" }
      text.add("There's trouble, so you stop before the {span}'s end.\n\n")
      break
    }

    if has_report { return true }
  }

  text.add(@overview())
  false
}

type Heads = Int where 0 <= it <= 250
type Tonnes = Int where 0 <= it <= 70

// Orders of the sizes that a game can often obey.
type Likely =
  | move(Place)
  | move_either(Place, Place)
  | gather
  | sell(Heads, Kind)
  | keep(Heads, Kind)
  | buy(Tonnes)
  | stock(Tonnes)
  | feed(Ration)

fn Likely.order(self) -> Order {
  match self {
    :move(place) => :move(place)
    :move_either(first, second) => :move_either(first, second)
    :gather => :gather
    :sell(count, kind) => :sell(count + 1, kind)
    :keep(count, kind) => :keep(count, kind)
    :buy(tonnes) => :buy(tonnes + 1)
    :stock(tonnes) => :stock(tonnes)
    :feed(ration) => :feed(ration)
  }
}

type Turn =
  | order(Likely)
  | plan(Season, List<Likely>)
  | plan_today(List<Likely>)
  | skip
  | week
  | next
  | year

fn Turn.line(self, today: Season) -> Text {
  match self {
    :order(likely) => command.spell(likely.order())
    :plan(season, []) => "plan {season.title} none"
    :plan(season, orders) =>
      "plan {season.title} {orders.map(likely => command.spell(likely.order())).join(", ")}"
    :plan_today(orders) => Turn.plan(today, orders).line(today)
    :skip => "skip"
    :week => "week"
    :next => "next"
    :year => "year"
  }
}

// Gives the line to both, and expects the same words and the same game.
fn play_both(edit planner: Player, edit typist: Typist, line: Str) {
  shown = planner.say(line)
  match command.parse(line) {
    :order(order) => expect shown == typist.give(order)
    :plan(season, orders) => typist.paper[season] = orders
    :skip => {
      expect (shown == "No orders are due.") == typist.due().is_empty()
      typist.cross_off()
    }
    else => expect shown == typist.play(line)
  }

  (planned, typed) = (planner.state(), typist.player.state())
  expect (planned.week, planned.camp, planned.crowns) == (typed.week, typed.camp, typed.crowns)
  expect planned.herd == typed.herd
    and planned.store == typed.store
    and planned.pastures == typed.pastures
  expect planner.is_done == typist.player.is_done
}

test "plans and year give the game that typing the same orders would" (
  seed: Int,
  has_round: Bool,
  turns: List<Turn>,
) {
  set_time_limit(120s)
  var planner = Player(seed, years: 2), typist = Typist { player: Player(seed, years: 2) }
  if has_round {
    for line in round.split(';') { play_both(edit planner, edit typist, line) }
  }

  for turn in turns + [:year, :year] {
    play_both(edit planner, edit typist, turn.line(planner.state().week.season()))
    if planner.is_done { return }
  }
}

test "a whole game of the round is the one that typing it would give" {
  set_time_limit(120s)
  seed = each(1..=10)
  var planner = Player(seed), typist = Typist { player: Player(seed) }
  for line in "{round}; plan winter move ravenwood or pineheath, stock 6".split(';') {
    play_both(edit planner, edit typist, line)
  }

  while not planner.is_done { play_both(edit planner, edit typist, "year") }
}
