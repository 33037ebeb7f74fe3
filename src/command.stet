// Reads a line that the player typed.
import ./animal { Kind }
import ./calendar { Season }
import ./feed { Ration }
import ./game { Amount, Order, Target }
import ./places { Place }

pub type Command =
  | order(Order)
  | plan(Season, List<Order>)  // with no orders, it removes the plan
  | plans
  | skip
  | undo
  | next
  | week
  | year
  | range
  | look(Place)
  | map
  | prices
  | goals
  | help
  | quit

// Says what to type instead.
pub data Unclear { advice: Text }

fn unclear(advice: Str) -> Unclear { Unclear { advice } }

pub fn parse(line: Str) -> Command {
  claim never panics

  lower = line.lower_ascii()
  words = lower.words().list()
  if parse_order(words) is some(order) { return :order(order) }

  match words {
    ["plan"] => :plans
    ["plan", season, "none"] => :plan(parse_season(season), [])
    ["plan", season, ..] => :plan(parse_season(season), parse_plan(words[2..].join(" ")))
    ["skip"] => :skip
    ["undo"] => :undo
    ["next" | "n"] => :next
    ["week" | "w"] => :week
    ["year" | "y"] => :year
    ["range" | "r"] => :range
    ["look" | "l", name] => :look(parse_place(name))
    ["look" | "l", ..] => fail unclear("Name one pasture, as in \"look ravenwood\".")
    ["map"] => :map
    ["prices"] => :prices
    ["goals"] => :goals
    ["help" | "?"] => :help
    ["quit"] => :quit
    else => fail unclear("That isn't a command. Type \"help\" for the list.")
  }
}

// Returns none if the words don't begin as an order does.
fn parse_order(words: [Str]) -> Order? {
  match words {
    ["move" | "m", name] => :move(parse_place(name))
    ["move" | "m", first, "or", second] => :move_either(parse_place(first), parse_place(second))
    ["move" | "m", ..] =>
      fail unclear("Say where, as in \"move pineheath\" or \"move pineheath or lakemoor\".")
    ["gather" | "g"] => :gather
    ["sell" | "s", count, kind] => :sell(parse_amount(count), parse_kind(kind))
    ["sell" | "s", ..] => fail unclear("Say how many of what, as in \"sell 40 calves\".")
    ["keep", count, kind] => :keep(parse_target(count), parse_kind(kind))
    ["keep", ..] => fail unclear("Say how many of what, as in \"keep 200 cows\".")
    ["buy" | "b", tonnes] => :buy(parse_amount(tonnes))
    ["buy" | "b", ..] => fail unclear("Say how many tonnes of feed, as in \"buy 10\".")
    ["stock", tonnes] => :stock(parse_target(tonnes))
    ["stock", ..] => fail unclear("Say how many tonnes to have in store, as in \"stock 10\".")
    ["feed" | "f", name] if Ration.from_name(name) is some(ration) => :feed(ration)
    ["feed" | "f", ..] => fail unclear("Say \"feed off\", \"feed topup\" or \"feed full\".")
    else => none
  }
}

// The order as a plan shows it, with names in full and kinds in the plural.
pub fn spell(order: Order) -> Text {
  match order {
    :move(place) => "move {place.name}"
    :move_either(first, second) => "move {first.name} or {second.name}"
    :gather => "gather"
    :sell(count, kind) => "sell {count} {kind.many}"
    :keep(count, kind) => "keep {count} {kind.many}"
    :buy(tonnes) => "buy {tonnes}"
    :stock(tonnes) => "stock {tonnes}"
    :feed(ration) => "feed {ration.name}"
  }
}

fn parse_plan(text: Str) -> List<Order> {
  advice = "Give only orders, with commas between them, as in \"plan spring gather, move sunslope\", or say \"plan spring none\"."
  var orders = List<Order>()
  for piece in text.split(',') {
    orders.push(parse_order(piece.words().list()) else fail unclear(advice))
  }

  orders
}

fn parse_season(word: Str) -> Season {
  for season in Season.all {
    if word == season.title { return season }
  }

  fail unclear(
    "Name the season in full: autumn, autumn-winter, winter, spring-winter, spring, spring-summer, summer or autumn-summer."
  )
}

// Any start of a name will do, since no two pastures share a first letter.
fn parse_place(word: Str) -> Place {
  for place in Place.all {
    if place.name.starts_with(word) { return place }
  }

  fail unclear("There's no such pasture. Type \"range\" for their names.")
}

fn parse_amount(word: Str) -> Amount {
  advice = "Give the amount as a whole number from 1 up, of a sensible size."
  number = word.to_int() else fail unclear(advice)
  Amount.of(number) else fail unclear(advice)
}

fn parse_target(word: Str) -> Target {
  advice = "Give the amount as a whole number from 0 up, of a sensible size."
  number = word.to_int() else fail unclear(advice)
  Target.of(number) else fail unclear(advice)
}

fn parse_kind(word: Str) -> Kind {
  for kind in Kind.all {
    if word == kind.one or word == kind.many { return kind }
  }

  fail unclear("You can sell cows, bulls or calves.")
}
