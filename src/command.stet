// Reads a line that the player typed.
import ./animal { Kind }
import ./feed { Ration }
import ./game { Amount, Order, Target }
import ./places { Place }

pub type Command =
  | order(Order)
  | next
  | week
  | range
  | look(Place)
  | map
  | prices
  | goals
  | help
  | quit

// Says what to type instead.
pub data Unclear { advice: Text }

fn unclear(advice: Str) -> Unclear { Unclear { advice } }

pub fn parse(line: Str) -> Command {
  claim never panics

  lower = line.lower_ascii()
  match lower.words().list() {
    ["move" | "m", name] => :order(:move(parse_place(name)))
    ["move" | "m", first, "or", second] =>
      :order(:move_either(parse_place(first), parse_place(second)))
    ["move" | "m", ..] =>
      fail unclear("Say where, as in \"move pineheath\" or \"move pineheath or lakemoor\".")
    ["gather" | "g"] => :order(:gather)
    ["sell" | "s", count, kind] => :order(:sell(parse_amount(count), parse_kind(kind)))
    ["sell" | "s", ..] => fail unclear("Say how many of what, as in \"sell 40 calves\".")
    ["keep", count, kind] => :order(:keep(parse_target(count), parse_kind(kind)))
    ["keep", ..] => fail unclear("Say how many of what, as in \"keep 200 cows\".")
    ["buy" | "b", tonnes] => :order(:buy(parse_amount(tonnes)))
    ["buy" | "b", ..] => fail unclear("Say how many tonnes of feed, as in \"buy 10\".")
    ["stock", tonnes] => :order(:stock(parse_target(tonnes)))
    ["stock", ..] => fail unclear("Say how many tonnes to have in store, as in \"stock 10\".")
    ["feed" | "f", name] if Ration.from_name(name) is some(ration) => :order(:feed(ration))
    ["feed" | "f", ..] => fail unclear("Say \"feed off\", \"feed topup\" or \"feed full\".")
    ["next" | "n"] => :next
    ["week" | "w"] => :week
    ["range" | "r"] => :range
    ["look" | "l", name] => :look(parse_place(name))
    ["look" | "l", ..] => fail unclear("Name one pasture, as in \"look ravenwood\".")
    ["map"] => :map
    ["prices"] => :prices
    ["goals"] => :goals
    ["help" | "?"] => :help
    ["quit"] => :quit
    else => fail unclear("That isn't a command. Type \"help\" for the list.")
  }
}

// Any start of a name will do, since no two pastures share a first letter.
fn parse_place(word: Str) -> Place {
  for place in Place.all {
    if place.name.starts_with(word) { return place }
  }

  fail unclear("There's no such pasture. Type \"range\" for their names.")
}

fn parse_amount(word: Str) -> Amount {
  advice = "Give the amount as a whole number from 1 up, of a sensible size."
  number = word.to_int() else fail unclear(advice)
  Amount.of(number) else fail unclear(advice)
}

fn parse_target(word: Str) -> Target {
  advice = "Give the amount as a whole number from 0 up, of a sensible size."
  number = word.to_int() else fail unclear(advice)
  Target.of(number) else fail unclear(advice)
}

fn parse_kind(word: Str) -> Kind {
  for kind in Kind.all {
    if word == kind.one or word == kind.many { return kind }
  }

  fail unclear("You can sell cows, bulls or calves.")
}
