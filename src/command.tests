import ./playing { Player }

expect parse("  NEXT ") == :next
expect parse("look Raven") == :look(:ravenwood)
expect parse("look ravenwoods") fails Unclear { .. }
expect parse("look") fails Unclear { .. }
expect parse("next year") fails Unclear { .. }

test "a pasture's first letter names it" {
  place = each(Place.all)
  expect parse("look {place.title.first_bytes(1)}") == :look(place)
}

expect parse("m p") == :order(:move(:pineheath))
expect parse("gather") == :order(:gather)
expect parse("sell 40 calves") == :order(:sell(40, :calf))
expect parse("s 1 bull") == :order(:sell(1, :bull))
expect parse("buy 12") == :order(:buy(12))
expect parse("feed full") == :order(:feed(:full))
expect parse("feed 12") fails Unclear { .. }

test "a sale needs an amount and a kind" {
  words = each("0 cows", "-3 cows", "1.5 cows", "99999999999999999999 cows", "3 dogs", "3", "")
  expect parse("sell {words}") fails Unclear { .. }
}

expect parse("m p OR Lake") == :order(:move_either(:pineheath, :lakemoor))
expect parse("keep 0 calf") == :order(:keep(0, :calf))
expect parse("stock 5") == :order(:stock(5))

test "a target is a whole number from 0 up, and a choice is between two pastures" {
  line = each(
    "keep -1 cows",
    "keep 3",
    "keep 3 dogs",
    "keep",
    "stock -1",
    "stock 1.5",
    "stock",
    "move p or",
    "move p l",
    "move p or x",
    "move p or l or r",
  )
  expect parse(line) fails Unclear { .. }
}

expect parse("y") == :year and parse("skip") == :skip
expect parse("plan") == :plans
expect parse("plan Autumn-Winter NONE") == :plan(:autumn_winter, [])

expect parse("plan spring g,m s , f  off")
  == :plan(:spring, [:gather, :move(:sunslope), :feed(:off)])

test "a plan holds nothing but whole orders" {
  orders = each(
    "",
    ",",
    "g,",
    ",g",
    "g,,g",
    "g g",
    "g, none",
    "none, g",
    "g, buy 0",
    "g, year",
    "skip",
    "plan spring g",
  )
  expect parse("plan autumn {orders}") fails Unclear { .. }
}

test "a season is named in full" {
  expect parse(
    "plan {each("aut", "autumn_winter", "autumn winter", "autumn,", "")} g"
  ) fails Unclear { .. }
}

test "orders read back as they're spelled, alone or in a plan" (
  season: Season,
  first: Order,
  more: List<Order>,
) {
  orders = [first] + more
  expect parse(spell(first)) == :order(first)
  expect parse("plan {season.title} {orders.map(spell).join(", ")}") == :plan(season, orders)
}

test "a command that isn't understood is answered with just what to type" {
  (line, advice) = each(
    ("move", `Say where, as in "move pineheath" or "move pineheath or lakemoor".`),
    ("look", `Name one pasture, as in "look ravenwood".`),
    ("move x", `There's no such pasture. Type "range" for their names.`),
    ("look x", `There's no such pasture. Type "range" for their names.`),
    ("sell 3 dogs", "You can sell cows, bulls or calves."),
    ("buy", `Say how many tonnes of feed, as in "buy 10".`),
    ("stock", `Say how many tonnes to have in store, as in "stock 10".`),
    ("feed", `Say "feed off", "feed topup" or "feed full".`),
  )
  var player = Player(1)
  expect player.say(line) == advice
}
