// What holds for a game as a whole, whichever lines are typed.
import ./feed
import ./playing { Player }

test "the same orders in the same weeks always give the same herd, purse and pastures" {
  (seed, heads, crowns, lichen) = each(
    (1, "215 cows, 98 bulls, 142 calves", -16_023, [27, 206, 411, 41, 198, 619, 90, 39, 54]),
    (2, "218 cows, 105 bulls, 150 calves", -17_177, [27, 205, 409, 41, 198, 619, 89, 37, 54]),
    (32, "218 cows, 94 bulls, 151 calves", -14_308, [26, 206, 408, 41, 197, 621, 90, 39, 59]),
  )
  year = "g; keep 60 calves; keep 200 cows; stock 20; f topup; m p;"
    + "w;".repeat(22)
    + "g; m r; f full;"
    + "w;".repeat(12)
    + "g; m s; f off;"
    + "w;".repeat(18)
  var player = Player(seed)
  _ = player.say(year.repeat(3) + "range")
  expect views.head_count(player.state()) == heads and player.state().crowns == crowns
  expect player.state().pastures.map(land => land.lichen / 1000) == lichen
}

const idle_lines = [
  "dance", "feed", "feed ful", "move nowhere", "sell 0 cows", "buy -1", "week 2",  // not understood
  "move birchvale", "sell 1 cow", "buy 999",                                       // refused
  "keep 1 cow", "keep 999 cows", "stock 999", "stock 1", "move b or b",
  "range", "look pineheath", "map", "prices", "goals", "help",
]

test "a mistyped line, a refused order and a look leave the game as it was" {
  var player = Player(1)
  _ = player.say("buy 9; feed {each(feed.Ration.all).name}; week")
  var untouched = copy player
  for line in idle_lines { _ = player.say(line) }
  expect not player.is_done
  expect player.state().store == untouched.state().store
    and player.state().herd == untouched.state().herd
  expect player.say("next") == untouched.say("next")
}
