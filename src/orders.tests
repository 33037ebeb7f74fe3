// Orders as the player types them. game.tests tries what they do to the herd and the purse.
import ./playing { Player, iced_in, usual_start }
import ./printed { camp_row, expect_in_order, short_warning, no_feed }
import ./views

test "a move says how many animals it leaves behind" {
  var player = Player(2)
  expect player.say(usual_start)
    == "You drive 235 reindeer 1 leg to Pineheath. That leaves 15 on other pastures."
}

test "keep, stock and a choice of pastures can be typed by hand" {
  var player = Player(1)
  expect player.say("keep 200 cows") == "There's nothing to sell."
  expect player.say("keep 40 calves") == "You have to gather the herd before you can sell."
  expect player.say("gather; keep 40 calves").starts_with("The buyer pays 7,788 kr")
  expect player.state().herd.count(:calf) == 40
  expect player.say("buy 2").starts_with("You pay 340 kr.")
  expect player.say("stock 5").starts_with("You pay 510 kr.")
  expect player.state().store.kilograms == 5000
  expect player.say("stock 5") == "There's nothing to buy."
  expect player.say("move lakemoor or pineheath") == "You drive 260 reindeer 2 legs to Lakemoor."
  expect player.say("move lakemoor or pineheath") == "The camp is already there."
}

test "with no buyer, keep is only refused if it has something to sell" {
  var player = Player(1)
  _ = player.say("move pineheath; " + "week; ".repeat(34) + "gather")
  cows = player.state().herd.count(:cow)
  expect player.say("keep {cows} cows") == "There's nothing to sell."
  expect player.say("keep {cows - 1} cows") == "No buyer comes until autumn."
}

test "stock rounds up to whole tonnes, and is refused like a purchase" {
  var player = iced_in(2)
  _ = player.say("buy 5; week")
  expect 2000 < player.state().store.kilograms < 3000
  expect player.say("stock {each(0, 2)}") == "There's nothing to buy."
  expect player.say("stock 3").starts_with("You pay 260 kr.")
  expect player.say("stock {Int.max_value()}") == player.say("buy 999")
}

test "a ration from an empty store is set, and says that there's no feed" {
  var player = Player(2)
  shown = player.say("{usual_start}; n; n; m l; f full")
  expect shown.contains("Feed: 0 t (full)") and shown.ends_with(no_feed)
}

test "a ration says that there's no feed just when it promises some that isn't there" {
  var player = Player(1)
  _ = player.say("feed full; stock {each(0, 4, 5)};" + "week;".repeat(each(0..3)) + "feed off")
  ration = each(Ration.all)
  shown = player.say("feed {ration.name}")
  expect player.state().store.ration == ration
  expect shown.contains("a week.{no_feed}")
    == (ration != :off and player.state().store.kilograms == 0)
}

test "a choice of pastures goes by the digging before the mat" {
  var player = Player(32)
  moved = player.say("{usual_start}; n; n; n; m l or r")
  expect moved.starts_with("You drive 192 reindeer 2 legs to Ravenwood.")
    and not moved.contains("!")
  expect player.say("undo; m b or l").contains("to Lakemoor.")

  expect player.say("undo").contains(short_warning)
  expect_in_order(player.say("m p or g"), ["to Gullcape.", short_warning])
  camp = camp_row(player.say("range"))
  expect camp.percent == 58 and camp.digging == "hard (621)"
}

// A game whose range has easy, hard, severe and LOCKED pastures at once.
fn in_mixed_snow() -> Player {
  var player = Player(32)
  shown = player.say("gather; sell 90 calves; next; move pineheath; next; next; next")
  expect ["easy (", "hard (", "severe (", "LOCKED ("].all(word => shown.contains(word))
  player
}

test "a choice of pastures goes by the digging and the percents that range shows" {
  is_iced = each(true, false)
  player = if is_iced { iced_in(2) } else { in_mixed_snow() }
  range = views.range(player.state())
  rows = printed.range_rows(range)
  hardships = rows.map(row => row.hardship())
  if is_iced { expect range.count("LOCKED") >= 2 and hardships.has(0) }

  for a, first in Place.all {
    for b, second in Place.all {
      is_second = if hardships[a] == hardships[b] {
        rows[b].percent > rows[a].percent
      } else {
        hardships[b] < hardships[a]
      }

      var chosen = copy player, named = copy player
      expect chosen.say("move {first.name} or {second.name}")
        == named.say("move {(if is_second { second } else { first }).name}")
    }
  }
}
