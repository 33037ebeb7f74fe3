// The warnings that a player gets. Where they stop play is in stops.tests.
import ./feed { Ration }
import ./playing { Player, iced_in, usual_start }
import ./printed { camp_row, expect_in_order, hard_warning, no_feed, severe_warning }

test "a move from ice to ice is warned of" {
  var player = Player(2)
  shown = player.say("{usual_start}; n; n; m l")
  expect shown.starts_with("You drive 204 reindeer 1 leg to Lakemoor.")
  expect shown.ends_with(severe_warning)
}

test "a ration from an empty store is set, and says that there's no feed" {
  var player = Player(2)
  shown = player.say("{usual_start}; n; n; m l; f full")
  expect shown.contains("Feed: 0 t (full)") and shown.ends_with(no_feed)
}

test "a ration says that there's no feed just when it promises some that isn't there" {
  var player = Player(1)
  _ = player.say("feed full; stock {each(0, 4, 5)};" + "week;".repeat(each(0..3)) + "feed off")
  ration = each(Ration.all)
  shown = player.say("feed {ration.name}")
  expect player.state.store.ration == ration
  expect shown.contains("a week.{no_feed}")
    == (ration != :off and player.state.store.kilograms == 0)
}

test "a choice of pastures goes by the digging before the mat" {
  var player = Player(32)
  moved = player.say("{usual_start}; n; n; n; m l or r")
  expect moved.starts_with("You drive 192 reindeer 2 legs to Ravenwood.")
    and not moved.contains("!")
  expect player.say("undo; m b or l").contains("to Lakemoor.")

  expect player.say("undo").contains(hard_warning)
  expect_in_order(player.say("m p or g"), ["to Gullcape.", hard_warning])
  camp = camp_row(player.say("range"))
  expect camp.percent == 58 and camp.digging == "hard (621)"
}

test "a herd that's taken off feed isn't said to rely on it" {
  var player = Player(1)
  expect player.say("buy 5; feed full; week").contains("relying on feed")
  expect not player.say("feed off; range").contains("relying on feed")
}

test "after any move and ration, the warning about feed stands just if the week will use it up" {
  var player = iced_in(2)
  expect player.say("buy 5; next").contains("relying on feed")
  orders = "move {each(Place.all).name}; feed {each(Ration.all).name}"
  is_warned = player.say("{orders}; range").contains("relying on feed")
  _ = player.say("week")
  expect is_warned == (player.state.store.kilograms == 0)
}

test "a herd that's left behind is reported as scattered" {
  var player = Player(1)
  shown = player.say("next; next; move gullcape; next; next")
  expect shown.contains("! Most of the herd is away from the camp.")
}

test "an order that would bankrupt the family is followed by a warning" {
  var player = Player(1)
  expect not player.say("buy 58").contains("the trader will take the herd")
  expect player.say("buy 1").contains("the trader will take the herd")
}
