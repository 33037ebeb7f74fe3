// The warnings that a player gets. Where they stop play is in stops.tests.
import ./feed { Ration }
import ./playing { Player, iced_in, usual_start }
import ./printed { under_half_warning }

test "a move from ice to ice is warned of" {
  var player = Player(2)
  shown = player.say("{usual_start}; n; n; m l")
  expect shown.starts_with("You drive 204 reindeer 1 leg to Lakemoor.")
  expect shown.ends_with(under_half_warning)
}

test "a herd that's taken off feed isn't said to rely on it" {
  var player = Player(1)
  expect player.say("buy 5; feed full; week").contains("relying on feed")
  expect not player.say("feed off; range").contains("relying on feed")
}

test "after any move and ration, the warning about feed stands just if the week will use it up" {
  var player = iced_in(2)
  expect player.say("buy 5; next").contains("relying on feed")
  orders = "move {each(Place.all).name}; feed {each(Ration.all).name}"
  is_warned = player.say("{orders}; range").contains("relying on feed")
  _ = player.say("week")
  expect is_warned == (player.state().store.kilograms == 0)
}

test "a herd that's left behind is reported as scattered" {
  var player = Player(1)
  shown = player.say("next; next; move gullcape; next; next")
  expect shown.contains("! Most of the herd is away from the camp.")
}

test "an order that would bankrupt the family is followed by a warning" {
  var player = Player(1)
  expect not player.say("buy 58").contains("the trader will take the herd")
  expect player.say("buy 1").contains("the trader will take the herd")
}
