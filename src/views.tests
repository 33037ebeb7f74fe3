// The views, as the player asks for them.
import ./playing { Player }

test "prices says what things cost and fetch" {
  var player = Player(1)
  expect player.say("prices").lines() == [
    "Fat animals fetch about: a cow 150 kr, a bull 190 kr, a calf 90 kr. Thin ones fetch less.",
    "The buyer comes from autumn to spring-winter. Keep a bull for every 15 cows until the rut,",
    "in week 5 of autumn.",
    "Feed is 170 kr a tonne from spring-summer to autumn, and otherwise 260 kr.",
    "A gathering costs 250 kr, and the family lives on 1,500 kr a season.",
    "The trader lends up to 8,000 kr, and takes the herd if you owe more as winter begins.",
  ]
}

test "a look at a healthy pasture with no snow" {
  var player = Player(1)
  expect player.say("look s").lines() == [
    "Sunslope, with 0 of your reindeer.",
    "A south-facing slope with few predators. It melts early, and suits calving.",
    "It borders Birchvale, Whitefell, Lakemoor, Cloudmire.",
    "Lichen: 240 t, 60% of a full mat. It's healthy.",
    "The ground is bare of snow.",
  ]
}
