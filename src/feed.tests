import ./weather { Weather }

// A pasture where an animal can dig up half of what it wants.
fn deep_snow() -> Pasture {
  var land = Pasture(:lakemoor)
  for precipitation in [100, 100, 100, 75, 29] {
    land.endure(Weather { temperature: -10, precipitation })
  }

  expect land.snow.effort() == 700
  land
}

// What's grazed and what's fed, when animals want 1,000 kg.
fn dinner(kilograms: Size, ration: Ration, is_camp: Bool = true) -> (Int, Int) {
  var store = Store { kilograms, ration }, land = deep_snow()
  eaten = store.dine(edit land, 1000, is_camp)
  (eaten.grazed.greens + eaten.grazed.lichen, eaten.feed)
}

test "each ration" {
  expect dinner(5000, :off) == (500, 0)
  expect dinner(5000, :topup) == (500, 500)
  expect dinner(5000, :full) == (0, 1000)
}

test "the store runs out" {
  expect dinner(200, :topup) == (500, 200)
  expect dinner(200, :full) == (500, 200)
  expect dinner(700, :full) == (300, 700)
  expect dinner(0, :full) == (500, 0)
}

test "animals away from the camp get no feed" {
  expect dinner(5000, each(Ration.all), is_camp: false) == (500, 0)
}
