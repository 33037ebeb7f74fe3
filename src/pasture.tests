import ./calendar { Week }

const snowfall = Weather { temperature: -12, precipitation: 100 }
const frost = Weather { temperature: -12, precipitation: 0 }
const storm = Weather { temperature: 4, precipitation: 40 }

fn after(place: Place, weeks: [Weather]) -> Pasture {
  var pasture = Pasture { ..Pasture(place), greens: 0 }
  for week in weeks { pasture.endure(week) }
  pasture
}

fn grazed_to(place: Place, percent: Percent) -> Pasture {
  Pasture { ..after(place, []), lichen: full_mat(place) * percent / 100 }
}

test "a storm locks the usual pastures, and spares the reserves" {
  weeks = [snowfall, storm, frost]
  expect after(each(Place.pineheath, Place.lakemoor), weeks).offer(1000).lichen == 0
  expect after(each(Place.ravenwood, Place.highridge), weeks).offer(1000).lichen == 1000
}

test "the lightest snowfall leaves a layer on every pasture" {
  pasture = after(each(Place.all), [Weather { temperature: -12, precipitation: 1 }])
  expect pasture.snow.layers == [Layer { kind: :powder, water: 1 }]
}

test "a mild, dry thaw melts the top of the snow, and the next frost leaves a crust" {
  (temperature, left, crust) = each((1, 76, 9), (2, 67, 10), (3, 58, 10))
  thaw = Weather { temperature, precipitation: 0 }
  expect after(:pineheath, [snowfall, thaw, frost]).snow.layers
    == [Layer { kind: :powder, water: left }, Layer { kind: :crust, water: crust }]
}

test "every pasture is bare by the end of summer" (seed: Int, place: Place) {
  var pasture = Pasture(place)
  for number in 0..3 * calendar.weeks_in_year {
    week = Week { number }
    pasture.endure(Weather.of(seed, week))
    if week.season() == :summer and week.ends_season() { expect pasture.snow.is_bare() }
  }
}

test "greens are eaten before lichen" {
  expect Pasture(:pineheath).offer(4000) == Meal { greens: 4000, lichen: 0 }
  expect Pasture(:pineheath).offer(8000) == Meal { greens: 5000, lichen: 3000 }
}

test "a thin mat gives less" {
  expect grazed_to(:pineheath, 40).offer(1000).lichen == 1000
  expect grazed_to(:pineheath, 10).offer(1000).lichen == 250
  expect grazed_to(:pineheath, 0).offer(1000).lichen == 0
}

test "a mat is ruined a kilogram under 40%, and not once it has grown back" {
  whole = grazed_to(each(Place.all), 40)
  expect not whole.is_ruined()

  var pasture = Pasture { ..whole, lichen: whole.lichen - 1 }
  expect pasture.lichen_percent() == 39 and pasture.is_ruined()
  pasture.grow(:summer)
  expect pasture.lichen_percent() == 40 and not pasture.is_ruined()
}

test "a huge herd eats what's there and no more" {
  var pasture = after(:ravenwood, [snowfall])
  expect pasture.graze(10_000_000).lichen == full_mat(:ravenwood) * 60 / 100
  expect pasture.graze(10_000_000).lichen == 0
}

test "hooves crush lichen that has no snow on it" {
  var pasture = grazed_to(:pineheath, 50)
  expect pasture.graze(1000).lichen == 1000
  expect pasture.lichen < full_mat(:pineheath) / 2 - 1400
}

test "the years of rest are those that an ungrazed mat really takes" {
  var pasture = grazed_to(each(Place.all), each(0, 20, 45, 54, 55, 100)), years = 0
  forecast = pasture.years_of_rest()
  var week = Week { number: 0 }
  while pasture.lichen * 100 < full_mat(pasture.place) * 55 {
    for _ in 0..calendar.weeks_in_year {
      pasture.grow(week.season())
      week = week.next()
    }

    years += 1
  }

  expect forecast == years
}

expect grazed_to(:pineheath, 45).years_of_rest() == 3
expect grazed_to(:pineheath, 0).years_of_rest() > 20

test "insects are worst on low ground in a hot summer" {
  hot = Weather { temperature: 18, precipitation: 0 }
  expect Pasture(:cloudmire).insects(:summer, hot) == 100
  expect Pasture(:whitefell).insects(:summer, hot) == 6
  expect Pasture(:cloudmire).insects(:autumn, hot) == 0
}
