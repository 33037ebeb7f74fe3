fn Game.pass_season(edit self) -> Review {
  loop {
    if @pass_week() is some(review) { return review }
  }
}

test "each season's book opens where the last one closed" {
  var game = Game(1, 1), count = 350
  for season in calendar.Season.all {
    review = game.pass_season()
    book = review.book
    expect review.week.season() == season and book.opening == count
    count += book.born + book.returned - book.sold - book.died() - book.strayed
    expect game.herd.size() == count
  }

  expect game.is_over()
}

test "under snow, the lichen that's gone is the lichen that was eaten" {
  var game = Game(1, 1)
  _ = game.pass_season()
  _ = game.pass_season()
  before = game.pastures.sum(land => land.lichen)
  eaten = game.pass_season().tally.lichen_eaten
  expect eaten > 0 and game.pastures.sum(land => land.lichen) == before - eaten
}

// The same game, with the whole herd and the camp set down on one pasture.
fn Game.settled_on(self, place: Place) -> Game {
  Game { ..self, camp: place, herd: Herd(@herd.animals.map(each => Animal { ..each, at: place })) }
}

fn Game.pass_until(edit self, season: Season) {
  while @week.season() != season { _ = @pass_week() }
}

fn Game.pass_until_locked(edit self, place: Place) {
  while @pasture(place).snow.effort() < snow.locked_effort { _ = @pass_week() }
}

test "most of a herd stays at a good camp" {
  var game = Game(each(1..4), 1)
  _ = game.pass_season()
  expect game.herd.size() * 3 / 4 < game.herd.count_at(game.camp) < game.herd.size()
}

test "the herd leaves the mire when the insects rise" {
  var game = Game(each(1..4), 1)
  game.pass_until(:summer)
  game = game.settled_on(:cloudmire)
  _ = game.pass_season()
  expect game.herd.count_at(:cloudmire) < game.herd.size() * 2 / 3
}

test "of two meadows, the herd drifts to the one with fewer insects" {
  var game = Game(each(1..4), 1)
  game.pass_until(:summer)
  game = Game { ..game.settled_on(:sunslope), camp: :gullcape }
  _ = game.pass_week()
  expect game.herd.count_at(:whitefell) > 5 * game.herd.count_at(:cloudmire)
}

test "the herd leaves a locked pasture for one where it can dig" {
  var game = Game(each(1..4), 3)
  game.pass_until_locked(:lakemoor)
  game = game.settled_on(:lakemoor)
  for _ in 0..6 { _ = game.pass_week() }
  expect game.herd.count_at(:ravenwood) > game.herd.count_at(:lakemoor)
}

test "calves are born in spring, and only then" {
  var game = Game(1, 1)
  for season in Season.all {
    expect (game.pass_season().book.born > 0) == (season == :spring)
  }
}

test "a migration takes the animals at the camp, and tires them by its length" {
  var game = Game(1, 1)
  _ = game.pass_season()
  before = game.herd.animals
  expect game.obey(:move(:cloudmire)) == :moved(before.count(each => each.at == :birchvale), 2)
  expect game.camp == :cloudmire
  for index, each in before {
    driven = Animal { ..each, at: :cloudmire, condition: each.condition - 24 }
    expect game.herd.animals[index] == if each.at == :birchvale { driven } else { each }
  }

  expect game.obey(:move(:cloudmire)) fails :already_there
}

test "moving to the calving ground before the calving is no harder on last year's calves" {
  var game = Game { ..Game(1, 1), week: Week { number: 34 } }
  expect (game.week.season(), game.week.of_season()) == (:spring, 1)
  before = game.herd.animals
  _ = game.obey(:move(:sunslope))
  for index, each in before {
    expect game.herd.animals[index].condition == each.condition - 12
  }
}

// A herd of calves on Pineheath, this many weeks after the week that they were born in.
fn calves_aged(weeks: Size, count: Size) -> Game {
  calf = Animal { is_female: true, age: 0, condition: 800, at: :pineheath }
  birth = Week { number: 36 }
  expect birth.is_calving()
  week = Week { number: birth.number + weeks }
  Game { ..Game(1, 2), week, camp: :pineheath, herd: Herd(List.filled(count, calf)) }
}

test "only in its first two weeks does handling cost a calf more than a grown animal" {
  (order, toll) = each((Order.move(:lakemoor), 12), (Order.gather, 15))
  weeks = each(1..=calendar.weeks_in_year)
  var game = calves_aged(weeks, 1)
  _ = game.obey(order)
  expect game.herd.condition() == 800 - toll * if weeks <= 2 { 8 } else { 1 }
}

test "only in its first six weeks is a calf easy prey" {
  weeks = each(1..calendar.weeks_in_year)
  var game = calves_aged(weeks, 20_000)
  book = game.pass_week()?.book else game.herd.book

  // Predators here would take 8 of as many grown animals.
  expect if weeks <= 6 { 80 < book.killed < 180 } else { 0 < book.killed < 40 }
}

test "calves are easy prey in the week that they're born" {
  cow = Animal { is_female: true, age: 4, condition: 800, at: :pineheath, is_pregnant: true }
  var game = Game { ..calves_aged(0, 0), herd: Herd(List.filled(20_000, cow)) }
  _ = game.pass_week()
  expect 80 < game.herd.book.killed < 180
}

test "a gathering collects the herd and some strays, once a week" {
  var game = Game(1, 1)
  game.pass_until(:spring_winter)
  (size, strays, crowns) = (game.herd.size(), game.herd.strays.size, game.crowns)
  :gathered(found) = game.obey(:gather) else panic("it should gather")
  expect 0 < found < strays and game.herd.book.returned == found
  expect game.herd.count_at(game.camp) == size + found and game.crowns == crowns - 250
  expect game.obey(:gather) fails :already_gathered
  _ = game.pass_week()
  expect game.obey(:gather) is :gathered(_)
}

test "a sale needs a gathering, the animals and a buyer" {
  var game = Game(1, 1)
  expect game.obey(:sell(5, :bull)) fails :not_gathered
  _ = game.obey(:gather)
  expect game.obey(:sell(each(21, Int.max_value()), :bull)) fails :too_few(:bull)

  before = game.crowns
  :sold(takings) = game.obey(:sell(20, :bull)) else panic("it should sell")
  expect 3500 < takings < 4000 and game.crowns == before + takings
  expect game.herd.count(:bull) == 0 and game.pass_season().book.sold == 20

  game.pass_until(:spring)
  _ = game.obey(:gather)
  expect game.obey(:sell(1, :cow)) fails :no_buyer
}

expect Season.all.filter(has_buyer) == [:autumn, :autumn_winter, :winter, :spring_winter]
expect Game(1, 1).store.ration == :topup

test "the trader waits for a debt of 8,000 kr, but not for a crown more" {
  (debt, ending) = each((8000, none), (8001, some(Ending.bankrupt)))
  var game = Game { ..Game(1, 1), crowns: 2 * living_cost - debt }
  game.pass_until(:winter)
  expect game.crowns == -debt and game.ending() == ending
}

test "feed is bought with the purse and then on credit, and is dearer in winter" {
  var game = Game(1, 1)
  expect game.obey(:buy(each(77, Int.max_value()))) fails :too_dear(76)
  expect game.obey(:buy(10)) == :bought(1700)
  expect (game.crowns, game.store.kilograms) == (3300, 10_000)
  _ = game.obey(:feed(:off))
  game.pass_until(:winter)
  expect game.obey(:buy(10)) == :bought(2600) and game.store.kilograms == 20_000
}

test "feed holds a herd together on a locked pasture, and keeps it alive" {
  var hungry = Game(each(1..4), 3)
  hungry.pass_until_locked(:pineheath)
  hungry = Game { ..hungry.settled_on(:pineheath), crowns: 20_000 }
  var fed = copy hungry
  _ = fed.obey(:buy(100))
  for _ in 0..6 {
    _ = hungry.pass_week()
    _ = fed.pass_week()
  }

  expect fed.herd.count_at(:pineheath) > hungry.herd.count_at(:pineheath)
  expect fed.herd.condition() > hungry.herd.condition() + 100
}

test "a full ration holds a herd on a poor pasture, with grass next door" {
  var game = Game(each(1..4), 1)
  game.pass_until(:autumn_winter)
  game = game.settled_on(:highridge)
  _ = game.obey(:buy(30))
  _ = game.obey(:feed(:full))
  for _ in 0..4 { _ = game.pass_week() }

  // Two in a hundred leave each week, however good the camp is.
  expect game.herd.count_at(:highridge) > game.herd.size() * 87 / 100
}

// A game in its first winter, with the herd on Pineheath under ice and this much feed in the store.
fn locked_in(kilograms: Size) -> Game {
  var game = Game(2, 3), store = feed.Store()
  game.pass_until_locked(:pineheath)
  store.add(kilograms)
  Game { ..game.settled_on(:pineheath), store }
}

test "the last kilogram of feed doesn't nourish a herd" {
  var unfed = locked_in(0), fed = locked_in(1)
  _ = unfed.pass_week()
  _ = fed.pass_week()
  expect fed.fed_last_week == 1 and fed.herd.animals == unfed.herd.animals
}

fn without_greens(take land: Pasture) -> Pasture {
  while land.greens > 0 { land.grow(:winter) }
  land
}

test "a herd that's spread over the range pays for the digging on each animal's own pasture" {
  // Each animal has its own age, to be known by once it has drifted.
  animals = List.filled_by(900, age => Animal {
    is_female: false,
    age: age + 1,
    condition: 600,
    at: Place.all[age % 9],
  })

  // On a thick mat with no greens, what they find and what it costs follow from the effort.
  var game = locked_in(0)
  game.pastures = game.pastures.map(land => without_greens(land))
  game.herd = Herd(animals)
  _ = game.pass_week()
  for land in game.pastures {
    effort = min(land.snow.effort(), 1000)
    found = snow.reach(effort)
    expected = 600 - (100 - found) * 65 / 100 - found / 20 - effort / 80
    here = game.herd.animals.filter(each => animals[each.age - 1].at == land.place)
    expect here.size > 90 and here.all(each => (each.condition - expected).abs() <= 12)
  }
}

test "once an animal has eaten, the rest of the week leaves its condition alone" {
  // Each has its own age, to be known by, and none is in calf.
  animals = List.filled_by(90, age => Animal {
    is_female: age % 2 == 0,
    age,
    condition: 600,
    at: Place.all[age % 9],
  })

  var game = Game(2, 1)
  while not game.is_over() {
    week = game.week
    game.herd = Herd(animals)
    var fed = copy game
    for index in 0..9 {
      _ = fed.tend_pasture(index, week.season(), Weather.of(2, week))
    }

    _ = game.pass_week()
    for each in game.herd.animals {
      age = if week.is_calving() { each.age - 1 } else { each.age }
      expect each.condition == fed.herd.animals[age].condition
    }
  }
}

test "the smallest and the largest seed and length can be played" {
  var game = Game(each(Int.min_value(), Int.max_value()), Int.max_value())
  game.pass_until(:summer)
  expect not game.is_over()
}
