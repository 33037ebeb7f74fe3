// The whole state of a game, and the week that moves it on.
part orders

import random
import ./animal { Animal, Fare, Kind }
import ./calendar { Season, Week }
import ./drift
import ./feed { Dinner, Ration }
import ./herd { Book, Herd }
import ./pasture { Meal, Pasture }
import ./places { Place }
import ./weather { Weather }
import ./snow
import ./totals { Crowns }

pub type Years = Int where it >= 1

// What the herd has lived through since the season began. Food is in kilograms.
pub data Tally { opening_condition: Int, lichen_eaten: Size = 0, feed_eaten: Size = 0 }

// A season that has just ended. `week` is its last.
pub data Review { week: Week, book: Book, tally: Tally }

pub type Game {
  pub readonly seed: Int,
  pub readonly years: Years,
  pub readonly week: Week = Week { number: 0 },  // the one that's about to be played
  pub readonly pastures: List<Pasture>,          // in the order of Place.all
  pub readonly herd: Herd,
  pub readonly camp: Place,
  pub readonly store: feed.Store = feed.Store(),
  pub readonly fed_last_week: Size = 0,  // kilograms
  pub readonly crowns: Crowns = 5000,
  is_gathered: Bool = false,  // until the week ends
  is_bankrupt: Bool = false,
  tally: Tally,
  rng: random.Rng,
}
  claim @pastures.size == Place.all.size
  claim every index in 0..@pastures.size { Int(@pastures[index].place) == index }

  // Only the passing weeks touch the land.
  claim every method except [pass_week, tend_pasture] { @pastures == old @pastures }

// What the family spends on itself, at the end of each season.
pub const living_cost = 1500

const first_camp = Place.birchvale

pub fn Game.new(seed: Int, years: Years) -> Game {
  var rng = random.new(seed)
  inherited = Herd(inherited_animals(edit rng))
  tally = Tally { opening_condition: inherited.condition() }
  pastures = Place.all.map(place => Pasture(place))
  Game { seed, years, pastures, herd: inherited, camp: first_camp, tally, rng }
}

fn inherited_animals(edit rng: random.Rng) -> List<Animal> {
  var animals = List<Animal>()
  groups = [(200, true, 1, 10), (20, false, 1, 6), (65, true, 0, 0), (65, false, 0, 0)]
  for (count, is_female, youngest, oldest) in groups {
    for _ in 0..count {
      age = rng.between(youngest, oldest)
      animals.push(Animal { is_female, age, condition: rng.between(740, 860), at: first_camp })
    }
  }

  animals
}

pub fn Game.pasture(self, place: Place) -> read Pasture {
  claim result.place == place

  @pastures[Int(place)]
}

pub type Ending = no_herd | bankrupt | handover

pub fn Game.ending(self) -> Ending? {
  claim (result == Ending.bankrupt) == (@is_bankrupt and @herd.animals.size > 0)
  claim (result == Ending.handover)
    == (@week.number >= @years * 52 and not @is_bankrupt and @herd.animals.size > 0)

  if @herd.size() == 0 { return :no_herd }
  if @is_bankrupt { return :bankrupt }
  if @week.year() > @years { return :handover }
  none
}

pub fn Game.is_over(self) -> Bool { @ending() is not none }

// A week adds at most 0.2% of a full mat, and nothing outside the growing seasons.
spec fn most_growth(place: Place, season: Season) -> Int {
  if calendar.grows_lichen(season) { place.lichen * 2 } else { 0 }
}

spec fn grew_slowly(before: Pasture, after: Pasture, season: Season) -> Bool {
  after.place == before.place and after.lichen <= before.lichen + most_growth(before.place, season)
}

// A mat that's left alone loses nothing, and in a growing season gains until it's nine tenths full.
spec fn rested(before: Pasture, after: Pasture, season: Season) -> Bool {
  has_room = before.lichen * 10 <= pasture.full_mat(before.place) * 9
  after.lichen >= before.lichen + if calendar.grows_lichen(season) and has_room { 1 } else { 0 }
}

// The snow has had this weather once, and nothing else has touched it.
spec fn weathered(before: Pasture, after: Pasture, weather: Weather) -> Bool {
  after.snow.layers == pasture.after_weather(before.snow.layers, before.place, weather)
}

spec fn is_weeks_entry(before: Book, after: Book, week: Week) -> Bool {
  after.sold == before.sold
    and after.returned == before.returned
    and (week.is_calving() or after.born == before.born)
}

// Plays one week, and returns the season's review if that was its last.
pub fn Game.pass_week(edit self) -> Review? {
  claim @week.number == old @week.number + 1
  claim every index in 0..@pastures.size {
    grew_slowly((old @pastures)[index], @pastures[index], (old @week).season())
  }

  claim every index in 0..@pastures.size {
    weathered((old @pastures)[index], @pastures[index], Weather.of(@seed, old @week))
  }

  claim every index in 0..@pastures.size {
    (old @herd).is_on((old @pastures)[index].place)
      or rested((old @pastures)[index], @pastures[index], (old @week).season())
  }

  claim @store.kilograms == old @store.kilograms - @fed_last_week

  // An animal gets no meal but the one that's taken from its pasture and the store.
  claim never uses Animal.live_on except [Game.tend_pasture]

  // The family's living is paid for with each report. A debt past the limit loses the herd to the
  // trader as winter begins, and nothing else does.
  claim @crowns == old @crowns - if result is none { 0 } else { living_cost }
  claim @is_bankrupt == (old @is_bankrupt or (@week.begins_winter() and @crowns < -credit_limit))

  // A report accounts for the whole way from the last report's head count to today's.
  claim match result {
    some(review) => review.book.opening == old @herd.book.opening
      and herd.balance(review.book) == @herd.animals.size
      and @herd.book == Book { opening: @herd.animals.size }
    none => @herd.book.opening == old @herd.book.opening
  }

  // Every season has its report. Passing time sells nothing and finds no strays, and calves are
  // only born at the calving.
  claim (result is not none) == ((old @week).ends_season() or @herd.size() == 0)
  claim is_weeks_entry(old @herd.book, result?.book else @herd.book, old @week)

  week = @week
  weather = Weather.of(@seed, week)
  @fed_last_week = 0
  for index in 0..@pastures.size {
    // The pastures so far have had their one week, and the rest haven't been touched.
    invariant every done in 0..index {
      grew_slowly((old @pastures)[done], @pastures[done], week.season())
        and weathered((old @pastures)[done], @pastures[done], weather)
    }

    invariant every done in 0..index {
      (old @herd).is_on((old @pastures)[done].place)
        or rested((old @pastures)[done], @pastures[done], week.season())
    }

    invariant @herd.animals.size == (old @herd.animals).size
      and every at in 0..@herd.animals.size { @herd.animals[at].at == (old @herd.animals)[at].at }
    invariant every later in index..@pastures.size { @pastures[later] == (old @pastures)[later] }
    invariant @store.kilograms == old @store.kilograms - @fed_last_week

    dinner = @tend_pasture(index, week.season(), weather)
    @tally.lichen_eaten = totals.add(@tally.lichen_eaten, dinner.grazed.lichen)
    @tally.feed_eaten = totals.add(@tally.feed_eaten, dinner.feed)
    @fed_last_week += dinner.feed
  }

  appeals = @pastures.map(land => @appeal(land, weather))
  @herd.wander(appeals, edit @rng)
  if week.is_rut() { @herd.rut(edit @rng) }
  if week.is_calving() { @herd.calve(edit @rng) }
  @herd.suffer_losses(week, @camp, edit @rng)
  @week = week.next()
  @is_gathered = false
  if not week.ends_season() and @herd.size() > 0 { return none }

  @crowns = totals.pay_in(@crowns, -living_cost)

  // The trader calls in a debt once a year, as winter begins, when the autumn's sales are done.
  if @week.begins_winter() and @crowns < -credit_limit { @is_bankrupt = true }
  tally = replace(edit @tally, Tally { opening_condition: @herd.condition() })
  Review { week, book: @herd.close_book(), tally }
}

// A week on one pasture: the weather falls on it, it grows, and the animals there eat. Returns what
// they ate.
fn Game.tend_pasture(edit self, index: Int, season: Season, weather: Weather) -> Dinner {
  require 0 <= index < @pastures.size
  claim grew_slowly((old @pastures)[index], @pastures[index], season)
  claim weathered((old @pastures)[index], @pastures[index], weather)
  claim every other in 0..@pastures.size {
    other == index or @pastures[other] == (old @pastures)[other]
  }

  // All that they ate is gone from this pasture or from the store, and only the camp gets feed.
  spec before = (old @pastures)[index]
  claim 0
    <= result.grazed.greens
    == pasture.greens_after_growth(before, season) - @pastures[index].greens
  claim 0
    <= result.grazed.lichen
    <= before.lichen + most_growth(before.place, season) - @pastures[index].lichen
  claim result.feed == old @store.kilograms - @store.kilograms
  claim before.place == @camp or result.feed == 0
  claim (old @herd).is_on(before.place) or rested(before, @pastures[index], season)

  // This pasture's snow, with the week's weather on it, limits what they dig up.
  spec appetite = (old @herd).appetite_at(before.place)
  claim result.grazed.greens + result.grazed.lichen
    <= appetite * snow.reach(@pastures[index].snow.effort()) / 100

  // On a thick enough mat nothing else does, until they're full.
  spec is_thick = before.lichen >= appetite
    and before.lichen * 100 >= pasture.full_mat(before.place) * pasture.thin_percent
  claim if is_thick {
    result.grazed.greens + result.grazed.lichen
      == min(appetite * snow.reach(@pastures[index].snow.effort()) / 100, appetite - result.feed)
  }

  // The animals here live on that dinner, under that snow, and the others aren't touched.
  claim if appetite == 0 {
    @herd.animals == old @herd.animals
  } else {
    herd.lived_on(
      old @herd.animals,
      @herd.animals,
      before.place,
      fare(@pastures[index], result, appetite, before.insects(season, weather)),
    )
  }

  edit land = @pastures[index]
  place = land.place
  wanted = @herd.appetite_at(place)
  land.endure(weather)
  land.grow(season)
  if wanted == 0 {
    return Dinner { grazed: Meal { greens: 0, lichen: 0 }, feed: 0 }
  }

  dinner = @store.dine(edit land, wanted, place == @camp)
  @herd.live_on(place, fare(land, dinner, wanted, land.insects(season, weather)), edit @rng)
  dinner
}

// The animals judge a pasture by what it would give those on it, and a small band of newcomers.
const newcomers_appetite = 300

fn Game.appeal(self, land: Pasture, weather: Weather) -> drift.Appeal {
  // Animals that get all their food from the store don't mind what's on the ground.
  spec is_ample = @store.kilograms >= @herd.appetite_at(land.place) + newcomers_appetite
  spec all_feed = Fare { feed: 100, insects: land.insects(@week.season(), weather) }
  claim if land.place == @camp and @store.ration == :full and is_ample {
    result == drift.appeal(all_feed, 0, is_camp: true)
  }

  wanted = @herd.appetite_at(land.place) + newcomers_appetite
  is_camp = land.place == @camp
  dinner = @store.preview(land, wanted, is_camp)
  drift.appeal(
    fare(land, dinner, wanted, land.insects(@week.season(), weather)),
    land.lichen,
    is_camp,
  )
}

fn fare(land: Pasture, dinner: Dinner, wanted: Size, insects: snow.Percent) -> Fare {
  require wanted > 0
  require dinner.grazed.greens + dinner.grazed.lichen + dinner.feed <= wanted
  claim result.effort == snow.effort_of(land.snow.layers)
  claim is_share(result.greens, dinner.grazed.greens, wanted)
  claim is_share(result.lichen, dinner.grazed.lichen, wanted)
  claim is_share(result.feed, dinner.feed, wanted)
  claim result.insects == insects

  Fare {
    greens: share(dinner.grazed.greens, wanted),
    lichen: share(dinner.grazed.lichen, wanted),
    feed: share(dinner.feed, wanted),
    effort: land.snow.effort(),
    insects,
  }
}

// Nobody is nourished by food that wasn't found, and less than 1% of an appetite goes to waste.
spec fn is_share(percent: Int, found: Int, wanted: Int) -> Bool {
  percent * wanted <= found * 100 < (percent + 1) * wanted
}

// The share of its appetite that each animal gets, when a herd that wants `wanted` finds `found`.
fn share(found: Size, wanted: Size) -> snow.Percent {
  require found <= wanted, wanted > 0
  claim is_share(result, found, wanted)

  found * 100 / wanted
}
