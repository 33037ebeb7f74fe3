// One pasture's snow, lichen and green plants. Food is measured in kilograms.
import ./calendar { Season }
import ./places { Place }
import ./snow { Layer, Percent, Snowpack }
import ./weather { Weather }

pub type Pasture {
  pub readonly place: Place,
  pub readonly snow: Snowpack,
  pub readonly lichen: Int,
  pub readonly greens: Int,
}
  claim 0 <= @lichen <= full_mat(@place)
  claim 0 <= @greens <= @place.greens * 1000

  // Only growth adds lichen, and only the weather changes the snow.
  claim every method except [grow] { @lichen <= old @lichen }
  claim every method except [endure] { @snow == old @snow }
  claim every method { @place == old @place }

pub fn full_mat(place: Place) -> Int { place.lichen * 1000 }

// The family inherits every mat at this percentage of its best.
const inherited_percent = 60

// A mat at this percentage needs no rest.
pub const healthy_percent = 55

// Below this percentage, a mat is too thin to fill an animal.
pub const thin_percent = 40

pub fn Pasture.new(place: Place) -> Pasture {
  Pasture {
    place,
    snow: Snowpack(),
    lichen: full_mat(place) * inherited_percent / 100,
    greens: place.greens * 1000,
  }
}

pub fn Pasture.lichen_percent(self) -> Int { @lichen * 100 / full_mat(@place) }

pub fn Pasture.is_ruined(self) -> Bool {
  claim result == (@lichen * 100 < full_mat(@place) * 40)

  @lichen_percent() < thin_percent
}

// Millimeters of snow water that melt in a week, for each degree above freezing.
const melt_per_degree = 9

pub spec fn thaws(place: Place, weather: Weather) -> Bool { weather.temperature + place.warmth > 0 }

// Any week above freezing is a thaw. Any other is a freeze, and whatever falls in it is snow.
pub spec fn after_weather(layers: [Layer], place: Place, weather: Weather) -> [Layer] {
  if thaws(place, weather) {
    melt = (weather.temperature + place.warmth) * melt_per_degree
    return snow.after_thaw(layers, melt, weather.precipitation * place.rain / 100)
  }

  frozen = snow.after_freeze(layers)
  if weather.precipitation == 0 { return frozen }
  snow.after_snowfall(frozen, max(weather.precipitation * place.snow / 100, 1))
}

// Adds a week's weather to the snow.
pub fn Pasture.endure(edit self, weather: Weather) {
  claim @snow.layers == after_weather(old @snow.layers, @place, weather)
  claim @lichen == old @lichen and @greens == old @greens

  // Even the mildest thaw leaves slush on any snow that outlasts it, and a cold week leaves none.
  claim if @snow.layers.last() is some(top) { (top.kind == :slush) == thaws(@place, weather) }

  // A cold week never makes the digging easier. After a thaw, it makes it harder.
  spec effort_before = snow.effort_of(old @snow.layers)
  claim if not thaws(@place, weather) { snow.effort_of(@snow.layers) >= effort_before }
  claim if not thaws(@place, weather) and (old @snow.layers).any(layer => layer.kind == :slush) {
    snow.effort_of(@snow.layers) > effort_before
  }

  // Every snowfall leaves a layer, however light it is.
  claim if not thaws(@place, weather) and weather.precipitation > 0 {
    @snow.layers.size == (old @snow.layers).size + 1
  }

  temperature = weather.temperature + @place.warmth
  if temperature > 0 {
    @snow.thaw(temperature * melt_per_degree, weather.precipitation * @place.rain / 100)
    return
  }

  @snow.freeze()
  if weather.precipitation > 0 {
    @snow.snowfall(max(weather.precipitation * @place.snow / 100, 1))
  }
}

// Lichen grows from what's left of it, so a half-grown mat gains the most. Bare ground is slowly
// seeded by fragments that blow in.
fn weekly_growth(lichen: Int, full: Int) -> Int {
  require 0 <= lichen <= full, 0 < full <= 1_000_000
  claim 0 <= result <= full - lichen
  claim result * 500 <= full
  claim if full >= 40_000 and lichen * 10 <= full * 9 { result > 0 }

  (lichen + full / 25) * (full - lichen) / (full * 140)
}

// Greens close a third of the gap to the season's level, whether they're sprouting or withering.
pub spec fn greens_after_growth(land: Pasture, season: Season) -> Int {
  (2 * land.greens + land.place.greens * 10 * season.greenery) / 3
}

// A week's growth. Green plants come and go with the season, but lichen gains at most 0.2% of a
// full mat, and nothing in the cold half of the year.
pub fn Pasture.grow(edit self, season: Season) {
  claim 0 <= (@lichen - old @lichen) * 500 <= full_mat(@place)
  claim if not calendar.grows_lichen(season) { @lichen == old @lichen }
  claim @greens == greens_after_growth(old self, season)

  // A grazed mat does come back, even from nothing, until it's nine tenths full.
  claim if calendar.grows_lichen(season) and old @lichen * 10 <= full_mat(@place) * 9 {
    @lichen > old @lichen
  }

  if calendar.grows_lichen(season) { @lichen += weekly_growth(@lichen, full_mat(@place)) }

  in_season = @place.greens * 1000 * season.greenery / 100
  @greens = (2 * @greens + in_season) / 3
}

// The whole years without grazing after which the mat will be healthy.
pub fn Pasture.years_of_rest(self) -> Int {
  claim terminates
  claim (result > 0) == (@lichen * 100 < full_mat(@place) * healthy_percent)

  var rested = copy self, years = 0
  while rested.lichen_percent() < healthy_percent {
    decreases full_mat(@place) - rested.lichen

    spec at_first = rested.lichen
    for week in 0..calendar.growing_weeks {
      invariant rested.lichen > at_first or (week == 0 and rested.lichen == at_first)

      rested.grow(:summer)
    }

    years += 1
  }

  years
}

pub data Meal { greens: Size, lichen: Size }

// The part that animals with only this much room eat. They take the greens first.
pub fn Meal.up_to(self, room: Size) -> Meal {
  greens = min(@greens, room)
  Meal { greens, lichen: min(@lichen, room - greens) }
}

// What animals that want this much in a week can find here. They take the greens first.
pub fn Pasture.offer(self, wanted: Size) -> Meal {
  claim 0 <= result.greens <= @greens and 0 <= result.lichen <= @lichen
  claim result.greens + result.lichen <= wanted
  claim if snow.effort_of(@snow.layers) >= snow.locked_effort {
    result.greens == 0 and result.lichen == 0
  }

  // The snow here limits the meal, and on a thick enough mat nothing else does.
  spec diggable = wanted * snow.reach(@snow.effort()) / 100
  claim result.greens + result.lichen <= diggable
  claim if @lichen >= wanted and @lichen * 100 >= full_mat(@place) * thin_percent {
    result.greens + result.lichen == diggable
  }

  dug = wanted * snow.reach(@snow.effort()) / 100

  // A herd finds at most half of the standing greens in a week.
  greens = min(dug, @greens / 2)
  lichen = min((dug - greens) * @thickness() / 100, @lichen)
  Meal { greens, lichen }
}

// However thin the mat is, the snow counts only by its effort, and more effort never finds more.
pub proof fn harder_snow_never_gives_a_larger_meal(softer: Pasture, harder: Pasture, wanted: Size) {
  require softer.place == harder.place
  require softer.lichen == harder.lichen, softer.greens == harder.greens
  require softer.snow.effort() <= harder.snow.effort()
  claim harder.offer(wanted).greens <= softer.offer(wanted).greens
  claim harder.offer(wanted).lichen <= softer.offer(wanted).lichen
}

// The share of a mouthful that the mat still gives.
fn Pasture.thickness(self) -> Percent { min(@lichen_percent() * 100 / thin_percent, 100) }

// The share of the lichen that it needs that an animal gets, through this snow and from this mat.
pub fn Pasture.lichen_share(self) -> Percent {
  claim if @greens == 0 { result == @offer(100).lichen }

  snow.reach(@snow.effort()) * @thickness() / 100
}

// Lichen is brittle with no snow on it. On a mat of this many kilograms, hooves would crush as much
// as the herd wants to eat, and on a smaller one they crush less in proportion.
const trampling_mat = 1_000_000

// Animals that have been `fed` first can dig up as much as ever, but have less room for it.
pub fn Pasture.graze(edit self, wanted: Size, fed: Size = 0) -> Meal {
  require fed <= wanted
  claim result == (old self).offer(wanted).up_to(wanted - fed)
  claim 0 <= result.greens <= old @greens and 0 <= result.lichen <= old @lichen
  claim @greens == old @greens - result.greens
  claim @lichen <= old @lichen - result.lichen
  claim if not @snow.layers.is_empty() { @lichen == old @lichen - result.lichen }

  room = wanted - fed
  meal = @offer(wanted).up_to(room)
  @greens -= meal.greens
  @lichen -= meal.lichen
  if @snow.is_bare() {
    @lichen -= min(room, trampling_mat) * @lichen / trampling_mat
  }

  meal
}

// How badly the insects bite here, out of 100. Warm weeks are worse.
pub fn Pasture.insects(self, season: Season, weather: Weather) -> Percent {
  heat = 100 + 8 * (weather.temperature - season.warmth)
  (@place.insects * season.insects * heat / 10_000).clamp(0, 100)
}
