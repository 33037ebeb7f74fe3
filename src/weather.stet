// The weather over the whole range. It depends only on the seed and the week, so nothing that the
// player does can change which winters are icy.
import random
import ./calendar { Season, Week }

pub type Celsius = Int where -40 <= it <= 40

// Millimeters of water in a week. Each pasture's own temperature makes it rain or snow.
pub type Precipitation = Int where 0 <= it <= 100

pub data Weather { temperature: Celsius, precipitation: Precipitation }

// Each use of a seed has its own streams of random numbers.
type Topic = week | year | cycle

fn dice(seed: Int, topic: Topic, index: Size) -> random.Rng {
  random.stream(seed, index * Topic.all.size + Int(topic))
}

pub fn Weather.of(seed: Int, week: Week) -> Weather {
  var rng = dice(seed, :week, week.number)
  if has_storm(seed, week) {
    return Weather { temperature: rng.between(3, 6), precipitation: rng.between(30, 50) }
  }

  season = week.season()
  spread = if season == :spring_winter { 7 } else { 4 }
  temperature = season.warmth + rng.between(-spread, spread)

  // A mild week in late winter is a sunny one, which leaves a crust but no ice.
  is_sunny = season == :spring_winter and temperature > -2
  Weather { temperature, precipitation: if is_sunny { 0 } else { rng.between(0, 16) } }
}

// One winter in every three has a warm storm, and the others sometimes do.
const cycle_years = 3
const extra_storm_percent = 12

// A warm storm brings rain in the first seven weeks of winter.
pub fn has_storm(seed: Int, week: Week) -> Bool {
  if week.season() != Season.winter { return false }

  years_past = week.year() - 1
  var cycle = dice(seed, :cycle, years_past / cycle_years), year = dice(seed, :year, years_past)
  storm_week = year.between(1, 7)
  is_due = cycle.below(cycle_years) == years_past % cycle_years
  (is_due or year.below(100) < extra_storm_percent) and week.of_season() == storm_week
}
