// The herding year: 52 weeks in eight seasons, from autumn to autumn.
import ./totals

// `warmth` is the usual temperature in degrees Celsius. `greenery` and `insects` are percentages of
// their summer peaks.
pub table Season | title: Str      | weeks: Int | warmth: Int | greenery: Int | insects: Int {
  autumn         | "autumn"        | 7          | 4           | 40            | 0
  autumn_winter  | "autumn-winter" | 8          | -7          | 0             | 0
  winter         | "winter"        | 10         | -14         | 0             | 0
  spring_winter  | "spring-winter" | 9          | -6          | 0             | 0
  spring         | "spring"        | 5          | 5           | 25            | 0
  spring_summer  | "spring-summer" | 4          | 10          | 80            | 35
  summer         | "summer"        | 5          | 14          | 100           | 100
  autumn_summer  | "autumn-summer" | 4          | 10          | 85            | 30
}

pub const weeks_in_year = 52

// Lichen grows in the mild half of the year, which is this many weeks long.
pub const growing_weeks = 20

pub table grows_lichen(season: Season) -> Bool {
  :spring_summer or :summer or :autumn_summer or :autumn => true
  :autumn_winter or :winter or :spring_winter or :spring => false
}

// A week of the game. The first one is number 0.
pub data Week { number: Size }

pub fn Week.year(self) -> Int { @number / weeks_in_year + 1 }

pub fn Week.season(self) -> Season { @position().0 }

// Counts from 1.
pub fn Week.of_season(self) -> Int { @position().1 }

pub fn Week.ends_season(self) -> Bool { @of_season() == @season().weeks }

pub fn Week.ends_year(self) -> Bool { @number % weeks_in_year == weeks_in_year - 1 }

pub fn Week.is_rut(self) -> Bool { @position() == (:autumn, 5) }

pub fn Week.begins_winter(self) -> Bool { @position() == (:winter, 1) }

const calving_week = 3

pub fn Week.is_calving(self) -> Bool { @position() == (:spring, calving_week) }

// What's left of spring once the calves are born. Earlier in it, a calf is nearly a year old.
pub fn Week.follows_calving(self) -> Bool { @season() == :spring and @of_season() > calving_week }

pub fn Week.next(self) -> Week { Week { number: totals.add(@number, 1) } }

fn Week.position(self) -> (Season, Int) {
  claim never panics

  var left: Int = @number % weeks_in_year
  for season in Season.all {
    if left < season.weeks { return (season, left + 1) }
    left -= season.weeks
  }

  panic("the seasons fill the year")
}

expect Season.all.sum(season => season.weeks) == weeks_in_year
expect Season.all.filter(grows_lichen) == [:autumn, :spring_summer, :summer, :autumn_summer]
expect Season.all.filter(grows_lichen).sum(season => season.weeks) == growing_weeks

test "the seasons follow each other, and then a new year begins" {
  var week = Week { number: 0 }
  for year in 1..=2 {
    for season in Season.all {
      for count in 1..=season.weeks {
        expect (week.year(), week.season(), week.of_season()) == (year, season, count)
        expect week.ends_season() == (count == season.weeks)
        expect week.ends_year() == (season == :autumn_summer and count == season.weeks)
        week = week.next()
      }
    }
  }
}

test "the rut, the calving and the start of winter each have one week of the year" {
  weeks = List.filled_by(2 * weeks_in_year, number => Week { number })
  expect weeks.filter(week => week.is_rut()).map(week => week.number) == [4, 56]
  expect weeks.filter(week => week.is_calving()).map(week => week.number) == [36, 88]
  expect weeks.filter(week => week.begins_winter()).map(week => week.number) == [15, 67]
}
