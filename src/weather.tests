fn weeks_of(years: Int) -> List<Week> {
  List.filled_by(years * calendar.weeks_in_year, number => Week { number })
}

test "any three-year cycle has a warm storm" (seed: Int) {
  expect 1 <= weeks_of(3).count(week => has_storm(seed, week)) <= 3
}

test "most winters have no storm" {
  expect 100 <= weeks_of(300).count(week => has_storm(1, week)) < 150
}

test "only a storm thaws the winter, and a frost always follows it" (seed: Int) {
  for week in weeks_of(3) {
    if week.season() != :winter { continue }
    expect (Weather.of(seed, week).temperature > 0) == has_storm(seed, week)
    if has_storm(seed, week) { expect Weather.of(seed, week.next()).temperature <= -10 }
  }
}

test "different seeds have different weather" {
  weeks = weeks_of(1)
  expect weeks.map(week => Weather.of(1, week)) != weeks.map(week => Weather.of(2, week))
}
