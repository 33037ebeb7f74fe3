fn next_report(edit state: Game) -> Text {
  loop {
    if state.pass_week() is some(review) { return season(review, state) }
  }
}

fn row(report: Str, label: Str) -> Text {
  line = report.lines().filter(each => each.starts_with(label)).first() else panic("no such row")
  line.trim_prefix(label).trim()
}

test "the printed head count adds up, from the herd before to the herd after" {
  var state = Game(each(1..4), 3)
  while not state.is_over() {
    before = state.herd.size()
    _ = state.obey(:gather)
    surplus = if state.week.season() == :autumn { min(state.herd.count(:calf), 20) } else { 0 }
    if surplus > 0 { _ = state.obey(:sell(surplus, :calf)) }
    printed = row(next_report(edit state), "Head count")
    [opening, born, sold, died, strayed, found, closing] =
      printed.words().filter_map(word => word.to_int()) else panic("seven numbers")
    expect opening == before and closing == state.herd.size()
    expect opening + born - sold - died - strayed + found == closing
    expect sold == surplus
  }
}

test "a report names the pastures that need rest, the worst first" {
  var state = Game(1, 1)
  _ = state.obey(:move(:gullcape))
  expect rest_needs(state) == ["no pasture"]
  _ = next_report(edit state)
  _ = state.obey(:move(:ravenwood))
  _ = next_report(edit state)
  report = next_report(edit state)
  rest = state.pasture(:ravenwood).years_of_rest()
  expect rest > 2 and row(report, "Needs rest").starts_with("Ravenwood {rest} years")
}

test "the spring's report counts the calves" {
  var state = Game(1, 1)
  _ = state.obey(:move(:pineheath))
  for _ in 0..4 {
    expect row(next_report(edit state), "Calves").starts_with("none born")
  }

  report = next_report(edit state)
  born = row(report, "Head count").words().get(2) else panic("a count")
  expect row(report, "Calves") == "{born} born, {state.herd.count(:calf)} in the herd"
}

test "each figure of the head count is printed under its own name" {
  book = Book {
    opening: 300,
    born: 90,
    sold: 40,
    starved: 1,
    killed: 2,
    died_old: 4,
    strayed: 9,
    returned: 5,
  }

  expect head_count(book, 339) == "300 + 90 born - 40 sold - 7 died - 9 strayed + 5 found = 339"
  expect deaths(book) == "1 starved, 2 to predators, 4 of old age"
}

expect deaths(Book { opening: 9, starved: 3, died_old: 1 }) == "3 starved, 1 of old age"
