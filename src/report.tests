import ./places { Place }
import ./playing { Player, usual_start }
import ./printed

fn next_report(edit state: Game) -> Text {
  loop {
    if state.pass_week() is some(review) { return season(review, state) }
  }
}

fn row(report: Str, label: Str) -> Text {
  line = report.lines().filter(each => each.starts_with(label)).first() else panic("no such row")
  line.trim_prefix(label).trim()
}

fn trend(before: Int, state: Game) -> Text {
  now = state.herd.condition() / 10
  if now == before { return "({now}), unchanged" }
  if now > before { "({now}), up {now - before}" } else { "({now}), down {before - now}" }
}

test "the printed head count adds up, from the herd before to the herd after" {
  var state = Game(each(1..4), 3)
  while not state.is_over() {
    before = state.herd.size()
    _ = state.obey(:gather)
    surplus = if state.week.season() == :autumn { min(state.herd.count(:calf), 20) } else { 0 }
    if surplus > 0 { _ = state.obey(:sell(surplus, :calf)) }
    [count] = printed.head_counts(next_report(edit state)) else panic("one head count")
    expect count.opening == before and count.closing == state.herd.size()
    expect count.adds_up() and count.sold == surplus
  }
}

test "a report names the pastures that need rest, the worst first" {
  var state = Game(1, 1)
  _ = state.obey(:move(:gullcape))
  expect rest_needs(state) == ["no pasture"]
  _ = next_report(edit state)
  _ = state.obey(:move(:ravenwood))
  _ = next_report(edit state)
  report = next_report(edit state)
  rest = state.pasture(:ravenwood).years_of_rest()
  expect rest > 2 and row(report, "Needs rest").starts_with("Ravenwood {rest} years")
}

test "a report lists every pasture under 55% and no other, and marks those under 40% as ruined" {
  var state = Game(1, 3), most_listed = 0
  for place in [Place.gullcape, :whitefell, :highridge, :cloudmire, :ravenwood, :highridge] {
    _ = state.obey(:gather)
    _ = state.obey(:move(place))
    report = next_report(edit state)
    needs = report.cut_text("Needs rest").1 else panic("no such row")
    for land in state.pastures {
      is_worn = land.lichen * 100 < land.place.lichen * 1000 * 55
      expect needs.contains(land.place.title) == is_worn
      expect needs.contains("{land.place.title} {land.years_of_rest()} year") == is_worn

      is_ruined = land.lichen * 100 < land.place.lichen * 1000 * 40
      expect needs.contains("{land.place.title} {land.years_of_rest()} years (ruined)") == is_ruined
    }

    most_listed = max(most_listed, Place.all.count(each => needs.contains(each.title)))
  }

  expect most_listed > 3  // That takes a second line.
}

test "a report gives the change in condition since the last one" {
  var state = Game(1, 1)
  for place in [Place.sunslope, :pineheath, :lakemoor, :pineheath, :sunslope, :gullcape] {
    before = state.herd.condition() / 10  // The journey counts toward the season.
    _ = state.obey(:move(place))
    shown = row(next_report(edit state), "Condition")
    expect shown.split_text(", with").first() is some(start)
      and start.ends_with(trend(before, state))
  }
}

test "a report gives what left the land and the store" {
  var state = Game(1, 1)
  _ = state.obey(:buy(12))
  _ = state.obey(:move(:pineheath))
  _ = state.obey(:feed(:off))
  _ = next_report(edit state)
  _ = next_report(edit state)

  // There's snow all winter, so no lichen grows or is trampled.
  _ = state.obey(:feed(:full))
  lichen = state.pastures.sum(land => land.lichen)
  winter = next_report(edit state)
  eaten = lichen - state.pastures.sum(land => land.lichen)
  expect state.store.kilograms == 0
  expect row(winter, "Eaten") == "{views.tonnes(eaten)} of lichen, 12 t of feed"
}

test "the spring's report counts the calves" {
  var state = Game(1, 1)
  _ = state.obey(:move(:pineheath))
  for _ in 0..4 {
    expect row(next_report(edit state), "Calves").starts_with("none born")
  }

  report = next_report(edit state)
  born = printed.head_counts(report)[0].born
  expect row(report, "Calves") == "{born} born, {state.herd.count(:calf)} in the herd"
}

test "each figure of the head count is printed under its own name" {
  book = Book {
    opening: 300,
    born: 90,
    sold: 40,
    starved: 1,
    killed: 2,
    died_old: 4,
    strayed: 9,
    returned: 5,
  }

  expect head_count(book, 339) == "300 + 90 born - 40 sold - 7 died - 9 strayed + 5 found = 339"
  expect deaths(book) == "1 starved, 2 to predators, 4 of old age"
}

expect deaths(Book { opening: 9, starved: 3, died_old: 1 }) == "3 starved, 1 of old age"

test "the report of an icy winter, and the next season's advice" {
  var player = Player(2)
  shown = player.say("{usual_start}; n; n; n")
  expect shown.cut_text("\n\n  Pasture").0.lines() == [
    "=== Report for the winter of year 1 ===",
    "Head count  256 + 0 born - 0 sold - 2 died - 0 strayed + 0 found = 254",
    "Deaths      2 to predators",
    "Calves      none born, 40 in the herd, 172 cows in calf",
    "Condition   thin (41), down 45, with 4 starving",
    "Eaten       15 t of lichen, 0 t of feed",
    "Living      1,500 kr spent",
    "Weather     a warm storm brought rain in week 4",
    "Needs rest  no pasture",
  ]
  expect shown.ends_with(
    "\nAdvice: The snow is at its deepest. Cows that grow thin now will lose their calves."
  )
}
