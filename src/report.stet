// The report at the end of each season.
import unicode
import ./calendar { Week }
import ./game { Game, Review }
import ./herd { Book }
import ./pasture { Pasture }
import ./views
import ./weather

// `state` is the game just after the season's last week.
pub fn season(review: Review, state: Game) -> Text {
  (week, tally) = (review.week, review.tally)
  var rows: List<List<Text>> = [["Head count", head_count(review.book, state.herd.size())]]
  if review.book.died() > 0 { rows.push(["Deaths", deaths(review.book)]) }
  rows.push(["Calves", calves(review.book, state)])
  if state.herd.size() > 0 {
    rows.push(["Condition", condition(tally.opening_condition, state)])
  }

  rows.push([
    "Eaten",
    "{views.tonnes(tally.lichen_eaten)} of lichen, {views.tonnes(tally.feed_eaten)} of feed",
  ])

  rows.push(["Living", "{views.crowns(game.living_cost)} spent"])
  if storm_week(state.seed, week) is some(number) {
    rows.push(["Weather", "a warm storm brought rain in week {number}"])
  }

  for index, need in rest_needs(state) {
    rows.push([if index == 0 { "Needs rest" } else { "" }, need])
  }

  "=== Report for the {week.season().title} of year {week.year()} ===\n"
    + unicode.format_table(rows, []).trim_end()
}

fn head_count(book: Book, closing: Int) -> Text {
  "{book.opening} + {book.born} born - {book.sold} sold - {book.died()} died"
    + " - {book.strayed} strayed + {book.returned} found = {closing}"
}

fn deaths(book: Book) -> Text {
  causes = [(book.starved, "starved"), (book.killed, "to predators"), (book.died_old, "of old age")]
  causes.filter(cause => cause.0 > 0).map(((count, cause)) => "{count} {cause}").join(", ")
}

fn calves(book: Book, state: Game) -> Text {
  expected = state.herd.animals.count(each => each.is_pregnant)
  "{if book.born == 0 { "none" } else { "{book.born}" }} born, {state.herd.count(:calf)} in the herd"
    + if expected > 0 { ", {expected.with_noun("cow", "cows")} in calf" } else { "" }
}

fn condition(opening: Int, state: Game) -> Text {
  now = state.herd.condition()
  change = now / 10 - opening / 10
  trend: Text = if change == 0 {
    "unchanged"
  } else {
    "{if change > 0 { "up" } else { "down" }} {change.abs()}"
  }

  starving = state.herd.starving()
  "{views.condition(now)}, {trend}" + if starving > 0 { ", with {starving} starving" } else { "" }
}

// The week of the season, up to `last`, in which a storm came.
fn storm_week(seed: Int, last: Week) -> Int? {
  for earlier in 0..last.of_season() {
    week = Week { number: last.number - earlier }
    if weather.has_storm(seed, week) { return week.of_season() }
  }

  none
}

// The worn pastures, with the longest rest first, and three to a line.
fn rest_needs(state: Game) -> List<Text> {
  worn =
    state.pastures.filter(land => land.years_of_rest() > 0).sorted_by(land => -land.years_of_rest())
  if worn.is_empty() { return ["no pasture"] }

  worn.map(rest_need).chunks(3).map(line => line.join(", "))
}

fn rest_need(land: Pasture) -> Text {
  mark = if land.is_ruined() { " (ruined)" } else { "" }
  "{land.place.title} {views.years(land.years_of_rest())}{mark}"
}
