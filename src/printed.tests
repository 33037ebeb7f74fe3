// Helpers for the tests that read what the game prints. They go by the text alone, as a player
// does.
import ./places { Place }

// Expects each of these pieces, in this order.
pub fn expect_in_order(text: Str, pieces: [Str]) {
  var rest = text
  for piece in pieces {
    expect rest.contains(piece)
    rest = rest.cut_text(piece).1 else panic("it has the piece")
  }
}

pub const debt_warning = "\n! Unless you sell, the trader will take the herd"
pub const short_warning = "\n! The snow at the camp keeps the animals from digging up enough."

pub const under_half_warning =
  "\n! The animals at the camp can dig up less than half of what they need."

pub const no_feed = "\nThere's no feed in the store."

pub const nothing_taken_back = "There's nothing that you can take back."

pub fn taken_back(command: Str) -> Text { "You take back: {command}\n\n" }

// A plan has stopped play, and the overview follows.
pub const rethink = "\n\nYou stop to rethink the plan.\n\n  Pasture"

// Trouble has stopped a "season" or a "year", and the overview follows.
pub fn stop_line(span: Str) -> Text {
  "There's trouble, so you stop before the {span}'s end.\n\n  Pasture"
}

pub fn reports_and_overviews(text: Str) -> (Int, Int) {
  (text.count("=== Report"), text.count("Digging\n"))
}

// One pasture in the range. `digging` is a word and an effort, as in "hard (520)", or else "-".
pub data RangeRow { title: Text, is_camp: Bool, percent: Int, digging: Text }

fn read_row(row: Str) -> RangeRow {
  RangeRow {
    title: row[2..].cut(' ').0,
    is_camp: row.starts_with("*"),
    percent: row.cut('%').0.words().last()?.to_int() else panic("a percent"),
    digging: (row.cut_text(" cm ").1 else "-").trim().trim_suffix(", ice"),
  }
}

// How bad the digging is. Bare ground, easy and hard count alike.
pub fn RangeRow.hardship(self) -> Int {
  if @digging.starts_with("LOCKED") { 2 } else if @digging.starts_with("severe") { 1 } else { 0 }
}

// The range that this text shows, in the order of Place.all.
pub fn range_rows(text: Str) -> List<RangeRow> {
  rows = text.cut_text("Digging\n").1 else panic("no range is shown")
  rows.cut_text("\n\n").0.lines().map(read_row)
}

pub fn row_of(text: Str, place: Place) -> RangeRow {
  range_rows(text).first_where(row => row.title == place.title) else panic("it has no row")
}

pub fn camp_row(text: Str) -> RangeRow {
  range_rows(text).first_where(row => row.is_camp) else panic("no camp is marked")
}

// The figures in a report's head count.
pub data HeadCount {
  opening: Int,
  born: Int,
  sold: Int,
  died: Int,
  strayed: Int,
  found: Int,
  closing: Int,
}

pub fn HeadCount.adds_up(self) -> Bool {
  @opening + @born - @sold - @died - @strayed + @found == @closing
}

// The head count of each report in this text.
pub fn head_counts(text: Str) -> List<HeadCount> {
  text.lines().filter(line => line.starts_with("Head count")).map(row => {
    [opening, born, sold, died, strayed, found, closing] =
      row.words().filter_map(word => word.to_int()) else panic("seven numbers")
    HeadCount { opening, born, sold, died, strayed, found, closing }
  })
}

// The rows of the goals that this text shows, without their padding.
pub fn goal_rows(text: Str) -> List<Text> {
  goals = text.cut_text("You have\n").1 else panic("no goals are shown")
  goals.cut_text("\n\n").0.lines().map(row => row.words().list().join(" "))
}

pub fn short_rows(text: Str) -> List<Text> { goal_rows(text).filter(row => row.ends_with("SHORT")) }
