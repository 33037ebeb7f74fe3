// What the player sees of the range today. Each view is whole lines, with no final line break.
import unicode
import ./game { Game }
import ./pasture { Pasture }
import ./places { Place }
import ./snow { Snowpack }
import ./animal

pub fn tonnes(kilograms: Int) -> Text {
  if kilograms >= 10_000 or kilograms % 1000 == 0 { return "{kilograms / 1000} t" }
  "{kilograms / 1000}.{kilograms % 1000 / 100} t"
}

pub fn crowns(amount: Int) -> Text { "{amount.with_commas()} kr" }

pub fn years(count: Int) -> Text { count.with_noun("year", "years") }

// The player sees condition out of 100.
pub fn condition(value: Int) -> Text { "{condition_word(value)} ({value / 10})" }

table condition_word(value: Int) -> Str {
  0..=249   => "starving"
  250..=449 => "thin"
  450..=649 => "fair"
  650..=799 => "good"
  else      => "fat"
}

fn digging(pack: Snowpack) -> Text { "{pack.digging().title} ({pack.effort()})" }

fn centimeters(millimeters: Int) -> Text { "{millimeters / 10}.{millimeters % 10} cm" }

pub fn status(state: Game) -> Text {
  week = state.week
  season = week.season()
  herd = state.herd
  [
    "Year {week.year()} of {state.years}, {season.title}, week {week.of_season()} of {season.weeks}.",
    "Herd: {head_count(state)}, {condition(herd.condition())}. "
      + "{herd.count_at(state.camp)} at the camp on {state.camp.title}.",
    supplies(state),
  ].join("\n")
}

pub fn supplies(state: Game) -> Text {
  need = state.herd.appetite()
  price = game.feed_price(state.week.season())
  "Purse: {crowns(state.crowns)}. Feed: {tonnes(state.store.kilograms)} ({state.store.ration.name}), "
    + "at {crowns(price)} a tonne. The herd eats {tonnes(need)} a week."
}

pub fn head_count(state: Game) -> Text {
  animal.Kind.all.map(kind => state.herd.count(kind).with_noun(kind.one, kind.many)).join(", ")
}

pub fn range(state: Game) -> Text {
  var rows: List<List<Text>> = [["  Pasture", "Deer", "Lichen", "Mat", "Greens", "Snow", "Digging"]]
  for land in state.pastures {
    deer = state.herd.count_at(land.place)
    pack = land.snow
    rows.push([
      "{if land.place == state.camp { "*" } else { " " }} {land.place.title}",
      if deer == 0 { "-" } else { "{deer}" },
      tonnes(land.lichen),
      "{land.lichen_percent()}%",
      if land.greens < 1000 { "-" } else { "{land.greens / 1000} t" },
      if pack.is_bare() { "-" } else { "{pack.depth_mm().ceil_div(10)} cm" },
      if pack.is_bare() {
        "-"
      } else {
        digging(pack) + if pack.has_ice() { ", ice" } else { "" }
      },
    ])
  }

  unicode.format_table(rows, [:left, :right, :right, :right, :right, :right]).trim_end()
}

const cell_width = 18

pub fn map(state: Game) -> Text {
  border = "+" + "{"-".repeat(cell_width)}+".repeat(places.side)
  var lines: List<Text> = [border]
  for row in Place.all.chunks(places.side) {
    lines.push(map_line(row.map(place => map_label(state, place))))
    lines.push(map_line(row.map(place => "{places.terrain(place)}")))
    lines.push(border)
  }

  lines.push("* is the camp. A leg of a journey crosses one line.")
  lines.join("\n")
}

fn map_label(state: Game, place: Place) -> Text {
  deer = state.herd.count_at(place)
  "{place.title}{if place == state.camp { "*" } else { "" }}"
    + if deer > 0 { " {deer}" } else { "" }
}

fn map_line(cells: [Text]) -> Text {
  "|" + cells.map(cell => " {cell}".pad_end(cell_width) + "|").join("")
}

pub fn prices() -> Text {
  fetches = animal.Kind.all.map(kind => "a {kind.one} {crowns(kind.price)}").join(", ")
  """
    Fat animals fetch about: {fetches}. Thin ones fetch less.
    The buyer comes from autumn to spring-winter. Keep a bull for every {animal.cows_per_bull} cows until the rut,
    in week 5 of autumn.
    Feed is {crowns(game.feed_price(:summer))} a tonne from spring-summer to autumn, and otherwise {crowns(game.feed_price(:winter))}.
    A gathering costs {crowns(game.gathering_cost)}, and the family lives on {crowns(game.living_cost)} a season.
    The trader lends up to {crowns(game.credit_limit)}, and takes the herd if you owe more as winter begins.
    """
}

pub fn look(state: Game, place: Place) -> Text {
  land = state.pasture(place)
  [
    "{place.title}, with {state.herd.count_at(place)} of your reindeer.",
    "{places.describe(place)}",
    "It borders {place.neighbors().map(other => other.title).join(", ")}.",
    lichen(land),
    snow_cover(land),
  ].join("\n")
}

fn lichen(land: Pasture) -> Text {
  rest = land.years_of_rest()
  state = if rest == 0 { "It's healthy" } else { "It needs {years(rest)} of rest" }
  "Lichen: {tonnes(land.lichen)}, {land.lichen_percent()}% of a full mat. {state}."
}

fn snow_cover(land: Pasture) -> Text {
  if land.snow.is_bare() { return "The ground is bare of snow." }

  "{snow_pit(land.snow)} An animal can dig up {land.lichen_share()}% of the lichen that it needs."
}

// The layers from the top down. Neighboring layers of one kind share a row.
fn snow_pit(pack: Snowpack) -> Text {
  var rows: List<List<Text>> = [["  Snow, from the top", "Depth", "Effort"]]
  top_down = pack.layers.reversed()
  for run in top_down.chunks_by(layer => layer.kind) {
    count = if run.size > 1 { " ({run.size} layers)" } else { "" }
    rows.push([
      "  {run[0].kind.title}{count}",
      centimeters(run.sum(layer => layer.depth_mm())),
      "{run.sum(layer => layer.effort())}",
    ])
  }

  unicode.format_table(rows, [:left, :right, :right]) + "Digging: {digging(pack)}."
}

expect [0, 950, 2000, 9999, 12_900].map(tonnes) == ["0 t", "0.9 t", "2 t", "9.9 t", "12 t"]

test "the map shows the camp and the animals" {
  expect map(Game(1, 1)).lines()[..4] == [
    "+------------------+------------------+------------------+",
    "| Gullcape         | Birchvale* 350   | Pineheath        |",
    "| sea meadows      | birch woods      | usual winter     |",
    "+------------------+------------------+------------------+",
  ]
}

test "the range and a look show each pasture's own lichen and digging effort" {
  var state = Game(2, 1)
  while not state.pasture(:pineheath).snow.has_ice() { _ = state.pass_week() }
  table_text = range(state)
  rows = table_text.lines()
  for index, land in state.pastures {
    effort = land.snow.layers.sum(layer => layer.water * layer.kind.hardness)
    row = rows[index + 1].trim_suffix(", ice")
    expect row.contains(land.place.title) and row.contains(" {land.lichen / 1000} t ")
    expect row.ends_with("({effort})")

    shown = look(state, land.place)
    expect shown.contains("Lichen: {land.lichen / 1000} t")
      and shown.contains("({effort}). An animal")
  }
}

test "a look doesn't promise a full meal from a mat that's been eaten down" {
  var state = Game(1, 1)
  _ = state.obey(:move(:gullcape))
  while state.pasture(:gullcape).lichen_percent() > 12 { _ = state.pass_week() }
  expect state.pasture(:gullcape).offer(1000).lichen <= 300

  shown = look(state, :gullcape)
  expect shown.contains("Digging: easy")
  expect not shown.contains("can dig up 100%")
}

test "under snow, a look gives the share of lichen that animals really find" {
  var state = Game(2, 1)
  _ = state.obey(:move(each(Place.gullcape, Place.highridge, Place.ravenwood)))
  while not state.is_over() {
    _ = state.pass_week()
    for land in state.pastures {
      if land.snow.is_bare() or land.greens > 0 { continue }
      expect look(state, land.place).contains("can dig up {land.offer(100).lichen}% ")
    }
  }
}

test "a snow pit shows the layers that make up the effort" {
  var pack = Snowpack()
  for water in [20, 30, 10] { pack.snowfall(water) }
  pack.thaw(12, 15)
  pack.freeze()
  expect snow_pit(pack).lines() == [
    "  Snow, from the top        Depth  Effort",
    "  crust                    2.0 cm      80",
    "  packed snow (2 layers)  19.2 cm      96",
    "  ground ice               1.5 cm     450",
    "Digging: hard (626).",
  ]
}
