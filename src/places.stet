// The nine pastures of the range, and what never changes about them.

// The pastures lie in a square, in this order from its north-west corner. The player types each
// row's name, and sees it in a plan.
//
// `lichen` and `greens` are the tonnes that a pasture holds at its best. `warmth` is its difference
// from the range's temperature. `snow` and `rain` are the percentages of each that reach the ground
// and stay. `insects` is their strength at midsummer, out of 100, and `predators` is a grown
// animal's weekly risk, out of 10,000.
pub table Place | title: Str | lichen: Int | greens: Int | warmth: Int | snow: Int | rain: Int
    | insects: Int | predators: Int {
  gullcape  | "Gullcape"  | 40  | 60 | 2  | 130 | 140 | 25  | 3
  birchvale | "Birchvale" | 300 | 60 | 1  | 140 | 100 | 70  | 5
  pineheath | "Pineheath" | 900 | 10 | 0  | 85  | 100 | 75  | 4
  whitefell | "Whitefell" | 60  | 45 | -2 | 170 | 120 | 5   | 8
  sunslope  | "Sunslope"  | 400 | 40 | 1  | 70  | 100 | 50  | 3
  lakemoor  | "Lakemoor"  | 900 | 15 | -1 | 90  | 100 | 85  | 4
  highridge | "Highridge" | 130 | 4  | -5 | 60  | 70  | 15  | 14
  cloudmire | "Cloudmire" | 60  | 90 | 0  | 120 | 100 | 100 | 4
  ravenwood | "Ravenwood" | 190 | 8  | -2 | 75  | 15  | 70  | 9
}

pub table terrain(place: Place) -> Str {
  :gullcape                => "sea meadows"
  :birchvale               => "birch woods"
  :pineheath or :lakemoor  => "usual winter"
  :whitefell               => "high meadows"
  :sunslope                => "calving slope"
  :highridge or :ravenwood => "winter reserve"
  :cloudmire               => "lush bog"
}

pub table describe(place: Place) -> Str {
  :gullcape  => "A grassy headland. The sea wind thins the insects, but its winters are wet."
  :birchvale => "Birch woods with grass and some lichen. Good in autumn, before the deep snow."
  :pineheath => "Open pines on a wide lichen mat. A usual winter pasture, but thaws ice it over."
  :whitefell => "High meadows among snow patches, where the herd can escape the summer insects."
  :sunslope  => "A south-facing slope with few predators. It melts early, and suits calving."
  :lakemoor  => "A wide lichen moor by the lake. A usual winter pasture, but thaws ice it over."
  :highridge => "A windswept ridge, too cold for most thaws. A small reserve, with wolverines."
  :cloudmire => "A lush bog that swarms at midsummer. It fattens a herd once the insects die down."
  :ravenwood => "Old spruces that keep the rain off the snow. A small reserve for icy winters."
}

// The number of pastures along each side of the range.
pub const side = 3

fn Place.row(self) -> Int { Int(self) / side }

fn Place.column(self) -> Int { Int(self) % side }

// The number of legs in a journey, each of which goes north, south, east or west.
pub fn Place.distance(self, other: Place) -> Int {
  (@row() - other.row()).abs() + (@column() - other.column()).abs()
}

pub fn Place.neighbors(self) -> List<Place> { Place.all.filter(other => @distance(other) == 1) }

expect Place.all.size == side * side
expect Place.gullcape.neighbors() == [:birchvale, :whitefell]
expect Place.sunslope.neighbors() == [:birchvale, :whitefell, :lakemoor, :cloudmire]
expect Place.pineheath.distance(:highridge) == 4

// The rows don't wrap around.
expect Place.pineheath.distance(:whitefell) == 3
