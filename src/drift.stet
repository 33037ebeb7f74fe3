// Where the animals wander when nobody drives them.
import random
import ./animal { Fare }
import ./places { Place }

pub type Appeal = Int where -100 <= it <= 130

// How much the animals like a pasture that offers this fare and holds this much lichen.
pub fn appeal(fare: Fare, lichen: Size, is_camp: Bool) -> Appeal {
  // A rich mat only counts as far as the animals can reach it.
  food = fare.greens + fare.feed + fare.lichen * (60 + min(lichen / 25_000, 15)) / 100

  // The herders turn back some of the animals that would leave the camp.
  food - fare.insects + if is_camp { 30 } else { 0 }
}

pub proof fn food_draws_and_insects_repel(worse: Fare, better: Fare, lichen: Size, is_camp: Bool) {
  require worse.greens <= better.greens, worse.lichen <= better.lichen, worse.feed <= better.feed
  require worse.insects >= better.insects
  claim appeal(worse, lichen, is_camp) <= appeal(better, lichen, is_camp)
}

// The percentage of animals that cross from one pasture to another. A few always do, so a herd
// slowly scatters.
fn urge(here: Appeal, there: Appeal) -> Int { (4 + there - here).clamp(2, 70) }

// Each week an animal tries the wind from one neighboring pasture, and may go there. `appeals` is
// in the order of Place.all.
pub fn wander(from: Place, appeals: [Appeal], edit rng: random.Rng) -> Place {
  require appeals.size == Place.all.size
  claim never panics

  to = rng.choice(from.neighbors()) else panic("every pasture has a neighbor")
  if rng.below(100) < urge(appeals[Int(from)], appeals[Int(to)]) { to } else { from }
}

test "an animal wanders at most one pasture, and mostly to a better one" {
  var rng = random.new(1), appeals = List.filled(Place.all.size, Appeal(0))
  appeals[Int(Place.lakemoor)] = 60
  appeals[Int(Place.gullcape)] = 100
  ends = List.filled_by(1000, _ => wander(:sunslope, appeals, edit rng))
  expect ends.all(end => end.distance(:sunslope) <= 1)
  expect ends.count(end => end == :lakemoor) > 8 * ends.count(end => end == :cloudmire)
}
