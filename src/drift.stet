// Where the animals wander when nobody drives them.
import random
import ./animal { Fare }
import ./places { Place }

// How much the animals like a pasture that offers this fare and holds this much lichen.
pub fn appeal(fare: Fare, lichen: Int, is_camp: Bool) -> Int {
  // A rich mat only counts as far as the animals can reach it.
  food = fare.greens + fare.feed + fare.lichen * (60 + min(lichen / 25_000, 15)) / 100

  // The herders turn back some of the animals that would leave the camp.
  food - fare.insects + if is_camp { 30 } else { 0 }
}

pub proof fn food_draws_and_insects_repel(worse: Fare, better: Fare, lichen: Size, is_camp: Bool) {
  require worse.greens <= better.greens, worse.lichen <= better.lichen, worse.feed <= better.feed
  require worse.insects >= better.insects
  claim appeal(worse, lichen, is_camp) <= appeal(better, lichen, is_camp)
}

// The percentage of animals that cross to a pasture whose appeal is higher by `gain`. A few always
// do, so a herd slowly scatters.
fn urge(gain: Int) -> Int { (4 + gain).clamp(2, 70) }

// Each week an animal tries the wind from one neighboring pasture, and may go there. `appeals` is
// in the order of Place.all.
pub fn wander(from: Place, appeals: [Int], edit rng: random.Rng) -> Place {
  to = rng.choice(from.neighbors()) else panic("every pasture has a neighbor")
  if rng.below(100) < urge(appeals[Int(to)] - appeals[Int(from)]) { to } else { from }
}

test "an animal wanders at most one pasture, and mostly to a better one" {
  var rng = random.new(1), appeals = List.filled(Place.all.size, 0)
  appeals[Int(Place.lakemoor)] = 60
  appeals[Int(Place.gullcape)] = 100
  ends = List.filled_by(1000, _ => wander(:sunslope, appeals, edit rng))
  expect ends.all(end => end.distance(:sunslope) <= 1)
  expect ends.count(end => end == :lakemoor) > 8 * ends.count(end => end == :cloudmire)
}
