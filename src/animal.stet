// One reindeer, and what a week does to it.
import random
import ./calendar { Week }
import ./places { Place }
import ./snow { Percent }

// `appetite` is in kilograms a week. `price` is in crowns, for an animal whose condition is 800.
pub table Kind | one: Str | many: Str | appetite: Size | price: Int {
  cow          | "cow"    | "cows"    | 14             | 150
  bull         | "bull"   | "bulls"   | 18             | 190
  calf         | "calf"   | "calves"  | 9              | 90
}

// From skin and bone to as fat as a reindeer gets.
pub type Condition = Int where 0 <= it <= 1000

// `age` counts the calving seasons since the animal was born.
pub data Animal {
  is_female: Bool,
  age: Size,
  condition: Condition,
  at: Place,
  is_pregnant: Bool = false,
}

pub fn Animal.kind(self) -> Kind {
  if @age == 0 { :calf } else if @is_female { :cow } else { :bull }
}

pub fn Animal.price(self) -> Int { @kind().price * (200 + @condition) / 1000 }

// Condition levels off at both ends of its scale.
pub fn Animal.change_condition(edit self, change: Int) {
  require -1000 <= change <= 1000

  @condition = (@condition + change).clamp(0, 1000)
}

// A week on one pasture. The foods are shares of each animal's appetite.
pub data Fare {
  greens: Percent = 0,
  lichen: Percent = 0,
  feed: Percent = 0,
  effort: Int = 0,
  insects: Percent = 0,
} where greens + lichen + feed <= 100 and effort >= 0

pub fn Fare.filled(self) -> Int { @greens + @lichen + @feed }

// The most that chance adds to an animal's condition in a week, or takes from it.
const luck = 12

// What a week on this fare does to its condition, apart from luck.
pub fn Animal.change_on(self, fare: Fare) -> Int {
  // Only greens fatten a reindeer. Feed keeps it as it is, and lichen nearly does.
  claim if fare.greens == 0 { result <= 0 }
  claim if fare.feed == 100 and fare.insects == 0 { result == 0 }

  // No luck makes up for going without a fifth of its food in the snow.
  claim if fare.greens == 0 and fare.lichen + fare.feed <= 80 { result + luck < 0 }

  gain = fare.greens * (1000 - @condition) / 1000
  hunger = (100 - fare.filled()) * (if @kind() == :calf { 80 } else { 65 }) / 100

  // An animal doesn't dig for the part that it's fed, and gives up on snow that's locked.
  digging = min(fare.effort, snow.locked_effort) * (100 - fare.feed) / 8000
  loss = hunger + digging + fare.lichen / 20 + fare.insects / 2
  gain - loss
}

// Digging never does an animal good. With no feed, each 80 of effort costs it a point of condition,
// until the snow is locked.
pub proof fn digging_costs_condition(each: Animal, easier: Fare, harder: Fare) {
  require harder == Fare { ..easier, effort: harder.effort }, easier.effort <= harder.effort
  claim each.change_on(harder) <= each.change_on(easier)
  claim if easier.effort == 0 and easier.feed == 0 {
    each.change_on(easier) - each.change_on(harder) == min(harder.effort, snow.locked_effort) / 80
  }
}

// Only its condition has changed, and by what this fare gives, give or take its luck.
pub spec fn lived_on(before: Animal, after: Animal, fare: Fare) -> Bool {
  expected = before.condition + before.change_on(fare)
  after == Animal { ..before, condition: after.condition }
    and min(expected - luck, 1000) <= after.condition <= max(expected + luck, 0)
}

pub fn Animal.live_on(edit self, fare: Fare, edit rng: random.Rng) {
  claim lived_on(old self, self, fare)

  @change_condition(@change_on(fare) + rng.between(-luck, luck))
}

// One bull serves this many cows.
pub const cows_per_bull = 15

// At the rut, a cow conceives if she's fat enough and a bull finds her. `served` is the share of
// the cows that the bulls can get to. Yearlings conceive half as often.
pub fn Animal.mate(edit self, served: Percent, edit rng: random.Rng) {
  claim if @is_pregnant { @kind() == :cow and served > 0 }

  readiness = ((@condition - 400) / 4).clamp(0, 92) / if @age == 1 { 2 } else { 1 }
  @is_pregnant = @kind() == :cow and rng.below(10_000) < readiness * served
}

// Ends a pregnancy, and returns the calf if it lives. A cow that the winter left thin often loses
// it.
pub fn Animal.calve(edit self, edit rng: random.Rng) -> Animal? {
  claim not @is_pregnant
  claim if result is some(calf) { (old self).is_pregnant and calf.age == 0 and calf.at == @at }
  claim (result is not none) == (@condition < old @condition)

  if not @is_pregnant { return none }
  @is_pregnant = false
  if rng.below(100) >= ((@condition - 200) / 4).clamp(0, 96) { return none }

  calf = Animal { is_female: rng.below(2) == 0, age: 0, condition: @condition, at: @at }
  @change_condition(-50)
  calf
}

pub type Fate = starves | is_killed | dies_old | strays

// Below this condition, an animal may starve.
pub const starving = 250

pub const old_age = 12

// How the herd loses this animal this week, if it does. The risks are out of 10,000.
pub fn Animal.fate(self, week: Week, camp: Place, edit rng: random.Rng) -> Fate? {
  claim if @condition >= starving { result != Fate.starves }
  claim if @age < old_age { result != Fate.dies_old }
  claim if @at == camp { result != Fate.strays }

  if rng.below(10_000) < (starving - @condition) * 12 { return :starves }
  if rng.below(10_000) < @at.predators * @frailty(week) { return :is_killed }
  if @age >= old_age and rng.below(10_000) < 80 { return :dies_old }
  if @at != camp and rng.below(10_000) < 40 { return :strays }
  none
}

// How many times as likely a predator is to take it as to take a grown animal, as this week ends.
fn Animal.frailty(self, week: Week) -> Int {
  if @kind() != :calf { return 1 }

  is_young = week.is_calving() or week.follows_calving() or week.season() == :spring_summer
  if is_young { 15 } else { 2 }
}
