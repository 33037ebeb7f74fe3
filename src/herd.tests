const cow = Animal { is_female: true, age: 4, condition: 800, at: :pineheath }
const bull = Animal { ..cow, is_female: false }
const calf = Animal { ..cow, age: 0 }

const autumn = Week { number: 0 }
const winter = Week { number: 15 }
const after_calving = Week { number: 37 }
const spring_summer = Week { number: 39 }

fn herd_of(groups: [(Int, Animal)]) -> Herd {
  Herd(groups.flat_map(((count, each)) => List.filled(count, each)))
}

fn Herd.pass_weeks(edit self, weeks: Int, fare: Fare, camp: Place) {
  var rng = random.new(1)
  for _ in 0..weeks {
    @live_on(:pineheath, fare, edit rng)
    @suffer_losses(winter, camp, edit rng)
  }
}

test "a pasture's appetite is that of the animals on it" {
  herd = herd_of([(2, cow), (1, bull), (1, calf), (5, Animal { ..cow, at: :lakemoor })])
  expect herd.appetite_at(:pineheath) == 14 + 14 + 18 + 9
  expect herd.appetite_at(:gullcape) == 0
}

test "a fat herd lives through a month with no food, but not a whole winter" {
  var herd = herd_of([(200, cow)])
  herd.pass_weeks(4, Fare { effort: 1000 }, :pineheath)
  expect herd.book.starved == 0
  herd.pass_weeks(20, Fare { effort: 1000 }, :pineheath)
  expect herd.book.starved > 190 and herd.size() == 200 - herd.book.died()
}

test "only animals away from the camp stray, and only old ones die of age" {
  var herd = herd_of([(200, cow)])
  herd.pass_weeks(20, Fare { feed: 100 }, :pineheath)
  expect herd.book.strayed == 0
  herd.pass_weeks(20, Fare { feed: 100 }, :lakemoor)
  expect herd.book.strayed > 0 and herd.book.died_old == 0

  var elders = herd_of([(200, Animal { ..cow, age: 12 })])
  elders.pass_weeks(20, Fare { feed: 100 }, :pineheath)
  expect elders.book.died_old > 0
}

// The calves born to 300 cows in this condition at the rut, and in this one in spring.
fn calves_born(bulls: Int, at_rut: animal.Condition, in_spring: animal.Condition) -> Int {
  var herd = herd_of([(300, Animal { ..cow, condition: at_rut }), (bulls, bull), (50, calf)])
  var rng = random.new(1)
  herd.rut(edit rng)
  for edit each in herd.animals { each.condition = in_spring }
  herd.calve(edit rng)

  // Last year's calves have grown up.
  expect herd.count(:calf) == herd.book.born
  herd.book.born
}

test "calves need bulls, a fat autumn and a bearable winter" {
  expect 250 < calves_born(20, 850, 650) < 290
  expect 110 < calves_born(10, 850, 650) < 160
  expect 110 < calves_born(20, 850, 400) < 160
  expect calves_born(0, 850, 650) == 0
  expect calves_born(20, 400, 650) == 0
  expect calves_born(20, 850, 200) == 0
}

test "each cow that gives birth adds one calf to the herd and to the book" {
  var herd = herd_of([(100, Animal { ..cow, is_pregnant: true })]), rng = random.new(1)
  herd.calve(edit rng)
  worn = herd.animals.count(each => each.condition == 750)
  expect 90 < worn < 100 and herd.book.born == worn and herd.count(:calf) == worn
}

test "driving is hard on newborn calves" {
  var herd = herd_of([(1, cow), (1, calf)])
  herd.drive(:pineheath, :lakemoor, after_calving)
  expect herd.animals.map(each => each.condition) == [788, 704]
  herd.drive(:lakemoor, :pineheath, spring_summer)
  expect herd.animals.map(each => each.condition) == [776, 692]
}

test "a gathering costs condition, and costs newborn calves eight times as much" {
  var herd = herd_of([(1, cow), (1, calf)]), rng = random.new(1)
  herd.gather(:lakemoor, after_calving, edit rng)
  expect herd.animals.map(each => each.condition) == [785, 680]
  herd.gather(:lakemoor, autumn, edit rng)
  expect herd.animals.map(each => each.condition) == [770, 665]
}

test "a gathering finds about 60% of the strays" {
  var herd = Herd { ..herd_of([]), strays: List.filled(2000, cow) }, rng = random.new(1)
  herd.gather(:lakemoor, autumn, edit rng)
  expect 1130 < herd.size() < 1270
}

test "one bull serves 15 cows" {
  // A fat cow that's served conceives 92 times in 100, and these bulls can serve half of them.
  var herd = herd_of([(30_000, cow), (1000, bull)]), rng = random.new(1)
  herd.rut(edit rng)
  expect 13_500 < herd.animals.count(each => each.is_pregnant) < 14_100
}

test "a herd with no cows has no rut" {
  var herd = herd_of([(3, bull), (3, calf)]), rng = random.new(1)
  herd.rut(edit rng)
  expect not herd.animals.any(each => each.is_pregnant)
}

test "the old and the thin are sold first, and fetch less" {
  thin = Animal { ..calf, condition: 300 }
  var herd =
    herd_of([(3, calf), (1, thin), (2, cow), (1, Animal { ..cow, age: 9, condition: 700 })])
  expect herd.sell(3, :calf) == 45 + 90 + 90 and herd.sell(1, :cow) == 135
  expect herd.animals == [cow, cow, calf] and herd.book.sold == 4
}
