// The family's animals, and the book that accounts for every one of them.
import random
import ./animal { Animal, Fare, Kind }
import ./calendar { Week }
import ./drift
import ./places { Place }
import ./totals

// What has happened to the head count since the book was opened.
pub data Book {
  opening: Size,
  born: Size = 0,
  sold: Size = 0,
  starved: Size = 0,
  killed: Size = 0,
  died_old: Size = 0,
  strayed: Size = 0,
  returned: Size = 0,
}

pub fn Book.died(self) -> Int { @starved + @killed + @died_old }

pub spec fn balance(book: Book) -> Int {
  book.opening
    + book.born
    + book.returned
    - book.sold
    - book.starved
    - book.killed
    - book.died_old
    - book.strayed
}

// `strays` have wandered over the border, and aren't in the head count.
pub type Herd {
  pub readonly animals: List<Animal>,
  pub readonly strays: List<Animal> = [],
  pub readonly book: Book,
}
  claim @animals.size == balance(@book)
  claim every method except [close_book] { @book.opening == old @book.opening }

pub fn Herd.new(take animals: List<Animal>) -> Herd {
  book = Book { opening: animals.size }
  Herd { animals, book }
}

pub fn Herd.size(self) -> Int { @animals.size }

pub fn Herd.count(self, kind: Kind) -> Int { @animals.count(each => each.kind() == kind) }

pub fn Herd.count_at(self, place: Place) -> Int { @animals.count(each => each.at == place) }

pub spec fn Herd.is_on(self, place: Place) -> Bool {
  any each in @animals { each.at == place }
}

pub fn Herd.starving(self) -> Int { @animals.count(each => each.condition < animal.starving) }

// The animals' mean condition, or 0 if there are none left.
pub fn Herd.condition(self) -> Int {
  if @animals.is_empty() { 0 } else { @animals.sum(each => each.condition) / @animals.size }
}

// The kilograms that the animals want in a week.
pub fn Herd.appetite(self) -> Size { @animals.sum(each => each.kind().appetite) }

pub fn Herd.appetite_at(self, place: Place) -> Size {
  claim result == @animals.filter(each => each.at == place).sum(each => each.kind().appetite)
  claim every each in @animals { each.at != place or result > 0 }

  @animals.sum(each => if each.at == place { each.kind().appetite } else { 0 })
}

// Returns the book, and opens a new one at today's head count.
pub fn Herd.close_book(edit self) -> Book {
  claim result == old @book and balance(result) == @animals.size
  claim @book == Book { opening: @animals.size } and @animals == old @animals

  replace(edit @book, Book { opening: @animals.size })
}

// The animals on this pasture have lived a week on this fare, and the others are as they were.
pub spec fn lived_on(before: [Animal], after: [Animal], place: Place, fare: Fare) -> Bool {
  after.size == before.size and every index in 0..before.size {
    if before[index].at == place {
      animal.lived_on(before[index], after[index], fare)
    } else {
      after[index] == before[index]
    }
  }
}

pub fn Herd.live_on(edit self, place: Place, fare: Fare, edit rng: random.Rng) {
  claim @book == old @book
  claim lived_on(old @animals, @animals, place, fare)

  for edit each in @animals {
    if each.at == place { each.live_on(fare, edit rng) }
  }
}

// `appeals` is in the order of Place.all.
pub fn Herd.wander(edit self, appeals: [drift.Appeal], edit rng: random.Rng) {
  require appeals.size == Place.all.size
  claim @book == old @book
  claim @animals.size == (old @animals).size and every index in 0..@animals.size {
    @animals[index] == Animal { ..(old @animals)[index], at: @animals[index].at }
  }

  for edit each in @animals { each.at = drift.wander(each.at, appeals, edit rng) }
}

pub fn Herd.rut(edit self, edit rng: random.Rng) {
  claim @book == old @book

  cows = @count(:cow)
  if cows == 0 { return }
  served = min(@count(:bull) * animal.cows_per_bull * 100 / cows, 100)
  for edit each in @animals { each.mate(served, edit rng) }
}

// How many of the first `count` animals have lost condition.
spec fn mothers(before: [Animal], after: [Animal], count: Int) -> Int {
  range_list(0, count)
    .count(at => (after.get(at)?.condition else 0) < (before.get(at)?.condition else 0))
}

// Last year's calves grow up, and this year's are born. Strays that nobody fetched are gone for
// good.
pub fn Herd.calve(edit self, edit rng: random.Rng) {
  claim @book == Book { ..old @book, born: @book.born }
  claim 0 <= @book.born - old @book.born <= (old @animals).count(each => each.is_pregnant)
  claim @strays.is_empty()

  // Every cow that a birth has worn down has her calf in the book.
  claim @book.born - old @book.born == mothers(old @animals, @animals, (old @animals).size)

  var calves = List<Animal>()
  for index in 0..@animals.size {
    invariant calves.size <= (old @animals)[..index].count(each => each.is_pregnant)
    invariant calves.size == mothers(old @animals, @animals, index)

    edit each = @animals[index]
    each.age += 1
    if each.calve(edit rng) is some(calf) { calves.push(calf) }
  }

  @book.born = totals.add(@book.born, calves.size)
  @animals.append(calves)
  @strays.clear()
}

// A week's deaths and strays.
pub fn Herd.suffer_losses(edit self, week: Week, camp: Place, edit rng: random.Rng) {
  claim @book.opening == old @book.opening and @book.sold == old @book.sold
  claim @book.born == old @book.born and @book.returned == old @book.returned
  claim @strays.size - (old @strays).size == @book.strayed - old @book.strayed

  // Each loss is booked under a cause that some animal could have met.
  claim 0
    <= @book.starved - old @book.starved
    <= (old @animals).count(each => each.condition < animal.starving)
  claim 0
    <= @book.died_old - old @book.died_old
    <= (old @animals).count(each => each.age >= animal.old_age)
  claim 0 <= @book.strayed - old @book.strayed <= (old @animals).count(each => each.at != camp)
  claim @book.killed >= old @book.killed

  var kept = List<Animal>()
  for index, each in @animals {
    invariant balance(@book) == kept.size + @animals.size - index

    match each.fate(week, camp, edit rng) {
      none => kept.push(each)
      some(:starves) => @book.starved += 1
      some(:is_killed) => @book.killed += 1
      some(:dies_old) => @book.died_old += 1
      some(:strays) => {
        @book.strayed += 1
        @strays.push(each)
      }
    }
  }

  @animals = kept
}

// The condition that an animal loses on each leg of a migration, and in a gathering.
const leg_toll = 12
const gathering_toll = 15

// A calf that's driven in the spring of its birth suffers this many times as much.
const newborn_strain = 8

fn strain(each: Animal, week: Week) -> Int {
  if each.kind() == :calf and week.follows_calving() { newborn_strain } else { 1 }
}

// The animals on one pasture are now on another, and the rest are where they were.
pub spec fn driven(before: [Animal], after: [Animal], from: Place, to: Place) -> Bool {
  after.size == before.size and every index in 0..before.size {
    after[index].at == if before[index].at == from { to } else { before[index].at }
  }
}

pub fn Herd.drive(edit self, from: Place, to: Place, week: Week) {
  claim @book == old @book
  claim driven(old @animals, @animals, from, to)

  for edit each in @animals {
    if each.at != from { continue }
    each.at = to
    each.change_condition(-leg_toll * from.distance(to) * strain(each, week))
  }
}

const strays_found_percent = 60

// Brings every animal to the camp. The neighbors bring the strays that they've found, and the
// others are gone for good.
pub fn Herd.gather(edit self, camp: Place, week: Week, edit rng: random.Rng) {
  claim @book == Book { ..old @book, returned: @book.returned }
  claim 0 <= @book.returned - old @book.returned <= (old @strays).size and @strays.is_empty()
  claim every each in @animals { each.at == camp }

  while @strays.pop() is some(stray) {
    if rng.below(100) < strays_found_percent {
      @animals.push(stray)
      @book.returned += 1
    }
  }

  for edit each in @animals {
    each.at = camp
    each.change_condition(-gathering_toll * strain(each, week))
  }
}

// Sells the oldest first, and the thinnest among those of one age. Returns what they fetched.
pub fn Herd.sell(edit self, count: Size, kind: Kind) -> Int {
  require count <= @count(kind)
  claim @book == Book { ..old @book, sold: old @book.sold + count }
  claim @count(kind) == (old self).count(kind) - count
  claim result >= 0

  @animals.sort_by(each => (-each.age, each.condition))
  var kept = List<Animal>(), sold = 0, takings = 0
  for index, each in @animals {
    invariant sold == min(count, @animals[..index].count(seen => seen.kind() == kind))
    invariant kept.count(seen => seen.kind() == kind) + sold
      == @animals[..index].count(seen => seen.kind() == kind)
    invariant kept.size + sold == index and takings >= 0

    if each.kind() == kind and sold < count {
      sold += 1
      takings += each.price()
    } else {
      kept.push(each)
    }
  }

  @animals = kept
  @book.sold = totals.add(@book.sold, count)
  takings
}
