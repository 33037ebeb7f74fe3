// What the player can order between one week and the next.
part of game

pub type Amount = Int where it >= 1

// The animals to be left with, or the tonnes to have in store.
pub type Target = Int where it >= 0

pub type Order =
  | move(Place)
  | move_either(Place, Place)
  | gather
  | sell(Amount, Kind)
  | keep(Target, Kind)
  | buy(Amount)
  | stock(Target)
  | feed(Ration)

pub type Refusal =
  | already_there
  | already_gathered
  | nothing_to_sell
  | nothing_to_buy
  | no_buyer
  | not_gathered
  | too_few(Kind)
  | too_dear(affordable: Int)

// What an order did.
pub type Outcome =
  | moved(animals: Int, legs: Int)
  | gathered(strays: Int)
  | sold(takings: Int)
  | bought(cost: Int)
  | rationed

// The helpers' wages. They'll work on credit, so that a family in debt can still gather and sell.
pub const gathering_cost = 250

// The plain order that this one comes to today. With nothing to sell or buy, it stays as it is.
pub spec fn Game.comes_to(self, order: Order) -> Order {
  match order {
    :move_either(first, second) =>
      :move(if beats(@pasture(second), @pasture(first)) { second } else { first })
    :keep(count, kind) if @herd.count(kind) > count => :sell(@herd.count(kind) - count, kind)
    :stock(tonnes) if @store.kilograms < tonnes * 1000 =>
      :buy((tonnes * 1000 - @store.kilograms + 999) / 1000)
    else => order
  }
}

// The share of its appetite that this pasture's snow lets an animal dig up.
spec fn diggable_percent(land: Pasture) -> Int { snow.reach(land.snow.effort()) }

spec fn beats(land: Pasture, other: Pasture) -> Bool {
  if (diggable_percent(land) >= 50) != (diggable_percent(other) >= 50) {
    return diggable_percent(land) >= 50
  }

  if (diggable_percent(land) > 0) != (diggable_percent(other) > 0) {
    return diggable_percent(land) > 0
  }

  land.lichen_percent() > other.lichen_percent()
}

pub spec fn Game.allows(self, order: Order) -> Bool {
  match @comes_to(order) {
    :move(place) => place != @camp
    :gather => not @is_gathered
    :sell(count, kind) => has_buyer(@week.season()) and @is_gathered and count <= @herd.count(kind)
    :buy(tonnes) => @crowns - tonnes * feed_price(@week.season()) >= -credit_limit
    :feed(_) => true
    :move_either(_, _) | :keep(_, _) | :stock(_) => false
  }
}

pub fn Game.obey(edit self, order: Order) -> Outcome {
  spec plain = (old self).comes_to(order)
  claim succeeds == (old self).allows(order)
  claim if fails { identical(self, old self) }
  claim @herd.book.opening == old @herd.book.opening

  // Orders take no time, and only what's bought and paid for adds to the store.
  claim @week == old @week
  claim if succeeds and plain is :buy(tonnes) {
    @store.kilograms == old @store.kilograms + tonnes * 1000
      and @crowns == old @crowns - tonnes * feed_price(@week.season())
  } else {
    @store.kilograms == old @store.kilograms
  }

  // A sale is booked for just the animals that were ordered, and a gathering for the strays found.
  claim if succeeds {
    match plain {
      :sell(count, kind) => @herd.book
          == Book { ..old @herd.book, sold: old @herd.book.sold + count }
        and @herd.count(kind) == (old @herd).count(kind) - count
      :gather => result is :gathered(found)
        and 0 <= found <= (old @herd.strays).size
        and @herd.book == Book { ..old @herd.book, returned: old @herd.book.returned + found }
      else => @herd.book == old @herd.book
    }
  }

  // The camp and the ration are what the player last made them.
  claim @camp == if plain is :move(place) { place } else { old @camp }
  claim @store.ration == if order is :feed(ration) { ration } else { old @store.ration }
  claim if succeeds and plain is :move(place) {
    herd.driven(old @herd.animals, @herd.animals, old @camp, place)
  }

  // A choice never puts the herd where it can dig up less than half of its food, or none of it, if
  // the other pasture would have spared it that.
  claim if order is :move_either(first, second) {
    best = max(diggable_percent(@pasture(first)), diggable_percent(@pasture(second)))
    (best < 50 or diggable_percent(@pasture(@camp)) >= 50)
      and (best == 0 or diggable_percent(@pasture(@camp)) > 0)
  }

  // No order ends the game, unless it sells the last animal.
  claim @ending() == (old self).ending() or @herd.size() == 0 or (old @herd).size() == 0

  match order {
    :move(place) => @move(place)
    :move_either(first, second) => @move(@pick(first, second))
    :gather => @gather()
    :sell(count, kind) => @sell(count, kind)
    :keep(count, kind) => @keep(count, kind)
    :buy(tonnes) => @buy(tonnes)
    :stock(tonnes) => @stock(tonnes)
    :feed(ration) => {
      @store.ration = ration
      :rationed
    }
  }
}

fn Game.move(edit self, place: Place) -> Outcome {
  if place == @camp { fail Refusal.already_there }

  outcome = Outcome.moved(@herd.count_at(@camp), @camp.distance(place))
  @herd.drive(@camp, place, @week)
  @camp = place
  outcome
}

// The pasture with the better digging, or else the higher mat. A tie goes to the first.
fn Game.pick(self, first: Place, second: Place) -> Place {
  if merit(@pasture(second)) > merit(@pasture(first)) { second } else { first }
}

fn merit(land: Pasture) -> (Int, Int) { (rank(land.snow.digging()), land.lichen_percent()) }

table rank(digging: snow.Digging) -> Int {
  :easy or :hard => 2
  :severe        => 1
  :locked        => 0
}

fn Game.gather(edit self) -> Outcome {
  if @is_gathered { fail Refusal.already_gathered }

  before = @herd.size()
  @herd.gather(@camp, @week, edit @rng)
  @crowns = totals.pay_in(@crowns, -gathering_cost)
  @is_gathered = true
  :gathered(@herd.size() - before)
}

table has_buyer(season: Season) -> Bool {
  :autumn or :autumn_winter or :winter or :spring_winter => true
  :spring or :spring_summer or :summer or :autumn_summer => false
}

fn Game.sell(edit self, count: Amount, kind: Kind) -> Outcome {
  if not has_buyer(@week.season()) { fail Refusal.no_buyer }
  if not @is_gathered { fail Refusal.not_gathered }
  if count > @herd.count(kind) { fail Refusal.too_few(kind) }

  takings = @herd.sell(count, kind)
  @crowns = totals.pay_in(@crowns, takings)
  :sold(takings)
}

fn Game.keep(edit self, count: Target, kind: Kind) -> Outcome {
  surplus = Amount.of(@herd.count(kind) - count) else fail Refusal.nothing_to_sell
  @sell(surplus, kind)
}

// The most that the trader lets the family owe.
pub const credit_limit = 8000

// A tonne of feed costs more in the seasons when it has to be hauled over snow.
pub table feed_price(season: Season) -> Int {
  :spring_summer or :summer or :autumn_summer or :autumn => 170
  :autumn_winter or :winter or :spring_winter or :spring => 260
}

fn Game.buy(edit self, tonnes: Amount) -> Outcome {
  claim if succeeds { @crowns >= -credit_limit }

  price = feed_price(@week.season())
  affordable = max(@crowns + credit_limit, 0) / price
  if tonnes > affordable { fail Refusal.too_dear(affordable) }

  @crowns -= tonnes * price
  @store.add(tonnes * 1000)
  :bought(tonnes * price)
}

fn Game.stock(edit self, tonnes: Target) -> Outcome {
  lacking = Amount.of(tonnes - @store.kilograms / 1000) else fail Refusal.nothing_to_buy
  @buy(lacking)
}
