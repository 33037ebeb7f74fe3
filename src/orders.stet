// What the player can order between one week and the next.
part of game

pub type Amount = Int where it >= 1

pub type Order = move(Place) | gather | sell(Amount, Kind)

pub type Refusal = already_there | already_gathered | no_buyer | not_gathered | too_few(Kind)

// What an order did.
pub type Outcome = moved(animals: Int, legs: Int) | gathered(strays: Int) | sold(takings: Int)

// The helpers' wages. They'll work on credit, so that a family in debt can still gather and sell.
pub const gathering_cost = 250

pub fn Game.obey(edit self, order: Order) -> Outcome {
  claim if fails { identical(self, old self) }

  match order {
    :move(place) => @move(place)
    :gather => @gather()
    :sell(count, kind) => @sell(count, kind)
  }
}

fn Game.move(edit self, place: Place) -> Outcome {
  if place == @camp { fail Refusal.already_there }

  outcome = Outcome.moved(@herd.count_at(@camp), @camp.distance(place))
  @herd.drive(@camp, place, @week.season())
  @camp = place
  outcome
}

fn Game.gather(edit self) -> Outcome {
  if @is_gathered { fail Refusal.already_gathered }

  before = @herd.size()
  @herd.gather(@camp, @week.season(), edit @rng)
  @crowns -= gathering_cost
  @is_gathered = true
  :gathered(@herd.size() - before)
}

table has_buyer(season: Season) -> Bool {
  :autumn or :autumn_winter or :winter or :spring_winter => true
  :spring or :spring_summer or :summer or :autumn_summer => false
}

fn Game.sell(edit self, count: Amount, kind: Kind) -> Outcome {
  if not has_buyer(@week.season()) { fail Refusal.no_buyer }
  if not @is_gathered { fail Refusal.not_gathered }
  if count > @herd.count(kind) { fail Refusal.too_few(kind) }

  takings = @herd.sell(count, kind)
  @crowns += takings
  :sold(takings)
}
