// What the player can order between one week and the next.
part of game

pub type Order = move(Place) | gather

pub type Refusal = already_there | already_gathered

// What an order did.
pub type Outcome = moved(animals: Int, legs: Int) | gathered(strays: Int)

// The helpers' wages. They'll work on credit, so that a family in debt can still gather and sell.
pub const gathering_cost = 250

pub fn Game.obey(edit self, order: Order) -> Outcome {
  claim if fails { identical(self, old self) }

  match order {
    :move(place) => @move(place)
    :gather => @gather()
  }
}

fn Game.move(edit self, place: Place) -> Outcome {
  if place == @camp { fail Refusal.already_there }

  outcome = Outcome.moved(@herd.count_at(@camp), @camp.distance(place))
  @herd.drive(@camp, place, @week.season())
  @camp = place
  outcome
}

fn Game.gather(edit self) -> Outcome {
  if @is_gathered { fail Refusal.already_gathered }

  before = @herd.size()
  @herd.gather(@camp, @week.season(), edit @rng)
  @crowns -= gathering_cost
  @is_gathered = true
  :gathered(@herd.size() - before)
}
