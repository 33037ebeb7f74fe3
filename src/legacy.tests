// Whole games, played by simple herders, to check that the game rewards what it's about.
import ./animal { Kind }
import ./game { Order }
import ./snow

type IcePlan = reserves | feed | both | sit_it_out

data Herder {
  cows: Int = 200,  // the number that's kept each autumn
  ice_plan: IcePlan = :both,
  winters_on_reserves: Bool = false,
  summers_on_lichen: Bool = false,
}

fn Game.order(edit self, order: Order) {
  _ = @obey(order) catch e { panic("refused: {e}") }
}

fn Game.sell_down_to(edit self, keep: Int, kind: Kind) {
  surplus = @herd.count(kind) - keep
  if surplus > 0 { @order(:sell(surplus, kind)) }
}

fn Game.reach_at(self, place: Place) -> Int { snow.reach(@pasture(place).snow.effort()) }

// The one with more lichen, unless it's much harder to dig.
fn Game.better(self, first: Place, second: Place) -> Place {
  [first, second].max_by(place => @pasture(place).lichen_percent() * @reach_at(place)) else first
}

fn Herder.winter_camp(self, state: Game) -> Place {
  usual = state.better(:pineheath, :lakemoor)
  reserve = state.better(:ravenwood, :highridge)
  is_iced = state.reach_at(usual) < 50
  if @winters_on_reserves or (is_iced and @ice_plan is :reserves | :both) { reserve } else { usual }
}

fn Herder.camp(self, state: Game) -> Place {
  match state.week.season() {
    :autumn_winter | :winter | :spring_winter => @winter_camp(state)
    :spring => :sunslope
    _ if @summers_on_lichen => state.better(:pineheath, :lakemoor)
    :spring_summer | :summer => :gullcape
    :autumn_summer => :cloudmire
    :autumn => :birchvale
  }
}

fn Herder.give_orders(self, edit state: Game) {
  (season, is_new) = (state.week.season(), state.week.of_season() == 1)
  if is_new and season is :autumn_winter | :spring { state.order(:gather) }
  if is_new and season == :autumn_winter {
    state.sell_down_to(@cows, :cow)
    state.sell_down_to(@cows / 12, :bull)
    state.sell_down_to(@cows / 4, :calf)
  }

  is_iced = state.reach_at(state.camp) < 50
  camp = @camp(state)
  if (is_new or is_iced) and camp != state.camp {
    // Animals that were left behind on the ice would starve.
    if is_iced and @ice_plan != :sit_it_out {
      _ = state.obey(:gather) catch :already_gathered {}
    }

    state.order(:move(camp))
  }

  // With both, feed takes over once the reserve is worn or hard to dig.
  is_spent =
    state.camp is :ravenwood | :highridge and state.pasture(state.camp).lichen_percent() < 52
  needs_feed = match @ice_plan {
    :feed => state.reach_at(state.camp) < 50
    :both => is_spent or state.reach_at(state.camp) < 50
    :reserves | :sit_it_out => false
  }

  state.order(:feed(if needs_feed { :full } else { :off }))
  if needs_feed and state.store.kilograms < 4000 {
    _ = state.obey(:buy(4)) catch :too_dear(_) {}
  }
}

fn Herder.play(self, seed: Int) -> Game {
  var state = Game(seed, 10)
  while not state.is_over() {
    @give_orders(edit state)
    _ = state.pass_week()
  }

  state
}

const seeds = 10

fn Herder.games(self) -> List<Game> { List.filled_by(seeds, seed => @play(seed)) }

// This herder wins about 69% of games, so ten seeds are too few to tell.
test "a careful herder wins more games than not" {
  set_time_limit(120s)
  expect List.filled_by(100, seed => Herder {}.play(seed)).count(is_won) > 50
}

test "the epilogue says that the game is won just when all five goals are met at the handover" {
  games = Herder {}.games() + Herder { cows: 300 }.games()
  for state in games {
    ending = state.ending() else panic("the game is over")
    has_won = ending == :handover
      and state.herd.count(:cow) >= 180
      and state.crowns >= 0
      and state.pasture(:pineheath).lichen + state.pasture(:lakemoor).lichen >= 990_000
      and state.pasture(:ravenwood).lichen + state.pasture(:highridge).lichen >= 176_000
      and state.pastures.all(land => land.lichen >= land.place.lichen * 400)
    expect epilogue(state, ending).ends_with(if has_won { "You win." } else { "You lose." })
  }

  expect games.any(is_won)
}

test "sitting out the ice loses the cows" {
  expect Herder { ice_plan: :sit_it_out }.games().all(state => not Goal.cows.is_met(state))
}

test "spending the reserves on ordinary winters ruins them, and then the family" {
  for state in Herder { winters_on_reserves: true, ice_plan: :reserves }.games() {
    expect not Goal.reserve_lichen.is_met(state) and state.ending() == game.Ending.bankrupt
  }
}

test "too large a herd, or summers on the lichen, don't leave a range that lasts" {
  expect not each(Herder { cows: 300 }, Herder { summers_on_lichen: true }).games().any(is_won)
}

test "falling back on the reserves is cheaper than feeding through the ice" {
  grazing = Herder { ice_plan: :reserves }.games().sum(state => state.crowns)
  expect grazing > Herder { ice_plan: :feed }.games().sum(state => state.crowns) + seeds * 5000
}
