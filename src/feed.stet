// Purchased feed, and how it's combined with grazing. Amounts are in kilograms.
import ./pasture { Meal, Pasture }
import ./totals

// The player types and sees each row's name.
pub table Ration | meaning: Str {
  off            | "no feed is given"
  topup          | "feed makes up for what the animals at the camp can't graze"
  full           | "the animals at the camp live on feed, and spare the pasture"
}

pub type Store { pub readonly kilograms: Size = 0, pub ration: Ration = :topup }
  claim every method except [add] { @kilograms <= old @kilograms }

pub fn Store.new() -> Store { Store {} }

pub fn Store.add(edit self, kilograms: Size) { @kilograms = totals.add(@kilograms, kilograms) }

// The most that the family would hand out this week.
fn Store.on_offer(self) -> Size {
  if @ration == :off { 0 } else { @kilograms }
}

// All that the animals on one pasture ate in a week.
pub data Dinner { grazed: Meal, feed: Size }

// Feeds animals that want this much. Only those at the camp can be given feed.
pub fn Store.dine(edit self, edit land: Pasture, wanted: Size, is_camp: Bool) -> Dinner {
  claim result.feed <= old @kilograms and @kilograms == old @kilograms - result.feed
  claim 0 <= result.grazed.lichen <= old land.lichen - land.lichen
  claim 0 <= result.grazed.greens == old land.greens - land.greens
  claim result.grazed.greens + result.grazed.lichen + result.feed <= wanted

  // They graze what the pasture offers, and only a full ration comes before it.
  spec in_reach = (old land).offer(wanted)
  claim if is_camp and @ration == :full {
    result.feed == min(old @kilograms, wanted)
      and result.grazed == in_reach.up_to(wanted - result.feed)
  } else {
    result.grazed == in_reach
  }

  claim @ration == old @ration
  claim if not is_camp or @ration == :off { result.feed == 0 }

  // Whatever the ration, nobody goes hungry while there's grazing within reach.
  claim result.grazed.greens + result.grazed.lichen
    == min(in_reach.greens + in_reach.lichen, wanted - result.feed)

  // Nobody goes hungry at the camp while there's feed to give.
  claim if is_camp and @ration != :off and @kilograms > 0 {
    result.grazed.greens + result.grazed.lichen + result.feed == wanted
  }

  offered = if is_camp { min(@on_offer(), wanted) } else { 0 }
  grazed = land.graze(wanted, fed: if @ration == :full { offered } else { 0 })
  feed = min(offered, wanted - grazed.greens - grazed.lichen)
  @kilograms -= feed
  Dinner { grazed, feed }
}

// What `dine` would give, with nothing eaten.
pub fn Store.preview(self, land: Pasture, wanted: Size, is_camp: Bool) -> Dinner {
  var store = copy self, ground = copy land
  store.dine(edit ground, wanted, is_camp)
}

// Whether a camp here would be given more this week than the store holds.
pub fn Store.runs_short(self, land: Pasture, wanted: Size) -> Bool {
  ample = Store { ..self, kilograms: wanted }
  ample.preview(land, wanted, is_camp: true).feed > @kilograms
}
