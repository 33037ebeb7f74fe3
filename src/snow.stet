// The layered snow on one pasture, and how hard it is to dig through.

// A layer is measured by the water in it, which stays the same as it settles or freezes. For each
// millimeter of that water, `bulk` is the layer's depth in millimeters, and `hardness` is the
// effort of digging through it.
pub table Kind | title: Str    | bulk: Int | hardness: Int {
  powder       | "powder"      | 10        | 1
  packed       | "packed snow" | 4         | 2
  slush        | "slush"       | 2         | 1
  crust        | "crust"       | 2         | 8
  ice          | "ground ice"  | 1         | 30
}

// Millimeters of water, in one layer or in one week's weather.
pub type Water = Int where 0 <= it <= 1000

pub data Layer { kind: Kind, water: Water }

pub fn Layer.effort(self) -> Int { @water * @kind.hardness }

pub fn Layer.depth_mm(self) -> Int { @water * @kind.bulk }

// The first layer lies on the ground.
pub type Snowpack { pub readonly layers: List<Layer> = [] }
  claim every layer in @layers { layer.water > 0 }

pub fn Snowpack.new() -> Snowpack { Snowpack {} }

// The most meltwater that the surface holds, and the most rain that pools on the ground. The rest
// runs off.
const surface_holds = 10
const ground_holds = 45

// Up to this effort, an animal can dig up all that it wants.
pub const easy_effort = 400

// From this effort on, it can dig up nothing.
pub const locked_effort = 1000

pub type Percent = Int where 0 <= it <= 100

pub spec fn effort_of(layers: [Layer]) -> Int {
  layers.sum(layer => layer.water * layer.kind.hardness)
}

pub spec fn water_in(layers: [Layer]) -> Int { layers.sum(layer => layer.water) }

pub fn Snowpack.effort(self) -> Int {
  claim result == effort_of(@layers)
  claim result >= 0

  @layers.sum(layer => layer.effort())
}

pub fn Snowpack.depth_mm(self) -> Int { @layers.sum(layer => layer.depth_mm()) }

pub fn Snowpack.is_bare(self) -> Bool { @layers.is_empty() }

pub fn Snowpack.has_ice(self) -> Bool { @layers.any(layer => layer.kind == :ice) }

// The share of its appetite that an animal can dig up at this effort.
pub fn reach(effort: Int) -> Percent {
  claim if effort <= easy_effort { result == 100 }
  claim if effort >= locked_effort { result == 0 }

  if effort <= easy_effort { return 100 }
  if effort >= locked_effort { return 0 }
  ((locked_effort - effort) * 100).ceil_div(locked_effort - easy_effort)
}

// The grades that the player sees, which the warnings and the choice of a pasture also go by.
pub table Digging | title: Str {
  easy            | "easy"
  hard            | "hard"
  severe          | "severe"
  locked          | "LOCKED"
}

pub fn Snowpack.digging(self) -> Digging {
  match reach(@effort()) {
    100 => :easy
    50..=99 => :hard
    1..=49 => :severe
    0 => :locked
  }
}

pub proof fn harder_snow_never_gives_more_food(softer: Int, harder: Int) {
  require softer <= harder
  claim reach(harder) <= reach(softer)
}

pub spec fn after_snowfall(layers: [Layer], water: Water) -> [Layer] {
  fresh = Layer { kind: :powder, water }
  top = layers.last() else return [fresh]
  buried = if top.kind == :powder { Layer { ..top, kind: :packed } } else { top }
  layers[..layers.size - 1] + [buried, fresh]
}

// New snow lies as powder, and packs the powder under it.
pub fn Snowpack.snowfall(edit self, water: Water) {
  require water > 0
  claim @layers == after_snowfall(old @layers, water)
  claim @layers.size == (old @layers).size + 1
  claim @layers.last() == Layer { kind: :powder, water }
  claim effort_of(@layers) > effort_of(old @layers)

  if @layers.last() is some(top) and top.kind == :powder {
    @layers[@layers.size - 1] = Layer { kind: :packed, water: top.water }
  }

  @layers.push(Layer { kind: :powder, water })
}

// What's left once this much has melted off the top.
pub spec fn after_melting(layers: [Layer], melt: Water) -> [Layer] {
  top = layers.last() else return []
  below = layers[..layers.size - 1]
  if melt >= top.water { return after_melting(below, melt - top.water) }
  below + [Layer { ..top, water: top.water - melt }]
}

pub spec fn without_slush(layers: [Layer]) -> [Layer] {
  layers.filter(layer => layer.kind != :slush)
}

pub spec fn after_thaw(layers: [Layer], melt: Water, rain: Water) -> [Layer] {
  left = after_melting(without_slush(layers), melt)
  if left.is_empty() { return [] }

  soaked = left + [Layer { kind: :slush, water: min(melt, surface_holds) }]
  pooled = min(min(rain, ground_holds), water_in(left))
  if pooled > 0 { [Layer { kind: :slush, water: pooled }] + soaked } else { soaked }
}

// Melts the pack from the top. If any snow is left, meltwater soaks its surface, and rain seeps
// through it to pool on the ground.
pub fn Snowpack.thaw(edit self, melt: Water, rain: Water) {
  require melt > 0
  claim @layers == after_thaw(old @layers, melt, rain)

  // A thaw clears the ground only if it melts all that's there, and otherwise leaves its mark.
  claim @layers.is_empty() == (water_in(without_slush(old @layers)) <= melt)
  claim if @layers.last() is some(top) { top.kind == :slush }

  // The only water that it adds is the rain.
  claim water_in(@layers) <= water_in(old @layers) + rain

  // Slush that hasn't frozen since the last thaw drains away, or spring would never clear it.
  @layers.retain(layer => layer.kind != :slush)
  @melt_from_top(melt)
  if @is_bare() { return }

  // Thin snow can't hold back more water than it has itself.
  pooled = min(min(rain, ground_holds), @layers.sum(layer => layer.water))
  if pooled > 0 { @layers.insert(0, Layer { kind: :slush, water: pooled }) }
  @layers.push(Layer { kind: :slush, water: min(melt, surface_holds) })
}

fn Snowpack.melt_from_top(edit self, melt: Water) {
  claim @layers == after_melting(old @layers, melt)
  claim water_in(@layers) == max(water_in(old @layers) - melt, 0)

  var left: Water = melt
  while @layers.pop() is some(top) {
    invariant after_melting(@layers, left) == after_melting(old @layers, melt)
    invariant water_in(@layers) - left == water_in(old @layers) - melt

    if top.water > left {
      @layers.push(Layer { ..top, water: top.water - left })
      return
    }

    left -= top.water
  }
}

pub spec fn frozen(layer: Layer, height: Int) -> Layer {
  if layer.kind != :slush { return layer }
  Layer { ..layer, kind: if height == 0 { :ice } else { :crust } }
}

pub spec fn after_freeze(layers: [Layer]) -> [Layer] {
  range_list(0, layers.size).map(height => frozen(layers[height], height))
}

// Turns slush on the ground to ice, and any other slush to a crust.
pub fn Snowpack.freeze(edit self) {
  claim @layers == after_freeze(old @layers)
  claim @layers.size == (old @layers).size
  claim every layer in @layers { layer.kind != :slush }
  claim effort_of(@layers) >= effort_of(old @layers)

  // The freeze that follows a thaw always makes the digging harder.
  claim if (old @layers).any(layer => layer.kind == :slush) {
    effort_of(@layers) > effort_of(old @layers)
  }

  for height in 0..@layers.size {
    if @layers[height].kind == :slush {
      @layers[height].kind = if height == 0 { :ice } else { :crust }
    }
  }
}
