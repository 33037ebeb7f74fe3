fn Snowpack.outline(self) -> Text {
  @layers.map(layer => "{layer.kind.name} {layer.water}").join(", ")
}

fn two_snowfalls() -> Snowpack {
  var pack = Snowpack()
  pack.snowfall(40)
  pack.snowfall(20)
  pack
}

test "bare ground takes no digging, whatever thaws or freezes" {
  var pack = Snowpack()
  pack.thaw(10, 30)
  pack.freeze()
  expect pack.is_bare() and pack.effort() == 0
}

test "each snowfall is a layer, and packs the one below" {
  pack = two_snowfalls()
  expect pack.outline() == "packed 40, powder 20"
  expect (pack.effort(), pack.depth_mm()) == (100, 360)
}

test "a dry thaw and a freeze leave a crust, which later snow buries" {
  var pack = two_snowfalls()
  pack.thaw(6, 0)
  expect pack.outline() == "packed 40, powder 14, slush 6"
  pack.freeze()
  pack.snowfall(5)
  expect pack.outline() == "packed 40, powder 14, crust 6, powder 5"
  expect pack.effort() == 80 + 14 + 48 + 5
}

test "rain on snow locks the pasture, but only once it freezes" {
  var pack = two_snowfalls()
  pack.thaw(25, 30)
  expect pack.outline() == "slush 30, packed 35, slush 10"
  expect reach(pack.effort()) == 100
  pack.freeze()
  expect pack.outline() == "ice 30, packed 35, crust 10"
  expect reach(pack.effort()) == 0
}

test "ground ice is the last to melt" {
  var pack = two_snowfalls()
  pack.thaw(25, 30)
  pack.freeze()
  pack.thaw(50, 0)
  expect pack.outline() == "ice 25, slush 10"
  pack.thaw(25, 0)
  expect pack.is_bare()
}

test "thin snow holds back little rain" {
  var pack = two_snowfalls()
  pack.thaw(57, 40)
  expect pack.outline() == "slush 3, packed 3, slush 10"
}

type Fall = Water where it > 0
type Event = snowfall(Fall) | thaw(Fall, Water) | freeze

fn Snowpack.water(self) -> Int { @layers.sum(layer => layer.water) }

test "water only comes from the sky, and a thaw marks any snow that it leaves" (
  events: List<Event>,
) {
  var pack = Snowpack()
  for event in events {
    before = pack.water()
    match event {
      :snowfall(water) => {
        pack.snowfall(water)
        expect pack.water() == before + water
      }
      :thaw(melt, rain) => {
        pack.thaw(melt, rain)
        expect pack.water() <= before + rain
        expect pack.is_bare() or pack.layers.last()?.kind == Kind.slush
      }
      :freeze => {
        pack.freeze()
        expect pack.water() == before
      }
    }

    expect pack.layers.all(layer => layer.water > 0)
  }
}

expect [400, 401, 700, 999, 1000].map(effort => reach(effort)) == [100, 100, 50, 1, 0]
