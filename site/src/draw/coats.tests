import ../helpers/moments
import ../helpers/towns { town_at }
import ./squares

const summer_weather = Weather(moments.clock_at(moments.summer + 3.0), 0.01)

fn garment_color(fabric: Fabric, at: Vec2) -> Rgba {
  garment = Garment { fabric, trip: Trip.resting(Spot { at: vec2(0, 0), scale: 1 }) }
  garment.color_at(at, summer_weather)
}

test "a coat is drawn with just as many patches as it has" {
  (coat, patches) = (each(u32(0), 1, 77), u32(each(0..=9)))
  patched = patch_places.count(
    at => garment_color(Fabric { coat, patches }, at)
      != garment_color(Fabric { coat, patches: 0 }, at)
  )
  expect patched == Int(patches)
}

test "all year, each coat is drawn once, as a garment or a square, with a patch for every four scuffs" {
  var world = World(1)
  for _ in 0..22 {
    world.step(2.0)
    weather = Weather(world.clock, 1)
    var drawn = List<(Fabric, Vec2)>()
    for garment in garments(world) {
      expect garment.quad(weather).across.x > 0 or garment.trip.from.scale == 0
      drawn.push((garment.fabric, garment.trip.to.at))
    }

    for square in squares.all(world) {
      if square.arrives <= weather.time { drawn.push((square.fabric, square.at)) }
    }

    drawn.sort_by(((fabric, _)) => fabric.coat)
    expect drawn.size == world.town.coats.size
    for id, coat in world.town.coats {
      expect drawn[id].0 == Fabric { coat: u32(id), patches: u32(coat.scuffs / 4) }
      expect drawn[id].1 == world.stage.coats[id].to.at
    }

    // The most worn coats use every place that there is for a patch.
    expect drawn.map(((fabric, _)) => Int(fabric.patches)).max() == patch_places.size
  }
}

test "a worn-out coat gives way to its square as it lands, though the scene isn't made again" {
  var world = town_at(moments.spring + 0.5)
  square = squares.all(world).last() else never
  garment = garments(world).first_where(one => one.fabric == square.fabric) else never
  (before, after) = (Weather(world.clock, 1), Weather(F64(square.arrives) + 0.1, 1))
  expect garment.quad(before).across.x > 0 and square.quad(before).across.x == 0
  expect garment.quad(after).across.x == 0 and square.quad(after).across.x > 0
}

test "a square keeps one of its coat's patches" {
  square = squares.all(World(1))[each(0..5)]
  bare = squares.Square { ..square, fabric: Fabric { ..square.fabric, patches: 0 } }
  expect square.color_at(square.at, summer_weather) != bare.color_at(square.at, summer_weather)
}
