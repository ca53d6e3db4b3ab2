// What the pointer is on, among the things that are drawn over the town. It asks the cutouts that
// scene.stet draws, from the top one down: hearts, signposts, the ribbon and the hoop.
// `dot` is the size of one of the window's pixels in the town.
import shading { Vec2 }
import ./draw/cutout
import ./draw/fingerposts
import ./draw/hearts { Heart }
import ./draw/ribbon
import ./draw/spotlight { Spotlight }
import ./draw/weather { Weather }
import ./outlook { Outlook }
import ./world { World }

// The house whose heart or signpost shows at a place.
pub fn roof_at(at: Vec2, shown: [Heart], ahead: read Outlook?, world: World, dot: F32) -> Size? {
  weather = Weather(world.clock, 0.01)
  if cutout.front_at(shown, at, weather) is some(heart) { return Size(heart.house) }
  post = try cutout.front_at(fingerposts.all(try ahead, world, dot), at, weather)
  Size(post.house)
}

// The coat whose ribbon or hoop is at a place, even under a heart or a signpost.
pub fn coat_at(at: Vec2, lit: Spotlight?, world: World, dot: F32) -> Size? {
  weather = Weather(world.clock, 0.01)
  if world.followed is some(coat) and cutout.covers(ribbon.on(coat, world, dot), at, weather) {
    return coat
  }

  light = try lit
  if cutout.covers(light.hoop(world, dot), at, weather) { light.coat } else { none }
}
