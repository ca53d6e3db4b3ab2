// What the pointer is on, among the things that are drawn over the town. It asks the cutouts that
// scene.stet draws, from the top one down.
import shading { Vec2 }
import ./draw/cutout
import ./draw/fingerposts
import ./draw/hearts { Heart }
import ./draw/weather { Weather }
import ./outlook { Outlook }
import ./world { World }

// The house whose heart or signpost shows at a place. `dot` is the size of one of the window's
// pixels in the town.
pub fn roof_at(at: Vec2, shown: [Heart], ahead: read Outlook?, world: World, dot: F32) -> Size? {
  weather = Weather(world.clock, 0.01)
  if cutout.front_at(shown, at, weather) is some(heart) { return Size(heart.house) }
  post = try cutout.front_at(fingerposts.all(try ahead, world, dot), at, weather)
  Size(post.house)
}
