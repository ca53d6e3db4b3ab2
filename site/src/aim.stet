// What the pointer is on. A pointer here is a place in the window, whether it's a mouse's, a
// finger's or the needle's.
//
// It asks the very cutouts that scene.stet draws, from the top one down: hearts, signposts, the
// ribbon, the hoop, and then the town.
import shading { Vec2 }
import ./camera { Camera }
import ./draw/coats
import ./draw/cutout
import ./draw/fabric { Fabric }
import ./draw/signposts
import ./draw/hearts { Heart }
import ./draw/houses
import ./draw/ribbon
import ./draw/spotlight { Spotlight }
import ./draw/squares
import ./draw/weather { Weather }
import ./map { Layout }
import ./outlook { Outlook }
import ./rules/town { Town }
import ./world { World }

// All that the viewer sees. `lit` has the hoop, and `ahead` has the signposts. Neither has a
// default, since leaving one out would aim straight through it.
pub data Sight { world: read World, camera: Camera, lit: Spotlight?, ahead: read Outlook? }

// A touch can miss a coat by this many of the window's pixels.
const touch_reach: F32 = 10

// These are from the middle of a house. Letting go is more forgiving than taking hold, since a miss
// has no other meaning.
const hold_reach: F32 = 5.2
const drop_reach: F32 = 9

// ## What each gesture picks

pub fn Sight.touched_coat(self, pointer: (F64, F64)) -> Size? {
  at = @camera.to_town(pointer.0, pointer.1)
  @coat_by_ribbon_or_hoop(at) else coat_in_town(@world, at, touch_reach * @camera.window_pixel())
}

// The house that Tie takes hold of.
pub fn Sight.house_to_tie_from(self, pointer: (F64, F64)) -> Size? {
  at = @camera.to_town(pointer.0, pointer.1)
  if @coat_by_ribbon_or_hoop(at) is some(coat) { return house_with(coat, @world.town) }
  house_at(@world.layout, at)
}

// The house that Tie's yarn would be tied to, while these hearts show.
pub fn Sight.house_to_tie_to(self, pointer: (F64, F64), hearts: [Heart]) -> Size? {
  at = @camera.to_town(pointer.0, pointer.1)
  if @house_by_heart_or_signpost(at, hearts) is some(house) { return house }
  if @coat_by_ribbon_or_hoop(at) is some(coat) { return house_with(coat, @world.town) }
  nearest_house(@world.layout, at)
}

// ## What's drawn over the town

fn Sight.house_by_heart_or_signpost(self, at: Vec2, hearts: [Heart]) -> Size? {
  weather = with_sharp_edges(@world)
  if cutout.front_at(hearts, at, weather) is some(heart) { return Size(heart.house) }
  post = try cutout.front_at(signposts.all(try @ahead, @world, @camera.window_pixel()), at, weather)
  Size(post.house)
}

// It's found even under a heart or a signpost.
fn Sight.coat_by_ribbon_or_hoop(self, at: Vec2) -> Size? {
  (window_pixel, weather) = (@camera.window_pixel(), with_sharp_edges(@world))
  if @world.followed() is some(coat)
      and cutout.covers(ribbon.on(coat, @world, window_pixel), at, weather) {
    return coat
  }

  lit = try @lit
  if cutout.covers(lit.hoop(@world, window_pixel), at, weather) { lit.coat } else { none }
}

// The house whose attic or child has the coat.
fn house_with(coat: Size, town: Town) -> Size? {
  match town.coats[coat].place {
    :attic(house) => house
    :worn(child) => town.children[child].home
    :on_the_way(_, _) | :quilt(_) => none
  }
}

// ## The town itself, whatever is drawn over it

// The house that's drawn at a place, or whose middle is within reach of it.
pub fn house_at(layout: Layout, at: Vec2) -> Size? {
  id = try nearest_house(layout, at)
  house = layout.houses[id]
  if houses.covers(house, at) or (house.middle() - at).length() < hold_reach { id } else { none }
}

pub fn nearest_house(layout: Layout, at: Vec2) -> Size? { layout.house_near(at, drop_reach) }

// The coat whose cloth shows at a place. Failing that it's the nearest, unless its edge is more
// than `reach` away.
pub fn coat_in_town(world: World, at: Vec2, reach: F32) -> Size? {
  if cloth_at(world, at) is some(fabric) { return Size(fabric.coat) }
  var nearest: Size? = none, least: F32 = 1e9
  for id, trip in world.stage.coats {
    spot = trip.spot(F32(world.clock))
    distance = (spot.at - at).length()
    if distance < least and distance < spot.scale * 1.5 + reach {
      (nearest, least) = (id, distance)
    }
  }

  nearest
}

// Coats overlap in attics and pass in front of each other, so this goes by what's drawn.
fn cloth_at(world: World, at: Vec2) -> Fabric? {
  weather = with_sharp_edges(world)
  if cutout.front_at(coats.garments(world), at, weather) is some(garment) { return garment.fabric }
  cutout.front_at(squares.all(world), at, weather)?.fabric
}

// A shader blurs each edge over one pixel. This pixel is finer than the window's at the closest
// zoom, so a cutout is asked for its true outline, however far away it's seen from.
fn with_sharp_edges(world: World) -> Weather { Weather(world.clock, 0.01) }
