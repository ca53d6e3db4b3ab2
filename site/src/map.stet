// Where everything stands. The town is a rectangle of rolling lanes, with a river through it. A
// child is about three units tall, and y runs down.
import random { Rng }
import shading { Vec2, noise, sin, vec2 }

pub const width = 440
pub const height = 260
pub const lane_count = 16
pub const lane_spacing: F32 = 15.4
pub const first_lane: F32 = 19

const meters_per_unit = 5

// The oldest part of town, where the page opens.
pub const old_quarter = vec2(165, 40)

// `at` is the middle of the doorstep, and `look` is a seed for its colors.
pub data House { at: Vec2, half_width: F32, wall_height: F32, roof_height: F32, look: u32 }

pub data Tree { at: Vec2, height: F32, is_fir: Bool, look: u32 }

pub data Layout { houses: List<House> = [], trees: List<Tree> = [] }

// The top edge of a lane, which the houses stand on.
pub fn lane_y(lane: F32, x: F32) -> F32 {
  first_lane
    + lane * lane_spacing
    + sin(x * 0.024 + lane * 0.36) * 4.2
    + sin(x * 0.061 - lane * 0.3 + 1) * 1.5
}

pub fn river_x(y: F32) -> F32 {
  150 + y * 0.36 + sin(y * 0.034 + 0.6) * 21 + sin(y * 0.083) * 5
}

pub fn Layout.new(edit rng: Rng) -> Layout {
  var layout = Layout {}
  for lane in 0..lane_count {
    var x = 7 + chance(edit rng) * 4
    while x < width - 7 {
      x += layout.add_plot(vec2(x, lane_y(F32(lane), x)), edit rng)
    }
  }

  layout
}

fn chance(edit rng: Rng) -> F32 { F32(rng.float()) }

// Houses gather into neighborhoods, with woods between them. Returns how far on the next plot is.
fn Layout.add_plot(edit self, at: Vec2, edit rng: Rng) -> F32 {
  from_river = (at.x - river_x(at.y - 3)).abs()
  look = u32(rng.below(1_000_000))
  if from_river < 10 { return 2 }
  if from_river < 13 or noise(at * vec2(0.021, 0.027) + vec2(3.3, 7.1)) < 0.3 {
    tall = 5 + chance(edit rng) * 3.5
    set_back = vec2(0, 0.3 + chance(edit rng) * min(11 - tall, from_river - 9))
    @trees.push(Tree { at: at - set_back, height: tall, is_fir: rng.chance(0.3), look })
    return 3.6 + chance(edit rng) * 2
  }

  half_width = 3.1 + chance(edit rng) * 0.7
  (wall_height, roof_height) = (3.4 + chance(edit rng) * 1.5, 4 + chance(edit rng) * 0.8)
  @houses.push(House { at, half_width, wall_height, roof_height, look })
  10.6 + chance(edit rng) * 1.4
}

pub fn House.middle(self) -> Vec2 { @at - vec2(0, @wall_height) }

// The peak of the roof, where yarn is tied.
pub fn House.knot(self) -> Vec2 { @at - vec2(0, @wall_height + @roof_height + 0.2) }

// Where the `rank`th of `count` coats hangs in the attic. They bunch up as it fills.
pub fn House.hook(self, rank: Int, count: Int) -> Vec2 {
  spacing = min(1.15, @half_width * 1.05 / F32(count))
  @middle() + vec2((F32(rank) - F32(count - 1) / 2) * spacing, -0.95)
}

// Where the `rank`th of `count` children stands in the lane.
pub fn House.foothold(self, rank: Int, count: Int) -> Vec2 {
  @at + vec2((F32(rank) - F32(count - 1) / 2) * 1.72, 2.35 + F32(rank % 2) * 0.3)
}

// From roof to roof, as the crow flies.
pub fn Layout.meters_between(self, from: Size, to: Size) -> Int {
  ((@houses[to].knot() - @houses[from].knot()).length() * meters_per_unit).to_int_clamped()
}

pub fn Layout.house_near(self, at: Vec2, reach: F32) -> Size? {
  var nearest: Size? = none, least = reach
  for id, house in @houses {
    distance = (house.middle() - at).length()
    if distance < least { (nearest, least) = (id, distance) }
  }

  nearest
}
