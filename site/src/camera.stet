// Which part of the town the window shows. Places in the window are in CSS pixels.
import shading { Camera2d, Vec2, vec2 }
import extra/gestures { Motion, Placement }
import ./map
import ./panels/sizes

const closest_scale = 40.0

// While a card is open, a journey is kept this far from any edge that has no panel, and from a card
// that's above it.
const margin: F32 = 40

// In a large window, it's also kept out of this share of the height, at the top and the bottom.
const margin_share: F32 = 0.2

// `goal` is a placement that it's gliding to.
pub type Camera {
  pub readonly width: F64,
  pub readonly height: F64,
  placement: Placement,
  goal: Placement? = none,
}

// It opens on a corner of the town, near enough to see the children and the edge of the quilt.
pub fn Camera.new(width: F64, height: F64) -> Camera {
  scale = max((width * height).sqrt() / 115.0, 7.0)
  Camera {
    width,
    height,
    placement: centered(
      vec2(map.old_quarter.x, F32(height / scale) / 2 - 10),
      scale,
      width,
      height,
    ),
  }
}

fn centered(middle: Vec2, scale: F64, width: F64, height: F64) -> Placement {
  Placement {
    x: width / 2.0 - F64(middle.x) * scale,
    y: height / 2.0 - F64(middle.y) * scale,
    scale,
  }
}

pub fn Camera.to_town(self, x: F64, y: F64) -> Vec2 {
  (across, down) = @placement.point_under(x, y)
  vec2(F32(across), F32(down))
}

pub fn Camera.to_window(self, at: Vec2) -> (F64, F64) {
  (@placement.x + F64(at.x) * @placement.scale, @placement.y + F64(at.y) * @placement.scale)
}

// How far one of the window's pixels reaches in the town.
pub fn Camera.window_pixel(self) -> F32 { F32(1.0 / @placement.scale) }

fn Camera.window(self) -> Vec2 { vec2(F32(@width), F32(@height)) }

pub fn Camera.viewport(self) -> Camera2d {
  Camera2d { top_left: @to_town(0.0, 0.0), size: @window() * @window_pixel() }
}

fn Camera.middle(self) -> Vec2 { @to_town(@width / 2.0, @height / 2.0) }

fn Camera.scale_to_fit(self, size: Vec2) -> F64 { min(@width / F64(size.x), @height / F64(size.y)) }

pub fn Camera.resize(edit self, width: F64, height: F64) {
  if width == @width and height == @height { return }
  self = Camera { width, height, placement: centered(@middle(), @placement.scale, width, height) }
}

// Pans and zooms, without losing the town. `border` is how far the quilt reaches around it.
pub fn Camera.pan_and_zoom(edit self, motion: Motion, border: F32) {
  (low, high) = (Vec2.zero() - border, vec2(map.width, map.height) + border)
  farthest_scale = min(@scale_to_fit(high - low) * 0.8, @placement.scale)

  // A glide may have gone some pixels past the limits to clear the panels, and mustn't snap back.
  past = (@middle() - @middle_within(low, high)).abs() / @window_pixel()
  @placement.follow(motion, min_scale: farthest_scale, max_scale: closest_scale)
  (within, leeway) = (@middle_within(low, high), past * @window_pixel())
  middle = @middle().max(within - leeway).min(within + leeway)
  @placement = centered(middle, @placement.scale, @width, @height)
  @goal = none
}

// The nearest middle from which plenty of this rectangle would show.
fn Camera.middle_within(self, low: Vec2, high: Vec2) -> Vec2 {
  inset = (@viewport().size * 0.25).min((high - low) / 2)
  @middle().max(low + inset).min(high - inset)
}

// A part of the window that style.css leaves clear of the panels.
data Clearing { middle: Vec2, room: Vec2 }

// In a tiny window, the panels leave no room at all.
fn Clearing.new(near: Vec2, far: Vec2) -> Clearing {
  Clearing { middle: (near + far) / 2, room: (far - near).max(vec2(20, 20)) }
}

fn Clearing.window_pixel_to_fit(self, size: Vec2) -> F32 { (size / @room).max_abs_component() }

fn Clearing.centered_on(self, at: Vec2, window_pixel: F32) -> Placement {
  origin = @middle - at / window_pixel
  Placement { x: F64(origin.x), y: F64(origin.y), scale: F64(1 / window_pixel) }
}

// Beside the tally or below it, whichever shows something of this size larger.
fn Camera.clear_of_tally(self, size: Vec2, is_following: Bool) -> Clearing {
  tally = sizes.tally(@window(), is_following)
  far = @window() - vec2(0, sizes.toolbar_height)
  (beside, below) = (Clearing(vec2(tally.x, 0), far), Clearing(vec2(0, tally.y), far))
  if beside.window_pixel_to_fit(size) < below.window_pixel_to_fit(size) { beside } else { below }
}

// A coat's card hides any tally but the full one.
fn Camera.clear_of_card(self) -> Clearing {
  window = @window()
  above_toolbar = window.y - max(window.y * margin_share, sizes.toolbar_height)
  if sizes.is_narrow(window) {
    below_card = sizes.narrow_card_height(window) + margin
    return Clearing(vec2(margin, below_card), vec2(window.x - margin, above_toolbar))
  }

  near = if sizes.has_full_tally(window) {
    vec2(sizes.card_column_width, window.y * margin_share)
  } else {
    vec2(margin, margin)
  }

  Clearing(near, vec2(window.x - sizes.card_column_width, above_toolbar))
}

// Starts gliding until a rectangle just fits clear of the panels.
pub fn Camera.frame(
  edit self,
  low: Vec2,
  high: Vec2,
  has_card: Bool = false,
  is_following: Bool = false,
) {
  clear = if has_card { @clear_of_card() } else { @clear_of_tally(high - low, is_following) }
  window_pixel = max(clear.window_pixel_to_fit(high - low), F32(1.0 / closest_scale))
  @goal = clear.centered_on((low + high) / 2, window_pixel)
}

// Starts gliding until a rectangle is clear of the panels, or stops if it's clear already.
pub fn Camera.bring_into_view(edit self, low: Vec2, high: Vec2) {
  clear = @clear_of_card()
  off_center = (low + high) / 2 - @to_town(F64(clear.middle.x), F64(clear.middle.y))
  slack = (clear.room * @window_pixel() - (high - low)) / 2 - off_center.abs()
  if slack.x >= 0 and slack.y >= 0 {
    @goal = none
    return
  }

  @goal =
    clear.centered_on((low + high) / 2, max(clear.window_pixel_to_fit(high - low), @window_pixel()))
}

pub fn Camera.step(edit self, seconds: F64) {
  goal = @goal else return
  share = 1.0 - (seconds * -4.0).exp()
  @placement.x += (goal.x - @placement.x) * share
  @placement.y += (goal.y - @placement.y) * share
  @placement.scale += (goal.scale - @placement.scale) * share
}
