// Helpers for tests that look at the page. It always opens on the same town, so a test keeps a twin
// of the world in step with it, to learn where things should be.
import shading { Rgb, Vec2, vec2, vec3 }
import test_tabs { BrowserTab, TestColor, css, open_blank_tab, wait }
import extra/gestures { Motion }
import ../aim
import ../camera { Camera }
import ../journey
import ../map
import ../play
import ../quilt
import ../stage
import ../trip { Strand }
import ../world { World }
import ./moments
import ./pointing

const frames_per_second = 4

// Phones, tablets and desktops, on both sides of each size at which style.css changes the panels.
pub const windows: List<(Int, Int)> = [
  (320, 568), (390, 800), (600, 900), (568, 320), (601, 900), (844, 390), (900, 700), (901, 700),
  (932, 430), (1000, 481), (1920, 1080), (390, 760), (1280, 760), (1024, 1366),
]

const usual_window = (1100, 700)
pub const desktop = (1280, 760)
pub const phone = (390, 760)

pub data Visit { tab: BrowserTab, twin: World, camera: Camera, is_paused: Bool = false }

// The tab only draws during `look`, since its GPU is slow.
pub fn Visit.new(
  pixel_ratio: F64 = 1.0,
  has_touch_screen: Bool = false,
  window: (Int, Int) = usual_window,
) -> Visit {
  tab = open_blank_tab()
  tab.add_gpu()
  if has_touch_screen { tab.add_touch_screen() }
  tab.resize(window.0, window.1, pixel_ratio)
  tab.set_frame_rate(frames_per_second)
  tab.visit("/")
  tab.set_gpu_drawing(false)
  Visit { tab, twin: World(play.seed), camera: Camera(F64(window.0), F64(window.1)) }
}

pub fn paused_at(moment: F64, window: (Int, Int) = usual_window) -> Visit {
  var visit = Visit(window: window)
  visit.wait_until(moment)
  visit.toggle_pause()
  visit
}

pub fn Visit.next_frame(edit self) {
  wait(1s / frames_per_second)
  if not @is_paused { @twin.step(1.0 / frames_per_second) }
  @camera.step(1.0 / frames_per_second)
}

pub fn Visit.toggle_pause(edit self) {
  @tab.click("Pause")
  @is_paused = not @is_paused
}

pub fn Visit.resize(edit self, across: Int, down: Int) {
  @tab.resize(across, down)
  @camera.resize(F64(across), F64(down))
  @next_frame()
}

// Waits for the camera to glide, and for a journey to be sewn.
pub fn Visit.settle(edit self) {
  for _ in 0..3 * frames_per_second { @next_frame() }
}

pub fn Visit.show_whole_town(edit self) {
  @tab.click("Whole town")
  margin = min(quilt.reach(@twin.town.quilt.size) + 8, 45)
  @camera.frame(
    Vec2.zero() - margin,
    vec2(map.width, map.height) + margin,
    has_card: @tab.count(css(".story")) == 1,
    is_following: @twin.followed() is not none,
  )

  @settle()
}

// Opens a coat's card, by a touch on a part of it that shows.
pub fn Visit.touch_coat(edit self, id: Size) {
  middle = @twin.stage.coats[id].spot(F32(@twin.clock)).at
  @pan_to(middle)
  across = List
    .filled_by(41, k => middle + vec2(F32(k - 20) / 30, 0))
    .filter(at => aim.coat_in_town(@twin, at, 0) == id)
  @touch(across[across.size / 2])
  @bring_journey_into_view(id)
}

pub fn Visit.bring_journey_into_view(edit self, id: Size) {
  (low, high) = journey.bounds(@twin, id)
  @camera.bring_into_view(low, high)
  @settle()
}

pub fn Visit.follow(edit self, id: Size) {
  @touch_coat(id)
  @tab.click("Follow")
  @twin.follow(id)
}

pub fn Visit.turn_switch(edit self) {
  @tab.click("Onward only")
  @twin.set_onward_only(not @twin.is_onward_only())
}

pub fn Visit.look(edit self) {
  @tab.set_gpu_drawing(true)
  @next_frame()
  @tab.set_gpu_drawing(false)
}

pub fn Visit.wait_until(edit self, moment: F64) {
  require not @is_paused and moment >= moments.now(@twin)

  while moments.now(@twin) < moment { @next_frame() }
}

// Lets a paused town run on, and pauses it again.
pub fn Visit.run_until(edit self, moment: F64) {
  @toggle_pause()
  @wait_until(moment)
  @toggle_pause()
}

// Presses the arrows, each of which moves a tenth of the window, to bring a place toward its
// middle.
pub fn Visit.pan_to(edit self, at: Vec2) {
  for (key, across, down) in [
    ("left", -1.0, 0.0), ("right", 1.0, 0.0), ("up", 0.0, -1.0), ("down", 0.0, 1.0),
  ] {
    (x, y) = @camera.to_window(at)
    (wide, tall) = (@camera.width, @camera.height)
    tenths = ((x / wide - 0.5) * across + (y / tall - 0.5) * down) * 10.0
    motion = Motion { x: 0.0, y: 0.0, dx: across * wide / -10.0, dy: down * tall / -10.0 }
    for _ in 0..tenths.to_int_clamped(0, 99) {
      @tab.press_in(css("canvas"), key)
      @camera.pan_and_zoom(motion, quilt.reach(@twin.town.quilt.size))
    }
  }
}

// Whether a place is in the window, and at least this many pixels in from its edges.
pub fn Visit.is_in_window(
  self,
  at: Vec2,
  sides: F64 = 0.0,
  top: F64 = 0.0,
  bottom: F64 = 0.0,
) -> Bool {
  (x, y) = @camera.to_window(at)
  sides < x < @camera.width - sides and top < y < @camera.height - bottom
}

// Whether a place is far enough into the window to read the pixels around it.
pub fn Visit.shows(self, at: Vec2) -> Bool {
  @is_in_window(at, sides: 30.0, top: 10.0, bottom: 30.0)
}

// Whether a place is between the tally and the card, and above the toolbar. On a phone, none is.
pub fn Visit.can_reach(self, at: Vec2) -> Bool {
  @is_in_window(at, sides: 310.0, top: 10.0, bottom: 130.0)
}

// Whether a place is in view, with no yarn, letter or flying coat in front of it, other than
// `coat`.
pub fn Visit.is_uncovered(self, at: Vec2, coat: Size? = none) -> Bool {
  // Coats are drawn over the yarn.
  if not @is_clear_of_yarn(at, if coat is none { 0.7 } else { 0 }) { return false }
  now = F32(@twin.clock)
  for id, trip in @twin.stage.coats {
    if id != coat and now < trip.arrives and (trip.spot(now).at - at).length() < 2.2 {
      return false
    }
  }

  @twin.post.letters.all(letter => (letter.trip.spot(now).at - at).length() > 1.2)
}

pub fn Visit.is_clear_of_yarn(self, at: Vec2, margin: F32) -> Bool {
  strands = @twin.ties.pairs().map(((a, b)) => stage.strand_between(@twin.layout, a, b))
  @shows(at) and is_clear_of(strands, at, margin)
}

pub fn is_clear_of(strands: [Strand], at: Vec2, margin: F32) -> Bool {
  for strand in strands {
    for step in 0..=150 {
      if (strand.point(F32(step) / 150) - at).length() < margin { return false }
    }
  }

  true
}

// A place that's this many of the window's pixels from the middle of a coat's hoop.
pub fn Visit.in_hoop(self, coat: Size, off: Vec2 = Vec2.zero()) -> Vec2 {
  pointing.hoop_middle(coat, @twin, @camera) + off * @camera.window_pixel()
}

pub fn Visit.point_at(self, at: Vec2) {
  (x, y) = @camera.to_window(at)
  @tab.point_at(css("canvas"), x, y)
}

pub fn Visit.touch(self, at: Vec2) { @drag(at, at) }

pub fn Visit.drag(self, from: Vec2, to: Vec2) {
  @point_at(from)
  @tab.pointer_down()
  @point_at(to)
  @tab.pointer_up()
}

// Drags from one house to another, and pans to each in turn, since they may be far apart.
pub fn Visit.tie(edit self, a: Size, b: Size) {
  (from, to) = (@twin.layout.houses[a].middle(), @twin.layout.houses[b].middle())
  @pan_to(from)
  @point_at(from)
  @tab.pointer_down()
  @pan_to(to)
  @point_at(to)
  @tab.pointer_up()
  _ = @twin.tie(a, b)
}

pub fn Visit.tab_to_town(self) {
  for _ in 0..20 {
    @tab.press("shift+tab")
    if @tab.is_focused(css("canvas")) { return }
  }

  panic("Tab doesn't reach the town")
}

// Holds and then taps the arrows, until the keyboard's needle is within two pixels of a place.
pub fn Visit.steer_to(self, at: Vec2) {
  ((x, y), needle) = (@camera.to_window(at), @tab.bounding_box(css(".needle")))
  @tab.key_down("shift")
  for (pixels, back, forward) in [
    (x - needle.x - needle.width / 2.0, "left", "right"),
    (y - needle.y - needle.height / 2.0, "up", "down"),
  ] {
    key = if pixels < 0.0 { back } else { forward }
    taps = (pixels.abs() / 3.0).round().to_int_clamped()
    if taps == 0 { continue }
    @tab.key_down(key)
    for _ in 0..(taps - 1) / 4 { @tab.key_repeat(key) }
    @tab.key_up(key)
    for _ in 0..(taps - 1) % 4 { @tab.press(key) }
  }

  @tab.key_up("shift")
}

pub fn Visit.color(self, at: Vec2) -> TestColor {
  (x, y) = @camera.to_window(at)
  @tab.color_at(css("canvas"), x, y)
}

// Whether each channel of the pixel is within a tenth of this color's.
pub fn Visit.has_color(self, at: Vec2, expected: Rgb) -> Bool {
  (channels(@color(at)) - expected.to_srgb().opaque().xyz()).max_abs_component() < 0.1
}

// Whether the pixel is a strong color of this hue. A print makes a cloth lighter or darker, but
// keeps its hue.
pub fn Visit.has_hue(self, at: Vec2, expected: Rgb) -> Bool {
  (seen, wanted) =
    (without_gray(channels(@color(at))), without_gray(expected.to_srgb().opaque().xyz()))
  seen.length() > 0.06 and seen.normalize_or_zero().dot(wanted.normalize_or_zero()) > 0.9
}

fn channels(seen: TestColor) -> shading.Vec3 { vec3(F32(seen.r), F32(seen.g), F32(seen.b)) / 255 }

fn without_gray(color: shading.Vec3) -> shading.Vec3 { color - (color.x + color.y + color.z) / 3 }
