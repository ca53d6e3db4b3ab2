// The page's state, and what the viewer's gestures do to it.
import shading { Vec2, vec2 }
import extra/gestures
import ./aim { Sight }
import ./camera { Camera }
import ./draw/spotlight { Spotlight }
import ./hand { Drag, Outcome, Tool }
import ./journey
import ./map
import ./outlook { Outlook }
import ./quilt
import ./skipping
import ./world { World }

pub const seed = 1
const hurried_pace = 4.0

pub var world = World(seed)
pub var camera = Camera(1.0, 1.0)
pub var tool = Tool.tie
pub var drag: Drag? = none
pub var lit: Spotlight? = none
pub var is_paused = false
pub var is_hurried = false

// The followed coat's outlook, and the version of the world that it was worked out for.
pub var ahead: Outlook? = none
var ahead_version = outlook.version(@world)

// What the latest drag did, for a few seconds after it ends.
pub var outcome: Outcome? = none

// The needle stands in for the pointer, for someone who's using the keyboard.
pub var has_needle = false
var needle_from_middle = (0.0, 0.0)

var pointers = gestures.Pointers.new()

// A Sight borrows the world, so it can be lent but not returned.
pub fn with_sight<T: Owned>(look: fn(Sight) -> T) -> T {
  look(Sight { world: @world, camera: @camera, lit: @lit, ahead: @ahead })
}

// Moves everything on by one frame, in a window of this size.
pub fn step(seconds: F64, width: F64, height: F64) {
  if not @is_paused {
    @world.step(if @is_hurried { seconds * hurried_pace } else { seconds })
  }

  look_ahead()
  @camera.resize(width, height)
  @camera.step(seconds)
  if edit @drag is some(drag) { drag.age += seconds }
  if edit @lit is some(lit) { lit.age += F32(seconds) }
}

pub fn choose(chosen: Tool) { (@tool, @outcome) = (chosen, none) }

pub fn toggle_pause() { @is_paused = not @is_paused }

pub fn toggle_hurry() { (@is_hurried, @is_paused) = (not @is_hurried, false) }

// ## The camera

pub fn open_camera(width: F64, height: F64) { @camera = Camera(width, height) }

fn border() -> F32 { quilt.reach(@world.town.quilt.size) }

pub fn move_camera(motion: gestures.Motion) { @camera.pan_and_zoom(motion, border()) }

// The quilt grows without end, so this shows only its inner rings.
pub fn show_whole_town() {
  margin = min(border() + 8, 45)
  @camera.frame(
    Vec2.zero() - margin,
    vec2(map.width, map.height) + margin,
    has_card: @lit is not none,
    is_following: @world.followed() is not none,
  )
}

// ## Journeys

pub fn light_up(coat: Size?) {
  @lit = coat.map(id => Spotlight { coat: id })
  (low, high) = journey.bounds(@world, coat else return)
  @camera.bring_into_view(low, high)
}

fn touch(x: F64, y: F64) {
  @drag = none
  light_up(with_sight(sight => sight.touched_coat((x, y))))
}

// ## Following

pub fn follow(coat: Size) {
  @world.follow(coat)
  look_ahead()
}

pub fn stop_following() {
  @world.stop_following()
  look_ahead()
}

pub fn set_onward_only(is_on: Bool) {
  @world.set_onward_only(is_on)
  look_ahead()
}

pub fn skip_ahead() {
  coat = @world.followed() else return
  skipping.skip_ahead(edit @world, coat)
  (@is_paused, @outcome) = (true, none)
  look_ahead()
  light_up(coat)
}

// A weave makes many ties between two frames, so this isn't done for each.
fn look_ahead() {
  version = outlook.version(@world)
  if version != @ahead_version { (@ahead, @ahead_version) = (outlook.of(@world), version) }
}

// ## The pointer

// A second finger or another button always moves the camera, whatever the tool.
pub fn press(event: PointerEvent) {
  @pointers.press(event)
  @has_needle = false
  is_plain = event.button == 0 and @pointers.count() == 1
  @drag = if is_plain { take_hold((event.x, event.y)) } else { none }
}

fn take_hold(pointer: (F64, F64)) -> Drag? {
  with_sight(sight => Drag.start(@tool, pointer, sight))
}

pub fn move(event: PointerEvent) {
  motion = @pointers.move(event) else return
  if edit @drag is some(drag) {
    drag.move_to((event.x, event.y), @camera, edit @world)
  } else {
    move_camera(motion)
  }
}

pub fn lift(event: PointerEvent) {
  if @pointers.lift(event) { touch(event.x, event.y) } else { let_go() }
}

fn let_go() {
  var ended = @drag.take() else return
  target = with_sight(sight => ended.target(sight))
  ended.finish(target, edit @world)
  look_ahead()
  if ended.outcome != Outcome {} { report(ended.outcome) }
}

pub fn cancel(event: PointerEvent) {
  @pointers.cancel(event)
  @drag = none
}

action report(latest: Outcome) {
  restart if running

  @outcome = latest
  await sleep(5s)
  @outcome = none
}

// ## The keyboard

// Where the needle is in the window.
pub live needle = (
  (@camera.width / 2.0 + @needle_from_middle.0).clamp(0.0, @camera.width),
  (@camera.height / 2.0 + @needle_from_middle.1).clamp(0.0, @camera.height),
)

pub fn show_needle() { @has_needle = true }

pub fn put_needle_away() {
  if @has_needle { (@has_needle, @drag) = (false, none) }
}

pub fn press_key(event: KeyEvent) {
  is_plain = not (event.ctrl or event.alt or event.meta) and @pointers.count() == 0
  if is_plain and use_needle(event) {
    show_needle()
    event.prevent_default()
  } else if gestures.key(event, @camera.width, @camera.height) is some(motion) {
    move_camera(motion)
  }
}

// Returns whether the key is one of the needle's.
fn use_needle(event: KeyEvent) -> Bool {
  stride = if event.repeat { 12.0 } else { 3.0 }
  match event.key {
    "ArrowLeft" if event.shift => move_needle(-stride, 0.0)
    "ArrowRight" if event.shift => move_needle(stride, 0.0)
    "ArrowUp" if event.shift => move_needle(0.0, -stride)
    "ArrowDown" if event.shift => move_needle(0.0, stride)
    " " | "Enter" if event.repeat => {}
    " " | "Enter" if @drag is not none => let_go()
    " " => @drag = take_hold(@needle)
    "Enter" => touch(@needle.0, @needle.1)
    "Escape" if @drag is not none => @drag = none
    else => return false
  }

  true
}

fn move_needle(across: F64, down: F64) {
  (x, y) = @needle
  @needle_from_middle = (x + across - @camera.width / 2.0, y + down - @camera.height / 2.0)
  to = @needle
  if edit @drag is some(drag) { drag.move_to(to, @camera, edit @world) }
}
