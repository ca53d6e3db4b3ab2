// How much of the window the panels cover, in its pixels, so that the camera can keep clear of
// them. Each number has to match the rule of style.css that its comment names. A height that's said
// to be measured comes from a panel's text, and has a little to spare.
import shading { Vec2, vec2 }

// `@media (width <= 600px)`, in which the tally and the card span the top of the window.
pub fn is_narrow(window: Vec2) -> Bool { window.x <= 600 }

// `@media (height <= 480px)`.
fn is_short(window: Vec2) -> Bool { window.y <= 480 }

// Outside `@media (width <= 900px), (height <= 480px)`, the tally has its news and its chart, and
// stays while a card is open.
pub fn has_full_tally(window: Vec2) -> Bool { window.x > 900 and not is_short(window) }

// `.toolbar` and its line of help, measured from the bottom of the window.
pub const toolbar_height: F32 = 130

// The `width` of `.tally`, with its `inset` to either side.
const tally_width: F32 = 262 + 2 * 12

// `.tally`, measured from the top of the window. In a narrow one, its lines wrap below 390 pixels.
const full_tally_height: F32 = 330
const brief_tally_height: F32 = 210
const narrow_tally_height: F32 = 116
const wrapped_tally_height: F32 = 150

// `.tally .followed`, measured on a touch screen, where it's tallest.
const followed_button_height: F32 = 42

// The `width` of `.story` and its `inset`, with a gap. The full tally fits in as much.
pub const card_column_width: F32 = 290 + 12 + 18

// How far the tally reaches from the window's top left corner.
pub fn tally(window: Vec2, is_following: Bool) -> Vec2 {
  button = vec2(0, if is_following { followed_button_height } else { 0 })
  if is_narrow(window) {
    return vec2(window.x, if window.x < 390 { wrapped_tally_height } else { narrow_tally_height })
      + button
  }

  vec2(tally_width, if has_full_tally(window) { full_tally_height } else { brief_tally_height })
    + button
}

// The two `max-height`s that `.story` has in a narrow window, under "The card's height". This
// leaves out its `inset` and `--for-forecast`, which have to fit in the camera's margin.
pub fn narrow_card_height(window: Vec2) -> F32 {
  if is_short(window) { window.y * 0.3 + 24 } else { max(window.y * 0.3 + 40, 220) }
}
