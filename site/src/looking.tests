// Helpers for tests that look at the page. It always opens on the same town, so a test can make its
// own copy of the world to learn where things should be.
import shading { Rgb, Vec2 }
import test_tabs { BrowserTab, TestColor, css, open_blank_tab, wait }
import ./camera { Camera }

const width = 1100
const height = 700

// The tab only draws while `look` is running, since its GPU is slow.
pub fn open_town() -> BrowserTab {
  tab = open_blank_tab()
  tab.add_gpu()
  tab.resize(width, height)
  tab.set_frame_rate(5)
  tab.visit("/")
  tab.set_gpu_drawing(false)
  wait(400ms)
  tab
}

pub fn look(tab: BrowserTab) {
  tab.set_gpu_drawing(true)
  wait(200ms)
  tab.set_gpu_drawing(false)
}

pub fn in_window(at: Vec2) -> (F64, F64) { Camera(width, height).to_window(at) }

// Whether a place is in the opening view, and clear of the panels.
pub fn is_in_view(at: Vec2) -> Bool {
  (x, y) = in_window(at)
  340.0 < x < width - 340 and 20.0 < y < height - 150
}

pub fn color(tab: BrowserTab, at: Vec2) -> TestColor {
  (x, y) = in_window(at)
  tab.color_at(css("canvas"), x, y)
}

// How far a pixel is from a color, out of 255, in the channel that differs most. The weave of the
// cloth accounts for about 15.
pub fn difference(seen: TestColor, expected: Rgb) -> Int {
  css_color = expected.to_srgb() * 255
  [F32(seen.r) - css_color.r, F32(seen.g) - css_color.g, F32(seen.b) - css_color.b]
      .map(gap => gap.abs().to_int_clamped())
      .max()
    else 0
}
