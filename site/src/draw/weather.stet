// What the time of year does to the picture. Every shader is given the same Weather.
import shading { Rgb, rgb, smoothstep, white }
import ../calendar

// `time` is the town's clock. `canvas_pixel` is how far one of the canvas's pixels reaches in the
// town, which on a fine screen is less than one of the window's. The others run from 0 to 1:
// `blossom` in spring, `turned` as the leaves turn, `bare` once they've fallen, and `dusk` through
// the dark of winter.
pub data Weather {
  time: F32,
  canvas_pixel: F32,
  blossom: F32,
  turned: F32,
  bare: F32,
  snow: F32,
  dusk: F32,
  light: Rgb,
}

pub fn Weather.new(clock: F64, canvas_pixel: F32) -> Weather {
  day = F32(calendar.time_of_year(clock))
  turned = max(smoothstep(13, 18, day), smoothstep(0.5, 0, day))
  dusk = max(smoothstep(31.5, 35, day), smoothstep(2, 0, day))
  Weather {
    time: F32(clock),
    canvas_pixel,
    blossom: smoothstep(9, 5.5, day),
    turned,
    bare: max(smoothstep(28, 33.5, day), smoothstep(3.5, 0.5, day)),
    snow: max(smoothstep(31.5, 36, day), smoothstep(3, 0, day)),
    dusk,
    light: white.mix(rgb(1.03, 0.97, 0.88), turned).mix(rgb(0.2, 0.27, 0.5), dusk),
  }
}

// Children and coats are kept brighter than the town, so that their colors show after dark.
pub fn Weather.lamplight(self) -> Rgb { @light.mix(white, 0.85) }

test "snow lies only in winter, and the year has no jump where it wraps around" {
  expect Weather(38.0, 1).snow == 1 and Weather(10.0, 1).snow == 0 and Weather(25.0, 1).snow == 0
  (late, early) = (Weather(43.999, 1), Weather(44.001, 1))
  expect (late.snow - early.snow).abs() < 0.01 and (late.light.r - early.light.r).abs() < 0.01
}
