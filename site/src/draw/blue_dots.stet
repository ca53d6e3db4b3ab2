// From far away, children are too small to see. So in autumn, each who has no coat is marked by a
// blue dot. It has a white middle if a coat is on its way.
import gpu { Buffer }
import graphics { RenderPass }
import shading { Quad, smoothstep, sqrt, srgb, white }
import ../calendar
import ../camera { Camera }
import ./children { Doll, not_this_year }
import ./cloth { Layers, disk }
import ./weather { Weather }

pub const blue = srgb(0x1240f0)

// From 0 to 1. It goes by how much of the town is in view, so that it suits any window.
pub fn strength(clock: F64, camera: Camera) -> F32 {
  (day, seen) = (F32(calendar.time_of_year(clock)), camera.viewport().size)
  (starts, ends) = (F32(calendar.Season.autumn.starts), F32(calendar.Season.autumn.ends))
  smoothstep(starts - 1, starts, day) * smoothstep(ends + 1.5, ends, day)
    * smoothstep(210, 300, sqrt(seen.x * seen.y))
}

pub fn draw(
  edit pass: RenderPass,
  dolls: Buffer<Doll>,
  amount: F32,
  window_pixel: F32,
  weather: Weather,
) {
  radius = max(1.15, window_pixel * 1.4)
  pass.draw_quads(
    dolls,
    :premultiplied,
    doll => Quad.square(
      doll.trip.to.at,
      if weather.time < doll.warm_from { radius * 2 } else { 0 },
    ),
    (pixel, doll) => {
      shape = disk(pixel.position_2d() - doll.trip.to.at, radius)
      var layers = Layers { pixel: weather.canvas_pixel }
      layers.lay(shape, blue)
      if doll.warm_from < not_this_year { layers.lay(shape + radius * 0.42, white) }
      layers.color * amount
    },
  )
}
