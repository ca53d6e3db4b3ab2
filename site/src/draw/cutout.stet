// Everything but the ground is a cutout: a quad, and a shader that cuts its shape out of that.
import gpu { Buffer }
import graphics { RenderPass }
import shading { Quad, Rgba, Vec2 }
import ./weather { Weather }

// `color_at` is given a place in the town, and returns a premultiplied color.
pub trait Cutout {
  quad(self, weather: Weather) -> Quad
  color_at(self, place: Vec2, weather: Weather) -> Rgba
}

pub fn draw<T: Cutout + Plain>(edit pass: RenderPass, cutouts: Buffer<T>, weather: Weather) {
  pass.draw_quads(
    cutouts,
    :premultiplied,
    cutout => cutout.quad(weather),
    (pixel, cutout) => cutout.color_at(pixel.position_2d(), weather),
  )
}

// The cutout that `draw` would leave showing at a place. Its quad has to be a rectangle.
pub fn front_at<T: Cutout + Plain>(cutouts: [T], place: Vec2, weather: Weather) -> T? {
  cutouts.last_where(cutout => covers(cutout, place, weather))
}

pub fn covers<T: Cutout>(cutout: T, place: Vec2, weather: Weather) -> Bool {
  is_inside(cutout.quad(weather), place) and cutout.color_at(place, weather).a > 0.5
}

fn is_inside(quad: Quad, place: Vec2) -> Bool {
  [quad.across, quad.down].all(
    half => (place - quad.center).dot(half).abs() < half.length_squared()
  )
}
