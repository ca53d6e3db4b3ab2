import shading { vec2 }
import ../helpers/visits
import ../map

test "in any window, pins mark the whole town all autumn, but not the opening view or the summer" {
  for (width, height) in visits.windows {
    var camera = Camera(F64(width), F64(height))
    expect strength(24.5, camera) == 0
    camera.frame(vec2(0, 0), vec2(map.width, map.height))
    camera.step(9.0)
    expect [15.0, 24.5, 33.0, 59.0].all(clock => strength(clock, camera) == 1)
    expect [3.0, 10.0, 38.0].all(clock => strength(clock, camera) == 0)
  }
}
