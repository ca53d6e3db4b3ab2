import shading { vec2 }
import ../helpers/moments
import ../helpers/visits
import ../map

test "in any window, blue dots mark the whole town all autumn, but not the opening view or the summer" {
  for (width, height) in visits.windows {
    var camera = Camera(F64(width), F64(height))
    expect strength(moments.clock_at(moments.opening), camera) == 0
    camera.frame(vec2(0, 0), vec2(map.width, map.height))
    camera.step(9.0)
    expect [moments.autumn - moments.years(1), moments.opening, moments.winter, moments.autumn].all(
      moment => strength(moments.clock_at(moment), camera) == 1
    )
    expect [moments.winter + 5.0, moments.spring + 3.0, moments.summer + 3.0].all(
      moment => strength(moments.clock_at(moment), camera) == 0
    )
  }
}
