test "zooming keeps the place under the pointer where it is" {
  var camera = Camera(1000.0, 600.0)
  (under, window_pixel) = (camera.to_town(700.0, 400.0), camera.window_pixel())
  camera.pan_and_zoom(Motion { x: 700.0, y: 400.0, scale: 2.0 }, 20)
  expect (camera.to_town(700.0, 400.0) - under).length() < 0.01
  expect (camera.window_pixel() * 2 - window_pixel).abs() < 0.0001
}

test "no drag can lose the town" {
  var camera = Camera(1000.0, 600.0)
  camera.pan_and_zoom(Motion { x: 0.0, y: 0.0, dx: 90_000.0, dy: -90_000.0 }, 20)
  expect (camera.to_town(250.0, 450.0) - vec2(-20, 280)).length() < 0.01
}

test "it glides until a rectangle just fits beside the tally, and a resize keeps its middle" {
  var camera = Camera(1000.0, 600.0)
  camera.frame(vec2(100, 100), vec2(300, 140))
  for _ in 0..300 { camera.step(1.0 / 60.0) }
  expect (camera.to_town(286.0, 235.0) - vec2(100, 120)).length() < 0.01
  expect (camera.to_town(1000.0, 235.0) - vec2(300, 120)).length() < 0.01
  middle = camera.to_town(500.0, 300.0)
  camera.resize(400.0, 800.0)
  expect (camera.to_town(200.0, 400.0) - middle).length() < 0.01
}

test "it moves only for what isn't in view, and never zooms in for that" {
  var camera = Camera(1200.0, 700.0)
  (middle, window_pixel) = (camera.middle(), camera.window_pixel())
  camera.bring_into_view(middle, middle + 5)
  expect camera.goal is none
  camera.bring_into_view(vec2(400, 200), vec2(402, 202))
  camera.step(9.0)
  expect (camera.middle() - vec2(401, 201)).length() < 0.01
    and (camera.window_pixel() - window_pixel).abs() < 0.001
  camera.bring_into_view(vec2(0, 100), vec2(440, 110))
  camera.step(9.0)
  expect (camera.to_window(vec2(0, 100)).0 - 320.0).abs() < 1.0
}

test "on a phone that's held sideways, a wide journey stops short of the coat's card" {
  var camera = Camera(844.0, 390.0)
  camera.bring_into_view(vec2(100, 100), vec2(300, 110))
  camera.step(9.0)
  expect camera.to_window(vec2(300, 110)).0 < 844.0 - 302.0
}

test "a journey that's in view stays there, though the camera was gliding to another" {
  var camera = Camera(1200.0, 700.0)
  camera.bring_into_view(vec2(400, 200), vec2(402, 202))
  camera.step(0.1)
  touched = camera.middle()
  camera.bring_into_view(touched - 1, touched + 1)
  camera.step(9.0)
  expect (camera.middle() - touched).length() < 0.01
}

test "the town doesn't jump when it's dragged from beside the panels" {
  (width, height) = each((1280.0, 760.0), (390.0, 760.0), (844.0, 390.0), (1024.0, 1366.0))
  var camera = Camera(width, height)
  camera.frame(vec2(-28, -28), vec2(468, 288), has_card: each(false, true))
  camera.step(9.0)
  (x, y) = camera.to_window(Vec2.zero())
  camera.pan_and_zoom(Motion { x: 0.0, y: 0.0, dx: each(-1.0, 1.0), dy: each(-1.0, 1.0) }, 20)
  (moved_x, moved_y) = camera.to_window(Vec2.zero())
  expect (moved_x - x).abs() < 1.01 and (moved_y - y).abs() < 1.01
}
