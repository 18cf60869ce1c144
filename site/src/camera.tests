fn is_near(a: Vec2, b: Vec2) -> Bool { (a - b).length() < 0.01 }

test "what's under the pointer stays under it, through a drag and a zoom" {
  var camera = Camera(vec2(200, 150), 100)
  held = camera.to_town(vec2(0.2, 0.3))
  expect is_near(held, vec2(152, 130))
  camera.pan_and_zoom(vec2(0.6, 0.5), vec2(0.4, 0.2), 2)
  expect is_near(camera.to_window(held), vec2(0.6, 0.5))
    and is_near(camera.view().size, vec2(80, 50))
}

test "the town can't be lost" {
  var camera = Camera(vec2(200, 150), 100)
  camera.pan_and_zoom(vec2(0.5, 0.5), vec2(50, -50), 0.001)
  expect (camera.center, camera.span) == (vec2(0, 340), 600)
}

test "a glide ends with the whole rectangle in view, in a wide window or a tall one" {
  var camera = Camera(vec2(0, 0), 30)
  camera.resize(each(0.5, 2.5))
  camera.glide(plan.size / 2, plan.size, 60)
  spare = camera.view().size - plan.size
  expect min(spare.x, spare.y).abs() < 0.01
}

test "a drag doesn't zoom in, even from farther off than a zoom can go" {
  var camera = Camera(vec2(200, 150), 900)
  camera.pan_and_zoom(vec2(0.5, 0.5), vec2(0.01, 0), each(1, 0.5))
  expect camera.span == 900
}

test "panels that meet or overlap still leave a view of the town" {
  var camera = Camera(vec2(200, 150), 100)
  camera.resize(2, clear: Strip { top: 0.5, bottom: each(0.5, 0.2) })
  points = [vec2(200, 100), vec2(200, 200)]
  camera.frame(points, Vec2.zero(), points, 60)
  expect is_near(camera.to_window(points[0]), vec2(0.5, 0.5))
    and is_near(camera.to_window(points[1]), vec2(0.5, 0.75))
}
