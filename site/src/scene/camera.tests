test "the whole plot is in view, unstretched, in a window of any shape" {
  (width, height) =
    each((960.0, 600.0), (390.0, 800.0), (2400.0, 700.0), (620.0, 320.0), (300.0, 40.0))
  camera = Camera { width, height }
  (top_left, bottom_right) = (camera.place_at(0.0, 0.0), camera.place_at(width, height))
  expect top_left.x < 0 and top_left.y > 3.6 and bottom_right.x > 10 and bottom_right.y < -2
  diagonal = camera.place_at(100.0, 100.0) - top_left
  expect (diagonal.x + diagonal.y).abs() < 0.001
}

test "zooming keeps the place under the pointer, and zooming out ends at the whole view" {
  var camera = Camera {}
  before = camera.place_at(700.0, 400.0)
  camera.follow(Motion { x: 700.0, y: 400.0, scale: 2.0 })
  expect (camera.place_at(700.0, 400.0) - before).length() < 0.001
  expect camera.view().size * 2 == Camera {}.view().size
  camera.follow(Motion { x: 0.0, y: 0.0, dx: -5000.0, scale: 0.1 })
  expect camera.view() == Camera {}.view()
}

test "at 1120 by 700 a meter is 100 pixels, and no room is left for the toolbar" {
  camera = Camera { width: 1120.0, height: 700.0 }
  expect (camera.place_at(0.0, 0.0) - vec2(-0.6, 4.85)).length() < 0.001
  expect (camera.place_at(1120.0, 700.0) - vec2(10.6, -2.15)).length() < 0.001
}
