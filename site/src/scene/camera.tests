test "the whole plot is in view, unstretched, in a window of any shape" {
  (width, height) = each((960.0, 600.0), (390.0, 800.0), (2400.0, 700.0))
  camera = Camera { width, height }
  (top_left, bottom_right) = (camera.place_at(0.0, 0.0), camera.place_at(width, height))
  expect top_left.x < 0 and top_left.y > 3.6 and bottom_right.x > 10 and bottom_right.y < -2
  diagonal = camera.place_at(100.0, 100.0) - top_left
  expect (diagonal.x + diagonal.y).abs() < 0.001
}
