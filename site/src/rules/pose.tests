const ramp = Shape { corners: [point(0, 0), point(300, 0), point(0, 100)] }

test "a quarter turn is counterclockwise, and comes before the move" {
  turned = Pose { angle: 900, x: 10, y: 20 }.applied_to(ramp)
  expect turned.corners == [point(10, 20), point(10, 320), point(-90, 20)]
}

test "a flip swaps left and right" {
  expect Pose { is_flipped: true }.applied_to(ramp).center_x() == -100
}

test "any pose keeps a stone convex, and keeps its size but for rounding" (
  angle: i16,
  is_flipped: Bool,
) {
  turned = Pose { angle, is_flipped }.applied_to(ramp)
  expect turned.is_convex()
  expect (turned.area() - ramp.area()).abs() <= 150
}
