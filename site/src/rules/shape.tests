import ./samples { block }

const ramp = Shape { corners: [point(0, 0), point(300, 0), point(0, 100)] }

test "a triangle's weight is a third of the way from its tall end" {
  expect ramp.area() == 15_000
  expect ramp.center_x() == 100
  expect ramp.moved(-700, 40).center_x() == -600
  expect ramp.is_centered_between(99, 101)
  expect not ramp.is_centered_between(100, 300)
  expect not ramp.is_centered_between(0, 100)
}

test "a shape covers its boundary, and nothing beyond it" {
  expect ramp.covers(point(150, 50))
  expect not ramp.covers(point(150, 51))
}

test "clockwise, flat and dented shapes aren't convex" {
  expect ramp.is_convex()
  expect not Shape { corners: ramp.corners.reversed() }.is_convex()
  expect not block(0, 0, 100, 0).is_convex()
  expect not Shape { corners: [point(0, 0), point(90, 0), point(20, 20), point(0, 90)] }.is_convex()
}

test "two blocks are apart just when there's room between them" (x: i8, y: i8) {
  has_room = x > 60 or x < -20 or y > 30 or y < -90
  expect are_apart(block(0, 0, 60, 30), block(x, y, 20, 90)) == has_room
}

test "a widened shape reaches that far to each side at every height, and no higher or lower" {
  wide = ramp.widened(40)
  expect wide.bounds() == Bounds { left: -40, right: 340, bottom: 0, top: 100 }
  expect wide.is_touched_by([point(190, 50)]) and not wide.is_touched_by([point(191, 50)])
  expect wide.is_touched_by([point(-40, 70)]) and not wide.is_touched_by([point(-41, 70)])
  expect not wide.is_touched_by([point(-90, 101), point(90, 101)])
}

test "shapes that cross aren't apart, though neither holds a corner of the other" {
  expect not are_apart(block(0, 40, 100, 20), block(40, 0, 20, 100))
}
