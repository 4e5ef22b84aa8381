import ../rules/shape { Shape }

test "a stone is drawn where the rules put it" (angle: i16, is_flipped: Bool, x: i16, y: i16) {
  (posed, corner) = (Pose { angle, is_flipped, x, y }, point(300, -70))
  exact = posed.applied_to(Shape { corners: [corner] }).corners[0]
  expect (Placement.of_pose(posed).locate(corner) - meters(exact)).length() < 0.001
}

test "the point under a place is the one that appears there" (
  angle: i16,
  is_flipped: Bool,
  x: i16,
) {
  place = Placement.of_pose(Pose { angle, is_flipped, x, y: -1500 })
  expect place.point_under(place.locate(point(300, -70))) == point(300, -70)
}

test "a stone turns the shorter way round" {
  var held = Placement { at: Vec2.zero(), angle: 0.1 }
  held.glide(Placement { at: vec2(1, 0), angle: tau - 0.1 }, 10, 5)
  expect (held.angle + 0.1).abs() < 0.001 and held.at.x > 0.999
}
