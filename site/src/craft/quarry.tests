import ../rules/pose { Pose }

test "a stone is angular, and is convex however it's turned" (
  seed: u32,
  angle: i16,
  is_flipped: Bool,
) {
  var rng = random.new(seed)
  for kind in Kind.all {
    made = stone(kind, edit rng)
    expect 5 <= made.corners.size <= most_corners
    expect Pose { angle, is_flipped }.applied_to(made).is_convex()

    // A star turns left at every corner too, and the rules would see only its middle.
    expect made.corners.all(corner => made.covers(corner))
  }
}

test "no two of a thousand stones are alike" {
  var rng = random.new(1), seen = Set<Shape>()
  for _ in 0..1000 { seen.add(any_stone(edit rng)) }
  expect seen.size == 1000
}

test "a stone's area and center of weight are those of the points that it covers" {
  var rng = random.new(each(0..12))
  made = Pose { angle: rng.below(3600), x: 700, y: 300 }.applied_to(stone(:cobble, edit rng))
  var count = 0, total_x = 0
  for x in 500..900 {
    for y in 100..500 {
      if made.covers(point(x, y)) { (count, total_x) = (count + 1, total_x + x) }
    }
  }

  expect (made.area() - count).abs() * 100 < count
  expect (made.center_x() - total_x / count).abs() <= 1
}
