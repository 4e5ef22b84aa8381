import ../rules/pose { Pose }

test "a stone is angular, and is convex however it's turned" (
  seed: u32,
  angle: i16,
  is_flipped: Bool,
) {
  var rng = random.new(seed)
  for kind in Kind.all {
    made = stone(kind, edit rng)
    expect 5 <= made.corners.size <= most_corners
    expect Pose { angle, is_flipped }.applied_to(made).is_convex()
  }
}

test "no two of a thousand stones are alike" {
  var rng = random.new(1), seen = Set<Shape>()
  for _ in 0..1000 { seen.add(any_stone(edit rng)) }
  expect seen.size == 1000
}
