import random
import ../rules/pose { Pose }
import ../rules/samples { block, brick_seat, resting }
import ../rules/shape { are_apart }
import ./quarry
import ./sample_outlines { wall_with_a_door }

test "a depth is the distance to the nearest edge" {
  wall = wall_with_a_door()
  expect wall.depth_at(1125, 500) == 125.0
  expect wall.depth_at(3000, 1575) == -75.0
  expect wall.depth_at(2100, 500) == -100.0
  expect Outline().is_empty() and not wall.is_empty()
}

test "a stone may bridge a doorway, but not cross it or stick out of the wall" {
  wall = wall_with_a_door()
  expect wall.holds(block(1800, 1000, 1000, 150))
  expect not wall.holds(block(1800, 500, 1000, 150))
  expect wall.holds(block(980, 0, 300, 150))
  expect not wall.holds(block(970, 0, 300, 150))
}

test "an outline stops at the edges of the plot" {
  var all = Outline()
  all.add(block(-5000, -5000, 20_000, 20_000).corners)
  expect all.holds(block(50, 0, 300, 150))
  expect not all.holds(block(0, 0, 300, 150))
  expect not all.holds(block(plot_width - 300, 0, 300, 150))
  expect not all.holds(block(500, plot_height - 150, 300, 150))
}

test "a seat is held only if its wedge is too" {
  (wall, over_the_door) = (wall_with_a_door(), brick_seat(1950, 1000, 0))
  expect wall.holds_seat(over_the_door) and not wall.holds_seat(brick_seat(1950, 900, 0))
  expect wall.holds_seat(Seat { ..over_the_door, wedge: resting(1950, 950, 50, 49) })
  expect not wall.holds_seat(Seat { ..over_the_door, wedge: resting(2100, 950, 50, 49) })
}

// The grid rounds off the outline's corners, so the answer may go either way from 10 to 50 mm out.
test "a block is held if it's inside the outline, and not if it's 50 mm out" {
  wall = wall_with_a_door()
  for left in 800..4000 by 13 {
    for bottom in 0..1600 by 17 {
      (right, top) = (left + 300, bottom + 100)
      into_door = min(min(right - 2000, 2600 - left), 1000 - bottom)
      excess = max(max(1000 - left, right - 4000), max(top - 1500, into_door))
      if excess <= 10 { expect wall.holds(block(left, bottom, 300, 100)) }
      if excess >= 50 { expect not wall.holds(block(left, bottom, 300, 100)) }
    }
  }
}

// This goes by the opening as it was drawn, and not by the grid. Its heart is what's left within
// the leeway and one square of the grid.
test "no part of a stone that's held is well inside an opening, whatever their sizes" (seed: u32) {
  var rng = random.new(seed), wall = Outline()
  (left, bottom) = (rng.between(2000, 2100), rng.between(1500, 1600))
  (width, height) = (rng.between(153, 400), rng.between(153, 400))
  opening = block(left, bottom, width, height)
  heart = block(left + 76, bottom + 76, width - 152, height - 152)
  wall.add(block(500, -400, 4000, 3800).corners)
  wall.cut(opening.corners)
  for _ in 0..200 {
    (x, y) = (left + rng.between(-300, 700), bottom + rng.between(-300, 700))
    stone = Pose { angle: rng.below(3600), x, y }.applied_to(quarry.any_stone(edit rng))
    if are_apart(stone, opening) { expect wall.holds(stone) }
    if not are_apart(stone, heart) { expect not wall.holds(stone) }
  }
}

test "the plot around an opening holds just the stones that a wall with that opening does" (
  seed: u32,
) {
  var rng = random.new(seed), wall = Outline()
  opening = Pose { angle: rng.below(3600), x: 2500, y: 1700 }.applied_to(quarry.any_stone(edit rng))
  wall.add(block(500, -400, 4000, 3800).corners)
  wall.cut(opening.corners)
  rest = Outline.around(opening)
  for _ in 0..200 {
    (x, y) = (rng.between(2000, 3000), rng.between(1200, 2200))
    stone = Pose { angle: rng.below(3600), x, y }.applied_to(quarry.any_stone(edit rng))
    expect rest.holds(stone) == wall.holds(stone)
  }
}
