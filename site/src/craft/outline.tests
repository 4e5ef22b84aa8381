import ../rules/samples { block }
import ./sample_outlines { wall_with_a_door }

test "a depth is the distance to the nearest edge" {
  wall = wall_with_a_door()
  expect wall.depth_at(1125, 500) == 125.0
  expect wall.depth_at(3000, 1575) == -75.0
  expect wall.depth_at(2100, 500) == -100.0
  expect Outline().is_empty() and not wall.is_empty()
}

test "a stone may bridge a doorway, but not cross it or stick out of the wall" {
  wall = wall_with_a_door()
  expect wall.holds(block(1800, 1000, 1000, 150))
  expect not wall.holds(block(1800, 500, 1000, 150))
  expect wall.holds(block(980, 0, 300, 150))
  expect not wall.holds(block(970, 0, 300, 150))
}

test "an outline stops at the edges of the plot" {
  var all = Outline()
  all.add(block(-5000, -5000, 20_000, 20_000).corners)
  expect all.holds(block(50, 0, 300, 150))
  expect not all.holds(block(0, 0, 300, 150))
  expect not all.holds(block(plot_width - 300, 0, 300, 150))
  expect not all.holds(block(500, plot_height - 150, 300, 150))
}
