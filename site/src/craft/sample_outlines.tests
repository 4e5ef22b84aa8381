// Outlines for the tests to build in.
import ../rules/samples { block }
import ./outline { Outline }

// It runs from x = 1000 to 4000, and is 1500 high. The door is from 2000 to 2600, and 1000 high.
pub fn wall_with_a_door() -> Outline {
  var wall = Outline()
  wall.add(block(1000, -400, 3000, 1900).corners)
  wall.cut(block(2000, -400, 600, 1400).corners)
  wall
}
