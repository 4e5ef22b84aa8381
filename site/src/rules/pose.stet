// How a stone is turned, and where it's put.
import math { tau }
import ./shape { Shape, point }

// Angles are counterclockwise, in tenths of a degree.
pub const full_turn = 3600

// A flipped stone has been turned to show its other face, which swaps its left and right.
pub data Pose { angle: Int = 0, is_flipped: Bool = false, x: Int = 0, y: Int = 0 }

pub fn radians(angle: Int) -> F64 { F64(angle) * tau / F64(full_turn) }

pub fn nearest(value: F64) -> Int {
  value.round().to_int() else panic("not a length or an angle")
}

// Flips the shape, turns it about the origin, and then moves it.
pub fn Pose.applied_to(self, shape: Shape) -> Shape {
  (cos, sin) = (radians(@angle).cos(), radians(@angle).sin())
  var corners = shape.corners.map(corner => {
    (x, y) = (F64(if @is_flipped { -corner.x } else { corner.x }), F64(corner.y))
    point(@x + nearest(x * cos - y * sin), @y + nearest(x * sin + y * cos))
  })

  if @is_flipped { corners.reverse() }
  Shape { corners }
}
