// Plain shapes for the tests to build with.
import ./pose { Pose }
import ./seat { Merit, Seat }
import ./shape { Shape, point }
import ./structure { Bearing }

pub fn block(left: Int, bottom: Int, width: Int, height: Int) -> Shape {
  (right, top) = (left + width, bottom + height)
  Shape {
    corners: [point(left, bottom), point(right, bottom), point(right, top), point(left, top)],
  }
}

// A block that's held up at its two bottom corners.
pub fn resting(left: Int, bottom: Int, width: Int, height: Int) -> Bearing {
  Bearing {
    shape: block(left, bottom, width, height),
    left: point(left, bottom),
    right: point(left + width, bottom),
  }
}

pub fn brick() -> Shape { block(0, 0, 200, 100) }

// A seat for `brick()`, with its bottom left corner at (x, y).
pub fn brick_seat(x: Int, y: Int, score: Int) -> Seat {
  Seat { pose: Pose { x, y }, stone: resting(x, y, 200, 100), merit: Merit { firmness: score } }
}
