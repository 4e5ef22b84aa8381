// Lowers a shape onto what's under it, and finds where the two touch.
import ../rules/pose { nearest }
import ../rules/shape { Point, Shape, point }
import ../rules/structure { Bearing }

// A stone would slide off a face that's steeper than this, so that's no support.
const steepest_support = 0.7

pub data Surface { y: F64, slope: F64 }

// A place where a corner of one shape is straight above or below a face of another.
data Approach { x: Int, lower: F64, upper: F64, slope: F64 }

fn Approach.gap(self) -> F64 { @upper - @lower }

// Corners run counterclockwise, so the underside's edges go right and the top's go left.
pub fn underside_at(shape: Shape, x: Int) -> Surface? {
  for k, from in shape.corners {
    if edge_at(from, shape.after(k), x) is some(surface) { return surface }
  }

  none
}

pub fn top_at(shape: Shape, x: Int) -> Surface? {
  for k, from in shape.corners {
    if edge_at(shape.after(k), from, x) is some(surface) { return surface }
  }

  none
}

fn edge_at(left: Point, right: Point, x: Int) -> Surface? {
  if not (left.x <= x <= right.x and left.x < right.x) { return none }
  slope = F64(right.y - left.y) / F64(right.x - left.x)
  Surface { y: F64(left.y) + slope * F64(x - left.x), slope }
}

// The height of the highest piece at x, or of the ground.
pub fn height_at(bed: [Bearing], x: Int) -> F64 {
  var height = 0.0
  for piece in bed {
    if top_at(piece.shape, x) is some(top) { height = max(height, top.y) }
  }

  height
}

// Between corners a gap changes evenly, so it's narrowest at one of these.
fn approaches(shape: Shape, bed: [Bearing]) -> List<Approach> {
  var found =
    shape.corners.map(at => Approach { x: at.x, lower: 0.0, upper: F64(at.y), slope: 0.0 })
  for piece in bed {
    for at in shape.corners {
      face = top_at(piece.shape, at.x) else continue
      found.push(Approach { x: at.x, lower: face.y, upper: F64(at.y), slope: face.slope })
    }

    for at in piece.shape.corners {
      face = underside_at(shape, at.x) else continue
      found.push(Approach { x: at.x, lower: F64(at.y), upper: face.y, slope: face.slope })
    }
  }

  found
}

// A shape that's moved up by `rise` is clear of the bed by at most a millimeter, at `x`.
pub data Landing { rise: Int, x: Int }

pub fn landing(shape: Shape, bed: [Bearing]) -> Landing {
  first = approaches(shape, bed).min_by(approach => nearest(approach.gap() * 1e6))
    else panic("no corners")
  Landing { rise: 1 - nearest(first.gap().ceil()), x: first.x }
}

// The points that can hold a shape up where it is, from left to right.
pub fn supports(shape: Shape, bed: [Bearing]) -> List<Point> {
  approaches(shape, bed)
    .filter(
      approach => approach.gap() <= 2.0 * F64(structure.roughness)
        and approach.slope.abs() <= steepest_support
    )
    .filter_map(approach => approach.support(shape, bed))
    .sorted_by(at => at.x)
}

// A sharp corner has no stone straight above or below it, so its support is just inside it.
fn Approach.support(self, shape: Shape, bed: [Bearing]) -> Point? {
  y = nearest((@lower + @upper) / 2.0)
  for x in [@x, @x - 3, @x + 3] {
    if structure.is_held_at(shape, point(x, y), bed) { return point(x, y) }
  }

  none
}

// The shape on its outermost supports, if it has any. It may still tip.
pub fn bearing(shape: Shape, bed: [Bearing]) -> Bearing? {
  points = supports(shape, bed)
  Bearing { shape, left: try points.first(), right: try points.last() }
}
