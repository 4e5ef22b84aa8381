// The geometry that the rules rest on. It's all in whole millimeters, so every answer is exact.
// x runs to the right, and y runs up from the ground.

pub type Millimeters = Int where -100_000 <= it <= 100_000
pub data Point { x: Millimeters, y: Millimeters }

// A polygon, whose corners run counterclockwise.
pub data Shape { corners: List<Point> } where corners.size > 0

pub fn point(x: Millimeters, y: Millimeters) -> Point { Point { x, y } }

// This is positive if `at` is left of the line from `from` to `to`, and zero if it's on the line.
pub fn side(from: Point, to: Point, at: Point) -> Int {
  (to.x - from.x) * (at.y - from.y) - (to.y - from.y) * (at.x - from.x)
}

// The corner that follows corner k.
pub fn Shape.after(self, k: Size) -> Point {
  require k < @corners.size

  @corners[if k + 1 == @corners.size { 0 } else { k + 1 }]
}

pub fn Shape.before(self, k: Size) -> Point {
  require k < @corners.size

  @corners[if k == 0 { @corners.size - 1 } else { k - 1 }]
}

// Whether the boundary turns left at every corner.
pub fn Shape.is_convex(self) -> Bool {
  @corners.size >= 3
    and every k in 0..@corners.size { side(@before(k), @corners[k], @after(k)) > 0 }
}

// Whether a point is inside the shape or on its boundary.
pub fn Shape.covers(self, at: Point) -> Bool {
  every k in 0..@corners.size { side(@corners[k], @after(k), at) >= 0 }
}

// Whether all of `other` lies beyond one of this shape's edges.
fn Shape.shuts_out(self, other: Shape) -> Bool {
  any k in 0..@corners.size {
    other.corners.all(corner => side(@corners[k], @after(k), corner) < 0)
  }
}

pub fn are_apart(a: Shape, b: Shape) -> Bool { a.shuts_out(b) or b.shuts_out(a) }

// Whether any of a line through those points is in the shape. A single point counts as a line.
pub fn Shape.is_touched_by(self, line: [Point]) -> Bool {
  any k in 0..line.size {
    not are_apart(self, Shape { corners: [line[max(k - 1, 0)], line[k]] })
  }
}

// Whether an edge of this shape's underside parts it from `other`, or else one of the other's top.
// If the two are apart, and one is straight above the other anywhere, this says which.
pub fn Shape.is_over(self, other: Shape) -> Bool {
  @shuts_out_by_edge_going(1, other) or other.shuts_out_by_edge_going(-1, self)
}

// The underside's edges go right, which is 1, and the top's go left.
fn Shape.shuts_out_by_edge_going(self, direction: Int, other: Shape) -> Bool {
  any k in 0..@corners.size {
    (@after(k).x - @corners[k].x) * direction > 0
      and other.corners.all(corner => side(@corners[k], @after(k), corner) < 0)
  }
}

// The center of weight is at x = moment / weight. Keeping the two apart avoids rounding.
pub data Balance { weight: Int, moment: Int }

// This adds up the triangles between each edge and the origin. The weight is six times the area.
pub fn Shape.balance(self) -> Balance {
  var weight = 0, moment = 0
  for k, from in @corners {
    to = @after(k)
    double_area = from.x * to.y - to.x * from.y
    weight += 3 * double_area
    moment += (from.x + to.x) * double_area
  }

  Balance { weight, moment }
}

pub fn Shape.area(self) -> Int { @balance().weight / 6 }

// The x of the center of weight, rounded down.
pub fn Shape.center_x(self) -> Int {
  balance = @balance()
  balance.moment.floor_div(balance.weight)
}

pub fn Shape.is_centered_between(self, left: Millimeters, right: Millimeters) -> Bool {
  balance = @balance()
  balance.weight > 0 and left * balance.weight < balance.moment < right * balance.weight
}

pub data Bounds { left: Millimeters, right: Millimeters, bottom: Millimeters, top: Millimeters }

pub fn Bounds.width(self) -> Int { @right - @left }
pub fn Bounds.height(self) -> Int { @top - @bottom }

pub fn Shape.bounds(self) -> Bounds {
  first = @corners[0]
  var left = first.x, right = first.x, bottom = first.y, top = first.y
  for corner in @corners {
    (left, right) = (min(left, corner.x), max(right, corner.x))
    (bottom, top) = (min(bottom, corner.y), max(top, corner.y))
  }

  Bounds { left, right, bottom, top }
}

pub fn Shape.moved(self, right: Int, up: Int) -> Shape {
  Shape { corners: @corners.map(corner => point(corner.x + right, corner.y + up)) }
}

// All that a convex shape would cover if it slid that far to the left, and to the right. Its right
// side's edges go up, and its left side's go down. The result may repeat a corner.
pub fn Shape.widened(self, reach: Int) -> Shape {
  var corners = List<Point>()
  for k, from in @corners {
    to = @after(k)
    shift = if to.y > from.y { reach } else { -reach }
    corners.extend([point(from.x + shift, from.y), point(to.x + shift, to.y)])
  }

  Shape { corners }
}

// ## Why `are_apart` can be trusted

// It looks only at corners, and yet no point at all is in both shapes.
pub proof fn apart_shapes_share_no_point(a: Shape, b: Shape, at: Point) {
  require a.is_convex() and b.is_convex() and are_apart(a, b)
  claim not (a.covers(at) and b.covers(at))

  if a.covers(at) and b.covers(at) {
    prove every k in 0..a.corners.size {
      any corner in b.corners { side(a.corners[k], a.after(k), corner) >= 0 }
    } by {
      some_corner_reaches_as_far(b, a.corners[k], a.after(k), at)
    }

    prove every k in 0..b.corners.size {
      any corner in a.corners { side(b.corners[k], b.after(k), corner) >= 0 }
    } by {
      some_corner_reaches_as_far(a, b.corners[k], b.after(k), at)
    }
  }
}

// No point of a convex shape is farther left of a line than all of its corners are.
proof fn some_corner_reaches_as_far(shape: Shape, from: Point, to: Point, at: Point) {
  require shape.is_convex() and shape.covers(at)
  claim any corner in shape.corners { side(from, to, corner) >= side(from, to, at) }

  k = farthest(shape.corners, from, to, shape.corners.size)
  previous = if k == 0 { shape.corners.size - 1 } else { k - 1 }
  prove side(shape.corners[previous], shape.after(previous), at) >= 0
  tip_reaches_farthest(shape.before(k), shape.corners[k], shape.after(k), from, to, at)
}

// Which of the first `count` corners is farthest left of a line.
spec fn farthest(corners: [Point], from: Point, to: Point, count: Int) -> Int {
  require 1 <= count <= corners.size
  claim 0 <= result < count
  claim every k in 0..count {
    side(from, to, corners[k]) <= side(from, to, corners[result])
  }

  if count == 1 { return 0 }
  best = farthest(corners, from, to, count - 1)
  if side(from, to, corners[count - 1]) > side(from, to, corners[best]) { count - 1 } else { best }
}

// A point in the angle at `tip` is reached by going along its two edges, and neither gains ground.
proof fn tip_reaches_farthest(
  last: Point,
  tip: Point,
  next: Point,
  from: Point,
  to: Point,
  at: Point,
) {
  require side(last, tip, next) > 0 and side(last, tip, at) >= 0 and side(tip, next, at) >= 0
  require side(from, to, last) <= side(from, to, tip)
    and side(from, to, next) <= side(from, to, tip)
  claim side(from, to, at) <= side(from, to, tip)

  // The way from the tip to the point is a sum of the two edges, with weights that aren't negative.
  reach = side(from, to, tip)
  prove side(last, tip, next) * (side(from, to, at) - reach)
    == side(last, tip, at) * (side(from, to, next) - reach)
      + side(tip, next, at) * (side(from, to, last) - reach)
}
