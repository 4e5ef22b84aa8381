// Works out what area a freehand stroke means.
import ../rules/shape { Point, point }
import ./retracing { drawn_once, is_grounded, strays_from }

// An area's base goes below the ground, so that its edge doesn't run along the first course.
pub const underground = -400

// The area to build in. Nothing can stand in the air, so unless the stroke encloses something that
// stands on the ground, it means everything below it.
pub fn area_to_build(stroke: [Point]) -> List<Point> {
  once = drawn_once(stroke).points
  [first, .., last] = once else return []

  // Close shading only ever goes over its own line, and yet it gets somewhere.
  if strays_from(once, stroke) { return down_to_ground(crest(stroke)) }
  if is_loop(once) and once.any(is_grounded) { return once.map(sunk) }
  if is_grounded(first) and is_grounded(last) { return down_to_ground(once) }
  down_to_ground(crest(once))
}

// The area to leave open: a window if the stroke is a loop, and otherwise a doorway.
pub fn area_to_open(stroke: [Point]) -> List<Point> {
  once = drawn_once(stroke)
  if once.is_closed or is_loop(once.points) { return once.points.map(sunk) }
  down_to_ground(once.points)
}

fn sunk(at: Point) -> Point {
  if is_grounded(at) { point(at.x, underground) } else { at }
}

fn distance(a: Point, b: Point) -> Int { max((a.x - b.x).abs(), (a.y - b.y).abs()) }

// Whether the stroke comes most of the way back to where it began.
fn is_loop(stroke: [Point]) -> Bool {
  [first, .., last] = stroke else return false
  stroke.any(at => distance(first, at) > 2 * distance(first, last))
}

fn down_to_ground(stroke: [Point]) -> List<Point> {
  [first, .., last] = stroke else return []
  [point(first.x, underground)] + stroke.map(sunk) + [point(last.x, underground)]
}

// The stroke as it's seen from above, from left to right.
fn crest(stroke: [Point]) -> List<Point> {
  step = 50
  var heights = Map<Int, Int>()
  for k in 1..stroke.size {
    (from, to) = (stroke[k - 1], stroke[k])
    for column in min(from.x, to.x).ceil_div(step)..=max(from.x, to.x).floor_div(step) {
      x = column * step
      y = if from.x == to.x {
        max(from.y, to.y)
      } else {
        from.y + (to.y - from.y) * (x - from.x) / (to.x - from.x)
      }

      heights[x] = max(heights.get(x) else y, y)
    }
  }

  heights.map((x, y) => point(x, y)).sorted_by(at => at.x)
}
