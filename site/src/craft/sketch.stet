// Works out what area a freehand stroke means. Going over your own line adds nothing, so a stroke
// is first cut down to the line that draws it once, and that line's shape then gives the area.
import ../rules/shape { Point, point, side }

// ## What a stroke means

// What a Sketch is taken for.
type Reading =
  | shading  // It keeps going over its own line, and yet creeps well away from it.
  | loop_on_the_ground
  | arch  // Both of its ends are on the ground.
  | line_in_the_air

// The area to build in. Nothing can stand in the air, so unless the stroke encloses something that
// stands on the ground, it means everything below it.
pub fn area_to_build(stroke: [Point]) -> List<Point> {
  if stroke.is_empty() { return [] }
  line = drawn_once(stroke).points
  match reading_of(stroke, line) {
    :shading => down_to_ground(crest(stroke))
    :loop_on_the_ground => line.map(sunk)
    :arch => down_to_ground(line)
    :line_in_the_air => down_to_ground(crest(line))
  }
}

fn reading_of(stroke: [Point], line: [Point]) -> Reading {
  if strays_from(line, stroke) { return :shading }
  if ends_near_its_start(line) and line.any(is_grounded) { return :loop_on_the_ground }
  if is_grounded(line[0]) and is_grounded(line[line.size - 1]) { :arch } else { :line_in_the_air }
}

// The area to leave open: a window if the stroke is a loop, and otherwise a doorway. Neither test
// for a loop would do alone. One that's left open never meets itself, and one that has a long tail
// ends far from its start.
pub fn area_to_open(stroke: [Point]) -> List<Point> {
  line = drawn_once(stroke)
  is_window = line.has_closed_in_air or ends_near_its_start(line.points)
  if is_window { line.points.map(sunk) } else { down_to_ground(line.points) }
}

// Whether a line comes most of the way back to where it began.
fn ends_near_its_start(line: [Point]) -> Bool {
  [first, .., last] = line else return false
  line.any(at => longer_side(first, at) > 2 * longer_side(first, last))
}

// Whether a stroke gets well away from a line.
fn strays_from(line: [Point], stroke: [Point]) -> Bool {
  dots = dotted(line)
  stroke.any(at => first_near(at, 2.0 * most_slack, dots, _ => true) is none)
}

// ## The ground

// A line that comes this close to the ground is taken to have reached it. An area's base then goes
// below the ground, so that its edge doesn't run along the first course.
const near_ground = 250
pub const underground = -400

fn is_grounded(at: Point) -> Bool { at.y < near_ground }

fn sunk(at: Point) -> Point {
  if is_grounded(at) { point(at.x, underground) } else { at }
}

fn down_to_ground(line: [Point]) -> List<Point> {
  [first, .., last] = line else return []
  [point(first.x, underground)] + line.map(sunk) + [point(last.x, underground)]
}

// The stroke as it's seen from above, from left to right.
fn crest(stroke: [Point]) -> List<Point> {
  step = 50
  var heights = Map<Int, Int>()
  for k in 1..stroke.size {
    (from, to) = (stroke[k - 1], stroke[k])
    for column in min(from.x, to.x).ceil_div(step)..=max(from.x, to.x).floor_div(step) {
      x = column * step
      y = if from.x == to.x {
        max(from.y, to.y)
      } else {
        from.y + (to.y - from.y) * (x - from.x) / (to.x - from.x)
      }

      heights[x] = max(heights.get(x) else y, y)
    }
  }

  heights.map((x, y) => point(x, y)).sorted_by(at => at.x)
}

// ## Going over your own line

// A hand that's nearer than this many millimeters to its line is on it. That lets it be 100 mm out
// both across and up.
const most_slack = 150.0

// A small shape gets less slack, or a small window would be taken for a line.
fn slack_for(stroke: [Point]) -> F64 {
  size = stroke.map(at => distance(stroke[0], at)).max() else panic("no points")
  min(most_slack, size / 4.0)
}

// `has_closed_in_air` is true if the line met itself round a space, before it had touched the
// ground.
data Line { points: List<Point> = [], has_closed_in_air: Bool = false }

// The stroke without either of its ends, for as far as that end only goes over the rest.
fn drawn_once(stroke: [Point]) -> Line {
  forward = without_repeat(stroke)
  backward = without_repeat(forward.points.reversed())

  // A loop finishes a line only as it was drawn. Read backward, it would lose what led into it.
  if forward.has_closed_in_air or backward.has_closed_in_air { return forward }
  Line { points: backward.points.reversed() }
}

// The stroke as far as it draws new line, or until it closes in the air.
fn without_repeat(stroke: [Point]) -> Line {
  start = stroke.first() else return Line {}
  (dots, slack) = (dotted(stroke), slack_for(stroke))
  landing = dots.find_where(dot => is_grounded(dot.at)) else dots.size

  var last_new = 0
  for k in 1..dots.size {
    (dot, end) = (dots[k], dots[last_new])
    met = first_near(dot.at, slack, dots[..k], earlier => dot.has_come_back_to(earlier, end))
    if k < landing and met is some(earlier) and dot.closes_loop(earlier, end, start, slack) {
      return Line { points: up_to(end_of_loop(dots, k, slack), stroke), has_closed_in_air: true }
    }

    // The last of a loop is near its start, and yet is new, if the new line leads straight into it.
    if met is none or (last_new == k - 1 and is_coming_home(dots[..=k], slack)) { last_new = k }
  }

  Line { points: up_to(dots[last_new], stroke) }
}

// A loop closes as soon as it's within the slack, at dot k. It goes on while it's coming home.
fn end_of_loop(dots: [Dot], k: Size, slack: F64) -> Dot {
  var last = k
  while last + 1 < dots.size and is_coming_home(dots[..=last + 1], slack) { last += 1 }
  dots[last]
}

// Whether the last two steps both drew nearer to the start, from close by, and without turning
// back.
fn is_coming_home(dots: [Dot], slack: F64) -> Bool {
  [start, .., first, second, third] = dots else return false
  home = start.at
  distance(home, third.at) < distance(home, second.at) < min(distance(home, first.at), 3.0 * slack)
    and distance(first.at, third.at) > stride / 2.0
}

// ## Dots

// A stroke is followed in steps of about this length, however fast it was drawn.
const stride = 25.0

// A place on a stroke, after `passed` of its points. `length` is that of the line up to it, and
// `swept` is twice the area that the line has gone round, as seen from its start.
data Dot { at: Point, passed: Size = 0, length: F64 = 0.0, swept: Int = 0 }

fn dotted(stroke: [Point]) -> List<Dot> {
  var dot = Dot { at: stroke[0] }, dots: List<Dot> = [dot]
  for passed in 1..stroke.size {
    (from, to) = (stroke[passed - 1], stroke[passed])
    steps = (distance(from, to) / stride).ceil().to_int_clamped()
    for step in 1..=steps {
      at = point(from.x + (to.x - from.x) * step / steps, from.y + (to.y - from.y) * step / steps)
      dot = Dot {
        at,
        passed,
        length: dot.length + distance(dot.at, at),
        swept: dot.swept + side(stroke[0], dot.at, at),
      }

      dots.push(dot)
    }
  }

  dots
}

fn up_to(dot: Dot, stroke: [Point]) -> List<Point> { stroke[..dot.passed] + [dot.at] }

// Whether the line has turned by more than a right angle since an earlier dot. If that one is past
// the `end` of the new line, it has to be far more, or a shaky line could be lost a wiggle at a
// time.
fn Dot.has_come_back_to(self, earlier: Dot, end: Dot) -> Bool {
  detour = if earlier.length <= end.length { 1.5 } else { 3.0 }
  @length - earlier.length > detour * distance(@at, earlier.at)
}

// Whether the line since an earlier dot is mostly new, and goes round a space. For a line that has
// only been gone back over, `width` is how far apart the two are on average.
fn Dot.closes_loop(self, earlier: Dot, end: Dot, start: Point, slack: F64) -> Bool {
  around = @length - earlier.length
  width = F64((@swept - earlier.swept + side(start, @at, earlier.at)).abs()) / around
  @length - end.length < around / 2.0 and width > 0.75 * slack
}

// This runs on every frame of a stroke, so it skips the dots that can't have come within reach.
fn first_near(at: Point, reach: F64, dots: [Dot], counts: fn(Dot) -> Bool) -> Dot? {
  var k = 0
  while k < dots.size {
    too_far_by = distance(at, dots[k].at) - reach
    if too_far_by < 0.0 and counts(dots[k]) { return dots[k] }
    k += max((too_far_by / stride).to_int_clamped(), 1)
  }

  none
}

// ## Two measures

// How near a hand is to its line, which is the same in any direction.
fn distance(a: Point, b: Point) -> F64 {
  (across, up) = (F64(a.x - b.x), F64(a.y - b.y))
  (across * across + up * up).sqrt()
}

// The longer side of the upright box that has those corners. This compares an arch's height with
// the gap between its feet. By `distance`, its diagonal would count, and squatter doorways would be
// windows.
fn longer_side(a: Point, b: Point) -> Int { max((a.x - b.x).abs(), (a.y - b.y).abs()) }
