// Finds the part of a stroke that draws its shape once. A hand often goes on along its own line,
// and that adds nothing.
import ../rules/shape { Point, point, side }

// A line that comes this close to the ground is taken to have reached it.
const near_ground = 250

// A hand that's nearer than this many millimeters to its line is on it. That lets it be 100 mm out
// both across and up.
const most_slack = 150.0

// A stroke is followed in steps of about this length, however fast it was drawn.
const stride = 25.0

pub fn is_grounded(at: Point) -> Bool { at.y < near_ground }

// `is_closed` is true if the line met itself round a space, clear of the ground.
pub data Line { points: List<Point> = [], is_closed: Bool = false }

// The stroke without either of its ends, for as far as that end only goes over the rest.
pub fn drawn_once(stroke: [Point]) -> Line {
  forward = without_repeat(stroke)
  backward = without_repeat(forward.points.reversed())
  if forward.is_closed or backward.is_closed { return forward }
  Line { points: backward.points.reversed() }
}

// Whether a stroke gets well away from a line.
pub fn strays_from(line: [Point], stroke: [Point]) -> Bool {
  dots = dotted(line)
  stroke.any(at => first_near(at, 2.0 * most_slack, dots, _ => true) is none)
}

// The stroke as far as it draws new line, or until it closes.
fn without_repeat(stroke: [Point]) -> Line {
  start = stroke.first() else return Line {}
  dots = dotted(stroke)

  // A small shape gets less slack, or a small window would be taken for a line.
  size = stroke.map(at => gap(start, at)).max() else panic("no points")
  slack = min(most_slack, size / 4.0)

  var end = dots[0], is_drawing = true, is_closed = false, is_in_air = true
  for k, dot in dots {
    // The last of a loop is near its start, and yet is new.
    is_closing = is_drawing and is_coming_home(dots[..=k], slack)
    if is_closed and not is_closing { break }

    is_in_air = is_in_air and not is_grounded(dot.at)
    met = first_near(dot.at, slack, dots[..k], earlier => dot.has_come_back_to(earlier, end))
    if is_in_air and met is some(earlier) and dot.closes_loop(earlier, end, start, slack) {
      is_closed = true
    }

    is_drawing = met is none or is_closing or is_closed
    if is_drawing { end = dot }
  }

  Line { points: stroke[..end.passed] + [end.at], is_closed }
}

// Whether the last two steps both drew nearer to the start, from close by, and without turning
// back.
fn is_coming_home(dots: [Dot], slack: F64) -> Bool {
  [start, .., first, second, third] = dots else return false
  gap(start.at, third.at) < gap(start.at, second.at) < min(gap(start.at, first.at), 3.0 * slack)
    and gap(first.at, third.at) > stride / 2.0
}

// ## Dots

// A place on a stroke, after `passed` of its points. `length` is that of the line up to it, and
// `swept` is twice the area that the line has gone round, as seen from its start.
data Dot { at: Point, passed: Size = 0, length: F64 = 0.0, swept: Int = 0 }

fn dotted(stroke: [Point]) -> List<Dot> {
  var dot = Dot { at: stroke[0] }, dots: List<Dot> = [dot]
  for passed in 1..stroke.size {
    (from, to) = (stroke[passed - 1], stroke[passed])
    steps = (gap(from, to) / stride).ceil().to_int_clamped()
    for step in 1..=steps {
      at = point(from.x + (to.x - from.x) * step / steps, from.y + (to.y - from.y) * step / steps)
      dot = Dot {
        at,
        passed,
        length: dot.length + gap(dot.at, at),
        swept: dot.swept + side(stroke[0], dot.at, at),
      }

      dots.push(dot)
    }
  }

  dots
}

// Whether the line has turned by more than a right angle since an earlier dot. If that one is past
// the `end` of the new line, it has to be far more, or a shaky line could be lost a wiggle at a
// time.
fn Dot.has_come_back_to(self, earlier: Dot, end: Dot) -> Bool {
  detour = if earlier.length <= end.length { 1.5 } else { 3.0 }
  @length - earlier.length > detour * gap(@at, earlier.at)
}

// Whether the line since an earlier dot is mostly new, and goes round a space. For a line that has
// only been gone back over, `width` is how far apart the two are on average.
fn Dot.closes_loop(self, earlier: Dot, end: Dot, start: Point, slack: F64) -> Bool {
  around = @length - earlier.length
  width = F64((@swept - earlier.swept + side(start, @at, earlier.at)).abs()) / around
  @length - end.length < around / 2.0 and width > 0.75 * slack
}

// This runs on every frame of a stroke, so it skips the dots that can't have come within reach.
fn first_near(at: Point, reach: F64, dots: [Dot], counts: fn(Dot) -> Bool) -> Dot? {
  var k = 0
  while k < dots.size {
    too_far_by = gap(at, dots[k].at) - reach
    if too_far_by < 0.0 and counts(dots[k]) { return dots[k] }
    k += max((too_far_by / stride).to_int_clamped(), 1)
  }

  none
}

fn gap(a: Point, b: Point) -> F64 {
  (across, up) = (F64(a.x - b.x), F64(a.y - b.y))
  (across * across + up * up).sqrt()
}
