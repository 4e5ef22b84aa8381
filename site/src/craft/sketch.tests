import random { Rng }
import ../rules/pose { nearest, radians }
import ./outline { Outline }

fn is_inside(area: [Point], x: Int, y: Int) -> Bool {
  var sketched = Outline()
  sketched.add(area)
  sketched.depth_at(x, y) > 0.0
}

fn line(places: [(Int, Int)]) -> List<Point> { places.map(((x, y)) => point(x, y)) }

test "a line in the air means a wall up to it, whichever way it's drawn" {
  area = area_to_build(line(each([(1000, 800), (3000, 1200)], [(3000, 1200), (1000, 800)])))
  expect is_inside(area, 2000, 0) and is_inside(area, 2000, 950)
  expect not is_inside(area, 2000, 1050) and not is_inside(area, 900, 100)
}

test "a loop in the air is built up from the ground, but is cut out as a window" {
  ring = line([(1000, 800), (2000, 800), (2000, 1500), (1000, 1500), (1000, 900)])
  expect is_inside(area_to_build(ring), 1500, 100) and is_inside(area_to_build(ring), 1500, 1400)
  expect is_inside(area_to_open(ring), 1500, 1000) and not is_inside(area_to_open(ring), 1500, 100)
}

test "an arch that's drawn in one stroke keeps its opening" {
  arch = area_to_build(line([
    (1000, 100), (2000, 2500), (3000, 100), (2500, 100), (2000, 1200), (1500, 100),
  ]))
  expect is_inside(arch, 1300, 0) and is_inside(arch, 2700, 0) and is_inside(arch, 2000, 1600)
  expect not is_inside(arch, 2000, 500)
}

test "any scribble can be added and cut" (places: List<(i16, i16)>) {
  scribble = places.map(((x, y)) => point(x / 4, y / 8))
  var sketched = Outline()
  sketched.add(area_to_open(scribble))
  sketched.cut(area_to_open(scribble))
  expect sketched.is_empty()
  expect area_to_build(scribble).all(at => at.y >= underground)
}

// ## Going on along one's own line

type Figure =
  | round_window
  | square_window
  | pointed_window
  | unclosed_window
  | lintel
  | doorway
  | cairn
  | closed_cairn
  | hollow_arch
  | leaning_tower

// `within` is a place that the figure should take in, and `beyond` is one that it shouldn't.
data Drawing { stroke: List<Point>, within: Point, beyond: Point? = none }

// The stroke with a point at every `step` millimeters or less, as a slow hand would give it.
fn slowly(stroke: [Point], step: Int) -> List<Point> {
  var points: List<Point> = [stroke[0]]
  for k in 1..stroke.size {
    (from, across, up) =
      (stroke[k - 1], stroke[k].x - stroke[k - 1].x, stroke[k].y - stroke[k - 1].y)
    steps = max(across.abs(), up.abs()).ceil_div(step)
    for n in 1..=steps {
      points.push(point(from.x + across * n / steps, from.y + up * n / steps))
    }
  }

  points
}

// It's of any size, drawn either way round and at any speed. A loop may begin anywhere.
fn Figure.drawn(self, edit rng: Rng) -> Drawing {
  (x, width, top) = (rng.between(2000, 4000), rng.between(1200, 2400), rng.between(1200, 2400))
  (sill, half, high) = (rng.between(900, 1500), rng.between(150, 600), rng.between(300, 1200))
  (left, right, head) = (x - width / 2, x + width / 2, sill + high)
  corners: List<(Int, Int)> = match self {
    :round_window => List.filled_by(
      25,
      k => (
        x + nearest(F64(half) * radians(k * 150).cos()),
        sill + high / 2 + nearest(F64(high / 2) * radians(k * 150).sin()),
      ),
    )
    :square_window => [
      (x - half, sill),
      (x + half, sill),
      (x + half, head),
      (x - half, head),
      (x - half, sill),
    ]
    :pointed_window => [(x - half, sill), (x + half, sill), (x, head), (x - half, sill)]
    :unclosed_window => [
      (x - 250, sill),
      (left, sill),
      (left, head),
      (right, head),
      (right, sill),
      (x + 50, sill),
    ]
    :lintel => [(x - 400, top), (x + 400, top + half / 4)]
    :doorway => [(x - 300, 0), (x - 300, top), (x + half * 2, top), (x + half * 2, 0)]
    :cairn => [(left, 0), (x, top), (right, 0)]
    :closed_cairn => [(left, 0), (x, top), (right, 0), (left, 0)]
    :hollow_arch => [
      (left, 0), (left, top), (right, top), (right, 0), (right - 400, 0), (right - 400, top - 400),
      (left + 400, top - 400), (left + 400, 0),
    ]
    :leaning_tower => [(left, 0), (right, top), (right + width, top), (right, 0)]
  }

  var stroke = slowly(line(corners), rng.choice([75, 140, 300, 5000]) else panic("no steps"))
  if is_ring(stroke) {
    start = rng.below(stroke.size)
    stroke = stroke[start..] + stroke[1..=start]
  }

  if rng.chance(0.5) { stroke.reverse() }
  match self {
    :round_window | :square_window | :pointed_window | :unclosed_window => Drawing {
      stroke,
      within: point(x, sill + high / 3),
      beyond: point(x, sill - 300),
    }
    :hollow_arch => Drawing { stroke, within: point(left + 200, 300), beyond: point(x, 300) }
    :leaning_tower => Drawing {
      stroke,
      within: point(x + 200, 150),
      beyond: point(right + width / 2, 150),
    }
    else => Drawing { stroke, within: point(x, 300) }
  }
}

fn is_ring(stroke: [Point]) -> Bool { stroke.first() == stroke.last() }

fn Figure.area(self, stroke: [Point]) -> List<Point> {
  is_built = self is :cairn | :closed_cairn | :hollow_arch | :leaning_tower
  if is_built { area_to_build(stroke) } else { area_to_open(stroke) }
}

// Where a hand goes next, if it keeps to the line: back and forth, and on round if it's a loop.
fn wandering(stroke: [Point], edit rng: Rng) -> List<Point> {
  (last, goes_round) = (stroke.size - 1, is_ring(stroke))
  var points = List<Point>(), k = last
  for _ in 0..rng.between(1, 4) {
    goal = if goes_round { k + rng.between(-2 * last, 2 * last) } else { rng.between(0, last) }
    while k != goal {
      k += if goal > k { 1 } else { -1 }
      points.push(stroke[if goes_round { k.floor_mod(last) } else { k }])
    }
  }

  points
}

// Whether a polygon winds round a place, which is quicker to ask than an outline is.
fn takes_in(area: [Point], at: Point) -> Bool {
  var winding = 0
  for k, from in area {
    to = area[(k + 1) % area.size]
    if from.y <= at.y < to.y and side(from, to, at) > 0 { winding += 1 }
    if to.y <= at.y < from.y and side(from, to, at) < 0 { winding -= 1 }
  }

  winding != 0
}

fn Drawing.is_shown_by(self, area: [Point]) -> Bool {
  takes_in(area, @within) and not (@beyond is some(at) and takes_in(area, at))
}

test "a figure that's drawn once keeps every point of its line" (seed: u32) {
  var rng = random.new(seed)
  for figure in Figure.all {
    drawing = figure.drawn(edit rng)
    area = figure.area(drawing.stroke)
    expect drawing.is_shown_by(area)

    // A loop that begins just below a sharp tip has met itself before it gets there.
    if figure is :pointed_window | :closed_cairn { continue }
    expect drawing.stroke.all(at => at.y < 250 or area.has(at))
  }
}

test "going on exactly along the line gives just what drawing it once gives" (seed: u32) {
  var rng = random.new(seed)
  for figure in Figure.all {
    once = figure.drawn(edit rng).stroke
    expect figure.area(once + wandering(once, edit rng)) == figure.area(once)
  }
}

// Every place that's well clear of the first line is on the same side of both.
fn are_alike(area: [Point], once: [Point], edit rng: Rng) -> Bool {
  edge = slowly(once + [once.first() else return area.is_empty()], 50)
  places = List.filled_by(60, _ => point(rng.between(500, 8000), rng.between(0, 2800)))
  places.all(
    at => takes_in(area, at) == takes_in(once, at) or edge.any(near => longer_side(near, at) < 150)
  )
}

test "going back along any scribble changes nothing" (seed: u32) {
  var rng = random.new(seed)
  corners =
    List.filled_by(rng.between(2, 7), _ => point(rng.between(2000, 5000), rng.between(-200, 2500)))
  once = slowly(corners, rng.between(75, 1000))
  twice = once + wandering(once, edit rng)
  expect area_to_open(twice) == area_to_open(once)

  // A crest's heights may round the other way on the way back.
  expect are_alike(area_to_build(twice), area_to_build(once), edit rng)
}

test "going on within 100 mm of the line gives the same figure, wherever the hand stops" (
  seed: u32,
) {
  var rng = random.new(seed)
  for figure in Figure.all {
    drawing = figure.drawn(edit rng)
    (angle, is_shaky) = (radians(rng.below(3600)), rng.chance(0.5))
    more = wandering(drawing.stroke, edit rng).map(at => {
      way = if is_shaky { radians(rng.below(3600)) } else { angle }
      point(at.x + nearest(100.0 * way.cos()), at.y + nearest(100.0 * way.sin()))
    })

    area = figure.area(drawing.stroke + more)
    expect drawing.is_shown_by(area) and are_alike(area, figure.area(drawing.stroke), edit rng)
  }
}

test "a line that's begun partway along, and gone back over, is all of that line" (seed: u32) {
  var rng = random.new(seed)
  for figure in [Figure.lintel, :doorway, :cairn, :hollow_arch, :leaning_tower] {
    once = figure.drawn(edit rng).stroke
    lead_in = once[..=rng.below(once.size)].reversed()
    expect are_alike(figure.area(lead_in + once), figure.area(once), edit rng)
  }
}

// A circle about (5000, 1700), whose radius may change with each degree that it has gone round.
fn circling(degrees: Int, radius: fn(Int) -> Int) -> List<Point> {
  List.filled_by(
    degrees / 15 + 1,
    k => point(
      5000 + nearest(F64(radius(k * 15)) * radians(k * 150).cos()),
      1700 + nearest(F64(radius(k * 15)) * radians(k * 150).sin()),
    ),
  )
}

test "a window of any size stays a window, however far round the hand goes, and however wide" {
  (radius, widening) = (each(65, 100, 150, 350, 600), each(0, 50, 100, 300))
  for degrees in 360..=1080 by 15 {
    area = area_to_open(circling(degrees, gone => radius + widening * max(gone - 360, 0) / 720))
    expect takes_in(area, point(5000, 1700)) and area.all(at => at.y >= 1700 - radius - 50)
  }
}

test "a spiral that keeps within 100 mm of its last turn is a window" {
  (radius, widening) = (each(250, 350, 600), each(-100, 50, 100))
  for degrees in 360..=720 by 15 {
    area = area_to_open(circling(degrees, gone => radius + widening * gone / 360))
    expect takes_in(area, point(5000, 1700)) and area.all(at => at.y > 900)
  }
}

test "a line that rises from the ground into a loop is no window" {
  keyhole = [point(5350, 0)] + circling(each(360, 375, 420), _ => 350)
  expect area_to_open(keyhole).any(at => at.y == underground)
}

test "a cairn that's gone over again and again, each time a little farther out, is still built" {
  var stroke = List<Point>()
  for pass in 0..8 {
    out = pass * 60
    arch = slowly(line([(3000 - out, 0), (4000, 1500 + out), (5000 + out, 0)]), 75)
    stroke.append(if pass % 2 == 0 { arch } else { arch.reversed() })
    expect takes_in(area_to_build(stroke), point(4000, 100))
    expect takes_in(area_to_build(stroke), point(4000, 1200))
  }
}

test "a doorway's line may be gone over on one side of it, and then on the other" {
  lintel =
    line([(4600, 1700), (5400, 1700), (5400, 1600), (4600, 1600), (4600, 1800), (5400, 1800)])
  expect takes_in(area_to_open(slowly(lintel, each(75, 5000))), point(5000, 300))
}

test "close shading is built up to, all of it" {
  var shading = List<Point>()
  for k in 0..21 { shading.push(point(3000 + k % 2 * 1500, 50 + k * 60)) }
  expect takes_in(area_to_build(shading), point(3750, 1100))
}

test "a line that only shakes, or climbs in steps as the keys draw it, is read to its end" {
  (step, shake) = each((140, 140), (35, 70), (50, 60))
  var stairs = List<Point>(), shaky = List<Point>()
  for k in 0..24 {
    stairs.push(point(3000 + (k + 1) / 2 * step, 1000 + k / 2 * step))
    shaky.push(point(3000 + k * step, 1000 + k % 2 * shake))
  }

  expect area_to_open(stairs)[1..=24] == stairs
  expect takes_in(area_to_open(shaky), point(3150, 500))
  expect takes_in(area_to_open(shaky), point(shaky[23].x - 150, 500))
}

test "a loop is a window if it's 150 mm across, and a line that's gone back over if it's 100" {
  across = each(100, 150)
  slot =
    line([(3000, 1500), (4000, 1500), (4000, 1500 + across), (3000, 1500 + across), (3000, 1500)])
  expect takes_in(area_to_open(slowly(slot, each(75, 5000))), point(3500, 500)) == (across == 100)
}
