// The marks that are drawn on the air: the outline, the sketch that's under way, the marks on
// stones, and the workings of a seat.
import gpu
import graphics { Grid }
import shading {
  Rgb, Rgba, Vec2, abs, black, exp, fract, mix, noise, rgb, smoothstep, transparent, vec2,
}
import ../craft/designs { Plan }
import ../craft/outline { Outline, columns, rows, spacing }
import ../life/placement { meters }
import ../rules/marks { Laid }
import ../rules/seat { Seat }
import ../rules/shape { Point, point }
import ../rules/works { StoneId }
import ./air { Air }
import ./dabs { Dab, dot, line, taper }

pub const chalk_color = rgb(1, 0.9, 0.62)
pub const cut_color = rgb(1, 0.3, 0.15)
pub const mark_color = rgb(1, 1, 0.95)
pub const support_color = rgb(0.1, 0.95, 0.85)

// The outline's depths, in meters.
pub fn depths(wanted: Outline) -> Grid<F32> {
  var grid = Grid.filled(columns, rows, F32(0))
  grid.cells = gpu.Buffer.of(wanted.depths.map(depth => F32(depth / 1000.0)))
  grid
}

// The outline is a bright line with hatching inside. A dark fringe lets it show against the mist.
// It fades by the `nearness` of stones, so that finished work stands clear.
pub fn outline_at(at: Vec2, grid: Grid<F32>, nearness: F32, air: Air) -> Rgba {
  if at.y < 0 { return transparent }
  depth = grid.sample((at * 1000 / spacing + 0.5) / vec2(columns, rows), mix)
  edge = air.coverage(abs(depth) - max(0.007 + noise(at * 9) * 0.006, air.pixel * 0.9))
  hatching = air.coverage(abs(fract((at.x + at.y) * 7) - 0.5) * 0.1 - 0.004)
  chalk = max(edge * 0.95, air.coverage(-depth) * (0.06 + hatching * 0.14) * (1 - air.night * 0.7))
  fringe = smoothstep(0.045, 0, abs(depth)) * 0.3
  (chalk_color * (chalk * (1 - air.night * 0.7))).with_alpha(max(chalk, fringe))
    * smoothstep(0.35, 0, nearness)
}

pub fn draft(plan: Plan, air: Air) -> List<Dab> {
  traced(plan.solid, air.pixel * 1.5, chalk_color)
    + traced(plan.opening, air.pixel * 1.5, cut_color)
}

// The edges of a polygon, as far down as the ground.
pub fn traced(corners: [Point], radius: F32, color: Rgb) -> List<Dab> {
  places = corners.map(corner => meters(Point { ..corner, y: max(corner.y, 0) }))
  List.filled_by(places.size, k => line(places[k], places[(k + 1) % places.size], radius, color))
}

// The line that Take down is drawing, and an edge round each stone that it would mark.
pub fn marking_preview(stroke: [Point], stones: [StoneId], laid: [Laid], air: Air) -> List<Dab> {
  radius = air.pixel * 1.3
  var parts = List<Dab>()
  for entry in laid {
    if not stones.has(entry.stone) { continue }
    parts.append(traced(entry.seat.stone.shape.corners, radius, cut_color))
  }

  for k in 1..stroke.size {
    parts.push(line(meters(stroke[k - 1]), meters(stroke[k]), radius, chalk_color))
  }

  parts
}

// A cross on each marked stone. A dark fringe lets it show on pale rock.
pub fn crosses(laid: [Laid], air: Air) -> List<Dab> {
  radius = max(air.pixel * 0.9, 0.011)
  var parts = List<Dab>()
  for entry in laid {
    if not entry.is_marked { continue }
    at = meters(point(entry.seat.pose.x, entry.seat.pose.y))
    arms = [vec2(1, 1), vec2(1, -1)].map(way => way * max(air.pixel * 2.2, 0.045))
    parts.append(arms.map(arm => line(at - arm, at + arm, radius * 1.9, black).faded(0.55)))
    parts.append(arms.map(arm => line(at - arm, at + arm, radius, mark_color)))
  }

  parts
}

// Shows a seat's two supports, and a plumb line that falls between them from the center of weight.
pub fn workings(seat: Seat, air: Air) -> List<Dab> {
  (left, right) = (meters(seat.stone.left), meters(seat.stone.right))
  center = meters(point(seat.stone.shape.center_x(), seat.pose.y))
  foot = left.mix(right, (center.x - left.x) / (right.x - left.x))
  size = max(air.pixel * 3.5, 0.018)
  seat.pieces().flat_map(piece => traced(piece.shape.corners, air.pixel, chalk_color)) + [
    dot(left, size, support_color),
    dot(right, size, support_color),
    taper(center, foot, size, air.pixel * 0.5, cut_color),
  ]
}
