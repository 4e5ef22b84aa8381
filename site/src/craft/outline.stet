// The shape that the viewer would like to see built.
import vectors { vec2 }
import ../rules/seat { Seat }
import ../rules/shape { Point, Shape, point }

// The level ground that can be built on, in millimeters.
pub const plot_width = 10_000
pub const plot_height = 3_600

// The outline is kept as depths at the crossings of a grid. A depth is the distance to the
// outline's edge, and is negative outside. That makes it easy to add and cut shapes, and to draw.
pub const spacing = 50
pub const columns = plot_width / spacing + 1
pub const rows = plot_height / spacing + 1
const far = 300.0

// The line has some thickness, so a stone may reach this far past its middle.
pub const leeway = 25.0

pub data Outline { depths: List<F64> } where depths.size == columns * rows

pub fn Outline.new() -> Outline { Outline { depths: List.filled(columns * rows, -far) } }

// All of the plot but an opening. It's made on every frame of a stroke, so the crossings that are
// too far from the opening to matter aren't measured.
pub fn Outline.around(opening: Shape) -> Outline {
  bounds = opening.bounds()
  Outline {
    depths: List.filled_by(columns * rows, k => {
      at = crossing(k)
      is_near = F64(bounds.left - spacing) <= at.x <= F64(bounds.right + spacing)
        and F64(bounds.bottom - spacing) <= at.y <= F64(bounds.top + spacing)
      if is_near { -depth_in(opening.corners, at) } else { far }
    }),
  }
}

pub fn Outline.is_empty(self) -> Bool { @depths.all(depth => depth <= 0.0) }

// Adds as much of a polygon as is in the plot.
pub fn Outline.add(edit self, polygon: [Point]) {
  for k in 0..@depths.size {
    at = crossing(k)
    room = min(min(at.x, F64(plot_width) - at.x), F64(plot_height) - at.y) - F64(spacing)
    @depths[k] = max(@depths[k], min(depth_in(polygon, at), room))
  }
}

pub fn Outline.cut(edit self, polygon: [Point]) {
  for k in 0..@depths.size {
    @depths[k] = min(@depths[k], -depth_in(polygon, crossing(k)))
  }
}

pub fn Outline.depth_at(self, x: Int, y: Int) -> F64 {
  if not (0 <= x < plot_width and 0 <= y < plot_height) { return -far }
  k = y / spacing * columns + x / spacing
  (across, up) = (F64(x % spacing) / F64(spacing), F64(y % spacing) / F64(spacing))
  lower = @depths[k] * (1.0 - across) + @depths[k + 1] * across
  upper = @depths[k + columns] * (1.0 - across) + @depths[k + columns + 1] * across
  lower * (1.0 - up) + upper * up
}

// Whether a stone is within the outline.
pub fn Outline.holds(self, stone: Shape) -> Bool { @holds_edges(stone) and @holds_middle(stone) }

// This goes by the stone's corners, and by points along its edges.
fn Outline.holds_edges(self, stone: Shape) -> Bool {
  for k, from in stone.corners {
    (across, up) = (stone.after(k).x - from.x, stone.after(k).y - from.y)
    steps = max(across.abs(), up.abs()) / spacing + 1
    for step in 0..steps {
      if @depth_at(from.x + across * step / steps, from.y + up * step / steps) < -leeway {
        return false
      }
    }
  }

  true
}

// An opening may be smaller than the stone, so this looks at each crossing that the stone covers.
fn Outline.holds_middle(self, stone: Shape) -> Bool {
  bounds = stone.bounds()
  for y in bounds.bottom.ceil_div(spacing) * spacing..=bounds.top by spacing {
    for x in bounds.left.ceil_div(spacing) * spacing..=bounds.right by spacing {
      if @depth_at(x, y) < -leeway and stone.covers(point(x, y)) { return false }
    }
  }

  true
}

// Whether a seat's stone and any wedge are both within the outline.
pub fn Outline.holds_seat(self, seat: Seat) -> Bool {
  if seat.wedge is some(wedge) and not @holds(wedge.shape) { return false }
  @holds(seat.stone.shape)
}

type Place = vectors.Vec2<F64>

fn crossing(k: Int) -> Place { vec2(F64(k % columns * spacing), F64(k / columns * spacing)) }

// A place is inside if the polygon winds round it at all, so a loop that's drawn twice still
// counts.
fn depth_in(polygon: [Point], at: Place) -> F64 {
  var nearest = far * far, winding = 0
  var from = polygon.last() else return -far
  for to in polygon {
    (edge_x, edge_y) = (F64(to.x - from.x), F64(to.y - from.y))
    (x, y) = (at.x - F64(from.x), at.y - F64(from.y))
    along =
      ((x * edge_x + y * edge_y) / max(edge_x * edge_x + edge_y * edge_y, 1.0)).clamp(0.0, 1.0)
    (off_x, off_y) = (x - edge_x * along, y - edge_y * along)
    nearest = min(nearest, off_x * off_x + off_y * off_y)

    is_on_left = edge_x * y > edge_y * x
    if 0.0 <= y < edge_y and is_on_left { winding += 1 }
    if edge_y <= y < 0.0 and not is_on_left { winding -= 1 }
    from = to
  }

  if winding == 0 { -nearest.sqrt() } else { nearest.sqrt() }
}
