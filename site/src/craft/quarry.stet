// Makes the stones that people bring. Each is a skewed block with some corners knocked off.
import random { Rng }
import ../rules/shape { Point, Shape, point }

// Four corners, each of which may be broken into two. The shaders have room for no more.
pub const most_corners = 8

// `share` is how many of a hundred stones are of that kind. Sizes are typical, in millimeters.
pub table Kind | share: F64 | length: Int | thickness: Int {
  block        | 30.0       | 390         | 200
  flag         | 27.0       | 460         | 125
  cobble       | 29.0       | 230         | 130
  boulder      | 8.0        | 520         | 290
  slab         | 6.0        | 1050        | 150
}

pub fn any_stone(edit rng: Rng) -> Shape {
  kind = rng.weighted(Kind.all.map(each_kind => each_kind.share)) else panic("no kind has a share")
  stone(Kind.all[kind], edit rng)
}

// The stone lies flat, with its middle at the origin.
pub fn stone(kind: Kind, edit rng: Rng) -> Shape {
  block = skewed_block(kind, edit rng)
  surely_broken = rng.below(4)
  var corners = List<Point>()
  for k, corner in block.corners {
    if k == surely_broken or rng.chance(0.5) {
      corners.push(break_toward(corner, block.before(k), edit rng))
      corners.push(break_toward(corner, block.after(k), edit rng))
    } else {
      corners.push(corner)
    }
  }

  Shape { corners }
}

fn skewed_block(kind: Kind, edit rng: Rng) -> Shape {
  half_length = kind.length * rng.between(75, 125) / 200
  half_thickness = kind.thickness * rng.between(80, 120) / 200
  (lean, taper) = (half_thickness * 2 / 5, half_thickness / 4)
  var corners = List<Point>()
  for (across, up) in [(-1, -1), (1, -1), (1, 1), (-1, 1)] {
    x = across * half_length + rng.between(-lean, lean)
    corners.push(point(x, up * half_thickness + rng.between(-taper, taper)))
  }

  Shape { corners }
}

// Where a break crosses the edge from a corner to its neighbor.
fn break_toward(corner: Point, neighbor: Point, edit rng: Rng) -> Point {
  (across, up) = (neighbor.x - corner.x, neighbor.y - corner.y)
  length = max(across.abs(), up.abs())
  distance = rng.between(18, min(length * 2 / 5, 85))
  point(corner.x + across * distance / length, corner.y + up * distance / length)
}
