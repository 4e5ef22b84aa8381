// What has been built, and the rules that each piece of it had to meet.
import ./shape { Point, Shape, are_apart, point }

// Stone is rough, so two faces touch where both come within this many millimeters of one point.
pub const roughness = 4

// A place in the structure: a shape, and the two points that hold it up.
pub data Bearing { shape: Shape, left: Point, right: Point }

// Whether `shape` is just above a point, and the ground or one of the pieces is just below it.
pub fn is_held_at(shape: Shape, at: Point, pieces: [Bearing]) -> Bool {
  if not (0 <= at.y <= 50_000) { return false }
  below = point(at.x, at.y - roughness)
  shape.covers(point(at.x, at.y + roughness))
    and (below.y <= 0 or pieces.any(piece => piece.shape.covers(below)))
}

// Whether both supports are real, and the center of weight is between them.
pub fn Bearing.is_steady_on(self, pieces: [Bearing]) -> Bool {
  is_held_at(@shape, @left, pieces)
    and is_held_at(@shape, @right, pieces)
    and @shape.is_centered_between(@left.x, @right.x)
}

// Whether that shape is what's just below one of the supports.
pub fn Bearing.rests_on(self, lower: Shape) -> Bool {
  is_just_above(@left, lower) or is_just_above(@right, lower)
}

fn is_just_above(at: Point, lower: Shape) -> Bool {
  at.y > roughness and lower.covers(point(at.x, at.y - roughness))
}

pub fn Bearing.is_clear_of(self, pieces: [Bearing]) -> Bool {
  @shape.is_convex()
    and @shape.corners.all(corner => corner.y >= 0)
    and pieces.all(piece => are_apart(piece.shape, @shape))
}

pub fn Bearing.is_sound_on(self, pieces: [Bearing]) -> Bool {
  @is_steady_on(pieces) and @is_clear_of(pieces)
}

// A stone on end needs stonework within this many millimeters of each side, and of its top.
pub const side_reach = 100
pub const top_reach = 40

pub fn is_on_end(stone: Shape) -> Bool { stone.bounds().height() > stone.bounds().width() }

// Whether a stone lies flat, or else has stonework on both sides. Wedges don't need this.
pub fn is_flat_or_flanked(stone: Shape, pieces: [Bearing]) -> Bool {
  // This says what must never happen without using `are_apart`, or the limits above.
  spec box = stone.bounds()
  claim if result and box.top - box.bottom > box.right - box.left {
    pieces.any(piece => rises_between(piece.shape, box.left - 100, box.left, box.top - 40))
      and pieces.any(piece => rises_between(piece.shape, box.right, box.right + 100, box.top - 40))
  }

  not is_on_end(stone)
    or (pieces.any(piece => flanks(piece.shape, stone, :left))
      and pieces.any(piece => flanks(piece.shape, stone, :right)))
}

spec fn rises_between(piece: Shape, left: Int, right: Int, height: Int) -> Bool {
  piece.corners.any(corner => corner.x >= left)
    and piece.corners.any(corner => corner.x <= right)
    and piece.corners.any(corner => corner.y >= height)
}

pub type Side = left | right

// Whether a piece is stonework on that side of a stone.
pub fn flanks(piece: Shape, stone: Shape, side: Side) -> Bool {
  spec box = stone.bounds()
  claim if result {
    match side {
      :left => rises_between(piece, box.left - 100, box.left, box.top - 40)
      :right => rises_between(piece, box.right, box.right + 100, box.top - 40)
    }
  }

  bounds = stone.bounds()
  reaches_patch(
    piece,
    if side == :left { bounds.left - side_reach } else { bounds.right },
    bounds.top,
  )
}

// Whether a piece reaches into the patch that has this top left corner. One that only passes
// overhead, as a lintel does, is no flank. Like a support, a flank is never 50 meters away.
fn reaches_patch(piece: Shape, left: Int, top: Int) -> Bool {
  claim if result { rises_between(piece, left, left + 100, top - 40) }

  if not (-50_000 <= left <= 50_000 and -50_000 <= top <= 50_000) { return false }
  (right, bottom) = (left + side_reach, top - top_reach)
  patch = Shape {
    corners: [point(left, bottom), point(right, bottom), point(right, top), point(left, top)],
  }

  prove every k in 0..4 {
    are_apart(patch, piece)
      or any corner in piece.corners { shape.side(patch.corners[k], patch.after(k), corner) >= 0 }
  }

  prove patch.after(0) == point(right, bottom)
    and patch.after(1) == point(right, top)
    and patch.after(3) == point(left, bottom)
  not are_apart(patch, piece)
}

// The stones and wedges, in the order that they were set.
pub type Structure { pub readonly pieces: List<Bearing> = [] }
  // Each piece is held up by the ground or by earlier pieces, with its weight between its supports.
  claim every k in 0..@pieces.size { @pieces[k].is_steady_on(@pieces[..k]) }
  // Each piece is out of the ground, and apart from the others.
  claim every k in 0..@pieces.size { @pieces[k].is_clear_of(@pieces[..k]) }

pub fn Structure.new() -> Structure { Structure {} }

pub fn Structure.add(edit self, piece: Bearing) {
  proved require piece.is_sound_on(@pieces)
  claim @pieces == old @pieces + [piece]

  @pieces.push(piece)
}

// Takes out the pieces from `first` up to `end`.
pub fn Structure.remove(edit self, first: Size, end: Size) {
  proved require first <= end <= @pieces.size
  proved require every later in @pieces[end..] {
    every gone in @pieces[first..end] { not later.rests_on(gone.shape) }
  }

  claim @pieces == (old @pieces)[..first] + (old @pieces)[end..]

  @pieces.remove_range(first, end)
}

// ## The harms that the rules are there to prevent
// A Structure's claims use the same checks as the code does, so a slip in one would be in both.
// These say what must never happen without using those checks.

pub proof fn no_point_is_in_two_pieces(
  structure: Structure,
  earlier: Size,
  later: Size,
  at: Point,
) {
  require earlier < later < structure.pieces.size
  claim not (structure.pieces[earlier].shape.covers(at)
    and structure.pieces[later].shape.covers(at))

  shape.apart_shapes_share_no_point(
    structure.pieces[earlier].shape,
    structure.pieces[later].shape,
    at,
  )
}

pub proof fn no_corner_is_in_the_ground(structure: Structure, k: Size) {
  require k < structure.pieces.size
  claim every corner in structure.pieces[k].shape.corners { corner.y >= 0 }
}

pub proof fn no_piece_floats(structure: Structure, k: Size) {
  require k < structure.pieces.size
  claim touches_below(structure.pieces, k, structure.pieces[k].left)
  claim touches_below(structure.pieces, k, structure.pieces[k].right)
}

// Whether piece k is 4 mm above a point, and the ground or an earlier piece is 4 mm below it.
spec fn touches_below(pieces: [Bearing], k: Size, at: Point) -> Bool {
  require k < pieces.size

  0 <= at.y <= 50_000
    and pieces[k].shape.covers(Point { x: at.x, y: at.y + 4 })
    and (at.y <= 4
      or any piece in pieces[..k] { piece.shape.covers(Point { x: at.x, y: at.y - 4 }) })
}

// About each support, the piece's weight turns it toward the other one.
pub proof fn no_piece_tips(structure: Structure, k: Size) {
  require k < structure.pieces.size

  spec piece = structure.pieces[k]
  spec balance = piece.shape.balance()
  claim piece.left.x < piece.right.x
  claim balance.moment - piece.left.x * balance.weight > 0
  claim balance.moment - piece.right.x * balance.weight < 0
}
