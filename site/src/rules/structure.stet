// What has been built, and the rules that each piece of it had to meet.
import ./shape { Point, Shape, are_apart, point }

// Stone is rough, so two faces touch where both come within this many millimeters of one point.
pub const roughness = 4

// A place in the structure: a shape, and the two points that hold it up.
pub data Bearing { shape: Shape, left: Point, right: Point }

// Whether `shape` is just above a point, and the ground or one of the pieces is just below it.
pub fn is_held_at(shape: Shape, at: Point, pieces: [Bearing]) -> Bool {
  if not (0 <= at.y <= 50_000) { return false }
  below = point(at.x, at.y - roughness)
  shape.covers(point(at.x, at.y + roughness))
    and (below.y <= 0 or pieces.any(piece => piece.shape.covers(below)))
}

// Whether both supports are real, and the center of weight is between them.
pub fn Bearing.is_steady_on(self, pieces: [Bearing]) -> Bool {
  is_held_at(@shape, @left, pieces)
    and is_held_at(@shape, @right, pieces)
    and @shape.is_centered_between(@left.x, @right.x)
}

pub fn Bearing.is_clear_of(self, pieces: [Bearing]) -> Bool {
  @shape.is_convex()
    and @shape.corners.all(corner => corner.y >= 0)
    and pieces.all(piece => are_apart(piece.shape, @shape))
}

pub fn Bearing.is_sound_on(self, pieces: [Bearing]) -> Bool {
  @is_steady_on(pieces) and @is_clear_of(pieces)
}

// The stones and wedges, in the order that they were set.
pub type Structure { pub readonly pieces: List<Bearing> = [] }
  // Each piece is held up by the ground or by earlier pieces, with its weight between its supports.
  claim every k in 0..@pieces.size { @pieces[k].is_steady_on(@pieces[..k]) }
  // Each piece is out of the ground, and apart from the others.
  claim every k in 0..@pieces.size { @pieces[k].is_clear_of(@pieces[..k]) }

pub fn Structure.new() -> Structure { Structure {} }

pub fn Structure.add(edit self, piece: Bearing) {
  proved require piece.is_sound_on(@pieces)
  claim @pieces == old @pieces + [piece]

  @pieces.push(piece)
}

// ## The harms that the rules are there to prevent
// A Structure's claims use the same checks as the code does, so a slip in one would be in both.
// These say what must never happen without using those checks.

pub proof fn no_point_is_in_two_pieces(
  structure: Structure,
  earlier: Size,
  later: Size,
  at: Point,
) {
  require earlier < later < structure.pieces.size
  claim not (structure.pieces[earlier].shape.covers(at)
    and structure.pieces[later].shape.covers(at))

  shape.apart_shapes_share_no_point(
    structure.pieces[earlier].shape,
    structure.pieces[later].shape,
    at,
  )
}

pub proof fn no_corner_is_in_the_ground(structure: Structure, k: Size) {
  require k < structure.pieces.size
  claim every corner in structure.pieces[k].shape.corners { corner.y >= 0 }
}

pub proof fn no_piece_floats(structure: Structure, k: Size) {
  require k < structure.pieces.size
  claim touches_below(structure.pieces, k, structure.pieces[k].left)
  claim touches_below(structure.pieces, k, structure.pieces[k].right)
}

// Whether piece k is 4 mm above a point, and the ground or an earlier piece is 4 mm below it.
spec fn touches_below(pieces: [Bearing], k: Size, at: Point) -> Bool {
  require k < pieces.size

  0 <= at.y <= 50_000
    and pieces[k].shape.covers(Point { x: at.x, y: at.y + 4 })
    and (at.y <= 4
      or any piece in pieces[..k] { piece.shape.covers(Point { x: at.x, y: at.y - 4 }) })
}

// About each support, the piece's weight turns it toward the other one.
pub proof fn no_piece_tips(structure: Structure, k: Size) {
  require k < structure.pieces.size

  spec piece = structure.pieces[k]
  spec balance = piece.shape.balance()
  claim piece.left.x < piece.right.x
  claim balance.moment - piece.left.x * balance.weight > 0
  claim balance.moment - piece.right.x * balance.weight < 0
}
