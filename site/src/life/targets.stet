// Which stones a line or an opening picks out to be marked. rules/marks.stet spreads the marks from
// there.
import ../craft/outline { Outline }
import ../rules/shape { Point, Shape }
import ../rules/works { StoneId }
import ./yard { Yard }

pub fn stones_touched_by(line: [Point], yard: Yard) -> List<StoneId> {
  yard.works.laid
    .filter(entry => entry.seat.stone.shape.is_touched_by(line))
    .map(entry => entry.stone)
}

// The stones that reach into an opening by more than an outline allows.
fn stones_in(opening: [Point], yard: Yard) -> List<StoneId> {
  if opening.is_empty() { return [] }
  rest = Outline.around(Shape { corners: opening })
  yard.works.laid.filter(entry => not rest.holds(entry.seat.stone.shape)).map(entry => entry.stone)
}

// An opening clears this many millimeters to each side, which is room to lay an ordinary block. On
// a narrower ledge, a jamb steps back as it rises, until no lintel can reach it.
const jamb_width = 400

// The stones that reach into an opening, and if there are any, those of its jambs. A stone that's
// outside the outline is no jamb, since nothing would be built in its place.
pub fn stones_in_way_of(opening: [Point], yard: Yard) -> List<StoneId> {
  spec reached = stones_in(opening, yard)
  claim result.is_empty() == reached.is_empty()
  claim every stone in reached { result.has(stone) }
  claim every stone in result {
    reached.has(stone) or any entry in yard.works.laid {
      entry.stone == stone and yard.wanted.holds(entry.seat.stone.shape)
    }
  }

  inside = stones_in(opening, yard)
  if inside.is_empty() { return [] }
  edge = opening + [opening[0]]
  inside
    + yard.works.laid
      .filter(entry => not inside.has(entry.stone))
      .filter(entry => entry.seat.stone.shape.widened(jamb_width).is_touched_by(edge))
      .filter(entry => yard.wanted.holds(entry.seat.stone.shape))
      .map(entry => entry.stone)
}
