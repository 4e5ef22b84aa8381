// Where fires burn.
import ../craft/skyline { Skyline }
import ../craft/spans { Span, free_parts, whole_plot }
import ../rules/structure { Bearing }

// A fire needs this many millimeters below its roof, and between its walls.
const headroom = 650
const elbow_room = 450

// The middle of each space on the ground that has a roof, and room for a fire.
pub fn sheltered_places(pieces: [Bearing], sky: Skyline) -> List<Int> {
  walls = pieces
    .map(piece => piece.shape.bounds())
    .filter(bounds => bounds.bottom < headroom)
    .map(bounds => Span { left: bounds.left, right: bounds.right })
  free_parts(whole_plot, walls)
    .filter(space => space.right - space.left >= elbow_room)
    .map(space => (space.left + space.right) / 2)
    .filter(x => sky.columns[x / skyline.column_width].top > headroom)
}
