// The top surface of the structure, in narrow columns. It's a rough guide for finding and scoring
// seats, and has no say in which are allowed.
import ../rules/shape { Shape }
import ../rules/structure { Bearing }
import ./outline { Outline }

pub const column_width = 10
pub const column_count = outline.plot_width / column_width

// No stone is thin enough to go where there's less room than this.
const least_room = 90

// `owner` is the piece that's on top. The next stone should lie at `bed`, which is `top` unless
// there's an opening to bridge, and the outline leaves it `room` above that. In and beside an
// opening that one slab could span, `lintel` is the height at which it would lie.
pub data Column {
  top: Int = 0,
  owner: Size? = none,
  bed: Int = 0,
  room: Int = 0,
  lintel: Int? = none,
}

pub fn Column.is_opening(self) -> Bool { @bed - @top > 150 }

pub data Skyline { columns: List<Column> }

pub fn Skyline.new(pieces: [Bearing], wanted: Outline) -> Skyline {
  var columns = List.filled(column_count, Column {})
  for owner, piece in pieces {
    profile = Profile(piece.shape)
    for k in max(-profile.first, 0)..min(profile.tops.size, column_count - profile.first) {
      edit column = columns[profile.first + k]
      if profile.tops[k] > column.top { column = Column { top: profile.tops[k], owner } }
    }
  }

  for k, edit column in columns {
    (column.bed, column.room) = room_above(k * column_width + column_width / 2, column.top, wanted)
  }

  mark_lintels(edit columns)
  Skyline { columns }
}

// A lintel has to clear the top of its opening, and the higher of the two sides.
fn mark_lintels(edit columns: [Column]) {
  (widest, ledge) = (85, 24)
  var start = 0
  for end in 0..columns.size {
    if columns[end].is_opening() { continue }
    if 0 < end - start <= widest {
      (from, to) = (max(start - ledge, 0), min(end + ledge, columns.size))
      height = columns[from..to].map(column => column.bed).max() else panic("an empty opening")
      has_two_sides = [from, to - 1].all(k => columns[k].bed + columns[k].room > height)
      if has_two_sides {
        for edit column in columns[from..to] { column.lintel = height }
      }
    }

    start = end + 1
  }
}

// The bottom and the height of the first stretch of the outline above `top` that could take a
// stone. A window's sill may never be quite filled, so once it nearly is, this looks past it.
fn room_above(x: Int, top: Int, wanted: Outline) -> (Int, Int) {
  (step, nearly_filled) = (20, 320)
  var bed = top, found = (top, 0)
  for y in top..=outline.plot_height + step by step {
    if wanted.depth_at(x, y) >= -outline.leeway { continue }
    if y - bed >= least_room { found = (bed, y - bed) }
    if y - bed > nearly_filled { break }
    bed = y + step
  }

  found
}

// Whether over half a meter is still to be built, across a strip that's 100 mm wide.
pub fn Skyline.has_breach(self) -> Bool {
  width = 100 / column_width
  any first in 0..=column_count - width {
    @columns[first..first + width].all(column => column.room > 500)
  }
}

// Whether column k is still to be built on, though it's hemmed in a course higher up.
pub fn Skyline.is_cleft(self, k: Int) -> Bool {
  column = @columns[k]
  column.room > 0 and not column.is_opening() and @hems_in(k, k + 1, column.top + 180, 40)
}

// Whether the work rises to that height on both sides of the columns from `first` up to `end`,
// within `reach` columns of them.
pub fn Skyline.hems_in(self, first: Int, end: Int, height: Int, reach: Int) -> Bool {
  has_work(@columns[max(first - reach, 0)..first], height)
    and has_work(@columns[end..min(end + reach, column_count)], height)
}

fn has_work(side: [Column], height: Int) -> Bool { side.any(column => column.top >= height) }

// The pieces that show from above, anywhere from one x to another.
pub fn Skyline.exposed(self, pieces: [Bearing], left: Int, right: Int) -> List<Bearing> {
  var owners = List<Size>()
  for k in max(left / column_width, 0)..min(right / column_width + 1, column_count) {
    if @columns[k].owner is some(owner) and not owners.has(owner) { owners.push(owner) }
  }

  owners.map(owner => pieces[owner])
}

// The lowest and highest that a shape reaches in each column, from column `first` on.
pub data Profile { first: Int, bottoms: List<Int>, tops: List<Int> }

pub fn Profile.new(shape: Shape) -> Profile {
  bounds = shape.bounds()
  first = bounds.left.floor_div(column_width)
  count = bounds.right.floor_div(column_width) - first + 1
  var bottoms = List.filled(count, bounds.top), tops = List.filled(count, bounds.bottom)
  for k, corner in shape.corners {
    next = shape.after(k)
    (from, to) = if corner.x < next.x { (corner, next) } else { (next, corner) }
    if from.x == to.x { continue }
    for column in from.x.floor_div(column_width)..=to.x.floor_div(column_width) {
      for x in [max(column * column_width, from.x), min((column + 1) * column_width, to.x)] {
        y = from.y + (to.y - from.y) * (x - from.x) / (to.x - from.x)
        bottoms[column - first] = min(bottoms[column - first], y)
        tops[column - first] = max(tops[column - first], y)
      }
    }
  }

  Profile { first, bottoms, tops }
}
