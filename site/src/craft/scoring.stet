// A waller's eye: what makes one seat better than another.
import ../rules/seat { Merit, Seat }
import ../rules/shape { Shape }
import ./skyline { Profile, Skyline, column_count, column_width }

// A stone at one angle, with what can be known before it has a place. `unevenness` is how far its
// top is from level, on average.
pub data Lie { profile: Profile, bottom: Int, top: Int, unevenness: Int }

pub fn Lie.new(shape: Shape) -> Lie {
  (profile, bounds) = (Profile(shape), shape.bounds())
  margin = profile.tops.size / 6
  middle = profile.tops[margin..profile.tops.size - margin]
  unevenness = bounds.top - middle.sum() / middle.size
  Lie { profile, bottom: bounds.bottom, top: bounds.top, unevenness }
}

pub fn Lie.width(self) -> Int { @profile.tops.size }

pub fn merit(seat: Seat, sky: Skyline) -> Merit {
  lie = Lie(seat.stone.shape)
  Merit { ..rough_merit(lie, lie.profile.first, 0, sky), firmness: firmness(seat) }
}

// All of the merit that doesn't depend on the exact supports, for a stone whose left end is in
// column `first`, and which has been raised by `rise`.
pub fn rough_merit(lie: Lie, first: Int, rise: Int, sky: Skyline) -> Merit {
  middle = rise + (lie.bottom + lie.top) / 2
  ends = end_fit(first - 1, -1, middle, sky) + end_fit(first + lie.width(), 1, middle, sky)
  Merit {
    closeness: ends - gap_cost * mean_gap(lie, first, rise, sky),
    bond: bond(lie, first, rise, sky),
    coursing: poise(lie) - prominence(first + lie.width() / 2, rise + lie.bottom, sky),
  }
}

// The points that are lost for each millimeter of the mean gap under a stone.
pub const gap_cost = 2

fn firmness(seat: Seat) -> Int {
  center = seat.stone.shape.center_x()
  margin = min(center - seat.stone.left.x, seat.stone.right.x - center)
  min(margin, 90) / 3 - (if seat.wedge is none { 0 } else { 8 })
}

// An opening is meant to be there, so it isn't a gap.
fn mean_gap(lie: Lie, first: Int, rise: Int, sky: Skyline) -> Int {
  var total = 0
  for k, bottom in lie.profile.bottoms {
    total += max(bottom + rise - sky.columns[first + k].bed, 0)
  }

  total / lie.width()
}

// An end should be snug against a neighbor or the outline, or else leave room for another stone.
fn end_fit(start: Int, direction: Int, height: Int, sky: Skyline) -> Int {
  for steps in 0..24 {
    column = sky.columns.get(start + steps * direction) else return 0
    if not (column.bed <= height < column.bed + column.room) { return max(24 - steps * 6, -36) }
  }

  0
}

// "One over two": a stone should lap well onto a second stone. The first course has no joints to
// cover, and a lintel covers the widest joint of all.
fn bond(lie: Lie, first: Int, rise: Int, sky: Skyline) -> Int {
  var laps: List<Int> = [0], last_owner = sky.columns[first].owner, bridged = 0
  for k, bottom in lie.profile.bottoms {
    column = sky.columns[first + k]
    if column.is_opening() { bridged += 1 }
    if bottom + rise - column.top > 60 { continue }
    if column.owner != last_owner { laps.push(0) }
    last_owner = column.owner
    laps[laps.size - 1] += column_width
  }

  if bridged * 3 > lie.width()
      and not sky.columns[first].is_opening()
      and not sky.columns[first + lie.width() - 1].is_opening() {
    return 90
  }

  if rise + lie.bottom < 20 { return 30 }
  laps.sort_by(lap => -lap)
  min((laps.get(1) else 0), 120) / 3
}

// A stone should lie flat, with a level top.
pub fn poise(lie: Lie) -> Int {
  -lie.unevenness - max(lie.top - lie.bottom - lie.width() * column_width * 3 / 4, 0) / 4
}

// The points that are lost for building up while the work nearby is lower.
fn prominence(center: Int, bottom: Int, sky: Skyline) -> Int {
  var total = 0, count = 0
  for k in max(center - 120, 0)..min(center + 120, column_count) by 6 {
    if sky.columns[k].room == 0 { continue }
    total += max(bottom - sky.columns[k].bed, 0)
    count += 1
  }

  total / max(count, 1) / 4
}
