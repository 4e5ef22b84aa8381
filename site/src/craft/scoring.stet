// A waller's eye: what makes one seat better than another.
import ../rules/seat { Merit, Seat }
import ../rules/shape { Shape }
import ./skyline { Profile, Skyline, column_count, column_width }

// A stone at one angle, with what can be known before it has a place. `unevenness` is how far its
// top is from level, on average.
pub data Lie { profile: Profile, bottom: Int, top: Int, unevenness: Int }

pub fn Lie.new(shape: Shape) -> Lie {
  (profile, bounds) = (Profile(shape), shape.bounds())
  margin = profile.tops.size / 6
  middle = profile.tops[margin..profile.tops.size - margin]
  unevenness = bounds.top - middle.sum() / middle.size
  Lie { profile, bottom: bounds.bottom, top: bounds.top, unevenness }
}

pub fn Lie.width(self) -> Int { @profile.tops.size }

pub fn merit(seat: Seat, sky: Skyline) -> Merit {
  lie = Lie(seat.stone.shape)
  Merit { ..rough_merit(lie, lie.profile.first, 0, sky), firmness: firmness(seat) }
}

// All of the merit that doesn't depend on the exact supports, for a stone whose left end is in
// column `first`, and which has been raised by `rise`.
pub fn rough_merit(lie: Lie, first: Int, rise: Int, sky: Skyline) -> Merit {
  (before, after) = (first - 1, first + lie.width())
  (bottom, middle) = (rise + lie.bottom, rise + (lie.bottom + lie.top) / 2)
  ends = end_fit(before, -1, middle, sky) + end_fit(after, 1, middle, sky)
  brinks = brink(before, -1, bottom, sky) + brink(after, 1, bottom, sky)
  Merit {
    closeness: ends - 2 * mean_gap(lie, first, rise, sky),
    bond: bond(lie, first, rise, sky) + roofing(lie, first, rise, sky),
    coursing: -lie.unevenness * 3 / 2 - brinks - prominence((before + after) / 2, bottom, sky),
  }
}

fn firmness(seat: Seat) -> Int {
  center = seat.stone.shape.center_x()
  margin = min(center - seat.stone.left.x, seat.stone.right.x - center)
  min(margin, 90) / 3 - (if seat.wedge is none { 0 } else { 3 })
}

// An opening is meant to be there, so it isn't a gap. A deep cleft counts as a shallow one, since
// all that can be done with it is to cover it. A slab's length doesn't excuse a hole under it.
fn mean_gap(lie: Lie, first: Int, rise: Int, sky: Skyline) -> Int {
  var total = 0
  for k, bottom in lie.profile.bottoms {
    column = sky.columns[first + k]
    if not column.is_opening() { total += (bottom + rise - column.bed).clamp(0, 140) }
  }

  total / min(lie.width(), 60)
}

// An end should be snug against a neighbor or the outline, or else leave room for another stone.
fn end_fit(start: Int, direction: Int, height: Int, sky: Skyline) -> Int {
  for steps in 0..24 {
    column = sky.columns.get(start + steps * direction) else return 0
    if not (column.bed <= height < column.bed + column.room) { return max(24 - steps * 7, -60) }
  }

  0
}

// "One over two": a stone should lap well onto a second stone. The first course has no joints to
// cover, and isn't blamed for it.
fn bond(lie: Lie, first: Int, rise: Int, sky: Skyline) -> Int {
  if rise + lie.bottom < 20 { return 30 }
  var owner = sky.columns[first].owner, lap = 0, longest = 0, total = 0
  for k, bottom in lie.profile.bottoms {
    column = sky.columns[first + k]
    if bottom + rise - column.top > 60 { continue }
    if column.owner != owner { (owner, lap) = (column.owner, 0) }
    lap += column_width
    total += column_width
    longest = max(longest, lap)
  }

  min(total - longest, 120) / 2
}

// A lintel covers the widest joint of all. Until one comes, its place should be kept clear, and
// the stones below it should lean in as far as the outline lets them.
fn roofing(lie: Lie, first: Int, rise: Int, sky: Skyline) -> Int {
  under = sky.columns[first..first + lie.width()]
  var covered = 0, intrusion = 0
  for column in under {
    if column.is_opening() { covered += 1 }
    if column.lintel is some(height) { intrusion = max(intrusion, rise + lie.top - height - 30) }
  }

  is_lintel = covered > 0 and not under[0].is_opening() and not under[under.size - 1].is_opening()
  if is_lintel { 120 } else { min(covered * 3, 30) - min(intrusion * 3, 300) }
}

// The points that are lost for ending just short of a drop. That makes a joint run on up the wall,
// and takes the ledge that a longer stone would have needed to bridge it.
fn brink(start: Int, direction: Int, bottom: Int, sky: Skyline) -> Int {
  if sky.columns[start - direction].is_opening() { return 0 }
  var drop = 0
  for steps in 0..24 by 2 {
    column = sky.columns.get(start + steps * direction) else break
    if column.top > bottom + 60 { break }
    if column.bed + column.room > bottom + 200 { drop = max(drop, bottom - column.bed) }
  }

  (drop - 50).clamp(0, 140) / 2
}

// The points that are lost for building up while the work nearby is lower.
fn prominence(center: Int, bottom: Int, sky: Skyline) -> Int {
  var total = 0, count = 0
  for k in max(center - 120, 0)..min(center + 120, column_count) by 6 {
    if sky.columns[k].bed + sky.columns[k].room < bottom + 200 { continue }
    total += (bottom - sky.columns[k].bed).clamp(0, 400)
    count += 1
  }

  total / max(count, 1) / 4
}
