// Tries a stone at many angles against the top of the structure. This only proposes seats, and
// the rules then decide among them.
import ../rules/pose { Pose, full_turn, nearest }
import ../rules/seat { Seat }
import ../rules/shape { Shape }
import ../rules/structure { Bearing, is_on_end, side_reach, top_reach }
import ./fitting
import ./outline { Outline }
import ./scoring { Lie }
import ./skyline { Skyline, column_count, column_width }
import ./spans { Span }

// Each face of a stone is tried downward at these tilts, in tenths of a degree.
const tilts = [0, -35, 35, -70, 70, -120, 120]

// In a cleft, a stone is also turned all the way round, by this much at a time.
const cleft_turn = 100

// The skyline is searched in bays of this many columns, and at first in strides.
const bay_width = 45
const stride = 3

// Only the most promising places are then fitted exactly.
const shortlist_size = 40
const most_from_one_bay = 8

// All that a mason can see.
data Workface { pieces: [Bearing], wanted: read Outline, sky: read Skyline }

// The columns from `first` up to `end`.
data Stretch { first: Int, end: Int }

// A stone that's moved by `x` and `rise` has its left end in column `first`.
data Stop { first: Int, x: Int, rise: Int, score: Int }

data Prospect { turn: Pose, bay: Stretch, stop: Stop }

// The seats that were found for a stone, within the outline and inside one of the spans.
export fn seats_for(
  stone: Shape,
  spans: [Span],
  pieces: [Bearing],
  wanted: Outline,
  sky: Skyline,
) -> List<Seat> {
  // The rules go by the merit that's written on a seat, so it has to be that seat's own.
  claim every found in result { found.merit == scoring.merit(found, sky) }
  claim every found in result { wanted.holds_seat(found) }

  workface = Workface { pieces, wanted, sky }
  stretches = spans.flat_map(span => parts_where(span, k => sky.columns[k].room > 0))
  clefts = spans.flat_map(span => parts_where(span, k => sky.is_cleft(k)))
  prospects = turns(stone).flat_map(turn => workface.slide(stone, turn, stretches))
    + cleft_turns().flat_map(turn => workface.slide(stone, turn, clefts))
  shortlist(prospects).flat_map(prospect => workface.fit(stone, workface.snugged(stone, prospect)))
}

// The ways to lay a stone flat, with a broad face roughly downward.
pub fn turns(stone: Shape) -> List<Pose> {
  var poses = List<Pose>()
  for k, corner in stone.corners {
    (across, up) = (F64(stone.after(k).x - corner.x), F64(stone.after(k).y - corner.y))
    if across.hypot(up) < 0.3 * F64(stone.bounds().width()) { continue }
    slant = nearest(up.atan2(across) / pose.radians(1))
    for tilt in tilts {
      poses.push(Pose { angle: (tilt - slant).floor_mod(full_turn) })
      poses.push(Pose { angle: (tilt + slant).floor_mod(full_turn), is_flipped: true })
    }
  }

  poses.filter(turn => not is_on_end(turn.applied_to(stone)))
}

// A cleft may be too narrow for a stone that lies flat, or have too steep a floor. If it were left,
// it would grow into a breach as the work rose on each side.
fn cleft_turns() -> List<Pose> {
  var poses = List<Pose>()
  for angle in 0..full_turn by cleft_turn {
    poses.extend([Pose { angle }, Pose { angle, is_flipped: true }])
  }

  poses
}

// The parts of a span that need stone, with a little more at each end for one to lap onto.
fn parts_where(span: Span, needs_stone: fn(Int) -> Bool) -> List<Stretch> {
  lap = 12
  (first, end) = (max(span.left / column_width, 0), min(span.right / column_width, column_count))
  var parts = List<Stretch>()
  for k in first..end {
    if not needs_stone(k) { continue }
    if parts.last() is some(last) and k - lap <= last.end {
      parts[parts.size - 1].end = min(k + lap, end)
    } else {
      parts.push(Stretch { first: max(k - lap, first), end: min(k + lap, end) })
    }
  }

  parts
}

// Slides a stone along the skyline at one angle, and returns where it looks best in each bay.
fn Workface.slide(self, stone: Shape, turn: Pose, stretches: [Stretch]) -> List<Prospect> {
  if stretches.is_empty() { return [] }
  turned = turn.applied_to(stone)
  lie = Lie(turned)
  var prospects = List<Prospect>()
  for stretch in stretches {
    for first in stretch.first..stretch.end by bay_width {
      bay = Stretch { first, end: min(first + bay_width - 1 + lie.width(), stretch.end) }
      if @best_stop(turned, lie, bay, stride) is some(stop) {
        prospects.push(Prospect { turn, bay, stop })
      }
    }
  }

  prospects
}

// A place can look fine at every angle and still give no seat, so no bay may fill the list.
fn shortlist(prospects: [Prospect]) -> List<Prospect> {
  var chosen = List<Prospect>()
  for prospect in prospects.sorted_by(prospect => -prospect.stop.score) {
    if chosen.size == shortlist_size { break }
    if chosen.count(other => other.bay.first == prospect.bay.first) < most_from_one_bay {
      chosen.push(prospect)
    }
  }

  chosen
}

// Looks again at a prospect, column by column.
fn Workface.snugged(self, stone: Shape, prospect: Prospect) -> Pose {
  turned = prospect.turn.applied_to(stone)
  lie = Lie(turned)
  nearby = Stretch {
    first: max(prospect.bay.first, prospect.stop.first - stride),
    end: min(prospect.bay.end, prospect.stop.first + lie.width() + stride),
  }

  stop = @best_stop(turned, lie, nearby, 1) else prospect.stop
  Pose { ..prospect.turn, x: stop.x, y: stop.rise }
}

fn Workface.best_stop(self, turned: Shape, lie: Lie, within: Stretch, step: Int) -> Stop? {
  is_upright = is_on_end(turned)
  var best: Stop? = none
  for first in within.first..=within.end - lie.width() by step {
    rise = @clearance(lie, first) else continue
    if is_upright and not @can_stand_on_end(lie, first, rise) { continue }
    score = scoring.rough_merit(lie, first, rise, @sky).score()
    if best is some(leader) and score <= leader.score { continue }
    x = (first - lie.profile.first) * column_width
    if @wanted.holds(turned.moved(x, rise)) { best = Stop { first, x, rise, score } }
  }

  best
}

// A rough form of the rule for stones on end, which keeps hopeless places off the shortlist.
fn Workface.can_stand_on_end(self, lie: Lie, first: Int, rise: Int) -> Bool {
  @sky.hems_in(first, first + lie.width(), rise + lie.top - top_reach, side_reach / column_width)
}

// How far a stone has to rise to clear the skyline, or none if one half of it would then hang too
// high to rock down or to wedge.
fn Workface.clearance(self, lie: Lie, first: Int) -> Int? {
  half = lie.width() / 2
  left = @rise_over(lie, first, 0, half - 1)
  right = @rise_over(lie, first, half + 1, lie.width())
  if (left - right).abs() > 50 { return none }
  max(max(left, right), @rise_over(lie, first, half - 1, half + 1))
}

fn Workface.rise_over(self, lie: Lie, first: Int, from: Int, to: Int) -> Int {
  var rise = -lie.top
  for k in from..to {
    rise = max(rise, @sky.columns[first + k].top - lie.profile.bottoms[k])
  }

  rise
}

fn Workface.fit(self, stone: Shape, start: Pose) -> List<Seat> {
  bounds = start.applied_to(stone).bounds()
  bed = @sky.exposed(@pieces, bounds.left - 40, bounds.right + 40)
  [fitting.rocked(stone, start, bed), fitting.wedged(stone, start, bed)]
    .filter_map(found => found)
    .filter(found => @wanted.holds_seat(found))
    .map(found => Seat { ..found, merit: scoring.merit(found, @sky) })
}
