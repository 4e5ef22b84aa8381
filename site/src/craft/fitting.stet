// Finds a stone's feet: by rocking it until it sits, or by driving a wedge under its loose end.
import ../rules/pose { Pose, nearest }
import ../rules/seat { Seat }
import ../rules/shape { Shape, point }
import ../rules/structure { Bearing }
import ./contact

// A wedge fills a gap of this many millimeters. A wider one is no near miss.
const thinnest_wedge = 10
const thickest_wedge = 75

// Moves a pose straight up or down until the stone meets the bed.
pub fn lowered(stone: Shape, pose: Pose, bed: [Bearing]) -> Pose {
  Pose { ..pose, y: pose.y + contact.landing(pose.applied_to(stone), bed).rise }
}

// Tips the stone toward its unsupported side, by less each time, until it's held on both.
pub fn rocked(stone: Shape, start: Pose, bed: [Bearing]) -> Seat? {
  var pose = start
  for tip in [32, 24, 16, 8, 4, 2, 1, 0] {
    landing = contact.landing(pose.applied_to(stone), bed)
    pose.y += landing.rise
    shape = pose.applied_to(stone)
    if contact.bearing(shape, bed) is some(held) and held.is_steady_on(bed) {
      return Seat { pose, stone: held }
    }

    pose.angle += if landing.x <= shape.center_x() { -tip } else { tip }
  }

  none
}

// Keeps the stone at its angle. There's no seat if it needs no wedge, or if no wedge would do.
pub fn wedged(stone: Shape, start: Pose, bed: [Bearing]) -> Seat? {
  pose = lowered(stone, start, bed)
  shape = pose.applied_to(stone)
  loose = try contact.bearing(shape, bed)
  if loose.is_steady_on(bed) { return none }

  center = shape.center_x()
  loose_end = if loose.right.x <= center { shape.bounds().right } else { shape.bounds().left }
  for percent in [70, 55, 40] {
    wedge = wedge_under(shape, center + (loose_end - center) * percent / 100, bed) else continue
    packed = bed + [wedge]
    if contact.bearing(shape, packed) is some(held) and held.is_sound_on(packed) {
      return Seat { pose, stone: held, wedge }
    }
  }

  none
}

// A chip that's knapped to fill the gap around x, and comes to a point at each end.
fn wedge_under(stone: Shape, x: Int, bed: [Bearing]) -> Bearing? {
  (left, right) = (try gap_at(stone, x - 28, bed), try gap_at(stone, x + 28, bed))
  chip = Shape {
    corners: [
      point(left.x, left.bottom),
      point(right.x, right.bottom),
      point(right.x + right.height() / 3, right.bottom + right.height() * 2 / 5),
      point(right.x, right.top),
      point(left.x, left.top),
      point(left.x - left.height() / 3, left.bottom + left.height() * 3 / 5),
    ],
  }

  wedge = try contact.bearing(chip, bed)
  if wedge.is_sound_on(bed) { wedge } else { none }
}

data Gap { x: Int, bottom: Int, top: Int }

fn Gap.height(self) -> Int { @top - @bottom }

// The free space under a stone, if it's of a size for a wedge.
fn gap_at(stone: Shape, x: Int, bed: [Bearing]) -> Gap? {
  underside = try contact.underside_at(stone, x)
  gap = Gap { x, bottom: nearest(contact.height_at(bed, x)) + 1, top: nearest(underside.y) - 1 }
  if thinnest_wedge <= gap.height() <= thickest_wedge { gap } else { none }
}
