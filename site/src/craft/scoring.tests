import ../rules/samples { brick_seat, resting }
import ../rules/shape { point }
import ../rules/structure { Bearing }
import ./sample_outlines { wall_with_a_door }

fn judge(seat: Seat, pieces: [Bearing]) -> Merit {
  merit(seat, Skyline(pieces, wall_with_a_door()))
}

test "a stone that covers a joint beats one that's stacked" {
  course = [resting(2600, 0, 695, 100), resting(3300, 0, 700, 100)]
  (across, stacked) =
    (judge(brick_seat(3200, 101, 0), course), judge(brick_seat(3310, 101, 0), course))
  expect across.bond == 50 and stacked.bond == 0
  expect across.score() > stacked.score()
}

test "a smaller gap underneath is better" {
  seat = brick_seat(3200, 101, 0)
  tight = judge(seat, [resting(2600, 0, 695, 100), resting(3300, 0, 700, 100)])
  loose = judge(seat, [resting(2600, 0, 650, 100), resting(3350, 0, 650, 100)])
  expect tight.closeness > loose.closeness + 50
}

test "snug against a neighbor is best, and a slot too narrow to fill is worst" {
  neighbor = [resting(2600, 0, 400, 100)]
  [snug, slotted, apart] =
    [3010, 3100, 3400].map(x => judge(brick_seat(x, 0, 0), neighbor).closeness) else panic("three")
  expect snug > apart > slotted
}

test "supports are firmer the farther they are from the center of weight" {
  wide = brick_seat(3200, 0, 0)
  narrow = Seat { ..wide, stone: Bearing { ..wide.stone, left: point(3290, 0) } }
  expect judge(wide, []).firmness == 30 and judge(narrow, []).firmness == 3
}

test "a low seat beats a perch" {
  pier = [resting(3100, 0, 400, 600)]
  expect judge(brick_seat(3600, 0, 0), pier).coursing
    > judge(brick_seat(3200, 601, 0), pier).coursing
}

test "the ledge beside a doorway is kept clear for the lintel" {
  jambs = [resting(1000, 0, 1000, 1000), resting(2600, 0, 1400, 1000)]
  expect judge(brick_seat(2620, 1001, 0), jambs).bond < -200
  expect judge(brick_seat(3200, 1001, 0), jambs).bond == 0
}
