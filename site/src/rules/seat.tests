import ./samples { block, brick, brick_seat, resting }
import ./shape { point }

expect Merit { firmness: 1, closeness: -20, bond: 300, coursing: 4000 }.score() == 4281

test "the highest score wins, and a tie goes to the first" {
  seats = [
    brick_seat(0, 0, -5), brick_seat(300, 0, -2), brick_seat(600, 0, -2), brick_seat(900, 0, -9),
  ]
  expect best(seats, brick(), []) == 1
}

test "a seat that breaks a rule loses, whatever its score" {
  floating = brick_seat(0, 50, 100)
  expect best([floating, brick_seat(300, 0, 1), floating], brick(), []) == 1
  expect best([floating], brick(), []) is none
  expect best([], brick(), []) is none
}

test "a seat for one stone won't do for another" {
  expect not brick_seat(0, 0, 0).is_allowed(block(0, 0, 200, 90), [])
}

test "a wedge makes up for a low support, but has to be held up itself" {
  pier = [resting(0, 0, 50, 40)]
  bare = brick_seat(0, 41, 0)
  expect not bare.is_allowed(brick(), pier)
  expect Seat { ..bare, wedge: resting(170, 0, 60, 40) }.is_allowed(brick(), pier)
  expect not Seat { ..bare, wedge: resting(170, 20, 60, 20) }.is_allowed(brick(), pier)
  expect not Seat { ..bare, wedge: resting(170, 0, 60, 42) }.is_allowed(brick(), pier)
}

fn can_stand(width: Int, pieces: [Bearing]) -> Bool {
  Seat { pose: Pose { x: 1000 }, stone: resting(1000, 0, width, 300) }.is_allowed(
    block(0, 0, width, 300),
    pieces,
  )
}

test "a stone on end needs stonework within 100 mm of each side, and within 40 mm of its top" {
  (left_gap, right_gap) = (each(1, 100, 101), each(1, 100, 101))
  (left_top, right_top) = (each(259, 260, 900), each(259, 260, 900))
  sides = [resting(500 - left_gap, 0, 500, left_top), resting(1110 + right_gap, 0, 500, right_top)]
  expect can_stand(110, sides)
    == (max(left_gap, right_gap) <= 100 and min(left_top, right_top) >= 260)
}

test "a square stone isn't on end" { expect can_stand(300, []) and not can_stand(299, []) }

test "a side may have a joint in it, but has to be near where it's high, and not just overhead" {
  left = resting(500, 0, 490, 300)
  expect can_stand(110, [left, resting(1120, 0, 500, 259), resting(1120, 262, 500, 100)])
  expect not can_stand(110, [left, resting(1120, 0, 500, 100), resting(1300, 101, 300, 300)])
  expect not can_stand(110, [left, resting(500, 400, 1200, 100)])
  slope = shape.Shape { corners: [point(1120, 0), point(1600, 0), point(1600, 400)] }
  expect not can_stand(110, [left, Bearing { ..left, shape: slope }])
}

test "a wedge may be taller than it's wide" {
  seat = Seat { ..brick_seat(0, 71, 0), wedge: resting(170, 0, 50, 70) }
  expect seat.is_allowed(brick(), [resting(0, 0, 50, 70)])
}
