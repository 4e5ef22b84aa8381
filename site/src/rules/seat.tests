import ./samples { block, brick, brick_seat, resting }

expect Merit { firmness: 1, closeness: -20, bond: 300, coursing: 4000 }.score() == 4281

test "the highest score wins, and a tie goes to the first" {
  seats = [
    brick_seat(0, 0, -5), brick_seat(300, 0, -2), brick_seat(600, 0, -2), brick_seat(900, 0, -9),
  ]
  expect best(seats, brick(), []) == 1
}

test "a seat that breaks a rule loses, whatever its score" {
  floating = brick_seat(0, 50, 100)
  expect best([floating, brick_seat(300, 0, 1), floating], brick(), []) == 1
  expect best([floating], brick(), []) is none
  expect best([], brick(), []) is none
}

test "a seat for one stone won't do for another" {
  expect not brick_seat(0, 0, 0).is_allowed(block(0, 0, 200, 90), [])
}

test "a wedge makes up for a low support, but has to be held up itself" {
  pier = [resting(0, 0, 50, 40)]
  bare = brick_seat(0, 41, 0)
  expect not bare.is_allowed(brick(), pier)
  expect Seat { ..bare, wedge: resting(170, 0, 60, 40) }.is_allowed(brick(), pier)
  expect not Seat { ..bare, wedge: resting(170, 20, 60, 20) }.is_allowed(brick(), pier)
  expect not Seat { ..bare, wedge: resting(170, 0, 60, 42) }.is_allowed(brick(), pier)
}
