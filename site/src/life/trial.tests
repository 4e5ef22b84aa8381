import random
import ../craft/quarry
import ../craft/sample_outlines { wall_with_a_door }
import ./yard { Yard }

test "a trial shows other seats, and ends in the best" {
  var yard = Yard(wall_with_a_door()), rng = random.new(3)
  yard.bring(:viewer, quarry.stone(:block, edit rng))
  trial = Trial(yard.try_stone(0, [Span { left: 1000, right: 2000 }]) else panic("no seat"))
  expect trial.offers.size > 1
  expect trial.offer(0) is none and trial.offer(trial.seconds()) == trial.attempt.seat()
  expect trial.placement(0).at.y > trial.goal().at.y + 0.2
  expect trial.placement(trial.seconds()) == trial.goal()
}
