import random
import ../craft/quarry
import ../craft/sample_outlines { wall_with_a_door }
import ./yard { Yard }

test "a trial shows other seats, and ends in the best" {
  var site = Yard(wall_with_a_door()), rng = random.new(3)
  site.bring(:viewer, quarry.stone(:block, edit rng))
  trial = Trial(site.try_stone(0, [Span { left: 1000, right: 2000 }]) else panic("no seat"))
  expect trial.offers.size > 1
  expect trial.placement(0).at.y > trial.goal().at.y + 0.2
  expect trial.placement(trial.seconds()) == trial.goal()
}

test "a place is free just when it's in the span and isn't taken" (ends: List<(u8, u8)>, x: u8) {
  taken = ends.map(((left, width)) => Span { left, right: Int(left) + width / 8 })
  parts = free_parts(Span { left: 50, right: 200 }, taken)
  is_free = 50 <= x < 200 and not taken.any(span => span.left <= x < span.right)
  expect parts.any(part => part.left <= x < part.right) == is_free
}
