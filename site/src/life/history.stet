// What was built before the viewer came.
import random { Rng }
import ../craft/mason
import ../craft/quarry
import ./yard { Yard }

const earlier_walkers = 76
const seconds_between = 20.0

// These walkers have negative numbers, and came at negative times, so their stones have moss.
pub fn lay_first_courses(edit yard: Yard, edit rng: Rng) {
  for number in -earlier_walkers..0 {
    yard.bring(:walker(number), quarry.any_stone(edit rng))
    if yard.find_good_seat(yard.works.stones.size - 1, [mason.whole_plot]) is some(attempt) {
      _ = yard.set(:walker(number), attempt, F64(number) * seconds_between)
    }

    yard.put_on_heap(:walker(number))
  }
}
