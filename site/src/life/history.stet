// What was built before the viewer came.
import random { Rng }
import ../craft/quarry
import ../craft/spans { whole_plot }
import ./yard { Yard }

const earlier_walkers = 76
const seconds_between = 20.0

// These walkers came at negative times, so their stones have moss.
pub fn lay_first_courses(edit yard: Yard, edit rng: Rng) {
  for number in 0..earlier_walkers {
    yard.bring(:walker(number), quarry.any_stone(edit rng))
    if yard.find_good_seat(number, [whole_plot]) is some(attempt) {
      _ = yard.set(:walker(number), attempt, F64(number - earlier_walkers) * seconds_between)
    }

    yard.put_on_heap(:walker(number))
    yard.relieve_heap(:walker(number))
  }
}
