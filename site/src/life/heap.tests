import random as dice
import ../craft/quarry

test "stones stay where they lie, and a new one takes the first free slot" {
  var layout = Layout()
  layout.arrange([4, 5, 6])
  layout.arrange([4, 6])
  expect layout.slots == [some(4), none, some(6)]
  layout.arrange([4, 6, 9, 10])
  expect layout.slots == [some(4), some(9), some(6), some(10)]
}

fn holding(count: Int) -> Layout {
  var layout = Layout()
  layout.arrange(List.filled_by(count, k => k))
  layout
}

test "every slot is on the bank" (slot: u8, stone: u16) {
  expect contains(place(slot, stone).at, spread: holding(Int(slot) + 1).spread())
}

test "the bank spreads only once the mound is full, and 67 stones each have a spot of their own" {
  expect holding(18).spread() == 0 and 0 < holding(40).spread() < holding(67).spread()
  expect most_shown == 67
  for slot in 0..most_shown {
    for earlier in 0..slot { expect (spot(slot) - spot(earlier)).length() > 0.1 }
  }
}

test "a stone that shares a spot moves to one that comes free" {
  var layout = holding(most_shown + 2)
  layout.arrange(List.filled_by(most_shown + 1, k => k + 1))
  expect layout.slots.size == most_shown + 1 and layout.slots[0] == most_shown + 1
}

// The path's near edge wanders about y = -0.83, and the narrowest view ends at x = -0.6 and y
// = -2.01.
test "the stones on the ridge are clear of the path, and in view" (seed: u32) {
  var rng = dice.new(seed)
  shape = quarry.any_stone(edit rng)
  for slot in mound.size..most_shown {
    for corner in shape.corners {
      at = place(slot, seed).locate(corner)
      expect -0.6 < at.x < 5 and -2.01 < at.y < -0.83
    }
  }
}
