test "stones stay where they lie, and a new one takes the first free slot" {
  var layout = Layout()
  layout.arrange([4, 5, 6])
  layout.arrange([4, 6])
  expect layout.slots == [some(4), none, some(6)]
  layout.arrange([4, 6, 9, 10])
  expect layout.slots == [some(4), some(9), some(6), some(10)]
}

test "every slot is on the bank" (slot: u8, stone: u16) { expect contains(place(slot, stone).at) }
