import ./samples { block, resting }

// Two blocks on the ground, 100 high, with a joint from x = 200 to 220.
fn first_course() -> List<Bearing> { [resting(0, 0, 200, 100), resting(220, 0, 200, 100)] }

test "a block is sound on the ground, and across a joint" {
  expect resting(0, 0, 200, 100).is_sound_on([])
  expect resting(100, 101, 200, 100).is_sound_on(first_course())
}

test "a block can't float" {
  expect not resting(100, 110, 200, 100).is_steady_on(first_course())
  expect not resting(600, 10, 200, 100).is_steady_on(first_course())
}

test "a support can't be over a joint, or off the stone" {
  expect not resting(210, 101, 200, 100).is_steady_on(first_course())
  beside = Bearing { ..resting(100, 101, 200, 100), right: point(310, 101) }
  expect not beside.is_steady_on(first_course())
}

test "a block may overhang until its center reaches the edge" {
  left = each(300, 319, 320, 400)
  piece = Bearing {
    shape: block(left, 101, 200, 100),
    left: point(left, 101),
    right: point(420, 101),
  }

  expect piece.is_sound_on(first_course()) == (left < 320)
}

test "a block can't cut into another, or into the ground" {
  expect not resting(100, 100, 200, 100).is_clear_of(first_course())
  expect not resting(50, 20, 20, 20).is_clear_of(first_course())
  expect not resting(600, -1, 200, 100).is_clear_of(first_course())
}
