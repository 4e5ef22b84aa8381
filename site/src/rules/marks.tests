import ./pose { Pose }
import ./samples { block, resting }
import ./shape { point }
import ./works { Works }

// A seat for `block(0, 0, width, height)`, which is held up at those two x's.
fn seat_on(feet: (Int, Int), x: Int, y: Int, width: Int, height: Int) -> Seat {
  Seat {
    pose: Pose { x, y },
    stone: Bearing {
      shape: block(x, y, width, height),
      left: point(feet.0, y),
      right: point(feet.1, y),
    },
  }
}

fn seat_at(x: Int, y: Int, width: Int, height: Int) -> Seat {
  seat_on((x, x + width), x, y, width, height)
}

// The stones are numbered in the order of their seats.
fn built(seats: [Seat]) -> Works {
  var works = Works()
  for place in seats {
    bounds = place.stone.shape.bounds()
    works.bring(:viewer, block(0, 0, bounds.width(), bounds.height()))
    if not works.is_covered(place) and not works.would_be_marked(place) {
      _ = works.set(:viewer, [place])
    }
  }

  expect works.laid.size == seats.size
  works
}

fn marked_by(chosen: [StoneId], seats: [Seat]) -> List<StoneId> {
  var works = built(seats)
  works.mark(chosen)
  works.marked()
}

test "a mark spreads up through the stones that rest on it, however little, and never down" {
  seats = [
    seat_at(0, 0, 300, 100),
    seat_at(310, 0, 300, 100),
    seat_at(290, 101, 300, 100),
    seat_at(400, 202, 150, 100),
  ]

  expect marked_by([0], seats) == [0, 2, 3]
  expect marked_by([2], seats) == [2, 3]
  expect marked_by([], seats) == [] and marked_by([9], seats) == []
}

test "a mark spreads to a stone whose wedge rests on it, and to one that rests on its wedge" {
  wedged = Seat { ..seat_at(0, 141, 400, 100), wedge: resting(370, 101, 90, 39) }
  seats = [
    seat_at(0, 0, 300, 140),
    seat_at(350, 0, 130, 100),
    seat_at(500, 0, 300, 140),
    wedged,
    seat_at(450, 141, 300, 100),
  ]

  expect marked_by([1], seats) == [1, 3, 4]
  expect marked_by([3], seats) == [3, 4]
}

test "a mark spreads to a later stone that's above it for more than 100 mm, though they don't touch" {
  overhang = each(100, 101)
  (low, pier) = (seat_at(0, 0, 300, 100), seat_at(310, 0, 900, 800))
  ledge = seat_on((310, 800), 300 - overhang, 801, 700, 100)
  expect marked_by([0], [low, pier, ledge]) == (if overhang > 100 { [0, 2] } else { [0] })

  // By the same measure, the low stone can't be set after the ledge.
  expect built([pier, ledge]).is_covered(low) == (overhang > 100)
  expect not built([low, pier]).is_covered(ledge)
  if overhang > 100 { return }

  // An earlier stone isn't marked for being above, nor a later one for being below.
  expect marked_by([2], [pier, ledge, low]) == [2]
  expect marked_by([1], [pier, ledge, low]) == [1]
}

test "a stone on end is marked with either of its sides, but not with one that it can spare" {
  (left, right, on_end) =
    (seat_at(0, 0, 590, 300), seat_at(720, 0, 600, 300), seat_at(600, 0, 110, 300))
  expect marked_by([0], [left, right, on_end]) == [0, 2]
  expect marked_by([1], [left, right, on_end]) == [1, 2]
  expect marked_by([2], [left, right, on_end]) == [2]

  (low, cap) = (seat_at(0, 0, 590, 270), seat_at(300, 271, 280, 100))
  expect marked_by([1], [low, cap, right, on_end]) == [1]
}

test "rubbing out a mark frees the stones that it spread to, unless a kept mark spreads to them" {
  var works =
    built([seat_at(0, 0, 300, 100), seat_at(310, 0, 300, 100), seat_at(150, 101, 300, 100)])
  works.mark([0])
  works.mark([1])
  expect works.marked() == [0, 1, 2]
  works.keep_marks([1])
  expect works.marked() == [1, 2]
  works.keep_marks([0])
  expect works.marked() == []
}

test "a walker lifts only a marked stone, into empty hands, from the top down, and its wedge goes too" {
  wedged = Seat { ..seat_at(0, 141, 400, 100), wedge: resting(370, 101, 90, 39) }
  seats = [seat_at(0, 0, 300, 140), seat_at(350, 0, 130, 100), wedged, seat_at(900, 0, 300, 100)]
  var works = built(seats)
  expect works.lift(:walker(6), 2) is none
  works.mark([1])
  expect works.lift(:walker(6), 1) is none and works.lift(:walker(6), 2) == 2
  expect works.lift(:walker(6), 1) is none and works.lift(:walker(7), 2) is none
  expect works.lift(:walker(7), 1) == 1 and not works.has_marks()
  expect works.structure.pieces == [seats[0].stone, seats[3].stone]
  expect works.held_by(:walker(6)) == 2 and works.held_by(:walker(7)) == 1
}

test "a stone on end can spare one of two sides, and then keeps its mark while the other has one" {
  // Two small blocks stand in a row on its left, and both come within 100 mm of it.
  var works = built([
    seat_at(400, 0, 110, 100),
    seat_at(520, 0, 70, 70),
    seat_at(700, 0, 300, 100),
    seat_at(600, 0, 90, 100),
  ])

  works.mark([0])
  expect works.marked() == [0]
  works.mark([1])
  expect works.marked() == [0, 1, 3]
  expect works.lift(:walker(1), 1) == 1 and works.lift(:walker(2), 0) is none
  works.keep_marks([0])
  expect works.marked() == [0, 3]
}

// ## The viewer's own hand

// The stones that the viewer could take, each from the works as they are.
fn takeable(works: Works) -> List<StoneId> {
  works.laid.map(entry => entry.stone).filter(stone => {
    var trial = copy works
    is_taken = trial.lift(:viewer, stone) is not none
    expect is_taken == works.can_lift(:viewer, stone)
    expect trial.marked() == works.marked().filter(other => not is_taken or other != stone)
    is_taken
  })
}

test "the viewer takes an unmarked stone, into an empty hand, and its wedge goes too" {
  wedged = Seat { ..seat_at(0, 141, 400, 100), wedge: resting(370, 101, 90, 39) }
  seats = [seat_at(0, 0, 300, 140), seat_at(350, 0, 130, 100), wedged, seat_at(900, 0, 300, 100)]
  var works = built(seats)
  expect works.lift(:viewer, 9) is none and works.lift(:viewer, 2) == 2
  expect works.lift(:viewer, 3) is none and works.held_by(:viewer) == 2
  expect works.structure.pieces == [seats[0].stone, seats[1].stone, seats[3].stone]
}

test "the viewer can't take a stone that bears a stone or a wedge, or whose wedge does, even if it's marked" {
  wedged = Seat { ..seat_at(0, 141, 400, 100), wedge: resting(370, 101, 90, 39) }
  var works = built([
    seat_at(0, 0, 300, 140),
    seat_at(350, 0, 130, 100),
    seat_at(500, 0, 300, 140),
    wedged,
    seat_at(450, 141, 300, 100),
  ])

  expect takeable(works) == [4]
  works.mark([0, 1, 2])
  expect takeable(works) == [4]
}

test "the viewer can take a stone from under one that doesn't rest on it, though a walker can't" {
  var works = built([
    seat_at(0, 0, 300, 100),
    seat_at(310, 0, 900, 800),
    seat_on((310, 800), 100, 801, 700, 100),
  ])

  expect takeable(works) == [0, 2]
  works.mark([0])
  expect takeable(works) == [0, 2] and not works.can_lift(:walker(1), 0)
}

test "the viewer can't take the last side of a stone on end, or leave an unmarked one only a marked side" {
  // Two small blocks stand in a row on its left, and both come within 100 mm of it.
  var works = built([
    seat_at(400, 0, 110, 100),
    seat_at(520, 0, 70, 70),
    seat_at(700, 0, 300, 100),
    seat_at(600, 0, 90, 100),
  ])

  expect takeable(works) == [0, 1, 3]
  works.mark([0])
  expect takeable(works) == [0, 3]
  works.mark([3])
  expect takeable(works) == [0, 1, 3]
  expect works.lift(:walker(1), 0) == 0 and takeable(works) == [3]
}
