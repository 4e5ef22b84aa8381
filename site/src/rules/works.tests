import ./samples { brick, brick_seat }

test "a stone goes from one walker's hands to the heap, to another's, and into the structure" {
  var works = Works()
  works.bring(:walker(1), brick())
  works.put_on_heap(:walker(1))
  expect works.heap == [0] and works.hands.size == 0
  expect works.take_from_heap(:walker(2), 0)
  expect works.set(:walker(2), [brick_seat(0, 0, 1), brick_seat(500, 0, 2)]) == 1
  expect works.structure.pieces == [brick_seat(500, 0, 2).stone]
  expect works.heap.is_empty() and works.hands.size == 0
}

test "when two people reach for one stone, or for one seat, only the first gets it" {
  var works = Works()
  works.bring(:viewer, brick())
  works.put_on_heap(:viewer)
  expect works.take_from_heap(:walker(1), 0)
  expect not works.take_from_heap(:viewer, 0)

  works.bring(:viewer, brick())
  expect works.set(:viewer, [brick_seat(0, 0, 1)]) == 0
  expect works.set(:walker(1), [brick_seat(50, 0, 1)]) is none
  expect works.held_by(:walker(1)) == 0
}

type Few = Int where 0 <= it <= 3
type Move = bring(Few) | drop(Few) | pick(Few, Few) | set(Few, Few)

test "no order of moves loses or copies a stone" (moves: List<Move>) {
  var works = Works()
  for move in moves {
    match move {
      :bring(who) => works.bring(:walker(who), brick())
      :drop(who) => works.put_on_heap(:walker(who))
      :pick(who, stone) => _ = works.take_from_heap(:walker(who), stone)
      :set(who, place) => _ = works.set(:walker(who), [brick_seat(place * 150, 0, 0)])
    }

    found = works.laid.map(entry => entry.stone) + works.heap + works.hands.values()
    expect found.sorted() == List.filled_by(works.stones.size, k => k)
  }
}
