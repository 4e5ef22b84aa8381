import random
import ../rules/samples { block, resting }
import ./designs
import ./quarry
import ./sample_outlines { wall_with_a_door }
import ./spans { whole_plot }

fn seats_in_wall(stone: Shape, pieces: [Bearing], spans: [Span]) -> List<Seat> {
  wanted = wall_with_a_door()
  seats_for(stone, spans, pieces, wanted, Skyline(pieces, wanted))
}

test "any stone is tried at many angles, and has a seat on open ground" (seed: u32) {
  var rng = random.new(seed)
  stone = quarry.any_stone(edit rng)
  expect Set.of(turns(stone)).size >= 14
  seats = seats_in_wall(stone, [], [whole_plot])
  expect seat.best(seats, stone, []) is not none
  for found in seats {
    bounds = found.stone.shape.bounds()
    expect 975 <= bounds.left and bounds.right <= 4025
    expect bounds.right <= 2025 or bounds.left >= 2575
  }
}

test "a stone finds the hole that it was made for, even if it arrives on end" {
  course = [resting(2600, 0, 500, 150), resting(3440, 0, 560, 150)]
  stone = block(-75, -150, 150, 300)
  seats = seats_in_wall(stone, course, [whole_plot])
  best = seats[seat.best(seats, stone, course) else panic("no seat")].stone.shape.bounds()
  expect 3100 < best.left and best.right < 3440 and best.bottom == 1
}

test "a slab goes over the doorway once both sides are high enough" {
  jambs = [resting(1000, 0, 1000, 1000), resting(2600, 0, 1400, 1020)]
  slab = block(-500, -70, 1000, 140)
  seats = seats_in_wall(slab, jambs, [whole_plot])
  best = seats[seat.best(seats, slab, jambs) else panic("no seat")].stone
  expect best.left.x <= 2000 and best.right.x >= 2600
}

test "only the spans that are given are searched" {
  stone = block(-100, -50, 200, 100)
  seats = seats_in_wall(stone, [], [Span { left: 3000, right: 3500 }])
  expect not seats.is_empty() and seats.all(found => 3090 <= found.pose.x <= 3410)
  expect seats_in_wall(stone, [], [Span { left: 6000, right: 9000 }]).is_empty()
  expect seats_in_wall(stone, [], []).is_empty()
}

test "the first outline has a cairn, a wall, and a shelter with a doorway" {
  wanted = designs.first_outline()
  expect [1150, 4150, 7000, 9000].all(x => wanted.depth_at(x, 500) > 0.0)
  expect wanted.depth_at(8000, 500) < 0.0 < wanted.depth_at(8000, 2000)
}

test "the seats that are tried aren't all in one place" {
  places =
    seats_in_wall(block(-100, -50, 200, 100), [], [whole_plot]).map(found => found.pose.x / 500)
  expect Set.of(places).size >= 4
}

fn best_in_wall(stone: Shape, pieces: [Bearing], span: Span) -> Shape? {
  seats = seats_in_wall(stone, pieces, [span])
  seats[try seat.best(seats, stone, pieces)].stone.shape
}

test "a stone is stood on end in a cleft that's too narrow for it to lie in" {
  sides = [resting(2600, 0, 600, 1450), resting(3350, 0, 650, 1450)]
  plug = best_in_wall(block(-150, -55, 300, 110), sides, Span { left: 2600, right: 4000 })
    else panic("no seat")
  expect is_on_end(plug) and plug.bounds().bottom == 1
}

test "a stone isn't stood on end where it would stick up, or have nothing beside it" {
  (gap, height) = each((150, 200), (380, 1450))
  sides = [resting(2600, 0, 600, height), resting(3200 + gap, 0, 800 - gap, height)]
  seats = seats_in_wall(block(-150, -55, 300, 110), sides, [Span { left: 2600, right: 4000 }])
  expect not seats.is_empty() and not seats.any(found => is_on_end(found.stone.shape))
}

test "a stone isn't stood on end on a ledge at the end of a wall" {
  wall = [resting(2600, 0, 1280, 1450)]
  expect best_in_wall(block(-150, -55, 300, 110), wall, Span { left: 2600, right: 4100 }) is none
}

test "each seat that's found has its own score" {
  pieces = [resting(2600, 0, 300, 150), resting(2920, 0, 300, 120), resting(3240, 0, 300, 170)]
  seats = seats_in_wall(block(-150, -50, 300, 100), pieces, [Span { left: 2600, right: 3600 }])
  sky = Skyline(pieces, wall_with_a_door())
  expect seats.all(found => found.merit == scoring.merit(found, sky))
  expect Set.of(seats.map(found => found.merit.firmness)).size > 1
}
