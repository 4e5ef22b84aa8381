import ../rules/samples { block, resting }
import ./sample_outlines { wall_with_a_door }

test "each column knows what's on top, and how much room is left" {
  pieces = [resting(1000, 0, 400, 200), resting(1200, 201, 300, 99)]
  sky = Skyline(pieces, wall_with_a_door())
  expect sky.columns[110] == Column { top: 200, owner: 0, bed: 200, room: 1340 }
  expect sky.columns[130] == Column { top: 300, owner: 1, bed: 300, room: 1240 }
  expect sky.columns[50].room == 0
  expect sky.exposed(pieces, 1250, 2000) == [pieces[1]]
}

test "over a doorway, the next stone goes at the lintel" {
  column = Skyline([], wall_with_a_door()).columns[230]
  expect column.is_opening() and column.bed == 980
}

test "a lintel's place is above the higher side of its doorway" {
  sky = Skyline([resting(1500, 0, 500, 900), resting(2600, 0, 500, 1100)], wall_with_a_door())
  expect sky.columns[190].lintel == 1100 and sky.columns[270].lintel == 1100
  expect sky.columns[300].lintel is none
}

test "a window waits for its lintel once its sill is nearly built" {
  var wanted = wall_with_a_door()
  wanted.cut(block(3000, 500, 500, 500).corners)
  expect not Skyline([], wanted).columns[325].is_opening()
  expect Skyline([resting(2900, 0, 700, 300)], wanted).columns[325].lintel == 980
}

test "a cleft has higher work on both sides, and a doorway isn't one" {
  pieces = [resting(1500, 0, 500, 300), resting(2600, 0, 400, 300), resting(3150, 0, 400, 300)]
  sky = Skyline(pieces, wall_with_a_door())
  expect sky.is_cleft(307)
  expect not [0, 145, 230, 280, 360, column_count - 1].any(k => sky.is_cleft(k))
}
