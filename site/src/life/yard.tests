import random
import ../craft/designs
import ../craft/sample_outlines { wall_with_a_door }
import ../rules/samples { block }
import ./history

test "a stone that's set is remembered, and can be found by pointing at it" {
  var yard = Yard(wall_with_a_door())
  yard.bring(:viewer, block(-150, -50, 300, 100))
  attempt = yard.find_good_seat(0, [whole_plot]) else panic("no seat")
  expect yard.set(:viewer, attempt, 12.0)

  x = attempt.seat().pose.x
  found = yard.setting_at(shape.point(x, 50)) else panic("not found")
  expect found.setter == :viewer and found.time == 12.0 and found.seat == attempt.seat()
  expect yard.setting_at(shape.point(x, 150)) is none
  expect yard.sky.columns[x / 10].owner == 0
}

test "standards fall as stones are turned down, until a new outline gives fresh hope" {
  var yard = Yard(wall_with_a_door())
  yard.note_miss([])
  expect yard.standard() == 39 and not yard.has_stopped()
  for _ in 1..misses_when_stopped { yard.note_miss([]) }
  expect yard.standard() == -150 and yard.has_stopped()
  yard.change_outline(designs.first_outline())
  expect yard.standard() == 45 and not yard.has_stopped()
}

test "the earlier walkers set most of their stones, filled the heap, and carried its oldest on" {
  var yard = Yard(designs.first_outline()), rng = random.new(1)
  history.lay_first_courses(edit yard, edit rng)
  expect yard.settings.size >= 40 and yard.works.heap.size == heap.capacity
  expect yard.works.hands.size == 76 - yard.settings.size - heap.capacity
    and yard.works.hands.size > 0
    and yard.works.hands.all((_, stone) => stone < yard.works.heap[0])
  expect yard.settings.all(setting => setting.time < 0.0)
}
