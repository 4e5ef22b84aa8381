import random
import ../craft/designs
import ../rules/samples { block }
import ./sample_passes { finished_pass }
import ./viewer { Viewer }
import ./yard { marks_by_the_book }

// The x of each place where a polygon's edge is at that height.
fn crossings(polygon: [Point], y: Int) -> List<F64> {
  var found = List<F64>()
  for k, from in polygon {
    to = polygon[(k + 1) % polygon.size]
    if from.y == y { found.push(F64(from.x)) }
    if min(from.y, to.y) < y < max(from.y, to.y) {
      found.push(F64(from.x) + F64((to.x - from.x) * (y - from.y)) / F64(to.y - from.y))
    }
  }

  found
}

// Whether a level rule that's 400 mm long could touch both, at some height.
fn is_beside(stone: Shape, opening: [Point]) -> Bool {
  stone.is_touched_by(opening + [opening[0]])
    or any y in stone.bounds().bottom..=stone.bounds().top {
      crossings(opening, y)
        .any(x => crossings(stone.corners, y).any(own => (own - x).abs() <= 400.0))
    }
}

test "whatever opening is drawn, it shows and then marks the stones that README.md gives" {
  set_time_limit(5m)
  var world = finished_pass(3), wanted = designs.first_outline(), rng = random.new(1)
  var with_jambs = 0, with_stones_left_out = 0, in_the_clear = 0

  // The right half of the wall is left outside the outline.
  wanted.cut(block(4300, -400, 1700, 3000).corners)
  for round in 0..90 {
    world.change_outline(wanted)
    world.keep_marks([])
    (x, y) = (rng.between(300, 9700), rng.between(300, 2000))
    var you = Viewer()
    var stroke = List.filled_by(
      2 + round % 4,
      _ => shape.point(x + rng.between(-500, 500), y + rng.between(-500, 500)),
    )
    if round % 3 == 0 { stroke.push(stroke[0]) }
    you.act(:choose(:opening), edit world)
    for k, at in stroke {
      you.act(:point(at), edit world)
      if k == 0 { you.act(:press, edit world) }
    }

    opening = you.draft().opening
    inside = stones_in(opening, world.yard)
    beside = world.yard.settings.filter(
      setting => not opening.is_empty()
        and not inside.has(setting.stone)
        and is_beside(setting.seat.stone.shape, opening)
    )
    jambs =
      beside.filter(setting => wanted.holds(setting.seat.stone.shape)).map(setting => setting.stone)
    expected = if inside.is_empty() {
      List<StoneId>()
    } else {
      marks_by_the_book(world.yard.settings, inside + jambs)
    }

    you.look_ahead(world.yard)
    you.act(:release, edit world)
    expect you.new_marks == expected and world.yard.works.marked() == expected

    if expected != marks_by_the_book(world.yard.settings, inside) { with_jambs += 1 }
    if not inside.is_empty() and beside.any(setting => not expected.has(setting.stone)) {
      with_stones_left_out += 1
    }

    if inside.is_empty() and not jambs.is_empty() { in_the_clear += 1 }
  }

  expect with_jambs > 20 and with_stones_left_out > 2 and in_the_clear > 2
}
