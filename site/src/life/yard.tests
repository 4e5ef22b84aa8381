import random
import ../craft/contact
import ../craft/designs
import ../craft/sample_outlines { wall_with_a_door }
import ../rules/samples { block }
import ../rules/structure { Bearing }
import ./history
import ./sample_passes { finished_pass, set_new, try_new }

const small_block = block(-150, -50, 300, 100)

test "a stone that's set is remembered, and can be found by pointing at it" {
  var yard = Yard(wall_with_a_door())
  yard.bring(:viewer, small_block)
  attempt = yard.find_good_seat(0, [whole_plot]) else panic("no seat")
  expect yard.set(:viewer, attempt, 12.0)

  x = attempt.seat().pose.x
  found = yard.setting_at(shape.point(x, 50)) else panic("not found")
  expect found.setter == :viewer and found.time == 12.0 and found.seat == attempt.seat()
  expect yard.setting_at(shape.point(x, 150)) is none
  expect yard.sky.columns[x / 10].owner == 0
}

test "an attempt is refused for any other stone, even one of the same shape" {
  var yard = Yard(wall_with_a_door())
  mine = try_new(:viewer, small_block, [whole_plot], edit yard) else panic("no seat")
  theirs = try_new(:walker(1), small_block, [whole_plot], edit yard) else panic("no seat")
  expect not yard.set(:viewer, theirs, 0.0) and not yard.set(:walker(2), theirs, 0.0)
  expect yard.set(:viewer, mine, 0.0) and not yard.set(:viewer, mine, 0.0)
  expect yard.settings.map(setting => setting.stone) == [0]
}

test "a stone isn't set if the outline was wiped after it was tried" {
  var yard = Yard(wall_with_a_door())
  attempt = try_new(:viewer, small_block, [whole_plot], edit yard) else panic("no seat")
  yard.change_outline(Outline())
  expect not yard.set(:viewer, attempt, 0.0)
  expect yard.works.held_by(:viewer) == 0 and yard.works.structure.pieces.is_empty()
}

test "if the best seat has since been cut from the outline, the best that's left is used" {
  var yard = Yard(wall_with_a_door()), smaller = wall_with_a_door()
  attempt = try_new(:viewer, small_block, [whole_plot], edit yard) else panic("no seat")
  is_left_of_door = attempt.seat().pose.x < 2300
  smaller.cut(block(if is_left_of_door { 0 } else { 2300 }, -400, 2300, 3000).corners)
  yard.change_outline(smaller)
  expect yard.set(:viewer, attempt, 0.0)
  across_the_door = attempt.tried.filter(tried => (tried.pose.x < 2300) != is_left_of_door)
  expect yard.settings[0].seat == across_the_door.max_by(tried => tried.merit.score())
}

test "of two people who chose one seat, the second gets another, and that's the one remembered" {
  var yard = Yard(wall_with_a_door())
  mine = try_new(:viewer, small_block, [whole_plot], edit yard) else panic("no seat")
  theirs = try_new(:walker(1), small_block, [whole_plot], edit yard) else panic("no seat")
  expect mine.seat() == theirs.seat()
  expect yard.set(:viewer, mine, 0.0) and yard.set(:walker(1), theirs, 0.0)
  expect yard.settings[1].seat != theirs.seat()
  expect yard.settings.flat_map(setting => setting.seat.pieces()) == yard.works.structure.pieces
}

test "standards fall as stones are turned down, until a new outline gives fresh hope" {
  var yard = Yard(wall_with_a_door())
  yard.note_miss([])
  expect yard.standard() == 39 and not yard.has_stopped()
  for _ in 1..misses_when_stopped { yard.note_miss([]) }
  expect yard.standard() == -150 and yard.has_stopped()
  yard.change_outline(designs.first_outline())
  expect yard.standard() == 45 and not yard.has_stopped()
}

test "the earlier walkers set most of their stones, filled the heap, and carried its oldest on" {
  var yard = Yard(designs.first_outline()), rng = random.new(1)
  history.lay_first_courses(edit yard, edit rng)
  expect yard.settings.size >= 40 and yard.works.heap.size == heap.capacity
  expect yard.works.hands.size == 76 - yard.settings.size - heap.capacity
    and yard.works.hands.size > 0
    and yard.works.hands.all((_, stone) => stone < yard.works.heap[0])
  expect yard.settings.all(setting => setting.time < 0.0)
}

test "a stone isn't set on one that was marked after it was tried, until the mark is rubbed out" {
  var yard = Yard(wall_with_a_door())
  bed = Span { left: 3000, right: 3610 }
  set_new(block(0, 0, 600, 300), bed, edit yard)
  attempt = try_new(:viewer, small_block, [bed], edit yard) else panic("no seat")

  yard.mark([0])
  expect yard.try_stone(1, [bed]) is none and yard.reconsider(attempt) is none
  expect not yard.set(:viewer, attempt, 0.0)
  expect yard.try_stone(1, [whole_plot]) is some(elsewhere) and elsewhere.seat().pose.y < 100

  yard.keep_marks([])
  expect yard.set(:viewer, attempt, 0.0)
}

test "a seat that has been roofed over since it was tried won't do, whoever tried it" {
  var yard = Yard(Outline()), wanted = Outline()
  wanted.add(block(1000, -400, 3000, 1900).corners)
  yard.change_outline(wanted)
  set_new(block(0, 0, 600, 300), Span { left: 1000, right: 1610 }, edit yard)
  set_new(block(0, 0, 600, 300), Span { left: 1940, right: 2550 }, edit yard)

  (person, has_other_seats) = (each(Person.viewer, :walker(2)), each(false, true))
  (hole, far_end) = (Span { left: 1610, right: 1940 }, Span { left: 3300, right: 3700 })
  spans: List<Span> = if has_other_seats { [hole, far_end] } else { [hole] }
  attempt = try_new(person, small_block, spans, edit yard) else panic("no seat")
  expect hole.has(attempt.seat().pose.x)

  set_new(block(0, 0, 1200, 300), Span { left: 1170, right: 2380 }, edit yard)
  expect (yard.reconsider(attempt) is not none) == has_other_seats
  expect yard.set(person, attempt, 0.0) == has_other_seats
  if has_other_seats {
    expect far_end.has(yard.settings[3].seat.pose.x)
  } else {
    expect yard.works.held_by(person) == 2
  }
}

// The stones that README.md's rule marks, when the chosen ones are. This goes by the checks that a
// stone is set by, and by heights, where the code asks which pieces touch.
pub fn marks_by_the_book(settings: [Setting], chosen: [StoneId]) -> List<StoneId> {
  var marked = List<Setting>(), standing = List<Bearing>()
  for setting in settings {
    stone = setting.seat.stone.shape
    is_above = marked.any(other => {
      lower = other.seat.stone.shape
      left = max(stone.bounds().left, lower.bounds().left)
      right = min(stone.bounds().right, lower.bounds().right)
      right - left > 100
        and contact.top_at(stone, left + 50) is some(mine)
        and contact.top_at(lower, left + 50) is some(theirs)
        and mine.y > theirs.y
    })

    wedges = [setting.seat.wedge].filter_map(wedge => wedge)
    stands = setting.seat.stone.is_steady_on(standing + wedges)
      and wedges.all(wedge => wedge.is_steady_on(standing))
      and structure.is_flat_or_flanked(stone, standing)
    if chosen.has(setting.stone) or is_above or not stands {
      marked.push(setting)
    } else {
      standing.append(setting.seat.pieces())
    }
  }

  marked.map(setting => setting.stone)
}

test "whichever stones of a finished pass are marked or lifted, the marks are those that README.md gives" {
  set_time_limit(5m)
  var yard = finished_pass(each(3, 32)).yard, rng = random.new(1)
  for round in 0..60 {
    chosen = rng.sample(yard.settings, 1 + round % 3).map(setting => setting.stone)
    yard.keep_marks([])
    yard.mark(chosen)
    marked = yard.works.marked()
    expect marked == marks_by_the_book(yard.settings, chosen)

    for stone in rng.sample(marked, min(marked.size, 4)) {
      is_free = marks_by_the_book(yard.settings, [stone]) == [stone]
      others = yard.settings.filter(setting => not is_free or setting.stone != stone)
      expect yard.lift(:walker(-1), stone, 0.0) == is_free and yard.settings == others
      yard.put_on_heap(:walker(-1))
    }
  }

  expect yard.settings.size < 160
}

// Whether the rules that must always hold would still do so with that stone gone. This goes by the
// checks that a stone is set by.
fn stands_without(gone: StoneId, settings: [Setting], marked: [StoneId]) -> Bool {
  var standing = List<Bearing>(), unmarked = List<Bearing>()
  for setting in settings.filter(other => other.stone != gone) {
    is_marked = marked.has(setting.stone)
    is_flanked = if is_marked {
      structure.is_flat_or_flanked(setting.seat.stone.shape, standing)
    } else {
      structure.is_flat_or_flanked(setting.seat.stone.shape, unmarked)
    }

    if not is_flanked { return false }
    for piece in setting.seat.pieces() {
      if not piece.is_steady_on(standing) { return false }
      standing.push(piece)
      if not is_marked { unmarked.push(piece) }
    }
  }

  true
}

test "the viewer can take just those stones of a finished pass that the rest can do without" {
  set_time_limit(5m)
  var yard = finished_pass(each(3, 32)).yard, rng = random.new(1), from_under = 0, refused = 0
  for round in 0..4 {
    yard.keep_marks([])
    yard.mark(rng.sample(yard.settings, round * 3).map(setting => setting.stone))
    for stone in yard.settings.map(setting => setting.stone) {
      (before, marked) = (copy yard.settings, yard.works.marked())
      is_free = stands_without(stone, before, marked)
      if not is_free {
        refused += 1
      } else if marks_by_the_book(before, [stone]) != [stone] {
        from_under += 1
      }

      expect yard.lift(:viewer, stone, 0.0) == is_free
      expect yard.settings == before.filter(setting => not is_free or setting.stone != stone)
      expect yard.works.marked() == marked.filter(other => not is_free or other != stone)
      yard.put_on_heap(:viewer)
    }
  }

  expect from_under >= 5 and refused > 100
}

// Sets the stone that the viewer holds, and takes it down again.
fn Yard.set_and_lift(edit self, set_at: F64, lifted_at: F64) -> Seat {
  stone = @works.held_by(:viewer) else panic("no stone")
  attempt = @try_stone(stone, [
    Span { left: if @is_old(stone) { 3000 } else { 1000 }, right: 4000 },
  ]) else panic("no seat")
  expect @set(:viewer, attempt, set_at)
  @mark([stone])
  expect @lift(:viewer, stone, lifted_at)
  attempt.seat()
}

test "an old stone remembers only the time that it has spent set, and how it first lay" {
  var yard = Yard(wall_with_a_door())
  yard.bring(:viewer, small_block)
  expect not yard.is_old(0)
  (first, second) = (yard.set_and_lift(-100.0, 50.0), yard.set_and_lift(1000.0, 1007.0))
  expect first.pose != second.pose
  expect yard.pasts.get(0) == Past { seconds: 157.0, first_pose: first.pose }
}

test "old stones don't count toward the heap's 16, aren't carried on, and don't lower the standard" {
  var yard = Yard(wall_with_a_door())
  for stone in 0..37 {
    expect yard.standard() == 45 - 3 * max(stone - 20, 0)
    yard.relieve_heap(:walker(1))
    yard.bring(:viewer, small_block)
    if stone < 20 { _ = yard.set_and_lift(0.0, 1.0) }
    yard.put_on_heap(:viewer)
  }

  expect yard.works.heap.size == 37
  yard.relieve_heap(:walker(1))
  yard.relieve_heap(:walker(2))
  expect yard.works.held_by(:walker(1)) == 20 and yard.works.held_by(:walker(2)) is none
}
