// The walkers take down what's marked.
import shading { vec2 }
import ../craft/contact
import ../craft/designs { Design }
import ../craft/outline { Outline }
import ../craft/spans { Span }
import ../rules/samples { block }
import ../rules/shape { Shape, are_apart, point }
import ../rules/works { StoneId }
import ./heap
import ./placement { Placement }
import ./report { Report, Tally }
import ./sample_passes {
  drag, finished_pass, finished_wall, percent_built, tally_of, tick, work_until_stopped,
}
import ./viewer { Viewer }
import ./world { World }

fn stones_gone_for(world: World) -> List<StoneId> {
  world.walkers.filter_map(passer => if passer.errand is :going_to_lift(target) {
    target.stone
  } else {
    none
  })
}

// Takes one step, checks what must hold on every step, and returns the stones that were lifted.
fn watch_a_step(edit world: World) -> List<StoneId> {
  (marked, gone_for) = (world.yard.marked_settings(), stones_gone_for(world))
  world.step(tick)
  expect Set.of(stones_gone_for(world)).size == stones_gone_for(world).size

  works = world.yard.works
  expect works.hands.all(
    (person, stone) => world.is_on_the_pass(person) or not world.yard.is_old(stone)
  )
  lifted = marked.filter(setting => not works.laid.any(entry => entry.stone == setting.stone))
  for setting in lifted {
    // It's seen to leave its seat, in the hands of someone who went to it, and can reach it.
    seat = Placement.of_pose(setting.seat.pose).at
    lifter = world.walkers.first_where(passer => works.held_by(passer.person()) == setting.stone)
      else panic("nobody has it")
    expect gone_for.has(setting.stone) and world.loose.get(setting.stone)?.at == seat
    expect (lifter.at + vec2(0, lifter.climb + 0.5) - seat).length() < 1.1
  }

  lifted.map(setting => setting.stone)
}

fn strip(edit world: World) -> List<StoneId> {
  var lifted = List<StoneId>()
  while world.yard.works.has_marks() { lifted.append(watch_a_step(edit world)) }
  lifted
}

// The area of the pieces whose middles are between those two x's.
fn stonework_between(world: World, left: Int, right: Int) -> Int {
  world.yard.works.structure.pieces
    .filter(piece => left < piece.shape.center_x() < right)
    .sum(piece => piece.shape.area())
}

test "a stone at the foot of the wall comes down after the 16 above it, and the gap is built up again" {
  set_time_limit(5m)
  var world = finished_pass(3), you = Viewer(), lifted = List<StoneId>()
  (start, whole) = (world.time, stonework_between(world, 2500, 5800))
  drag(edit you, :take_down, [(4150, 100)], edit world)
  marked = world.yard.works.marked()
  others = world.yard.settings.filter(setting => not marked.has(setting.stone))
  expect marked.size == 17 and marked.has(21) and others.size == 162

  var lifts_alone = 0
  while world.yard.works.has_marks() {
    before = tally_of(world)
    now_lifted = watch_a_step(edit world)
    lifted.append(now_lifted)

    // Someone else may bring, set or drop a stone in the same step.
    after = tally_of(world)
    if now_lifted.size == 1
        and after == Tally { ..before, set: before.set - 1, in_hands: before.in_hands + 1 } {
      lifts_alone += 1
    }
  }

  expect world.time - start < 300.0 and lifts_alone >= 15
  expect lifted.sorted() == marked.sorted() and lifted.last() == 21

  work_until_stopped(edit world)
  expect world.yard.settings[..162] == others
  expect world.yard.is_finished() and stonework_between(world, 2500, 5800) * 100 > whole * 95
}

test "stones that lose their marks are left, though someone was on the way, and the gap is built up" {
  set_time_limit(5m)
  var world = finished_pass(3), you = Viewer(), lifted = List<StoneId>()
  drag(edit you, :take_down, [(4150, 100)], edit world)
  holes = world.yard.marked_settings()
  while lifted.size < 5 or stones_gone_for(world).is_empty() {
    lifted.append(watch_a_step(edit world))
  }

  expect lifted.size == 5

  standing = copy world.yard.settings
  you.act(:undo, edit world)
  expect world.yard.settings == standing and not world.yard.works.has_marks()
  world.step(tick)
  expect stones_gone_for(world) == []

  work_until_stopped(edit world)
  expect world.yard.settings[..standing.size] == standing
  expect holes.count(hole => standing.has(hole)) == 12
  emptied = holes.filter(hole => lifted.has(hole.stone)).sum(hole => hole.seat.stone.shape.area())
  rebuilt = world.yard.settings[standing.size..]
    .filter(setting => 2500 < setting.seat.pose.x < 5800)
    .sum(setting => setting.seat.stone.shape.area())
  expect rebuilt * 100 > emptied * 75 and world.yard.is_finished()
}

test "with no outline, a whole cairn comes down, and its stones wait in the heap" {
  set_time_limit(5m)
  var world = finished_pass(3), you = Viewer()
  others = world.yard.settings.filter(setting => setting.seat.pose.x > 2200)
  cairn = world.yard.settings.filter(setting => setting.seat.pose.x < 2200)
  you.act(:wipe, edit world)
  drag(edit you, :take_down, [(300, 60), (2000, 60)], edit world)
  expect strip(edit world).size == 39 and cairn.any(setting => setting.seat.wedge is not none)

  pasts = copy world.yard.pasts
  for _ in 0..12_000 { _ = watch_a_step(edit world) }
  expect world.yard.old_in_heap().sorted() == cairn.map(setting => setting.stone).sorted()
  expect world.yard.pasts == pasts and heap.capacity <= world.yard.new_in_heap().size <= 17
  expect world.yard.settings == others
  expect world.yard.works.structure.pieces == others.flat_map(setting => setting.seat.pieces())
}

test "the fire goes out when its roof is gone, and is lit again under the new one" {
  set_time_limit(5m)
  var world = finished_pass(3), you = Viewer()
  drag(edit you, :take_down, [(8000, 1400)], edit world)
  expect world.yard.works.marked().size == 29
  while world.yard.works.has_marks() {
    expect world.yard.hearths.size == 1
    _ = watch_a_step(edit world)
  }

  expect world.yard.hearths == []
  work_until_stopped(edit world)
  expect world.yard.hearths.size == 1
}

test "building goes on while stones come down, and never on one that's marked" {
  set_time_limit(5m)
  var world = World(3)
  world.mark(
    world.yard.settings.filter(setting => setting.seat.pose.x < 5000).map(setting => setting.stone)
  )
  marked = world.yard.works.marked()
  expect strip(edit world).sorted() == marked.sorted()
  expect world.yard.settings.count(setting => setting.time > 0.0) > 10
}

test "a new cairn is built of the old one's stones, and the new ones don't pile up meanwhile" {
  set_time_limit(5m)
  var world = finished_pass(3), wanted = Outline()
  world.change_outline(wanted)
  world.mark(
    world.yard.settings.filter(setting => setting.seat.pose.x < 2200).map(setting => setting.stone)
  )
  _ = strip(edit world)

  Design.cairn.plan(1150).add_to(edit wanted)
  world.change_outline(wanted)
  while world.yard.settings.size < 160 {
    _ = watch_a_step(edit world)
    expect world.yard.new_in_heap().size <= 22
  }

  expect world.yard.settings[140..].count(setting => world.yard.is_old(setting.stone)) >= 16
}

test "a doorway that's drawn over a finished wall is cleared, and roofed, mostly with the old stones" {
  set_time_limit(10m)
  seed = each(0, 1, 2, 3)
  var world = finished_wall(seed), you = Viewer()
  expect world.yard.is_finished() and (seed != 3 or world.yard.settings.size == 183)

  start = world.time
  drag(edit you, :opening, [(4600, 1700), (5400, 1700)], edit world)
  came_down = world.yard.works.marked()
  work_until_stopped(edit world)
  expect world.time - start < 45.0 * 60.0 and percent_built(world.yard) >= 80

  // The outline's check may be up to 75 mm out at a corner.
  pieces = world.yard.works.structure.pieces
  expect pieces.all(piece => are_apart(piece.shape, block(4676, 0, 648, 1624)))
  expect every x in 4600..=5400 { contact.height_at(pieces, x) > 1700.0 }

  set_again = world.yard.settings.filter(setting => came_down.has(setting.stone))
  expect set_again.size * 2 >= came_down.size > 50
  for setting in copy world.yard.settings {
    you.act(:point(point(setting.seat.pose.x, setting.seat.pose.y)), edit world)
    story = Report.of_world(world, you).story else panic("no story")
    expect story.detail.starts_with("It was set before") == came_down.has(setting.stone)
  }
}

// From the leftmost to the rightmost place where over half a meter is still to be built.
fn breach_in(world: World) -> Span? {
  columns = world.yard.sky.columns
  Span {
    left: (try columns.find_where(column => column.room > 500)) * 10,
    right: (try columns.find_last_where(column => column.room > 500)) * 10,
  }
}

test "the breach in pass 32's roof is mended by taking some down there, as the advice suggests" {
  set_time_limit(10m)
  var world = finished_pass(32), you = Viewer()
  expect breach_in(world) is some(gap) and gap.left < 8600 and gap.right > 8400
  var line: List<(Int, Int)> = [(8200, 2050), (8750, 2050)]
  for _ in 0..3 {
    expect Report.of_world(world, you).advice.contains("Take some stones down there")
    drag(edit you, :take_down, line, edit world)
    you.act(:leave, edit world)
    work_until_stopped(edit world)
    if world.yard.is_finished() { break }
    gap = breach_in(world) else panic("no breach")
    y = world.yard.sky.columns[(gap.left + gap.right) / 20].top + 100
    line = [(gap.left - 200, y), (gap.right + 200, y)]
  }

  expect world.yard.is_finished()
}
