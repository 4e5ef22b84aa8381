// The viewer picks set stones up again.
import random
import ../rules/shape { point }
import ../rules/works { StoneId }
import ./placement { Placement }
import ./report { Report, Tally }
import ./sample_passes { drag, finished_pass, tally_of, tick }
import ./viewer { Gesture, Viewer }
import ./world { World }

// This is at the top of the wall in finished pass 3, at (4150, 1050).
const top_stone = 180

fn click(x: Int, y: Int, edit you: Viewer, edit world: World) {
  drag(edit you, :hand, [(x, y)], edit world)
}

fn held(world: World) -> StoneId? { world.yard.works.held_by(:viewer) }

test "a click takes a stone from its seat, as an old stone, and the walkers fill the gap" {
  set_time_limit(2m)
  var world = finished_pass(3), you = Viewer()
  (before, settings) = (tally_of(world), copy world.yard.settings)
  setting = world.yard.setting_at(point(4150, 1050)) else panic("no stone")
  expect before == Tally { brought: 244, set: 179, in_heap: 17, in_hands: 5, carried_on: 43 }

  for gesture in [Gesture.choose(:hand), :point(point(4150, 1050)), :press] {
    you.act(gesture, edit world)
  }

  expect held(world) is none
  you.act(:release, edit world)
  expect held(world) == top_stone and tally_of(world) == Tally { ..before, set: 178, in_hands: 6 }
  expect world.yard.settings == settings.filter(other => other.stone != top_stone)
  expect world.loose.get(top_stone) == Placement.of_pose(setting.seat.pose)
  expect not world.yard.works.has_marks() and not world.yard.has_stopped()

  click(5000, -1500, edit you, edit world)
  expect world.yard.works.heap.size == 18 and world.yard.old_in_heap() == [top_stone]
  expect world.yard.pasts.get(top_stone)?.seconds == world.time - setting.time

  start = world.time
  while world.yard.settings.size < 179 and world.time - start < 600.0 { world.step(tick) }
  expect world.yard.settings.size >= 179
}

test "a stone's wedge goes back to the scree" {
  set_time_limit(2m)
  var world = finished_pass(0), you = Viewer()
  expect world.yard.settings.size == 179 and world.yard.works.wedge_count() == 29
  click(2858, 1058, edit you, edit world)
  expect world.yard.settings.size == 178 and world.yard.works.wedge_count() == 28
}

test "a stone that the viewer has set can be moved, and the click that sets it doesn't pick it up" {
  var world = World.bare(3), you = Viewer()
  drag(edit you, :sketch, [(2500, 1000), (7500, 1000)], edit world)
  click(5000, -1500, edit you, edit world)
  click(3000, 100, edit you, edit world)
  expect world.yard.settings.size == 1 and held(world) is none
  click(2850, 60, edit you, edit world)
  expect world.yard.settings.is_empty() and held(world) == 0
  click(6000, 100, edit you, edit world)
  [setting] = copy world.yard.settings else panic("not set")
  expect (setting.seat.pose.x - 6000).abs() < 300
    and tally_of(world) == Tally { brought: 1, set: 1 }

  you.act(:point(point(setting.seat.pose.x, setting.seat.pose.y)), edit world)
  story = Report.of_world(world, you).story else panic("no story")
  expect story.title.starts_with("Set by you") and story.detail.starts_with("It was set before")

  // At the wall's end, it's set right under the pointer.
  click(setting.seat.pose.x, setting.seat.pose.y, edit you, edit world)
  expect held(world) == 0
  click(2650, 60, edit you, edit world)
  expect held(world) is none and world.yard.setting_at(point(2650, 60)) is not none
}

test "a marked stone loses its mark when it's picked up, and Undo takes back only the marking" {
  set_time_limit(2m)
  var world = finished_pass(3), you = Viewer()
  drag(edit you, :sketch, [(3000, 2500), (5000, 2500)], edit world)
  drag(edit you, :take_down, [(4150, 1050)], edit world)
  click(4150, 1050, edit you, edit world)
  expect held(world) == top_stone and not world.yard.works.has_marks()
  for is_sketch_undone in [false, true] {
    you.act(:undo, edit world)
    expect held(world) == top_stone and world.yard.settings.size == 178
    expect (world.yard.wanted.depth_at(4000, 2400) < 0.0) == is_sketch_undone
  }
}

test "a click that picks nothing up changes nothing" {
  set_time_limit(2m)
  start = finished_pass(3)
  (top, above, on_cairn) = (point(4150, 1050), point(4150, 2000), point(1195, 1935))
  misses: List<List<Gesture>> = [
    [:point(point(8000, 500)), :press],  // It's in the doorway.
    [:point(point(4150, 100)), :press],  // Others rest on it.
    [:point(top), :press, :point(above)],
    [:point(above), :press, :point(top)],
    [:point(top), :press, :point(on_cairn)],
    [:point(top), :press, :leave, :point(top)],  // It turns into a pinch.
    [:choose(:sketch), :point(top), :press, :choose(:hand)],
  ]

  for gestures in misses {
    var world = copy start, you = Viewer()
    for gesture in [Gesture.choose(:hand)] + gestures + [Gesture.release] {
      you.act(gesture, edit world)
    }

    expect world.yard == start.yard and world.loose == start.loose
  }
}

test "a stone that's outside the outline can be picked up, and goes on the heap with a change of tool" {
  set_time_limit(2m)
  var world = finished_pass(3), you = Viewer()
  topmost = world.yard.setting_at(point(1195, 1935)) else panic("no stone")
  you.act(:wipe, edit world)
  click(1195, 1935, edit you, edit world)
  expect held(world) == topmost.stone
  you.act(:choose(:sketch), edit world)
  you.carry(edit world)
  expect held(world) is none and world.yard.works.heap.size == 18
}

test "with a stone in hand, a click on a set stone picks nothing up" {
  set_time_limit(2m)
  var world = finished_pass(3), you = Viewer()
  click(5000, -1500, edit you, edit world)
  before = copy world.yard
  click(4150, 1050, edit you, edit world)
  expect held(world) is not none and world.yard == before and world.yard.settings.size == 179
}

fn report_at(x: Int, y: Int, edit you: Viewer, edit world: World) -> Report {
  you.act(:point(point(x, y)), edit world)
  you.carry(edit world)
  you.look_ahead(world.yard)
  Report.of_world(world, you)
}

test "with the Stone tool and an empty hand, the advice is about the stone that's pointed at" {
  set_time_limit(2m)
  var world = finished_pass(3), you = Viewer()
  with_sketch = report_at(4150, 1050, edit you, edit world)
  expect with_sketch.advice.starts_with("Little more will fit.") and with_sketch.story is not none

  you.act(:choose(:hand), edit world)
  expect report_at(4150, 1050, edit you, edit world)
    == Report { ..with_sketch, advice: "Click to pick this stone up." }
  buried = report_at(4150, 100, edit you, edit world)
  expect buried.advice == "You can't pick this stone up, since another needs it."
  expect buried.story is not none
  expect report_at(8000, 500, edit you, edit world).advice
    == "Take a stone from the heap, pry a new one out of the turf, or pick up one that's set."

  click(5000, -1500, edit you, edit world)
  expect report_at(4150, 1050, edit you, edit world).advice.starts_with("Find it a seat")
}

// ## Among the walkers

test "while the walkers take down and build, a click picks a stone up just if the advice said so" {
  set_time_limit(5m)
  var world = World(3), you = Viewer(), rng = random.new(1), heard = Set<Text>()
  for round in 0..400 {
    world.step(0.5)
    if round % 40 == 0 {
      drag(edit you, :take_down, [(rng.between(2600, 5700), 60)], edit world)
    }

    you.act(:choose(:hand), edit world)
    (settings, marked) = (copy world.yard.settings, world.yard.works.marked())
    target =
      rng.choice(if round % 3 == 0 { settings } else { world.yard.marked_settings() }) else continue
    (x, y) = (target.seat.pose.x, target.seat.pose.y)
    advice = report_at(x, y, edit you, edit world).advice
    heard.add(advice.split_text("to come down. ").list().last() else panic("no advice"))

    click(x, y, edit you, edit world)
    taken = held(world)
    expect taken
      == (if advice.ends_with("Click to pick this stone up.") { target.stone } else { none })
    expect world.yard.settings == settings.filter(setting => taken != setting.stone)
    expect world.yard.works.marked() == marked.filter(stone => taken != stone)
    world.put_back()
  }

  expect heard.size == 3
}

test "a stone that a walker has gone to lift is theirs, even if the press came first" {
  set_time_limit(2m)
  var world = finished_pass(3), you = Viewer()
  drag(edit you, :take_down, [(4150, 1050)], edit world)
  for gesture in [Gesture.choose(:hand), :press] { you.act(gesture, edit world) }
  while not world.walkers.any(passer => passer.errand is :going_to_lift(_)) { world.step(tick) }
  you.act(:release, edit world)
  while not world.yard.is_old(top_stone) {
    expect report_at(4150, 1050, edit you, edit world).advice
      == "1 stone is to come down. You can't pick this stone up, since a walker has gone to lift it."
    click(4150, 1050, edit you, edit world)
    expect held(world) is none
    world.step(tick)
  }

  expect world.walkers.any(passer => world.yard.works.held_by(passer.person()) == top_stone)
}

test "a walker whose seat loses its bed to the viewer doesn't set their stone on thin air" {
  set_time_limit(2m)
  var world = World(3), you = Viewer(), beds_taken = 0
  while beds_taken < 10 {
    world.step(tick)
    for passer in copy world.walkers {
      :seating(plan) = passer.errand else continue
      foot = plan.attempt.seat().stone.left
      click(foot.x, foot.y - 4, edit you, edit world)
      if held(world) is none { continue }
      beds_taken += 1
      world.put_back()
      while world.walkers.any(
        other => other.number == passer.number and other.errand is :seating(_)
      ) {
        world.step(tick)
      }

      expect not world.yard.settings.any(setting => setting.seat.is_same_as(plan.attempt.seat()))
    }
  }
}
