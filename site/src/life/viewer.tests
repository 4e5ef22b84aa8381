import random { Rng }
import ../rules/seat { Seat }
import ../rules/shape { point }
import ../rules/works { Person }
import ./sample_passes { drag, finished_pass, is_wanted, tally_of, work_until_stopped }

test "a sketch, a doorway and a wipe are undone one at a time, and a stray click isn't a step" {
  var world = World.bare(1), you = Viewer()
  drag(edit you, :sketch, [(2000, 1500), (5000, 1500)], edit world)
  drag(edit you, :opening, [(3000, 1000), (3600, 1000)], edit world)
  drag(edit you, :sketch, [(8000, 500)], edit world)
  you.act(:wipe, edit world)
  expect world.yard.wanted.is_empty()
  you.act(:undo, edit world)
  expect is_wanted(world, 3300, 1200) and not is_wanted(world, 3300, 500)
  you.act(:undo, edit world)
  expect is_wanted(world, 3300, 500)
}

test "a design stands on the ground below the click" {
  var world = World.bare(1), you = Viewer()
  drag(edit you, :stamp(:cairn), [(7000, 3000)], edit world)
  expect is_wanted(world, 7000, 100) and not is_wanted(world, 7000, 3000)
}

test "a shelter that's placed on a wall marks nothing, and is built on top of it" {
  set_time_limit(2m)
  var world = finished_pass(3), you = Viewer()
  before = copy world.yard.settings
  drag(edit you, :stamp(:shelter), [(4150, 0)], edit world)
  expect not world.yard.works.has_marks()
  expect is_wanted(world, 4150, 2000) and not is_wanted(world, 4150, 500)

  work_until_stopped(edit world)
  expect world.yard.settings.size == 244 and world.yard.settings[..179] == before
  expect world.yard.hearths.size == 1
}

test "a wall that's placed over a roofed doorway leaves it empty, with its fire lit" {
  set_time_limit(2m)
  var world = finished_pass(3), you = Viewer()
  drag(edit you, :stamp(:wall), [(8000, 0)], edit world)
  expect is_wanted(world, 8000, 500)

  work_until_stopped(edit world)
  expect world.yard.settings.size == 180 and world.yard.setting_at(point(8000, 500)) is none
  expect world.yard.hearths.size == 1
}

test "each gesture of a late frame is made with the tool that was chosen at the time" {
  var world = World.bare(1), you = Viewer()
  for gesture in [
    Gesture.choose(:stamp(:cairn)), :point(point(2000, 900)), :press, :release,
    :choose(:stamp(:wall)), :point(point(7000, 900)), :press, :release, :choose(:opening),
  ] {
    you.act(gesture, edit world)
  }

  expect is_wanted(world, 2000, 1800) and is_wanted(world, 8300, 1000)
  expect not is_wanted(world, 3300, 1000) and not is_wanted(world, 7000, 1800)
}

test "a stroke that's interrupted changes nothing" {
  var world = World.bare(1), you = Viewer()
  for gesture in [
    Gesture.point(point(0, 900)), :press, :point(point(3000, 900)), :leave, :release,
  ] {
    you.act(gesture, edit world)
  }

  expect world.yard.wanted.is_empty()
}

test "a stone that's dragged from the turf is set near where it's let go" {
  var world = World.bare(1), you = Viewer()
  drag(edit you, :stamp(:wall), [(5000, 0)], edit world)
  drag(edit you, :hand, [(8000, -1200), (5200, 600)], edit world)
  [setting] = world.yard.settings else panic("not set")
  expect setting.setter == :viewer and (setting.seat.pose.x - 5200).abs() < 300
}

test "a stone can't be set outside the outline, and can be put on the heap and taken again" {
  var world = World.bare(1), you = Viewer()
  drag(edit you, :hand, [(8000, -1200)], edit world)
  drag(edit you, :hand, [(8000, 200)], edit world)
  expect world.yard.works.held_by(:viewer) == 0
  drag(edit you, :hand, [(8000, -1200)], edit world)
  expect world.yard.works.heap == [0]
  drag(edit you, :hand, [(3300, -1500)], edit world)
  expect world.yard.works.held_by(:viewer) == 0

  you.act(:choose(:sketch), edit world)
  you.carry(edit world)
  expect world.yard.works.heap == [0]
}

test "a click on the turf gives the heap's oldest stone if the heap has over 16 new ones" {
  set_time_limit(2m)
  var world = finished_pass(3), you = Viewer()
  expect world.yard.new_in_heap().size == 17 and world.yard.works.heap[0] == 225
  drag(edit you, :hand, [(8000, -1200)], edit world)
  expect world.yard.works.held_by(:viewer) == 225
  expect tally_of(world).brought == 244 and tally_of(world).in_heap == 16
}

test "a click on the turf gives a new stone if the heap has just 16" {
  var world = World(3), you = Viewer()
  expect tally_of(world).in_heap == 16
  drag(edit you, :hand, [(8000, -1200)], edit world)
  expect world.yard.works.held_by(:viewer) == 78
  expect tally_of(world).brought == 79 and tally_of(world).in_heap == 16
}

test "a long stone is taken from the heap by its end, though another's middle is nearer" {
  var world = World(3), you = Viewer()
  world.step(3.0)
  topmost = world.layout.slots[14] else panic("the heap is low")
  end = placement.millimeters((world.loose.get(topmost) else panic("lost")).locate(point(300, 0)))
  expect world.yard.works.stones[topmost].covers(point(300, 0))
  drag(edit you, :hand, [(end.x, end.y)], edit world)
  expect world.yard.works.held_by(:viewer) == topmost
}

test "the viewer can build among the walkers without taking their seats or flooding the heap" {
  var world = World.bare(2), you = Viewer()
  drag(edit you, :stamp(:wall), [(5000, 0)], edit world)
  for turn in 0..80 {
    drag(edit you, :hand, [(8000, -1200), (3600 + turn * 370 % 2800, 600)], edit world)
    world.put_back()
    works = world.yard.works
    for passer in world.walkers {
      plan = passer.trial() else continue
      expect plan.attempt.seat()
        .is_allowed(works.stones[plan.attempt.stone], works.structure.pieces)
    }

    expect works.heap.size <= 22
    world.step(1.0)
  }

  expect 5
    < world.yard.settings.count(setting => setting.setter == :viewer)
    < world.yard.settings.size - 5
}

// Anything that the pointer and the toolbar can do, in or beyond the plot.
fn Viewer.fidget(edit self, edit world: World, edit rng: Rng) {
  tools = [
    Tool.sketch,
    :opening,
    :stamp(:cairn),
    :stamp(:wall),
    :stamp(:shelter),
    :hand,
    :hand,
    :hand,
    :take_down,
    :take_down,
  ]
  if rng.chance(0.1) { @act(:choose(tools[rng.below(tools.size)]), edit world) }
  @act(:point(point(rng.between(-1000, 11_000), rng.between(-2000, 4000))), edit world)
  gesture: Gesture = match rng.below(40) {
    0 => :wipe
    1 | 2 => :undo
    3 | 4 => :leave
    5..=22 => :press
    else => :release
  }

  @act(gesture, edit world)

  // A press at random would seldom be let go of on the same stone.
  if @tool == :hand and rng.chance(0.5) and rng.choice(world.yard.settings) is some(setting) {
    drag(edit self, :hand, [(setting.seat.pose.x, setting.seat.pose.y)], edit world)
  }

  @carry(edit world)
}

// The rules ask only that a wedge is sound. It should also be a mere chip, and bear the stone.
fn is_fairly_wedged(seat: Seat) -> Bool {
  chip = (seat.wedge else return true).shape
  chip.bounds().width() <= 110
    and [seat.stone.left, seat.stone.right].any(at => chip.covers(point(at.x, at.y - 4)))
}

test "whatever the viewer does, a walker's stone goes where it was tried, and none is lost to sight" (
  seed: u32,
) {
  set_time_limit(10m)
  var world = World.bare(seed), you = Viewer(), rng = random.new(seed)
  drag(edit you, :stamp(:cairn), [(5000, 0)], edit world)
  for _ in 0..120 {
    if rng.chance(0.25) { you.fidget(edit world, edit rng) }
    var planned = Map<Person, Seat>()
    for passer in world.walkers {
      if passer.trial() is some(plan) { planned[passer.person()] = plan.attempt.seat() }
    }

    (before, marked) = (copy world.yard.settings, world.yard.works.marked())
    world.step(0.5)
    expect before.all(setting => marked.has(setting.stone) or world.yard.settings.has(setting))
    expect world.yard.works.marked().all(stone => marked.has(stone))
    for setting in world.yard.settings.filter(setting => not before.has(setting)) {
      expect planned.get(setting.setter) is some(plan) and plan.is_same_as(setting.seat)
      expect is_fairly_wedged(setting.seat)
    }

    works = world.yard.works
    present = world.walkers.map(passer => passer.person()) + [Person.viewer]
    held = present.filter_map(person => works.held_by(person))
    expect world.loose.keys().sorted() == (works.heap + held).sorted()
  }
}

// ## Marking

// What Take down would mark, with the pointer there.
fn Viewer.hover(edit self, x: Int, y: Int, edit world: World) -> List<StoneId> {
  @act(:choose(:take_down), edit world)
  @act(:point(point(x, y)), edit world)
  @find_new_marks(world.yard)
}

test "a click marks what it showed that it would, and one that marks nothing new is no step" {
  set_time_limit(2m)
  var world = finished_pass(3), you = Viewer()
  wanted = copy world.yard.wanted
  expect you.hover(4150, 1050, edit world) == [180]
  expect you.hover(4150, 650, edit world) == [174, 186, 150, 180]
  expect you.hover(4150, 3000, edit world) == [] and not world.yard.works.has_marks()

  for y in [1050, 650, 3000, 650] { drag(edit you, :take_down, [(4150, y)], edit world) }
  expect world.yard.works.marked() == [174, 186, 150, 180] and world.yard.wanted == wanted
  you.act(:undo, edit world)
  expect world.yard.works.marked() == [180]
  you.act(:undo, edit world)
  expect world.yard.works.marked() == [] and not you.steps.can_undo()
}

test "a line marks the stones that it crosses between its points, and up to its very end" {
  var world = World(3), you = Viewer()
  first = world.yard.settings.min_by(setting => setting.span().left) else panic("no stones")
  corner = first.seat.stone.shape.corners.min_by(at => at.x) else panic("no corners")
  for reach in [-1, 0] {
    line: List<(Int, Int)> = [(corner.x - 60, corner.y), (corner.x + reach, corner.y)]
    drag(edit you, :take_down, line, edit world)
    expect world.yard.works.marked().has(first.stone) == (reach == 0)
  }

  drag(edit you, :take_down, [(0, 60), (2300, 60)], edit world)
  expect world.yard.settings.all(
    setting => world.yard.works.marked().has(setting.stone) == (setting.seat.pose.x < 2300)
  )
}

test "an opening marks a stone that reaches farther into it than the outline allows, and is undone as one step" {
  var world = World.bare(1), you = Viewer()
  drag(edit you, :stamp(:wall), [(5000, 0)], edit world)
  drag(edit you, :hand, [(8000, -1200), (5000, 600)], edit world)
  (wall, reach) = (copy world.yard.wanted, each(24, 25, 26))
  edge = world.yard.settings[0].span().right - reach
  drag(edit you, :opening, [(edge, 900), (edge + 600, 900)], edit world)
  is_marked = world.yard.works.has_marks()
  expect world.yard.wanted != wall
  expect is_marked != world.yard.wanted.holds(world.yard.settings[0].seat.stone.shape)

  // At just 25 mm, the outline's own check goes by how its floats round.
  expect reach == 25 or is_marked == (reach > 25)
  you.act(:undo, edit world)
  expect world.yard.wanted == wall and not world.yard.works.has_marks()
}

test "while an opening is drawn, it shows the stones that it will mark" {
  var world = World(3), you = Viewer()
  for gesture in [
    Gesture.choose(:opening), :point(point(3800, 900)), :press, :point(point(4400, 900)),
  ] {
    you.act(gesture, edit world)
  }

  you.look_ahead(world.yard)
  expect you.new_marks.size > 3 and not world.yard.works.has_marks()
  you.act(:release, edit world)
  expect world.yard.works.marked() == you.new_marks
}

// Draws an opening, expects it to mark just what it showed, and returns the stones that are marked.
fn Viewer.cut(edit self, from: Point, to: Point, edit world: World) -> List<StoneId> {
  for gesture in [Gesture.choose(:opening), :point(from), :press, :point(to)] {
    @act(gesture, edit world)
  }

  @look_ahead(world.yard)
  @act(:release, edit world)
  expect world.yard.works.marked() == @new_marks
  @new_marks
}

test "an opening that reaches into no stone marks nothing, though there are jambs beside it" {
  set_time_limit(2m)
  var world = finished_pass(3), you = Viewer()
  expect world.yard.settings.size == 179
  expect you.cut(point(7850, 1000), point(8150, 1000), edit world) == []
}

test "an opening marks its jambs too, in one step, but not if they're outside the outline" {
  set_time_limit(2m)
  var world = finished_pass(3), you = Viewer()
  (wanted, settings) = (copy world.yard.wanted, copy world.yard.settings)
  with_jambs = you.cut(point(3900, 900), point(4400, 900), edit world)
  you.act(:undo, edit world)
  expect not world.yard.works.has_marks()
  expect world.yard.wanted == wanted and world.yard.settings == settings

  you.act(:wipe, edit world)
  without = you.cut(point(3900, 900), point(4400, 900), edit world)
  expect without == [
    18, 21, 22, 32, 34, 58, 62, 108, 146, 148, 113, 154, 112, 136, 174, 160, 167, 173, 177, 172,
    184, 187, 186, 150, 194, 180,
  ]
  expect with_jambs.size == 43 and without.all(stone => with_jambs.has(stone))
}

test "Wipe clears the marks and leaves the stones, and Undo brings back only the outline" {
  var world = World(3), you = Viewer()
  (wanted, settings) = (copy world.yard.wanted, copy world.yard.settings)
  drag(edit you, :take_down, [(0, 60), (2300, 60)], edit world)
  you.act(:wipe, edit world)
  expect world.yard.wanted.is_empty() and not world.yard.works.has_marks()

  // With no outline to change, an opening is still a step, and a wipe isn't.
  drag(edit you, :opening, [(3000, 900), (3600, 900)], edit world)
  expect world.yard.works.has_marks()
  you.act(:wipe, edit world)
  for is_back in [false, true, true] {
    you.act(:undo, edit world)
    expect (world.yard.wanted == wanted) == is_back and not world.yard.works.has_marks()
  }

  expect world.yard.settings == settings
}

test "markings and changes of outline share the same 30 steps" {
  var world = World(3), you = Viewer()
  drag(edit you, :take_down, [(0, 60), (2300, 60)], edit world)
  sketches = each(29, 30)
  for k in 0..sketches {
    drag(edit you, :sketch, [(3000, 1500 + k * 50), (4000, 1500 + k * 50)], edit world)
  }

  for _ in 0..40 { you.act(:undo, edit world) }
  expect world.yard.works.has_marks() == (sketches == 30)
}

test "an old stone can be taken by hand from the far end of the heap, and set again" {
  set_time_limit(2m)
  var world = finished_pass(3), you = Viewer()
  you.act(:wipe, edit world)
  drag(edit you, :take_down, [(300, 60), (2000, 60)], edit world)
  world.step(600.0)
  farthest = world.yard.old_in_heap().min_by(
    stone => world.loose.get(stone).map(place => placement.millimeters(place.at).x)
      else panic("lost")
  ) else panic("no old stones")
  at = placement.millimeters(world.loose.get(farthest)?.at else panic("lost"))
  expect at.x < 1200

  drag(edit you, :stamp(:cairn), [(1150, 0)], edit world)
  drag(edit you, :hand, [(at.x, at.y), (1150, 500)], edit world)
  expect world.yard.settings.last() is some(latest)
    and latest.stone == farthest
    and latest.setter == :viewer
}
