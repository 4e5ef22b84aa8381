import ../craft/outline { Outline }
import ../rules/shape { point }

test "each piece of the structure has one sprite, whose corners are within a millimeter of its own" {
  yard = World(7).yard
  (sprites, pieces) = (laid(yard, 0.0), yard.works.structure.pieces)
  expect sprites.size == pieces.size and yard.works.wedge_count() > 0
  for k, sprite in sprites {
    corners = pieces[k].shape.corners.map(meters)
    expect corners.all(corner => sprite.corners.any(drawn => (drawn - corner).length() < 0.001))
    expect sprite.corners.all(drawn => corners.any(corner => (drawn - corner).length() < 0.001))
  }
}

// How far a place is outside a loose stone, as the shader has it.
fn distance_from(world: World, stone: StoneId, at: Vec2) -> F32 {
  place = world.loose.get(stone) else panic("not loose")
  Sprite(stone, world.yard.works.stones[stone], place, 0).relief(at, 0).distance
}

fn height_of(world: World, stone: StoneId) -> F32 {
  world.loose.get(stone)?.at.y else panic("not loose")
}

test "wherever a stone of the heap is drawn, that's the one that a press takes" {
  set_time_limit(2m)
  var world = World(each(1..4)), presses = 0
  world.step(3.0)
  for k in 0..1200 {
    at = vec2(1.5 + random(k) * 3.6, -1.9 + random(k + 5000) * 1.1)
    under = world.yard.works.heap.filter(stone => distance_from(world, stone, at) < -0.002)
    if under.is_empty() { continue }
    var after = copy world
    after.take_from_heap_or_turf(at)
    taken = after.yard.works.held_by(:viewer) else panic("nothing was taken")
    expect world.yard.works.heap.has(taken) and distance_from(world, taken, at) < 0.002

    // A lower row is in front of a higher one.
    expect under.all(stone => height_of(world, stone) > height_of(world, taken) - 0.1)
    presses += 1
  }

  expect presses > 100
}

fn set_sprite(world: World, stone: StoneId) -> Sprite? {
  setting = try world.yard.settings.first_where(other => other.stone == stone)
  laid(world.yard, world.time)
    .first_where(sprite => sprite.place == Placement.of_pose(setting.seat.pose))
}

test "an old stone keeps its moss and its pattern, and the moss grows only while it's set" {
  set_time_limit(2m)
  var world = World(3)
  wanted = copy world.yard.wanted
  first = copy world.yard.settings[0]
  world.change_outline(Outline())
  world.mark([first.stone])
  while not world.yard.is_old(first.stone) { world.step(0.05) }
  seconds_set = world.time - first.time

  world.step(600.0)
  in_heap = loose(world, first.stone) else panic("not in sight")
  expect in_heap.moss == moss_after(seconds_set) and in_heap.moss > 0.8
  expect world.yard.new_in_heap().all(stone => loose(world, stone)?.moss == 0)

  world.change_outline(wanted)
  while set_sprite(world, first.stone) is none { world.step(0.05) }
  world.step(100.0)
  set_again = set_sprite(world, first.stone) else panic("not set")
  expect (set_again.moss - moss_after(seconds_set + 100.0)).abs() < 0.0001

  spot = point(40, 20)
  began_at = Placement.of_pose(first.seat.pose).locate(spot)
  for sprite in [in_heap, set_again] {
    expect (sprite.at_home(sprite.place.locate(spot)) - began_at).length() < 0.001
  }
}
