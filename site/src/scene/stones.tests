import ../life/world { World }

test "each piece of the structure has one sprite, whose corners are within a millimeter of its own" {
  yard = World(7).yard
  (sprites, pieces) = (laid(yard, 0.0), yard.works.structure.pieces)
  expect sprites.size == pieces.size and yard.works.wedge_count() > 0
  for k, sprite in sprites {
    corners = pieces[k].shape.corners.map(meters)
    expect corners.all(corner => sprite.corners.any(drawn => (drawn - corner).length() < 0.001))
    expect sprite.corners.all(drawn => corners.any(corner => (drawn - corner).length() < 0.001))
  }
}

// How far a place is outside a loose stone, as the shader has it.
fn distance_from(world: World, stone: StoneId, at: Vec2) -> F32 {
  place = world.loose.get(stone) else panic("not loose")
  Sprite(stone, world.yard.works.stones[stone], place, 0).relief(at, 0).distance
}

fn height_of(world: World, stone: StoneId) -> F32 {
  world.loose.get(stone)?.at.y else panic("not loose")
}

test "wherever a stone of the heap is drawn, that's the one that a press takes" {
  set_time_limit(2m)
  var world = World(each(1..4)), presses = 0
  world.step(3.0)
  for k in 0..1200 {
    at = vec2(1.5 + random(k) * 3.6, -1.9 + random(k + 5000) * 1.1)
    under = world.yard.works.heap.filter(stone => distance_from(world, stone, at) < -0.002)
    if under.is_empty() { continue }
    var after = copy world
    after.pick_up(at)
    taken = after.yard.works.held_by(:viewer) else panic("nothing was taken")
    expect world.yard.works.heap.has(taken) and distance_from(world, taken, at) < 0.002

    // A lower row is in front of a higher one.
    expect under.all(stone => height_of(world, stone) > height_of(world, taken) - 0.1)
    presses += 1
  }

  expect presses > 100
}
