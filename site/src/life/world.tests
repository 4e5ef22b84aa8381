import ../craft/designs { Design }

fn sketched(design: Design, seed: Int) -> World {
  var world = World.bare(seed), wanted = Outline()
  design.plan(5000).add_to(edit wanted)
  world.change_outline(wanted)
  world
}

// The percentage of the outline that's stone.
fn percent_built(yard: Yard) -> Int {
  wanted = yard.wanted.depths.count(depth => depth > 0.0) * outline.spacing * outline.spacing
  yard.works.structure.pieces.sum(piece => piece.shape.area()) * 100 / wanted
}

test "each design gets built, within its outline, and a shelter gets its roof" {
  set_time_limit(5m)
  design = each(Design.all)
  var world = sketched(design, each(1, 2))
  while world.time < 1500.0 and not world.yard.is_finished() { world.step(5.0) }
  expect world.yard.is_finished()
  expect world.yard.hearths.size == (if design == :shelter { 1 } else { 0 })
  expect percent_built(world.yard) >= 70
  expect world.yard.works.structure.pieces.all(piece => world.yard.wanted.holds(piece.shape))
  expect world.yard.sky.columns[490..510].any(
    column => column.top > (if design == :wall { 950 } else { 1700 })
  )
}

test "walkers who work at once keep out of each other's way, and every stone in play is in sight" {
  set_time_limit(2m)
  var world = World(5), most_at_work = 0
  for _ in 0..1500 {
    world.step(0.1)
    spans = world.taken_spans().sorted_by(span => span.left)
    most_at_work = max(most_at_work, spans.size)
    for k in 1..spans.size { expect spans[k - 1].right - 60 < spans[k].left + 60 }

    works = world.yard.works
    held = world.walkers.filter_map(passer => works.held_by(passer.person()))
    expect world.loose.keys().sorted() == (works.heap + held).sorted()
    expect world.yard.settings.flat_map(setting => setting.seat.pieces()) == works.structure.pieces
  }

  expect most_at_work >= 3
  expect world.yard.works.wedge_count() > 0
  expect world.yard.settings.any(setting => setting.setter != :walker(setting.stone))
}

test "with nothing to build, the heap fills, and then its oldest stones are carried on" {
  var world = World.bare(1)
  world.step(400.0)
  works = world.yard.works
  expect works.laid.is_empty() and heap.capacity <= works.heap.size <= heap.capacity + 1
  expect works.hands.values().has(0) and world.walkers.size < 4
}

test "nothing more is set once the outline is wiped, even by someone who was about to" {
  var world = sketched(:wall, 1)
  while not world.walkers.any(passer => passer.errand is :seating(_)) { world.step(0.1) }
  world.change_outline(Outline())
  world.step(30.0)
  expect world.yard.works.laid.is_empty()
}
