// Passes for the tests to work on, and ways to work on them.
import ../craft/outline
import ../craft/spans { Span }
import ../rules/shape { Shape, point }
import ../rules/works { Person }
import ./report { Report, Tally }
import ./viewer { Tool, Viewer }
import ./world { World }
import ./yard { Attempt, Yard }

// The tests' step, in seconds. A pass is built differently in steps of another length.
pub const tick = 0.05

pub fn work_until_stopped(edit world: World) {
  while not world.yard.has_stopped() { world.step(tick) }
}

// A pass that has been left alone, at the moment that its work stops.
pub fn finished_pass(seed: Int) -> World {
  var world = World(seed)
  work_until_stopped(edit world)
  world
}

// An empty pass on which a wall has been sketched, 5 m long and 2.5 m high.
pub fn sketched_wall(seed: Int) -> World {
  var world = World.bare(seed), you = Viewer()
  drag(edit you, :sketch, [(2500, 2500), (7500, 2500)], edit world)
  world
}

pub fn finished_wall(seed: Int) -> World {
  var world = sketched_wall(seed)
  work_until_stopped(edit world)
  world
}

// ## Looking

pub fn tally_of(world: World) -> Tally { Report.of_world(world, Viewer()).tally }

pub fn is_wanted(world: World, x: Int, y: Int) -> Bool { world.yard.wanted.depth_at(x, y) > 0.0 }

// The percentage of the outline that's stone.
pub fn percent_built(yard: Yard) -> Int {
  wanted = yard.wanted.depths.count(depth => depth > 0.0) * outline.spacing * outline.spacing
  yard.works.structure.pieces.sum(piece => piece.shape.area()) * 100 / wanted
}

// ## Acting

// Presses at the first place, moves through the others, and lets go.
pub fn drag(edit you: Viewer, tool: Tool, places: [(Int, Int)], edit world: World) {
  you.act(:choose(tool), edit world)
  for k, (x, y) in places {
    you.act(:point(point(x, y)), edit world)
    if k == 0 { you.act(:press, edit world) }
  }

  you.act(:release, edit world)
}

// Hands someone a new stone, and tries it within the spans.
pub fn try_new(person: Person, stone: Shape, spans: [Span], edit yard: Yard) -> Attempt? {
  yard.bring(person, stone)
  yard.try_stone(yard.works.stones.size - 1, spans)
}

// Sets a new stone in its best seat within the span. This takes the hands of nobody on the pass.
pub fn set_new(stone: Shape, span: Span, edit yard: Yard) {
  attempt = try_new(:walker(-1), stone, [span], edit yard) else panic("no seat")
  expect yard.set(:walker(-1), attempt, 0.0)
}
