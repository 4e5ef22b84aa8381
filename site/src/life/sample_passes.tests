// Passes for the tests to work on, and ways to work on them.
import ../craft/outline
import ../rules/shape { point }
import ./viewer { Tool, Viewer }
import ./world { World }
import ./yard { Yard }

// The step that the ticket's cases are given in, in seconds.
pub const tick = 0.05

pub fn work_until_stopped(edit world: World) {
  while not world.yard.has_stopped() { world.step(tick) }
}

// A pass that has been left alone, at the moment that its work stops.
pub fn finished_pass(seed: Int) -> World {
  var world = World(seed)
  work_until_stopped(edit world)
  world
}

// The percentage of the outline that's stone.
pub fn percent_built(yard: Yard) -> Int {
  wanted = yard.wanted.depths.count(depth => depth > 0.0) * outline.spacing * outline.spacing
  yard.works.structure.pieces.sum(piece => piece.shape.area()) * 100 / wanted
}

// Presses at the first place, moves through the others, and lets go.
pub fn drag(edit you: Viewer, tool: Tool, places: [(Int, Int)], edit world: World) {
  you.act(:choose(tool), edit world)
  for k, (x, y) in places {
    you.act(:point(point(x, y)), edit world)
    if k == 0 { you.act(:press, edit world) }
  }

  you.act(:release, edit world)
}
