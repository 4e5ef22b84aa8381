// Passes for the tests to work on.
import ./world { World }

// The step that the ticket's cases are given in, in seconds.
pub const tick = 0.05

pub fn work_until_stopped(edit world: World) {
  while not world.yard.has_stopped() { world.step(tick) }
}

// A pass that has been left alone, at the moment that its work stops.
pub fn finished_pass(seed: Int) -> World {
  var world = World(seed)
  work_until_stopped(edit world)
  world
}
