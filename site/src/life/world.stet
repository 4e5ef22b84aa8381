// Everything that happens on the pass. Nothing here draws, so it outlasts the loss of the GPU.
import random { Rng }
import ../craft/designs
import ./history
import ./yard { Yard }

// `time` is in seconds since the viewer came.
pub type World { pub readonly yard: Yard, pub readonly time: F64 = 0.0, rng: Rng }

// A pass on which a cairn, a wall and a shelter have been begun.
pub fn World.new(seed: Int) -> World {
  var world = World { yard: Yard(designs.first_outline()), rng: random.new(seed) }
  history.lay_first_courses(edit world.yard, edit world.rng)
  world
}

pub fn World.step(edit self, seconds: F64) { @time += seconds }
