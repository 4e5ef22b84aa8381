// How often an opening that's cut in a finished wall gets its roof. The search is greedy, so a few
// never do, and only many walls can tell a bad rule from bad luck. That's too slow for the gate.
//
//     stet build slow/openings.stet && tmp/openings
import parallel
import random
import ../site/src/craft/contact
import ../site/src/life/viewer { Tool, Viewer }
import ../site/src/life/world { World }
import ../site/src/rules/shape { point }

type Stroke = List<(Int, Int)>

// An opening is roofed if there's stone higher than `top` at every x from `left` to `right`.
data Job { seed: Int, wall: Stroke, opening: Stroke, left: Int, right: Int, top: Int }

data Outcome { seed: Int, is_roofed: Bool, share_taken_down: F64 }

type Order = drawn_first | cut_afterward

fn draw(tool: Tool, stroke: Stroke, edit world: World) {
  var you = Viewer()
  you.act(:choose(tool), edit world)
  for k, (x, y) in stroke {
    you.act(:point(point(x, y)), edit world)
    if k == 0 { you.act(:press, edit world) }
  }

  you.act(:release, edit world)
}

fn work_until_stopped(edit world: World) {
  while not world.yard.has_stopped() { world.step(0.05) }
}

fn Job.carry_out(self, order: Order) -> Outcome {
  var world = World.bare(@seed)
  draw(:sketch, @wall, edit world)
  if order == :cut_afterward { work_until_stopped(edit world) }
  draw(:opening, @opening, edit world)
  (marked, set) = (world.yard.works.marked().size, world.yard.settings.size)
  work_until_stopped(edit world)
  pieces = world.yard.works.structure.pieces
  Outcome {
    seed: @seed,
    is_roofed: every x in @left..=@right { contact.height_at(pieces, x) > F64(@top) },
    share_taken_down: F64(marked) / F64(max(set, 1)),
  }
}

fn outcomes(jobs: [Job], order: Order) -> List<Outcome> {
  parallel.map(jobs, job => job.carry_out(order))
}

fn unroofed(ends: [Outcome]) -> List<Int> {
  ends.filter(end => not end.is_roofed).map(end => end.seed)
}

// A wall of any size, with a doorway, an arch or a window that one slab can span.
fn any_job(seed: Int) -> Job {
  var rng = random.new(seed)
  (left, width, top) = (rng.between(3000, 6000), rng.between(500, 800), rng.between(1200, 1900))
  (right, sill, height) = (left + width, top - rng.between(400, 900), top + rng.between(500, 800))
  wall: Stroke = [
    (left - rng.between(1200, 2200), height),
    (right + rng.between(1200, 2200), height),
  ]
  opening: Stroke = match seed % 3 {
    0 => [(left, top), (right, top)]
    1 => [
      (left, 0),
      (left, top - 300),
      (left + 150, top),
      (right - 150, top),
      (right, top - 300),
      (right, 0),
    ]
    else => [(left, sill), (left, top), (right, top), (right, sill), (left, sill)]
  }

  Job { seed, wall, opening, left, right, top }
}

// The same opening in the walls of seeds 0 to 47.
fn in_48_walls(opening: Stroke) -> List<Job> {
  wall: Stroke = [(2500, 2500), (7500, 2500)]
  List.filled_by(48, seed => Job { seed, wall, opening, left: 4600, right: 5400, top: 1700 })
}

// Prints a finding, and returns whether it's as it should be.
fn report(is_right: Bool, finding: Str) -> Bool {
  Console.print("{if is_right { "ok" } else { "FAILED" }}: {finding}")
  is_right
}

fn are_roofed(what: Str, ends: [Outcome], most_failures: Int) -> Bool {
  seeds = unroofed(ends)
  report(
    seeds.size <= most_failures,
    "{seeds.size} of {ends.size} {what} got no roof, and {most_failures} may. Seeds: {seeds.map(seed => "{seed}").join(" ")}",
  )
}

fn main() -> u8 {
  doors = outcomes(in_48_walls([(4600, 1700), (5400, 1700)]), :cut_afterward)
  windows = outcomes(
    in_48_walls([(4700, 1200), (4700, 1700), (5300, 1700), (5300, 1200), (4700, 1200)]),
    :cut_afterward,
  )

  percent = doors.sum(end => end.share_taken_down) * 100.0 / F64(doors.size)
  jobs = List.filled_by(96, k => any_job(1000 + k))
  (first, cut) = (outcomes(jobs, :drawn_first), outcomes(jobs, :cut_afterward))
  verdicts = [
    are_roofed("cut doorways", doors, 6),
    report(percent <= 80.0, "a doorway took down {percent.to_fixed(1)}% of its wall, and 80% may"),
    are_roofed("cut windows", windows, 4),
    are_roofed("random openings that were drawn first", first, 8),
    // Cutting should do nearly as well as drawing first, which allows 4 more failures in 48.
    are_roofed("random openings that were cut", cut, unroofed(first).size + 8),
  ]

  if verdicts.has(false) { 1 } else { 0 }
}
