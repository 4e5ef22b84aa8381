// What the viewer's strokes do to the outline and the stones, in the ticket's cases.
import ../rules/pose { nearest, radians }
import ./sample_passes { drag, work_until_stopped }
import ./viewer { Tool, Viewer }
import ./world { World }

type Stroke = List<(Int, Int)>

fn after(tool: Tool, stroke: Stroke, take world: World) -> World {
  var you = Viewer()
  drag(edit you, tool, stroke, edit world)
  world
}

fn finished_wall() -> World {
  var world = after(:sketch, [(2500, 2500), (7500, 2500)], World.bare(3))
  work_until_stopped(edit world)
  expect world.yard.settings.size == 183
  world
}

fn is_wanted(world: World, x: Int, y: Int) -> Bool { world.yard.wanted.depth_at(x, y) > 0.0 }

fn there_and_back(stroke: Stroke) -> Stroke { stroke + stroke.reversed() }

test "a square window marks the same 48 stones, however much farther it's gone round" {
  set_time_limit(5m)
  wall = finished_wall()
  square: Stroke = [(4700, 1700), (5300, 1700), (5300, 1200), (4700, 1200), (4700, 1700)]
  marked = after(:opening, square, wall).yard.works.marked()
  expect marked.size == 48
  for stroke in [square + [(5050, 1700)], square + square, there_and_back(square)] {
    world = after(:opening, stroke, wall)
    expect world.yard.works.marked() == marked
    expect is_wanted(world, 4900, 600) and not is_wanted(world, 4900, 1400)
  }
}

fn circle(degrees: Int) -> Stroke {
  List.filled_by(degrees / 15 + 1, k => {
    angle = radians((45 + k * 15) * 10)
    (5000 + nearest(350.0 * angle.cos()), 1700 + nearest(350.0 * angle.sin()))
  })
}

test "a round window marks the same 45 stones, however much farther it's gone round" {
  set_time_limit(5m)
  wall = finished_wall()
  marked = after(:opening, circle(360), wall).yard.works.marked()
  expect marked.size == 45
  for degrees in [420, 540] {
    world = after(:opening, circle(degrees), wall)
    expect world.yard.works.marked() == marked
    expect is_wanted(world, 5150, 600) and not is_wanted(world, 5150, 1700)
  }
}
