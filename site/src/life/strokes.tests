// What the viewer's strokes do to the outline and the stones.
import ../rules/pose { nearest, radians }
import ./sample_passes { drag, finished_wall, is_wanted, sketched_wall, work_until_stopped }
import ./viewer { Tool, Viewer }
import ./world { World }

type Stroke = List<(Int, Int)>

fn after(tool: Tool, stroke: Stroke, take world: World) -> World {
  var you = Viewer()
  drag(edit you, tool, stroke, edit world)
  world
}

fn there_and_back(stroke: Stroke) -> Stroke { stroke + stroke.reversed() }

test "a square window marks the same 48 stones, however much farther it's gone round" {
  set_time_limit(5m)
  wall = finished_wall(3)
  square: Stroke = [(4700, 1700), (5300, 1700), (5300, 1200), (4700, 1200), (4700, 1700)]
  marked = after(:opening, square, wall).yard.works.marked()
  expect marked.size == 48 and wall.yard.settings.size == 183
  for stroke in [square + [(5050, 1700)], square + square, there_and_back(square)] {
    world = after(:opening, stroke, wall)
    expect world.yard.works.marked() == marked
    expect is_wanted(world, 4900, 600) and not is_wanted(world, 4900, 1400)
  }
}

fn circle(degrees: Int) -> Stroke {
  List.filled_by(degrees / 15 + 1, k => {
    angle = radians((45 + k * 15) * 10)
    (5000 + nearest(350.0 * angle.cos()), 1700 + nearest(350.0 * angle.sin()))
  })
}

test "a round window marks the same 45 stones, however much farther it's gone round" {
  set_time_limit(5m)
  wall = finished_wall(3)
  marked = after(:opening, circle(360), wall).yard.works.marked()
  expect marked.size == 45
  for degrees in [420, 540] {
    world = after(:opening, circle(degrees), wall)
    expect world.yard.works.marked() == marked
    expect is_wanted(world, 5150, 600) and not is_wanted(world, 5150, 1700)
  }
}

test "a cairn that's gone back over is built" {
  set_time_limit(5m)
  cairn: Stroke = [(3000, 0), (4000, 1500), (5000, 0)]
  var world = after(:sketch, cairn + [(4000, 1600), (2900, 0)], World.bare(3))
  expect is_wanted(world, 4000, 100) and is_wanted(world, 4000, 1200)
  work_until_stopped(edit world)
  expect world.yard.settings.size >= 16

  once = after(:sketch, cairn, World.bare(3)).yard.wanted
  expect after(:sketch, there_and_back(cairn), World.bare(3)).yard.wanted == once
}

test "a doorway that's gone back over marks the same 148 stones" {
  set_time_limit(5m)
  wall = finished_wall(3)
  door: Stroke = [(4600, 0), (4600, 1700), (5400, 1700), (5400, 0)]
  marked = after(:opening, door, wall).yard.works.marked()
  expect marked.size == 148
  for stroke in [there_and_back(door), door + [(5430, 1730), (4570, 1730), (4570, 0)]] {
    expect after(:opening, stroke, wall).yard.works.marked() == marked
  }
}

test "a hollow arch stays hollow, and a leaning tower leans, drawn once or gone back over" {
  arch: Stroke = [
    (3000, 0), (3000, 2000), (5000, 2000), (5000, 0), (4400, 0), (4400, 1500), (3600, 1500),
    (3600, 0),
  ]
  tower: Stroke = [(3000, 0), (5500, 3400), (7500, 3400), (4500, 0)]
  is_once = each(true, false)
  hollow = after(:sketch, if is_once { arch } else { there_and_back(arch) }, World.bare(3))
  expect is_wanted(hollow, 3300, 700) and not is_wanted(hollow, 4000, 700)
  leaning = after(:sketch, if is_once { tower } else { there_and_back(tower) }, World.bare(3))
  expect is_wanted(leaning, 6500, 3000) and not is_wanted(leaning, 6500, 500)
}

test "a sketch just above 250 mm is built, and one just below is the ground, and no step" {
  var world = after(:sketch, [(3000, 260), (7000, 260)], World.bare(3))
  work_until_stopped(edit world)
  expect world.yard.settings.size == 13

  low: Stroke = [(3000, 240), (7000, 240)]
  expect after(:sketch, low, World.bare(3)).yard.wanted.is_empty()

  var walled = World.bare(3), you = Viewer()
  drag(edit you, :stamp(:wall), [(2000, 0)], edit walled)
  drag(edit you, :sketch, low, edit walled)
  expect is_wanted(walled, 2000, 500)
  you.act(:undo, edit walled)
  expect walled.yard.wanted.is_empty()
}

test "an arch whose feet miss the ground is a doorway if it's squat, and a window if it's tall" {
  (top, is_window) = each((1700, false), (2000, true))
  world = after(:opening, [(4600, 300), (4600, top), (5400, top), (5400, 300)], sketched_wall(3))
  expect is_wanted(world, 5000, 100) == is_window and not is_wanted(world, 5000, 1000)
}

test "only the first loop of a figure eight is cut" {
  eight: Stroke = [
    (5000, 1500), (4600, 1900), (4200, 1500), (4600, 1100), (5000, 1500), (5400, 1900),
    (5800, 1500), (5400, 1100), (5000, 1500),
  ]

  world = after(:opening, eight, sketched_wall(3))
  expect not is_wanted(world, 4600, 1500)
  expect is_wanted(world, 5400, 1500) and is_wanted(world, 4600, 500)
}
