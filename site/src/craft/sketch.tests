import ./outline { Outline }

fn is_inside(area: [Point], x: Int, y: Int) -> Bool {
  var sketched = Outline()
  sketched.add(area)
  sketched.depth_at(x, y) > 0.0
}

fn line(places: [(Int, Int)]) -> List<Point> { places.map(((x, y)) => point(x, y)) }

test "a line in the air means a wall up to it, whichever way it's drawn" {
  area = area_to_build(line(each([(1000, 800), (3000, 1200)], [(3000, 1200), (1000, 800)])))
  expect is_inside(area, 2000, 0) and is_inside(area, 2000, 950)
  expect not is_inside(area, 2000, 1050) and not is_inside(area, 900, 100)
}

test "a loop in the air is built up from the ground, but is cut out as a window" {
  ring = line([(1000, 800), (2000, 800), (2000, 1500), (1000, 1500), (1000, 900)])
  expect is_inside(area_to_build(ring), 1500, 100) and is_inside(area_to_build(ring), 1500, 1400)
  expect is_inside(area_to_open(ring), 1500, 1000) and not is_inside(area_to_open(ring), 1500, 100)
}

test "an arch that's drawn in one stroke keeps its opening" {
  arch = area_to_build(line([
    (1000, 100), (2000, 2500), (3000, 100), (2500, 100), (2000, 1200), (1500, 100),
  ]))
  expect is_inside(arch, 1300, 0) and is_inside(arch, 2700, 0) and is_inside(arch, 2000, 1600)
  expect not is_inside(arch, 2000, 500)
}

test "any scribble can be added and cut" (places: List<(i16, i16)>) {
  scribble = places.map(((x, y)) => point(x / 4, y / 8))
  var sketched = Outline()
  sketched.add(area_to_open(scribble))
  sketched.cut(area_to_open(scribble))
  expect sketched.is_empty()
  expect area_to_build(scribble).all(at => at.y >= underground)
}
