// These open the page on a known pass, and work out what it should show from a world of their own
// that has the same seed.
import shading { Rgb, Vec2, vec2 }
import test_tabs { BrowserTab, TestColor, css, open_tab, wait }
import ./craft/contact
import ./craft/sketch
import ./life/heap
import ./life/placement { Placement }
import ./life/targets
import ./life/world { World }
import ./life/yard { Setting }
import ./rules/shape { point }
import ./sample_tabs {
  canvas, click_at, few_frames, large, open_pass, pixel, point_to, small, stones_set, tally,
}
import ./scene/air { Air }
import ./scene/chalk { chalk_color }
import ./scene/figures { Figure }
import ./scene/flames
import ./scene/stones
import ./scene/wildlife

with test_tabs

const seed = 7

// The tests' GPU is slow, so it draws only when a test is about to look.
fn develop(tab: BrowserTab) {
  tab.set_gpu_drawing(true)
  wait(500ms)
  tab.set_gpu_drawing(false)
}

// Rails and chalk marks are thin, so they're looked for in a large window.
fn develop_large(tab: BrowserTab) {
  tab.resize(large.0, large.1)
  develop(tab)
}

fn color(tab: BrowserTab, at: Vec2) -> TestColor {
  (x, y) = pixel(tab, at)
  tab.color_at(canvas(), x, y)
}

fn is_green(seen: TestColor) -> Bool { seen.g > seen.r and seen.g > seen.b + 15 }

// Whether a pixel is that color, give or take the mist and the shading.
fn looks_like(seen: TestColor, expected: Rgb) -> Bool {
  shown = expected.to_srgb() * 255
  shading.vec3(F32(seen.r) - shown.r, F32(seen.g) - shown.g, F32(seen.b) - shown.b).length() < 45
}

// The world as the page has it after a wait.
fn world_after(time: Duration, speed: F64 = 1.0) -> World {
  var world = World(seed)
  for _ in 0..time.ms() / 250 { world.step(0.25 * speed) }
  world
}

test "without a GPU, the page says what it needs" {
  tab = open_tab("/")
  wait(100ms)
  expect tab.is_visible("This page needs WebGPU.")
}

// The other tests find their pixels by the camera's own sums, and would follow it into a mistake.
// Both of these windows are 11.2 m wide, and have their top left corner at (-0.6, 4.85).
test "the picture lies at the pixels that were worked out by hand" {
  set_time_limit(5m)
  (width, height, per_meter) = each((small.0, small.1, 50.0), (large.0, large.1, 100.0))
  tab = open_pass(seed, size: (width, height), frame_rate: few_frames)
  for at in [vec2(0, 0), vec2(10, 3.6), heap.foot] {
    (x, y) = pixel(tab, at)
    expect (x - F64(at.x + 0.6) * per_meter).hypot(y - F64(4.85 - at.y) * per_meter) < 0.01
  }

  // The shelter's outline has its top at (8, 2.58), and there's no chalk a little above that.
  develop(tab)
  expect looks_like(tab.color_at(canvas(), 8.6 * per_meter, 2.27 * per_meter), chalk_color)
  expect not looks_like(tab.color_at(canvas(), 8.6 * per_meter, 2.2 * per_meter), chalk_color)
}

test "there's sky above, and a path and a sheep on the turf below" {
  set_time_limit(5m)
  tab = open_pass(seed, frame_rate: few_frames)
  develop(tab)
  (sky, path) = (color(tab, vec2(8, 4.6)), color(tab, vec2(6, -0.6)))
  expect sky.b > sky.r and sky.b > 150
  expect path.r > path.g > path.b
  expect looks_like(color(tab, wildlife.ewe_place + vec2(0, 0.38)), wildlife.fleece * 0.8)
  expect is_green(color(tab, vec2(9, -1.1)))
}

test "each stone is drawn in its seat in its own color, and only the older ones are mossy" {
  set_time_limit(5m)
  (tab, settings) = (open_pass(seed, frame_rate: few_frames), World(seed).yard.settings)
  develop(tab)
  var mossy_tops = List<Int>()
  for k, setting in settings {
    middle = Placement.of_pose(setting.seat.pose).at
    top = F32(setting.seat.stone.shape.bounds().top) / 1000 - 0.04
    if is_green(color(tab, vec2(middle.x, top))) { mossy_tops.push(k) }
    if k < settings.size - 25 { continue }
    seen = color(tab, middle)
    if stones.rock_of(setting.stone) == :slate { expect seen.b > seen.r and seen.b < 160 }
    if stones.rock_of(setting.stone) == :sandstone { expect seen.r > seen.g + 10 }
  }

  expect mossy_tops.count(k => k < 15) >= 5
  expect mossy_tops.all(k => k < settings.size - 5)
}

test "the walkers, the stones in their hands and the heap are drawn where they are" {
  set_time_limit(5m)
  tab = open_pass(seed, frame_rate: few_frames)
  wait(7500ms)
  develop(tab)
  world = world_after(8s)
  works = world.yard.works
  coats = world.walkers.count(passer => {
    figure = Figure(passer, Air(0.0, 1))
    looks_like(color(tab, figure.hip.mix(figure.neck, 0.7)), figures.coat_of(passer.number) * 0.7)
  })

  expect coats >= 2

  in_sight = world.loose.keys().filter(stone => {
    place = world.loose.get(stone) else panic("not loose")
    0 < place.at.x < 10
      and looks_like(color(tab, place.at + vec2(0, 0.03)), stones.rock_of(stone).color * 0.8)
  })

  expect works.heap.count(stone => in_sight.has(stone)) * 2 > works.heap.size
  expect works.hands.values().any(stone => in_sight.has(stone))
}

test "a sketch shows while it's drawn, joins the outline, and can be undone" {
  set_time_limit(5m)
  (tab, on_line) = (open_pass(seed, frame_rate: few_frames), vec2(4.2, 2))
  point_to(tab, vec2(3, 2))
  tab.pointer_down()
  point_to(tab, vec2(5.4, 2))
  develop(tab)
  expect looks_like(color(tab, on_line), chalk_color)

  tab.pointer_up()
  develop(tab)
  expect looks_like(color(tab, on_line), chalk_color)

  tab.click("Undo")
  develop(tab)
  expect not looks_like(color(tab, on_line), chalk_color)
  expect looks_like(color(tab, vec2(8, 2.58)), chalk_color)
}

test "a stone in the viewer's hand shows, and so do the supports of its seat" {
  set_time_limit(5m)
  (tab, on_turf, aloft) = (open_pass(seed, frame_rate: few_frames), vec2(8, -0.6), vec2(4.2, 4))
  tab.click("Stone")
  point_to(tab, on_turf)
  tab.pointer_down()
  point_to(tab, aloft)
  develop(tab)

  var world = World(seed)
  world.take_from_heap_or_turf(on_turf)
  attempt = world.try_near(4200) else panic("no seat")
  expect looks_like(color(tab, aloft), stones.rock_of(attempt.stone).color * 0.8)
  for support in [attempt.seat().stone.left, attempt.seat().stone.right] {
    expect looks_like(color(tab, placement.meters(support)), chalk.support_color)
  }
}

test "the tally says where the stones are, and the advice follows the tool" {
  set_time_limit(5m)
  tab = open_pass(seed, frame_rate: few_frames)
  wait(20s)
  world = world_after(20s)
  works = world.yard.works
  held = world.walkers.count(passer => works.held_by(passer.person()) is not none)
  counts = [works.stones.size, works.laid.size, works.heap.size, held, works.hands.size - held]
  expect Set.of(counts).size == 5
  expect tab.texts(css(".heading dt"))
    == ["brought", "set", "in the heap", "in hands", "carried on"]
  expect tab.texts(css(".heading dd")) == counts.map(count => "{count}")
  expect tab.is_visible("Draw a line in the air, and the walkers will build up to it.")

  tab.click("Wipe")
  wait(250ms)
  expect tab.is_visible("Draw the shape that you'd like to see built.")
  tab.click("Shelter")
  wait(250ms)
  expect tab.is_visible("Click where the shelter should stand.")
}

test "pointing at a stone tells its story, and marks its center of weight" {
  set_time_limit(5m)
  (tab, first) = (open_pass(seed, frame_rate: few_frames), World(seed).yard.settings[0])
  center = vec2(F32(first.seat.stone.shape.center_x()), F32(first.seat.pose.y)) / 1000
  point_to(tab, center)
  develop(tab)
  merit = first.seat.merit
  points = [merit.score(), merit.firmness, merit.closeness, merit.bond, merit.coursing]
  expect tab.texts(css(".story h2"))[0].starts_with("Set by ")
  expect tab.has_text(css(".story h2"), ", {(first.time / -300.0).floor().to_fixed(0)} days ago")
  expect tab.has_text(css(".story p"), "The best of {first.seats_tried} seats")
  expect tab.texts(css(".story dt")) == ["score", "contacts", "gaps", "joint", "level"]
  expect tab.texts(css(".story dd:not(.band)")) == points.map(count => "{count}")
  expect points[1..] == [23, 6, 33, -16]
  expect tab.texts(css(".story .band")) == ["fair", "good", "fair", "fair"]
  expect looks_like(color(tab, center), chalk.cut_color)
}

test "on a new pass, a cairn that's placed gets built, and outlasts the loss of the GPU" {
  set_time_limit(5m)
  (tab, in_cairn) = (open_pass(seed, frame_rate: few_frames), vec2(6, 0.45))
  tab.click("New")
  tab.click("Walk on")
  tab.press("3")
  click_at(tab, in_cairn)
  wait(250ms)
  expect tally(tab) == [0, 0, 0, 0, 0]

  tab.click("1×")
  tab.click("3×")
  wait(5s)
  tab.lose_gpu(missing_for: 1s)
  wait(5s)
  develop(tab)
  expect stones_set(tab) >= 8
  expect is_green(color(tab, vec2(9, -1.1))) and not is_green(color(tab, vec2(6, 0.12)))
}

test "the wheel zooms in, and back out" {
  set_time_limit(5m)
  tab = open_pass(seed, frame_rate: few_frames)
  wait(250ms)
  tab.scroll_by(canvas(), 0.0, -300.0)
  develop(tab)
  expect not looks_like(color(tab, vec2(8, 2.58)), chalk_color)
  tab.scroll_by(canvas(), 0.0, 3000.0)
  develop(tab)
  expect looks_like(color(tab, vec2(8, 2.58)), chalk_color)
}

test "on the second night the sky is dark, lanterns are lit, and a fire burns in the shelter" {
  set_time_limit(5m)
  tab = open_pass(seed, frame_rate: few_frames)
  tab.press("f")
  tab.press("f")
  wait(51500ms)
  var world = world_after(52s, speed: 10.0)
  hearth = world.yard.hearths.first() else panic("the shelter has no roof")

  // Someone may be standing in front of the fire.
  while world.walkers.any(passer => (passer.at.x - F32(hearth) / 1000).abs() < 0.7) {
    world.step(2.5)
    wait(250ms)
  }

  develop(tab)
  expect color(tab, vec2(8, 4.6)).b < 110
  expect looks_like(color(tab, vec2(F32(hearth) / 1000, 0.13)), flames.flame_color)
  lanterns = world.walkers.map(passer => flames.lantern_place(passer, Air(0.0, 1)))
  expect lanterns.any(at => 0 < at.x < 10 and looks_like(color(tab, at), flames.flame_color))
}

test "a high seat is tried from a ladder, with chalk marks" {
  set_time_limit(10m)
  var world = World(seed), time = 0s
  while not world.walkers.any(passer => passer.climb > 0.4 and passer.offer() is not none) {
    world.step(0.25)
    time += 250ms
  }

  tab = open_pass(seed, frame_rate: few_frames)
  wait(time - 500ms)
  develop_large(tab)
  climber = world.walkers.first_where(passer => passer.climb > 0.4 and passer.offer() is not none)
    else panic("nobody is up")
  expect looks_like(color(tab, climber.at + vec2(0.17, 0.3)), figures.wood * 0.9)
  offer = climber.offer() else panic("no offer")
  mark = color(tab, placement.meters(offer.stone.left))
  expect mark.g > mark.r + 40
}

// One finger stays on the place while the other zooms in, and then back out.
fn close_up_color(tab: BrowserTab, at: Vec2) -> TestColor {
  (x, y) = pixel(tab, at)
  tab.finger_down(canvas(), x, y)
  tab.finger_down(canvas(), x + 20.0, y, finger: 2)
  tab.finger_move(canvas(), x + 110.0, y, finger: 2)
  develop(tab)
  seen = color(tab, at)
  tab.finger_move(canvas(), x + 10.0, y, finger: 2)
  tab.cancel_touch()
  seen
}

// A wedge is too thin to have a flat face. Its lower half is as dark as an empty joint, so this
// looks at the upper half, which catches all of the sun. It has the rock of the next stone by
// number.
test "wedges show under their stones" {
  set_time_limit(10m)
  tab = open_pass(seed, frame_rate: few_frames)
  wait(250ms)
  wedged = World(seed).yard.settings.filter(setting => setting.seat.wedge is not none)
  seen = wedged.count(setting => {
    chip = (setting.seat.wedge else panic("no wedge")).shape
    top = contact.top_at(chip, chip.center_x()) else panic("no top")
    sunlit = Air(0.0, 1).light(stones.rock_of(setting.stone + 1).color, 1)
    looks_like(close_up_color(tab, vec2(F32(chip.center_x()), F32(top.y - 7.0)) / 1000), sunlit)
  })

  expect seen * 2 > wedged.size
}

// A gray stone is much like the mist behind it, and a small one is hidden by a hand.
test "a large red stone shows in a walker's hands" {
  set_time_limit(10m)
  var world = world_after(1s), time = 1s
  while carried_sandstone(world) is none {
    world.step(0.25)
    time += 250ms
  }

  tab = open_pass(seed, frame_rate: few_frames)
  wait(time - 500ms)
  develop_large(tab)
  seen = color(tab, carried_sandstone(world) else panic("it was dropped"))
  expect seen.r > seen.g + 15 and looks_like(seen, stones.Rock.sandstone.color * 0.8)
}

// A place on such a stone that's clear of the hand.
fn carried_sandstone(world: World) -> Vec2? {
  for passer in world.walkers {
    stone = world.yard.works.held_by(passer.person()) else continue
    place = world.loose.get(stone) else continue
    is_plain_to_see = passer.errand is :arriving
      and 0 < place.at.x < 10
      and world.yard.works.stones[stone].area() > 50_000
    if is_plain_to_see and stones.rock_of(stone) == :sandstone {
      return place.at + vec2(passer.facing * 0.08, 0.01)
    }
  }

  none
}

// ## Taking down

fn middle_of(setting: Setting) -> Vec2 { Placement.of_pose(setting.seat.pose).at }

// No walker has yet come as far as the wall, to stand in front of it.
test "the stones that a line would mark are edged in red, and then each carries a cross" {
  set_time_limit(10m)
  (tab, settings) = (open_pass(seed, frame_rate: few_frames), World(seed).yard.settings)
  tab.click("Wipe")
  tab.click("Take down")
  point_to(tab, vec2(2.4, 0.06))
  tab.pointer_down()
  point_to(tab, vec2(5.9, 0.06))
  develop_large(tab)
  expect tab.is_visible("This would mark {settings.count(is_in_wall)} stones.")
  for setting in settings {
    corner = setting.seat.stone.shape.corners.max_by(at => at.y) else panic("no corners")
    if corner.y < 100 { continue }
    is_edged = looks_like(color(tab, placement.meters(corner)), chalk.cut_color)
    expect is_edged == is_in_wall(setting)
  }

  tab.pointer_up()
  develop(tab)
  expect tab.has_text(css(".heading p"), "{settings.count(is_in_wall)} stones are to come down.")
  for setting in settings {
    expect looks_like(color(tab, middle_of(setting)), chalk.mark_color) == is_in_wall(setting)
  }
}

test "an opening's preview and its count include the jambs, and each of those stones gets a cross" {
  set_time_limit(10m)
  (tab, yard) = (open_pass(seed, frame_rate: few_frames), World(seed).yard)
  door = sketch.area_to_open([point(3900, 900), point(4400, 900)])
  new_marks = yard.works.new_marks_from(targets.stones_in_way_of(door, yard))
  jambs = yard.settings.filter(
    setting => new_marks.has(setting.stone)
      and (setting.span().right < 3900 or setting.span().left > 4400)
  )
  expect jambs.any(setting => setting.seat.stone.shape.bounds().bottom < 20)

  tab.click("Opening")
  point_to(tab, vec2(3.9, 0.9))
  tab.pointer_down()
  point_to(tab, vec2(4.4, 0.9))
  develop_large(tab)
  expect tab.is_visible("This would mark {new_marks.size} stones.")
  for setting in jambs {
    corner = setting.seat.stone.shape.corners.max_by(at => at.y) else panic("no corners")
    expect looks_like(color(tab, placement.meters(corner)), chalk.cut_color)
  }

  tab.pointer_up()
  develop(tab)
  expect tab.has_text(css(".heading p"), "{new_marks.size} stones are to come down.")
  for setting in yard.settings.filter(is_in_wall) {
    expect looks_like(color(tab, middle_of(setting)), chalk.mark_color)
      == new_marks.has(setting.stone)
  }
}

fn is_in_wall(setting: Setting) -> Bool { 2300 < setting.seat.pose.x < 6000 }

// ## Picking a set stone up

fn is_brown(seen: TestColor) -> Bool { seen.r > seen.g and seen.r > seen.b + 15 }

// This stone is at the top of the wall, with mist behind it.
test "a stone that's picked up leaves its seat, and follows the pointer" {
  set_time_limit(5m)
  (tab, yard, aloft) = (open_pass(seed, frame_rate: few_frames), World(seed).yard, vec2(6.2, 3))
  setting = yard.setting_at(point(5480, 584)) else panic("no stone")
  expect stones.rock_of(setting.stone) == :gritstone
  tab.click("Wipe")
  tab.click("Stone")
  develop(tab)
  expect is_brown(color(tab, middle_of(setting))) and not is_brown(color(tab, aloft))

  click_at(tab, middle_of(setting))
  point_to(tab, aloft)
  develop(tab)
  expect is_brown(color(tab, aloft)) and not is_brown(color(tab, middle_of(setting)))
  expect stones_set(tab) == yard.settings.size - 1
}
