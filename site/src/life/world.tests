import ../craft/contact
import ../craft/designs { Design }
import ../craft/scoring
import ../craft/skyline { Skyline }
import ../craft/sample_outlines { wall_with_a_door }
import ../rules/samples { block }
import ../rules/shape { Bounds, Shape, point }
import ../rules/structure { Bearing }
import ./sample_passes { drag, finished_pass, percent_built, set_new, sketched_wall, tick, try_new }
import ./viewer { Viewer }

fn sketched(design: Design, seed: Int) -> World {
  var world = World.bare(seed), wanted = Outline()
  design.plan(5000).add_to(edit wanted)
  world.change_outline(wanted)
  world
}

// A shallower gap is a stone missing from the top, or a sliver down a steep flank.
const breach = 500

// The most of the outline that's left above the stonework, in any strip that's 100 mm wide. This
// goes by the pieces themselves, and not by the skyline that the walkers go by.
fn deepest_gap(yard: Yard) -> Int {
  var deepest = 0
  for x in 0..outline.plot_width by 25 {
    top = [x - 50, x, x + 50]
        .map(at => contact.height_at(yard.works.structure.pieces, at))
        .map(height => height.to_int_clamped())
        .max()
      else panic("no heights")
    var depth = 0
    for y in top..outline.plot_height by 10 {
      if yard.wanted.depth_at(x, y) > 0.0 { depth += 10 }
    }

    deepest = max(deepest, depth)
  }

  deepest
}

// The stones that were set on end with open air on a side, by the heights of the earlier pieces.
fn exposed_on_end(yard: Yard) -> List<Bounds> {
  var exposed = List<Bounds>(), earlier = List<Bearing>()
  for entry in yard.works.laid {
    stone = entry.seat.stone.shape.bounds()
    is_flanked = [stone.left - 100, stone.right].all(from => any x in from..=from + 100 {
      contact.height_at(earlier, x) >= F64(stone.top - 40)
    })

    if stone.height() > stone.width() and not is_flanked { exposed.push(stone) }
    earlier.append(entry.seat.pieces())
  }

  exposed
}

// These passes guard the search in clefts. Each needs a stone that leans or stands on end, or it's
// left with a breach, and the last with no roof.
test "left alone, the walkers finish the first outline without a breach" {
  set_time_limit(10m)
  var world = World(each(3, 39, 71))
  while world.time < 1500.0 and not world.yard.is_finished() { world.step(5.0) }
  expect world.yard.is_finished()
  expect deepest_gap(world.yard) < breach
  expect exposed_on_end(world.yard) == []
  expect percent_built(world.yard) >= 85 and world.yard.hearths.size == 1
}

fn checksum_of(world: World) -> Int {
  var sum = 0
  for setting in world.yard.settings {
    pose = setting.seat.pose
    for part in [setting.stone, pose.x, pose.y, pose.angle] {
      sum = (sum * 31 + part) % 1_000_000_007
    }
  }

  sum
}

// These figures guard against a change to the search, the scoring or the walkers that wasn't meant,
// such as a rule for taking down that reaches work with no marks.
test "with nothing marked, a pass's number fixes every stone's seat, and when the work stops" {
  set_time_limit(5m)
  (seed, ticks, brought, checksum) = each(
    (0, 11_287, 253, 158_379_902),
    (3, 10_809, 244, 791_627_475),
    (32, 15_891, 340, 515_503_693),
  )
  world = finished_pass(seed)
  expect (world.time / tick).round() == F64(ticks)
  expect world.yard.works.stones.size == brought and checksum_of(world) == checksum
}

// These figures guard against the rule for jambs reaching an opening that has no stones to clear.
test "a doorway that's drawn before any stone is set marks nothing, and its wall is built to fixed figures" {
  set_time_limit(5m)
  var world = sketched_wall(3), you = Viewer()
  drag(edit you, :opening, [(4600, 1700), (5400, 1700)], edit world)
  while not world.yard.has_stopped() {
    expect not world.yard.works.has_marks()
    world.step(tick)
  }

  expect (world.time / tick).round() == 15_514.0
  expect world.yard.works.stones.size == 235 and checksum_of(world) == 735_162_887
}

test "each design gets built, within its outline, and a shelter gets its roof" {
  set_time_limit(5m)
  design = each(Design.all)
  var world = sketched(design, each(1, 2))
  while world.time < 1500.0 and not world.yard.is_finished() { world.step(5.0) }
  expect world.yard.is_finished()
  expect world.yard.hearths.size == (if design == :shelter { 1 } else { 0 })
  expect percent_built(world.yard) >= 80
  expect deepest_gap(world.yard) < breach
  expect world.yard.works.structure.pieces.all(piece => world.yard.wanted.holds(piece.shape))
  expect world.yard.sky.columns[490..510].any(
    column => column.top > (if design == :wall { 950 } else { 1700 })
  )
}

test "a window that's smaller than a stone is left open, and the wall is built around it" {
  set_time_limit(5m)
  (size, middles) = (each(130, 250), [point(4000, 420), point(5000, 700), point(6000, 520)])
  var world = sketched(:wall, 1), wanted = copy world.yard.wanted
  for at in middles {
    wanted.cut(block(at.x - size / 2, at.y - size / 2, size, size).corners)
  }

  world.change_outline(wanted)
  while world.time < 1500.0 and not world.yard.has_stopped() { world.step(5.0) }
  expect middles.filter(at => world.yard.setting_at(at) is not none) == []
  expect world.yard.is_finished() and percent_built(world.yard) >= 75
}

test "walkers who work at once keep out of each other's way, and every stone in play is in sight" {
  set_time_limit(2m)
  var world = World(5), most_at_work = 0
  for _ in 0..1500 {
    world.step(0.1)
    spans = world.taken_spans().sorted_by(span => span.left)
    most_at_work = max(most_at_work, spans.size)
    for k in 1..spans.size { expect spans[k - 1].right - 60 < spans[k].left + 60 }

    works = world.yard.works
    held = world.walkers.filter_map(passer => works.held_by(passer.person()))
    expect world.loose.keys().sorted() == (works.heap + held).sorted()
    expect world.yard.settings.flat_map(setting => setting.seat.pieces()) == works.structure.pieces
  }

  expect most_at_work >= 3
  expect world.yard.works.wedge_count() > 0
  expect world.yard.settings.any(setting => setting.setter != :walker(setting.stone))
}

test "with nothing to build, the heap fills, and then its oldest stones are carried on" {
  var world = World.bare(1)
  world.step(400.0)
  works = world.yard.works
  expect works.laid.is_empty() and heap.capacity <= works.heap.size <= heap.capacity + 1
  expect works.hands.values().has(0) and world.walkers.size < 4
}

test "nothing more is set once the outline is wiped, even by someone who was about to" {
  var world = sketched(:wall, 1)
  while not world.walkers.any(passer => passer.errand is :seating(_)) { world.step(0.1) }
  world.change_outline(Outline())
  world.step(30.0)
  expect world.yard.works.laid.is_empty()
}

test "each stone goes in the seat that's best when it's set, and its story has that score" {
  set_time_limit(10m)
  var world = World(3), attempts = Map<StoneId, Attempt>(), changed_scores = 0
  while not world.yard.has_stopped() {
    for passer in world.walkers {
      if passer.trial() is some(plan) { attempts[plan.attempt.stone] = plan.attempt }
    }

    already_set = world.yard.settings.size
    world.step(0.05)
    for k in already_set..world.yard.settings.size {
      setting = world.yard.settings[k]
      attempt = attempts.get(setting.stone) else panic("it was never tried")
      before = world.yard.settings[..k].flat_map(earlier => earlier.seat.pieces())
      sky = Skyline(before, world.yard.wanted)
      scores = attempt.tried
        .filter(tried => tried.is_allowed(world.yard.works.stones[setting.stone], before))
        .map(tried => scoring.merit(tried, sky).score())
      expect scoring.merit(setting.seat, sky).score() == scores.max()
      expect setting.seat.merit == scoring.merit(setting.seat, sky)
      expect setting.seat.pose == attempt.seat().pose
      if setting.seat.merit != attempt.seat().merit { changed_scores += 1 }
    }
  }

  expect changed_scores > 0
}

// The wall is built to 1450 mm in those spans, and only the part from x = 2600 is still wanted.
fn part_built(spans: [Span]) -> World {
  var world = World.bare(1), wanted = wall_with_a_door()
  wanted.cut(block(0, -400, 2600, 3000).corners)
  world.change_outline(wanted)
  for span in spans {
    stone = block(0, 0, span.right - span.left, 289)
    snug = Span { ..span, right: span.right + 10 }
    for _ in 0..5 { set_new(stone, snug, edit world.yard) }

    top = world.yard.works.structure.pieces.last()?.shape.bounds()
    expect top == Bounds { left: span.left, right: span.right, bottom: 1161, top: 1450 }
  }

  while world.yard.standard() > -150 { world.yard.note_miss([]) }
  world.next_arrival = 1000.0
  world
}

test "walkers and the viewer stand a stone on end in a cleft, but not at the end of a wall" {
  (is_cleft, is_viewer) = (each(false, true), each(false, true))
  var world = part_built(
    if is_cleft {
      [Span { left: 2600, right: 3200 }, Span { left: 3350, right: 4000 }]
    } else {
      [Span { left: 2600, right: 3880 }]
    }
  )

  stone = world.yard.works.stones.size
  world.yard.bring(if is_viewer { :viewer } else { :walker(stone) }, block(-150, -55, 300, 110))
  if not is_viewer {
    world.walkers.push(Walker(stone, 1, 4))
    world.step(30.0)
  } else if world.try_near(if is_cleft { 3275 } else { 3940 }) is some(attempt) {
    world.set_by_hand(attempt)
  }

  set = world.yard.settings.filter(setting => setting.stone == stone)
  expect set.map(setting => setting.seat.stone.shape.bounds().height() > 290)
    == (if is_cleft { [true] } else { [] })
}

test "a stone on end is marked with its side, and lifted first, and nobody builds on either" {
  var world = World.bare(1), wanted = Outline()
  wanted.add(block(2600, -400, 1400, 1400).corners)
  world.change_outline(wanted)
  set_new(block(0, 0, 600, 300), Span { left: 2600, right: 3210 }, edit world.yard)
  set_new(block(0, 0, 650, 300), Span { left: 3350, right: 4010 }, edit world.yard)
  set_new(block(-150, -55, 300, 110), Span { left: 3200, right: 3350 }, edit world.yard)
  (right, on_end) = (copy world.yard.settings[1], world.yard.settings[2].seat.stone.shape.bounds())
  expect on_end.height() > 290 and on_end.bottom < 5

  world.mark([0])
  expect world.yard.works.marked() == [0, 2]
  on_marked = Span { left: 2600, right: 3210 }
  expect try_new(:viewer, block(-150, -50, 300, 100), [on_marked], edit world.yard) is none
  expect world.try_near(2900) is none and world.try_near(3700) is not none

  // If anyone did set a stone on them, it would be marked, or the block would never come down.
  while not world.yard.is_old(0) {
    expect world.yard.works.marked() == (if world.yard.is_old(2) { [0] } else { [0, 2] })
    world.step(tick)
  }

  expect world.yard.is_old(2) and world.yard.settings[0] == right
}

// Each stone that has an earlier one above it for more than 100 mm, going by their heights.
fn set_under_another(yard: Yard) -> List<StoneId> {
  var found = List<StoneId>()
  for k, setting in yard.settings {
    is_under = yard.settings[..k].any(earlier => {
      left = max(setting.span().left, earlier.span().left)
      min(setting.span().right, earlier.span().right) - left > 100
        and contact.top_at(setting.seat.stone.shape, left + 50) is some(mine)
        and contact.top_at(earlier.seat.stone.shape, left + 50) is some(theirs)
        and mine.y < theirs.y
    })

    if is_under { found.push(setting.stone) }
  }

  found
}

test "a walker whose seat has been built over uses an open one" {
  set_time_limit(10m)
  seed = each(40, 121, 162, 179)
  yard = finished_pass(seed).yard
  expect set_under_another(yard) == []
  if seed == 40 {
    seat = yard.settings.first_where(setting => setting.stone == 182)?.seat else panic("not set")
    expect (seat.pose.x, seat.pose.y, seat.merit.score()) == (9110, 1907, 45)
  }
}
