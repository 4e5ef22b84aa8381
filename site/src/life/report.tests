import ../craft/outline { Outline }
import ../rules/samples { block, brick_seat, resting }
import ../rules/seat { Seat }
import ../rules/shape { point }
import ./heap
import ./sample_passes { finished_pass, tally_of }
import ./viewer { Gesture }

test "a stone's story says who set it, when, and how it came by its seat" {
  plain = Setting {
    stone: 24,
    seat: brick_seat(0, 0, 5),
    seats_tried: 12,
    setter: :walker(24),
    time: 100.0,
  }

  expect story_of(plain, 750.0) == Story {
    title: "Set by Bram, 2 days ago",
    detail: "The best of 12 seats.",
    merit: Merit { firmness: 5 },
  }

  wedged = Setting {
    ..plain,
    stone: 3,
    seat: Seat { ..plain.seat, wedge: resting(0, 0, 9, 9) },
    seats_tried: 1,
  }

  expect story_of(wedged, 399.0).title == "Set by Bram, not a day ago"
  expect story_of(wedged, 399.0).detail
    == "It had waited in the heap. The only seat found, with a wedge."
  expect story_of(wedged, 399.0, is_old: true).detail
    == "It was set before, and taken down. The only seat found, with a wedge."
}

test "work that stops with a breach in it isn't called finished" {
  (width, height, is_finished) = each((2000, 300, true), (20, 900, true), (200, 900, false))
  var unbuilt = Outline()
  unbuilt.add(block(990, -400, width, 400 + height).corners)
  var yard = Yard(unbuilt)
  expect advice(yard, Viewer()).starts_with("Draw ")
  while not yard.has_stopped() { yard.note_miss([]) }
  expect yard.is_finished() == is_finished
  expect advice(yard, Viewer()).starts_with(
    if is_finished { "Little more will fit." } else { "The walkers can't fill what's left." }
  )
}

test "after ten minutes, the stones in hands are those of the people on the pass" {
  set_time_limit(5m)
  var world = World(3)
  world.step(600.0)
  holders = world.walkers.count(passer => world.yard.works.held_by(passer.person()) is not none)
  before = tally_of(world)
  expect before.in_hands == holders and before.carried_on > holders

  world.take_from_heap_or_turf(heap.place(0, 0).at)
  expect tally_of(world) == Tally { ..before, in_heap: before.in_heap - 1, in_hands: holders + 1 }
}

test "the heap's oldest stone is in hands until its walker leaves the pass, and is then carried on" {
  var world = World.bare(1)
  while world.yard.works.heap.is_empty() { world.step(0.05) }
  oldest = world.yard.works.heap[0]
  while world.yard.works.heap.has(oldest) { world.step(0.05) }
  carrier = world.walkers.first_where(passer => world.yard.works.held_by(passer.person()) == oldest)
    else panic("nobody took it")
  var before = tally_of(world)
  while world.walkers.any(passer => passer.number == carrier.number) {
    before = tally_of(world)
    expect before.in_hands > 0 and before.carried_on == 0
    world.step(0.05)
  }

  expect tally_of(world) == Tally { ..before, in_hands: before.in_hands - 1, carried_on: 1 }
}

fn make(gestures: [Gesture], edit you: Viewer, edit world: World) {
  for gesture in gestures { you.act(gesture, edit world) }
  you.look_ahead(world.yard)
}

test "the advice says how many stones would be marked, and how many are left, whatever the tool" {
  set_time_limit(2m)
  var world = finished_pass(3), you = Viewer()
  you.act(:choose(:take_down), edit world)
  expect advice(world.yard, you) == "Click a stone to take it down, or draw a line through several."
  make([:point(point(4150, 1050)), :press], edit you, edit world)
  expect advice(world.yard, you) == "This would mark 1 stone."
  make([:release, :point(point(4150, 650))], edit you, edit world)
  expect advice(world.yard, you) == "1 stone is to come down. This would mark 3 more."
  make([:press, :release, :choose(:stamp(:wall))], edit you, edit world)
  expect advice(world.yard, you) == "4 stones are to come down. Click where the wall should stand."
  while not world.yard.is_old(180) { world.step(0.05) }
  expect advice(world.yard, you).starts_with("3 stones are to come down.")
}

// These are the edges of the bands in README.md.
test "each part of a score is called poor, fair or good" {
  (merit, band) = each(
    (Merit { firmness: 14, closeness: -31, bond: 14, coursing: -36 }, Band.poor),
    (Merit { firmness: 15, closeness: -30, bond: 15, coursing: -35 }, Band.fair),
    (Merit { firmness: 24, closeness: -1, bond: 44, coursing: -11 }, Band.fair),
    (Merit { firmness: 25, closeness: 0, bond: 45, coursing: -10 }, Band.good),
  )

  expect Part.all.all(part => part.band(merit) == band)
}
