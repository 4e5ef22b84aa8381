// Moving the view must never use the tool. The tests of that also use the tool on purpose, to show
// that they would have noticed.
import shading { Vec2, vec2 }
import test_tabs { BrowserTab, css, wait }
import ./life/placement { meters }
import ./life/targets
import ./rules/shape
import ./sample_tabs {
  advice, aim_at_lintel, canvas, large, next_frame, open_finished_pass, open_pass, pixel, point_to,
  press_all, press_arrow, stones_in_heap, stones_set,
}

with test_tabs

const seed = 7

// The wall's outline is 1.15 m high.
const above_wall = vec2(4.2, 1.25)
const on_turf = vec2(4.2, -0.25)

// One finger can stay down, and go on moving, after the other has lifted.
type ViewMove = pan | pinch | first_finger_stays | second_finger_stays | interrupted | right_button

fn move_view(tab: BrowserTab, how: ViewMove, at: Vec2) {
  (x, y) = pixel(tab, at)
  if how == :right_button {
    tab.point_at(canvas(), x, y)
    return tab.right_click(canvas())
  }

  // Two fingers never land together, so the first has already begun to use the tool.
  tab.finger_down(canvas(), x - 20.0, y)
  tab.finger_move(canvas(), x, y)
  next_frame()
  tab.finger_down(canvas(), x + 40.0, y, finger: 2)
  tab.finger_move(canvas(), x + 70.0, y, finger: 2)
  tab.finger_move(canvas(), if how == :pan { x + 30.0 } else { x - 30.0 }, y)
  next_frame()
  if how == :interrupted { return tab.cancel_touch() }

  (early, late) = if how == :first_finger_stays { (2, 1) } else { (1, 2) }
  tab.finger_up(finger: early)
  if how is :first_finger_stays | :second_finger_stays {
    tab.finger_move(canvas(), x, y, finger: late)
  }

  tab.finger_up(finger: late)
}

// The finger ends `slip` pixels to the right of its goal, and below it.
fn drag_one_finger(tab: BrowserTab, from: Vec2, to: Vec2, slip: (F64, F64) = (0.0, 0.0)) {
  (start, end) = (pixel(tab, from), pixel(tab, to))
  tab.finger_down(canvas(), start.0, start.1)
  tab.finger_move(canvas(), end.0 + slip.0, end.1 + slip.1)
  tab.finger_up()
}

fn zoom_out(tab: BrowserTab) {
  for _ in 0..5 { tab.scroll_by(canvas(), 0.0, 3000.0) }
}

test "moving the view doesn't sketch, or place a design" {
  set_time_limit(10m)
  tab = open_pass(seed)
  for label in ["Sketch", "Wall"] {
    for how in ViewMove.all {
      tab.click("Wipe")
      tab.click(label)
      move_view(tab, how, vec2(7.4, 1.25))
      next_frame()
      tab.click("Sketch")
      expect advice(tab) == "Draw the shape that you'd like to see built."

      tab.click(label)
      drag_one_finger(tab, vec2(7, 1.25), vec2(9, 1.25))
      next_frame()
      tab.click("Sketch")
      expect advice(tab) == "Draw a line in the air, and the walkers will build up to it."
      zoom_out(tab)
    }
  }
}

test "moving the view doesn't set the stone in hand, or drop it" {
  set_time_limit(10m)
  tab = open_pass(seed)
  before = stones_set(tab)
  tab.click("Stone")
  drag_one_finger(tab, vec2(8, -0.25), vec2(8.2, -0.25))
  for at in [above_wall, on_turf] {
    for how in ViewMove.all {
      move_view(tab, how, at)
      zoom_out(tab)
      point_to(tab, above_wall)
      expect advice(tab).starts_with("This seat will hold.") and stones_set(tab) == before
    }
  }

  drag_one_finger(tab, above_wall - vec2(0.2, 0), above_wall)
  expect advice(tab).starts_with("Take a stone") and stones_set(tab) != before
}

test "moving the view from the turf leaves the viewer's hands empty" {
  set_time_limit(10m)
  tab = open_pass(seed)
  tab.click("Stone")
  for how in ViewMove.all {
    move_view(tab, how, on_turf)
    expect advice(tab).starts_with("Take a stone")
    zoom_out(tab)
  }

  // A drag isn't interrupted by passing over the toolbar.
  button = tab.bounding_box("Undo")
  point_to(tab, on_turf)
  tab.pointer_down()
  point_to(tab, on_turf + vec2(0.4, 0))
  tab.point_at(canvas(), button.x + 10.0, button.y + 10.0)
  expect advice(tab).starts_with("Find it a seat")
}

test "a stone stays under the fingers that zoom and pan, and can still be pointed at" {
  set_time_limit(5m)
  (tab, settings) = (open_pass(seed), World(seed).yard.settings)
  setting = settings.first_where(other => 3500 < other.seat.pose.x < 5000) else panic("no wall")
  (x, y) = pixel(tab, meters(shape.point(setting.seat.pose.x, setting.seat.pose.y)))
  tab.point_at(canvas(), x, y)
  next_frame()
  story = tab.texts(css(".story"))
  expect story.size == 1

  tab.finger_down(canvas(), x, y)
  tab.finger_down(canvas(), x + 30.0, y, finger: 2)
  tab.finger_move(canvas(), x + 120.0, y, finger: 2)
  tab.finger_move(canvas(), x + 170.0, y - 60.0, finger: 2)
  tab.finger_move(canvas(), x + 50.0, y - 60.0)
  tab.finger_up()
  tab.finger_up(finger: 2)
  tab.point_at(canvas(), x, y)
  next_frame()
  expect tab.texts(css(".story")) != story
  tab.point_at(canvas(), x + 50.0, y - 60.0)
  next_frame()
  expect tab.texts(css(".story")) == story
}

test "a tap that slips by a few pixels isn't a sketch" {
  set_time_limit(5m)
  tab = open_pass(seed)
  tab.click("Wipe")
  drag_one_finger(tab, vec2(7.4, 1.25), vec2(7.4, 1.25), slip: (3.0, 1.0))
  expect advice(tab) == "Draw the shape that you'd like to see built."
}

// If a press had changed the outline, Undo would take that back and leave the wall.
test "whichever way a finger or the mouse slips, only a real stroke changes the outline" {
  set_time_limit(10m)
  (tab, label, is_finger) = (open_pass(seed), each("Sketch", "Opening"), each(true, false))
  slip = if is_finger { 5.0 } else { 2.0 }
  at = vec2(7.36, if label == "Sketch" { 1.85 } else { 0.65 })
  (x, y) = pixel(tab, at)
  tab.click("Wipe")
  for (across, down) in [(slip, slip), (-slip, slip), (slip, -slip), (-slip, 0.0), (20.0, 0.0)] {
    tab.click("Wall")
    drag_one_finger(tab, at, at)
    tab.click(label)
    if is_finger {
      drag_one_finger(tab, at, at, slip: (across, down))
    } else {
      tab.point_at(canvas(), x, y)
      tab.pointer_down()
      tab.point_at(canvas(), x + across, y + down)
      tab.pointer_up()
    }

    tab.click("Undo")
    tab.click("Sketch")
    expect advice(tab).starts_with("Draw the shape") == (across < 20.0)
  }
}

// ## With only a keyboard

test "a cairn can be placed with only a keyboard" {
  set_time_limit(5m)
  tab = open_pass(seed)
  press_all(tab, "w 3 tab right enter 1")
  expect advice(tab) == "Draw a line in the air, and the walkers will build up to it."
}

test "the keys sketch and cut, and a stroke that's broken off changes nothing" {
  set_time_limit(10m)
  (tab, stroke) = (open_pass(seed, size: large), "up space right right right right")
  press_all(tab, "w tab {stroke} escape")
  expect advice(tab).starts_with("Draw the shape")
  press_all(tab, "{stroke} tab shift+tab space escape")
  expect advice(tab).starts_with("Draw the shape")
  press_all(tab, "{stroke} space")
  expect advice(tab).starts_with("Draw a line")

  press_all(tab, "2 up right space")
  press_arrow(tab, "left", 6)
  press_all(tab, "space 1")
  expect advice(tab) == "17 stones are to come down. Draw the shape that you'd like to see built."
}

test "the keys take a stone, put it on the heap, and set one" {
  set_time_limit(10m)
  tab = open_pass(seed, size: large)
  before = stones_set(tab)
  press_all(tab, "6 tab")
  press_arrow(tab, "left", 6)
  press_arrow(tab, "down", 12)
  tab.press("enter")
  expect advice(tab).starts_with("Find it a seat")
  tab.press("enter")
  expect advice(tab).starts_with("Take a stone")
  press_all(tab, "enter up up up")
  expect advice(tab).starts_with("This seat will hold.") and stones_set(tab) == before
  tab.press("enter")

  // The hand is empty again, and the crosshair is on the stone below.
  expect advice(tab) == "You can't pick this stone up, since another needs it."
  expect stones_set(tab) != before
}

test "the keys find the story that the mouse finds, zoom in on it, and pan at the window's edge" {
  set_time_limit(10m)
  tab = open_pass(seed, size: large)
  point_to(tab, vec2(5 - 6 * 0.14, 1.35 - 8 * 0.14))
  story = tab.texts(css(".story"))
  expect story.size == 1
  point_to(tab, vec2(7.4, 1.85))
  tab.press("tab")
  press_arrow(tab, "left", 6)
  press_arrow(tab, "down", 8)
  expect tab.texts(css(".story")) == story

  press_all(tab, "= = = = = = = = = = right")
  expect tab.texts(css(".story")) == story

  // At six times the size, the cairn is 130 steps away, and far outside the window.
  press_arrow(tab, "left", 130)
  in_cairn = World(seed).yard.setting_at(shape.point(1150, 230)) else panic("no stone")
  expect tab.texts(css(".story dd"))[0] == "{in_cairn.seat.merit.score()}"
}

test "the keys reach the note on the tally" {
  set_time_limit(5m)
  tab = open_pass(seed)
  press_all(tab, "tab tab")
  wait(1s)
  expect tab.is_focused(css(".heading dl div", showing: "carried on"))
  expect tab.is_visible("This counts the stones that were carried on when the heap was full.")
}

// ## Taking down

test "a finger marks a stone or a line of them, but not while it moves the view" {
  set_time_limit(10m)
  (tab, from) = (open_pass(seed), shape.point(4200, 90))
  tab.click("Take down")
  for how in ViewMove.all {
    move_view(tab, how, meters(from))
    expect not advice(tab).contains("to come down")
    zoom_out(tab)
  }

  for to in [from, shape.point(5400, 90)] {
    yard = World(seed).yard
    drag_one_finger(tab, meters(from), meters(to))
    count = yard.works.new_marks_from(targets.stones_touched_by([from, to], yard)).size
    expect advice(tab).starts_with("{count} stones are to come down.")
    tab.click("Undo")
    expect not advice(tab).contains("to come down")
  }
}

test "the keys draw a Take down line, and one that's broken off marks nothing" {
  set_time_limit(10m)
  tab = open_pass(seed, size: large)
  press_all(tab, "7 tab")
  press_arrow(tab, "down", 9)
  for ending in ["escape", "space"] {
    tab.press("space")
    press_arrow(tab, "left", 4)
    expect advice(tab).starts_with("This would mark")
    tab.press(ending)
    expect advice(tab).contains("stones are to come down") == (ending == "space")
    if ending == "escape" { press_arrow(tab, "down", 9) }
  }
}

test "with only a keyboard, the shelter's lintel is marked" {
  set_time_limit(10m)
  tab = open_finished_pass(size: large, has_gpu: false)
  aim_at_lintel(tab)
  expect advice(tab) == "This would mark 29 stones."
  press_all(tab, "space space")
  expect advice(tab).starts_with("29 stones are to come down.")
}

// ## Picking a set stone up

fn is_holding(tab: BrowserTab) -> Bool {
  point_to(tab, vec2(5, -0.25))
  advice(tab).starts_with("Find it a seat")
}

test "a tap picks a set stone up, but a pan, a pinch or a press that's let go elsewhere doesn't" {
  set_time_limit(10m)
  (tab, top_stone, in_doorway) = (open_finished_pass(), vec2(4.15, 1.05), vec2(8, 0.5))
  tab.click("Stone")
  for how in ViewMove.all {
    move_view(tab, how, top_stone)
    zoom_out(tab)
    expect not is_holding(tab) and stones_set(tab) == 179
  }

  // This pinch begins and ends with the first finger on the stone.
  (x, y) = pixel(tab, top_stone)
  tab.finger_down(canvas(), x, y)
  tab.finger_down(canvas(), x + 40.0, y, finger: 2)
  tab.finger_move(canvas(), x + 70.0, y, finger: 2)
  tab.finger_up(finger: 2)
  tab.finger_up()
  zoom_out(tab)
  drag_one_finger(tab, top_stone, vec2(4.15, 2))
  drag_one_finger(tab, in_doorway, in_doorway)
  expect not is_holding(tab) and stones_set(tab) == 179

  point_to(tab, top_stone)
  expect advice(tab) == "Click to pick this stone up." and tab.count(css(".story")) == 1
  drag_one_finger(tab, top_stone, top_stone, slip: (2.0, 0.0))
  expect is_holding(tab) and stones_set(tab) == 178
}

test "one press of Enter or Space picks up the cairn's top stone, and Sketch puts it on the heap" {
  set_time_limit(10m)
  tab = open_finished_pass(size: large)
  press_all(tab, "w 6 tab")
  press_arrow(tab, "left", 27)
  press_all(tab, "up up up up shift+left shift+up")
  expect advice(tab) == "Click to pick this stone up."
  tab.press(each("enter", "space"))
  expect advice(tab).starts_with("Find it a seat") and stones_set(tab) == 178

  in_heap = stones_in_heap(tab)
  tab.press("1")
  next_frame()
  expect stones_in_heap(tab) == in_heap + 1
}
