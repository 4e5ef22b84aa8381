// Moving the view must never use the tool. The tests of that also use the tool on purpose, to show
// that they would have noticed.
import test_tabs { BoundingBox, BrowserTab, becomes_true, css, open_blank_tab, role, wait }
import ./boxes { is_within }
import ./rules/shape

with test_tabs

const seed = 7

// A meter is 50 pixels. The plot starts at x = 30, and the ground is at y = 242.5.
const small = (560, 387)

// Here the toolbar is beside the heap, and a meter is 100 pixels.
const large = (1120, 700)

fn open_pass(size: (Int, Int) = small) -> BrowserTab {
  tab = open_blank_tab()
  tab.add_gpu()
  tab.resize(size.0, size.1)
  tab.set_frame_rate(20)
  tab.set_gpu_drawing(false)
  tab.visit("/?pass={seed}")
  next_frame()
  tab
}

fn next_frame() { wait(50ms) }

fn canvas() -> Text { css("canvas") }

fn advice(tab: BrowserTab) -> Text {
  next_frame()
  tab.texts(css(".heading p")).join("")
}

fn stones_set(tab: BrowserTab) -> Text { tab.texts(css(".heading dd"))[1] }

// One finger can stay down, and go on moving, after the other has lifted.
type ViewMove = pan | pinch | first_finger_stays | second_finger_stays | interrupted | right_button

fn move_view(tab: BrowserTab, how: ViewMove, x: F64, y: F64) {
  if how == :right_button {
    tab.point_at(canvas(), x, y)
    return tab.right_click(canvas())
  }

  // Two fingers never land together, so the first has already begun to use the tool.
  tab.finger_down(canvas(), x - 20.0, y)
  tab.finger_move(canvas(), x, y)
  next_frame()
  tab.finger_down(canvas(), x + 40.0, y, finger: 2)
  tab.finger_move(canvas(), x + 70.0, y, finger: 2)
  tab.finger_move(canvas(), if how == :pan { x + 30.0 } else { x - 30.0 }, y)
  next_frame()
  if how == :interrupted { return tab.cancel_touch() }

  (early, late) = if how == :first_finger_stays { (2, 1) } else { (1, 2) }
  tab.finger_up(finger: early)
  if how is :first_finger_stays | :second_finger_stays {
    tab.finger_move(canvas(), x, y, finger: late)
  }

  tab.finger_up(finger: late)
}

fn drag_one_finger(tab: BrowserTab, from: (F64, F64), to: (F64, F64)) {
  tab.finger_down(canvas(), from.0, from.1)
  tab.finger_move(canvas(), to.0, to.1)
  tab.finger_up()
}

fn zoom_out(tab: BrowserTab) {
  for _ in 0..5 { tab.scroll_by(canvas(), 0.0, 3000.0) }
}

test "moving the view doesn't sketch, or place a design" {
  set_time_limit(10m)
  tab = open_pass()
  for label in ["Sketch", "Wall"] {
    for how in ViewMove.all {
      tab.click("Wipe")
      tab.click(label)
      move_view(tab, how, 400.0, 180.0)
      next_frame()
      tab.click("Sketch")
      expect advice(tab) == "Draw the shape that you'd like to see built."

      tab.click(label)
      drag_one_finger(tab, (380.0, 180.0), (480.0, 180.0))
      next_frame()
      tab.click("Sketch")
      expect advice(tab) == "Draw a line in the air, and the walkers will build up to it."
      zoom_out(tab)
    }
  }
}

test "moving the view doesn't set the stone in hand, or drop it" {
  set_time_limit(10m)
  tab = open_pass()
  before = stones_set(tab)
  tab.click("Stone")
  drag_one_finger(tab, (430.0, 255.0), (440.0, 255.0))
  for y in [180.0, 255.0] {
    for how in ViewMove.all {
      move_view(tab, how, 240.0, y)
      zoom_out(tab)
      tab.point_at(canvas(), 240.0, 180.0)
      expect advice(tab).starts_with("This seat will hold.") and stones_set(tab) == before
    }
  }

  drag_one_finger(tab, (230.0, 180.0), (240.0, 180.0))
  expect advice(tab).starts_with("Take a stone") and stones_set(tab) != before
}

test "moving the view from the turf leaves the viewer's hands empty" {
  set_time_limit(10m)
  tab = open_pass()
  tab.click("Stone")
  for how in ViewMove.all {
    move_view(tab, how, 240.0, 255.0)
    expect advice(tab).starts_with("Take a stone")
    zoom_out(tab)
  }

  // A drag isn't interrupted by passing over the toolbar.
  button = tab.bounding_box("Undo")
  tab.point_at(canvas(), 240.0, 255.0)
  tab.pointer_down()
  tab.point_at(canvas(), 260.0, 255.0)
  tab.point_at(canvas(), button.x + 10.0, button.y + 10.0)
  expect advice(tab).starts_with("Find it a seat")
}

test "a stone stays under the fingers that zoom and pan, and can still be pointed at" {
  set_time_limit(5m)
  (tab, settings) = (open_pass(), World(seed).yard.settings)
  setting = settings.first_where(other => 3500 < other.seat.pose.x < 5000) else panic("no wall")
  (x, y) = (30.0 + F64(setting.seat.pose.x) / 20.0, 242.5 - F64(setting.seat.pose.y) / 20.0)
  tab.point_at(canvas(), x, y)
  next_frame()
  story = tab.texts(css(".story"))
  expect story.size == 1

  tab.finger_down(canvas(), x, y)
  tab.finger_down(canvas(), x + 30.0, y, finger: 2)
  tab.finger_move(canvas(), x + 120.0, y, finger: 2)
  tab.finger_move(canvas(), x + 170.0, y - 60.0, finger: 2)
  tab.finger_move(canvas(), x + 50.0, y - 60.0)
  tab.finger_up()
  tab.finger_up(finger: 2)
  tab.point_at(canvas(), x, y)
  next_frame()
  expect tab.texts(css(".story")) != story
  tab.point_at(canvas(), x + 50.0, y - 60.0)
  next_frame()
  expect tab.texts(css(".story")) == story
}

test "a tap that slips by a few pixels isn't a sketch" {
  set_time_limit(5m)
  tab = open_pass()
  tab.click("Wipe")
  drag_one_finger(tab, (400.0, 180.0), (403.0, 181.0))
  expect advice(tab) == "Draw the shape that you'd like to see built."
}

// If a press had changed the outline, Undo would take that back and leave the wall.
test "whichever way a finger or the mouse slips, only a real stroke changes the outline" {
  set_time_limit(10m)
  (tab, label, is_finger) = (open_pass(), each("Sketch", "Opening"), each(true, false))
  slip = if is_finger { 5.0 } else { 2.0 }
  (x, y) = (398.0, if label == "Sketch" { 150.0 } else { 210.0 })
  tab.click("Wipe")
  for (across, down) in [(slip, slip), (-slip, slip), (slip, -slip), (-slip, 0.0), (20.0, 0.0)] {
    tab.click("Wall")
    drag_one_finger(tab, (x, y), (x, y))
    tab.click(label)
    if is_finger {
      drag_one_finger(tab, (x, y), (x + across, y + down))
    } else {
      tab.point_at(canvas(), x, y)
      tab.pointer_down()
      tab.point_at(canvas(), x + across, y + down)
      tab.pointer_up()
    }

    tab.click("Undo")
    tab.click("Sketch")
    expect advice(tab).starts_with("Draw the shape") == (across < 20.0)
  }
}

// ## With only a keyboard

fn press_all(tab: BrowserTab, keys: Str) {
  for key in keys.split(' ') { tab.press(key) }
}

test "a cairn can be placed with only a keyboard" {
  set_time_limit(5m)
  tab = open_pass()
  press_all(tab, "w 3 tab right enter 1")
  expect advice(tab) == "Draw a line in the air, and the walkers will build up to it."
}

// The crosshair starts in the middle of a large window, at x = 5 m and y = 1.35 m, and an arrow
// moves it by 140 mm.
fn press_arrow(tab: BrowserTab, key: Str, times: Int) {
  for _ in 0..times { tab.press(key) }
}

test "the keys sketch and cut, and a stroke that's broken off changes nothing" {
  set_time_limit(10m)
  (tab, stroke) = (open_pass(size: large), "up space right right right right")
  press_all(tab, "w tab {stroke} escape")
  expect advice(tab).starts_with("Draw the shape")
  press_all(tab, "{stroke} tab shift+tab space escape")
  expect advice(tab).starts_with("Draw the shape")
  press_all(tab, "{stroke} space")
  expect advice(tab).starts_with("Draw a line")

  press_all(tab, "2 up right space")
  press_arrow(tab, "left", 6)
  press_all(tab, "space 1")
  expect advice(tab) == "17 stones are to come down. Draw the shape that you'd like to see built."
}

test "the keys take a stone, put it on the heap, and set one" {
  set_time_limit(10m)
  tab = open_pass(size: large)
  before = stones_set(tab)
  press_all(tab, "6 tab")
  press_arrow(tab, "left", 6)
  press_arrow(tab, "down", 12)
  tab.press("enter")
  expect advice(tab).starts_with("Find it a seat")
  tab.press("enter")
  expect advice(tab).starts_with("Take a stone")
  press_all(tab, "enter up up up")
  expect advice(tab).starts_with("This seat will hold.") and stones_set(tab) == before
  tab.press("enter")

  // The hand is empty again, and the crosshair is on the stone below.
  expect advice(tab) == "You can't pick this stone up, since another needs it."
  expect stones_set(tab) != before
}

test "the keys find the story that the mouse finds, zoom in on it, and pan at the window's edge" {
  set_time_limit(10m)
  tab = open_pass(size: large)
  tab.point_at(canvas(), 560.0 - 6.0 * 14.0, 350.0 + 8.0 * 14.0)
  story = tab.texts(css(".story"))
  expect story.size == 1
  tab.point_at(canvas(), 800.0, 300.0)
  tab.press("tab")
  press_arrow(tab, "left", 6)
  press_arrow(tab, "down", 8)
  expect tab.texts(css(".story")) == story

  press_all(tab, "= = = = = = = = = = right")
  expect tab.texts(css(".story")) == story

  // At six times the size, the cairn is 130 steps away, and far outside the window.
  press_arrow(tab, "left", 130)
  in_cairn = World(seed).yard.setting_at(shape.point(1150, 230)) else panic("no stone")
  expect tab.texts(css(".story dd"))[0] == "{in_cairn.seat.merit.score()}"
}

test "the keys reach the note on the tally" {
  set_time_limit(5m)
  tab = open_pass()
  press_all(tab, "tab tab")
  wait(1s)
  expect tab.is_focused(css(".heading dl div", showing: "carried on"))
  expect tab.is_visible("This counts the stones that were carried on when the heap was full.")
}

// ## Taking down

test "a finger marks a stone or a line of them, but not while it moves the view" {
  set_time_limit(10m)
  tab = open_pass()
  tab.click("Take down")
  for how in ViewMove.all {
    move_view(tab, how, 240.0, 238.0)
    expect not advice(tab).contains("to come down")
    zoom_out(tab)
  }

  for to in [240.0, 300.0] {
    site = World(seed).yard
    line = [shape.point(4200, 90), shape.point((to * 20.0).to_int_clamped() - 600, 90)]
    drag_one_finger(tab, (240.0, 238.0), (to, 238.0))
    count = site.works.would_add(site.stones_touched_by(line)).size
    expect advice(tab).starts_with("{count} stones are to come down.")
    tab.click("Undo")
    expect not advice(tab).contains("to come down")
  }
}

test "the keys draw a Take down line, and one that's broken off marks nothing" {
  set_time_limit(10m)
  tab = open_pass(size: large)
  press_all(tab, "7 tab")
  press_arrow(tab, "down", 9)
  for ending in ["escape", "space"] {
    tab.press("space")
    press_arrow(tab, "left", 4)
    expect advice(tab).starts_with("This would mark")
    tab.press(ending)
    expect advice(tab).contains("stones are to come down") == (ending == "space")
    if ending == "escape" { press_arrow(tab, "down", 9) }
  }
}

// The page's frames are 250 ms apart, so at ten times the speed it takes steps of 50 ms.
test "with only a keyboard, the shelter's lintel is marked, and it all fits a phone held either way" {
  set_time_limit(10m)
  tab = open_blank_tab()
  tab.resize(large.0, large.1)
  tab.set_frame_rate(4)
  tab.visit("/?pass=3")

  // Asking about the layout moves the test to Chromium, where the crosshair has its true place.
  expect tab.bounding_box(canvas()).width == 1120.0
  press_all(tab, "f f")
  expect becomes_true(60s, () => advice(tab).starts_with("Little more will fit."))
  press_all(tab, "f 7 tab")
  press_arrow(tab, "right", 21)
  press_all(tab, "shift+right shift+right shift+up")
  wait(250ms)
  expect advice(tab) == "This would mark 29 stones."
  press_all(tab, "space space")
  wait(250ms)
  expect advice(tab).starts_with("29 stones are to come down.")

  phones = [(390, 844), (844, 390), (320, 640), (640, 320), (568, 320)]
  for (width, height) in phones {
    tab.resize(width, height)
    window = BoundingBox { x: 0.0, y: 0.0, width: F64(width), height: F64(height) }
    panels = tab.bounding_boxes(css(".panel"))
    expect panels.size == 4 and tab.count(css(".story .band")) == 4
    for k, panel in panels {
      expect is_within(panel, window) and panels[..k].all(other => not other.overlaps(panel))
    }

    story = tab.bounding_box(css(".story"))
    expect tab.bounding_boxes(css(".story :is(h2, dt, dd, p)"))
      .all(words => is_within(words, story))
    expect not tab.overflows_horizontally(css(".panel, .story *, .toolbar button"))
  }

  for (width, height) in phones {
    tab.resize(width, height)
    for label in ["Sketch", "Opening", "Cairn", "Wall", "Shelter", "Stone", "Take down"] {
      box = tab.bounding_box(label)
      expect is_within(box, tab.bounding_box(role(:group, "Tools"))) and box.width >= 24.0
      tab.click(label)
      expect tab.attribute(label, "aria-pressed") == "true"
    }
  }
}

// ## Picking a set stone up

// The page's frames are 250 ms apart until the work stops, as in the test above.
fn open_finished_pass(size: (Int, Int) = small) -> BrowserTab {
  tab = open_blank_tab()
  tab.add_gpu()
  tab.resize(size.0, size.1)
  tab.set_frame_rate(4)
  tab.set_gpu_drawing(false)
  tab.visit("/?pass=3")
  press_all(tab, "f f")
  expect becomes_true(60s, () => advice(tab).starts_with("Little more will fit."))
  tab.press("f")
  tab.set_frame_rate(20)
  wait(250ms)
  tab
}

fn is_holding(tab: BrowserTab) -> Bool {
  tab.point_at(canvas(), 280.0, 255.0)
  advice(tab).starts_with("Find it a seat")
}

test "a tap picks a set stone up, but a pan, a pinch or a press that's let go elsewhere doesn't" {
  set_time_limit(10m)
  (tab, x, y) = (open_finished_pass(), 237.5, 190.0)
  tab.click("Stone")
  for how in ViewMove.all {
    move_view(tab, how, x, y)
    zoom_out(tab)
    expect not is_holding(tab) and stones_set(tab) == "179"
  }

  // This pinch begins and ends with the first finger on the stone.
  tab.finger_down(canvas(), x, y)
  tab.finger_down(canvas(), x + 40.0, y, finger: 2)
  tab.finger_move(canvas(), x + 70.0, y, finger: 2)
  tab.finger_up(finger: 2)
  tab.finger_up()
  zoom_out(tab)
  drag_one_finger(tab, (x, y), (x, 142.5))
  drag_one_finger(tab, (430.0, 217.5), (430.0, 217.5))
  expect not is_holding(tab) and stones_set(tab) == "179"

  tab.point_at(canvas(), x, y)
  expect advice(tab) == "Click to pick this stone up." and tab.count(css(".story")) == 1
  drag_one_finger(tab, (x, y), (x + 2.0, y))
  expect is_holding(tab) and stones_set(tab) == "178"
}

test "one press of Enter or Space picks up the cairn's top stone, and Sketch puts it on the heap" {
  set_time_limit(10m)
  tab = open_finished_pass(size: large)
  press_all(tab, "w 6 tab")
  press_arrow(tab, "left", 27)
  press_all(tab, "up up up up shift+left shift+up")
  expect advice(tab) == "Click to pick this stone up."
  tab.press(each("enter", "space"))
  expect advice(tab).starts_with("Find it a seat") and stones_set(tab) == "178"

  in_heap = tab.texts(css(".heading dd"))[2].to_int() else panic("not a count")
  tab.press("1")
  next_frame()
  expect tab.texts(css(".heading dd"))[2] == "{in_heap + 1}"
}
