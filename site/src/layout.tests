// Where the buttons, the panels and the picture lie, in each size of window that README.md gives.
import random
import shading { Vec2, vec2 }
import test_tabs { BoundingBox, BrowserTab, css, role, wait }
import ./craft/quarry
import ./life/heap
import ./life/world { World }
import ./sample_tabs {
  WindowSize, advice, aim_at_lintel, canvas, click_at, few_frames, large, next_frame,
  open_finished_pass, open_pass, pixel, pixel_in, press_all, stones_in_heap,
}
import ./scene/camera { Camera }

with test_tabs

// These are the least sizes, those on each side of a change in the layout, and some between. Then
// come some phones, tablets and desks, each both ways round.
fn window_sizes() -> List<WindowSize> {
  widths = [320, 360, 412, 479, 480, 568, 620, 621, 700, 890, 1120, 2400]
  heights = [320, 360, 400, 454, 480, 481, 553, 700, 1400]
  devices = [(320, 640), (331, 667), (390, 844), (500, 800), (768, 1024), (900, 1440)]
  widths
      .flat_map(width => heights.map(height => (width, height)))
      .filter(((width, height)) => width >= 480 or height >= 400)
    + devices.flat_map(((short, long)) => [(short, long), (long, short)])
}

const phones: List<WindowSize> = [(390, 844), (844, 390), (320, 640), (640, 320), (568, 320)]

// Resizes the window, and returns its box.
fn resize(tab: BrowserTab, size: WindowSize) -> BoundingBox {
  tab.resize(size.0, size.1)
  BoundingBox { x: 0.0, y: 0.0, width: F64(size.0), height: F64(size.1) }
}

fn is_within(inner: BoundingBox, outer: BoundingBox) -> Bool {
  outer.x <= inner.x
    and outer.y <= inner.y
    and inner.x + inner.width <= outer.x + outer.width
    and inner.y + inner.height <= outer.y + outer.height
}

// ## The toolbar

test "at every size, each button is on the screen, holds its label, and is clear of the others" {
  set_time_limit(10m)
  tab = open_pass(3, size: large, has_gpu: false)

  // The speed's label is widest at 10×.
  tab.click("1×")
  tab.click("3×")
  for size in window_sizes() {
    window = resize(tab, size)
    (buttons, panels) =
      (tab.bounding_boxes(css(".toolbar button")), tab.bounding_boxes(css(".toolbar .panel")))
    expect buttons.size == 11 and panels.all(panel => is_within(panel, window))
    expect not tab.overflows_horizontally(css(".toolbar button"))
    for k, button in buttons {
      expect panels.any(panel => is_within(button, panel))
      expect button.width >= 24.0 and button.height >= 24.0
      expect buttons[..k].all(other => not other.overlaps(button))
    }
  }
}

test "in a narrow window, the camera leaves just the room that the toolbar takes" {
  set_time_limit(10m)
  tab = open_pass(3, has_gpu: false)
  for size in window_sizes() {
    window = resize(tab, size)
    taken = window.height - tab.bounding_box(css(".toolbar")).y
    left = Camera { width: window.width, height: window.height }.toolbar_height()
    expect left == (if size.0 <= 620 { taken } else { 0.0 })
  }
}

// This fails if anything else is at that place on the screen.
fn press_middle(tab: BrowserTab, label: Str) {
  box = tab.bounding_box(label)
  tab.point_at(label, box.width / 2.0, box.height / 2.0)
  tab.pointer_down()
  tab.pointer_up()
  next_frame()
}

test "on a small screen, a press on each tool chooses it, and leaves the outline" {
  set_time_limit(10m)
  size = each([(320, 454), (360, 400), (412, 420), (320, 400)] + phones)
  tab = open_pass(3, size: size, has_gpu: false)
  for label in ["Take down", "Stone", "Shelter", "Wall", "Cairn", "Opening", "Sketch"] {
    box = tab.bounding_box(label)
    expect is_within(box, tab.bounding_box(role(:group, "Tools"))) and box.width >= 24.0
    press_middle(tab, label)
    expect tab.attribute(label, "aria-pressed") == "true"
  }

  expect tab.is_visible("Draw a line in the air, and the walkers will build up to it.")
}

// ## The picture

// The least box on the screen that has all of those places in it.
fn box_around(places: [Vec2], size: WindowSize) -> BoundingBox {
  pixels = places.map(at => pixel_in(size, at))
  (xs, ys) = (pixels.map(at => at.0).sorted(), pixels.map(at => at.1).sorted())
  BoundingBox {
    x: xs[0],
    y: ys[0],
    width: xs[xs.size - 1] - xs[0],
    height: ys[ys.size - 1] - ys[0],
  }
}

// The corners of 20 stones in each place that the heap can show.
fn heap_corners() -> List<Vec2> {
  var rng = random.new(1), corners = List<Vec2>()
  for stone in 0..20 * heap.most_shown {
    lying = heap.place(stone % heap.most_shown, stone)
    corners.append(quarry.any_stone(edit rng).corners.map(corner => lying.locate(corner)))
  }

  corners
}

test "at every size, all of the plot and the fullest heap are on the screen, and clear of the toolbar" {
  set_time_limit(10m)
  tab = open_pass(3, size: large, has_gpu: false)
  (plot, full_heap) = ([vec2(0, 0), vec2(10, 3.6)], heap_corners())
  for size in window_sizes() {
    window = resize(tab, size)
    panels = tab.bounding_boxes(css(".toolbar .panel"))
    expect panels.size == 2
    for box in [box_around(plot, size), box_around(full_heap, size)] {
      expect is_within(box, window) and panels.all(panel => not panel.overlaps(box))
    }
  }
}

test "on a small phone, a click or a finger on the middle of the heap takes a stone from it" {
  set_time_limit(10m)
  size = each((568, 320), (480, 320), (620, 400), (320, 490), (375, 553), (640, 320))
  tab = open_pass(3, size: size, has_gpu: false)
  (middle, at_first) = (heap.foot + vec2(0, 0.3), World(3).yard.works.heap.size)
  (x, y) = pixel(tab, middle)

  // This one was worked out by hand, for a window whose height sets the picture's size.
  expect size != (640, 320) or (x - 237.6).hypot(y - 291.4) < 0.1

  press_middle(tab, "Stone")
  if each(false, true) { tab.finger_down(canvas(), x, y) } else { click_at(tab, middle) }
  next_frame()
  expect stones_in_heap(tab) == at_first - 1
}

// ## The words

test "after ten minutes, all five figures can be read on a phone, held either way" {
  set_time_limit(10m)
  tab = open_pass(3, frame_rate: few_frames, has_gpu: false)
  press_all(tab, "f f")
  wait(60s)
  for size in phones {
    window = resize(tab, size)
    (labels, numbers) =
      (tab.bounding_boxes(css(".heading dt")), tab.bounding_boxes(css(".heading dd")))
    expect labels.size == 5 and numbers.size == 5
    expect is_within(tab.bounding_box(css(".heading")), window)
    expect not tab.overflows_horizontally(css(".heading, .heading dl, .heading dt, .heading dd"))
    for k, label in labels {
      // Each label is on one line, under its number, and well apart from the one before.
      expect label.height < 20.0 and not label.overlaps(numbers[k])
      expect k == 0 or labels[k - 1].x + labels[k - 1].width + 6.0 <= label.x
    }
  }
}

test "a story, a count of marks and the help for the keys all fit a phone at once, held either way" {
  set_time_limit(10m)
  tab = open_finished_pass(size: large, has_gpu: false)
  aim_at_lintel(tab)
  press_all(tab, "space space")
  expect advice(tab).contains("stones are to come down.") and tab.is_visible(css("#keys"))
  for size in phones {
    window = resize(tab, size)
    panels = tab.bounding_boxes(css(".panel"))
    expect panels.size == 4 and tab.count(css(".story .band")) == 4
    for k, panel in panels {
      expect is_within(panel, window) and panels[..k].all(other => not other.overlaps(panel))
    }

    story = tab.bounding_box(css(".story"))
    expect tab.bounding_boxes(css(".story :is(h2, dt, dd, p)"))
      .all(words => is_within(words, story))
    expect not tab.overflows_horizontally(css(".panel, .story *, .toolbar button"))
  }
}
