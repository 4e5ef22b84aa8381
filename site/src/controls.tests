// The toolbar, in each size of window that README.md gives.
import random
import shading { Vec2, vec2 }
import test_tabs { BoundingBox, BrowserTab, css }
import ./boxes { is_within }
import ./craft/quarry
import ./life/heap
import ./life/world { World }
import ./sample_tabs { WindowSize, click_at, next_frame, open_pass, pixel_in, stones_in_heap }

with test_tabs

// This fails if anything else is at that place on the screen.
fn press_middle(tab: BrowserTab, label: Str) {
  box = tab.bounding_box(label)
  tab.point_at(label, box.width / 2.0, box.height / 2.0)
  tab.pointer_down()
  tab.pointer_up()
  next_frame()
}

test "on a small screen, Take down and Stone choose their tools, and leave the outline" {
  set_time_limit(5m)
  (width, height) = each((320, 454), (360, 400), (412, 420), (320, 400))
  tab = open_pass(3, size: (width, height))
  for label in ["Take down", "Stone", "Sketch"] {
    press_middle(tab, label)
    expect tab.attribute(label, "aria-pressed") == "true"
  }

  expect tab.is_visible("Draw a line in the air, and the walkers will build up to it.")
}

test "on a small phone, a press on the middle of the heap takes a stone from it" {
  set_time_limit(5m)
  (width, height) = each((568, 320), (480, 320), (620, 400), (320, 490), (375, 553))
  tab = open_pass(3, size: (width, height))
  press_middle(tab, "Stone")
  click_at(tab, heap.foot + vec2(0, 0.3))
  next_frame()
  expect stones_in_heap(tab) == World(3).yard.works.heap.size - 1
}

// These are the least sizes, those on each side of a change in the layout, and some between.
fn window_sizes() -> List<WindowSize> {
  widths = [320, 360, 412, 479, 480, 568, 620, 621, 700, 890, 1120, 2400]
  heights = [320, 360, 400, 454, 480, 481, 553, 700, 1400]
  widths
    .flat_map(width => heights.map(height => (width, height)))
    .filter(((width, height)) => width >= 480 or height >= 400)
}

test "at every size, each button is on the screen, holds its label, and is clear of the others" {
  set_time_limit(10m)
  tab = open_pass(3)

  // The speed's label is widest at 10×.
  tab.click("1×")
  tab.click("3×")
  for (width, height) in window_sizes() {
    tab.resize(width, height)
    window = BoundingBox { x: 0.0, y: 0.0, width: F64(width), height: F64(height) }
    (buttons, panels) =
      (tab.bounding_boxes(css(".toolbar button")), tab.bounding_boxes(css(".toolbar .panel")))
    expect buttons.size == 11 and panels.all(panel => is_within(panel, window))
    expect not tab.overflows_horizontally(css(".toolbar button"))
    for k, button in buttons {
      expect panels.any(panel => is_within(button, panel))
      expect button.width >= 24.0 and button.height >= 24.0
      expect buttons[..k].all(other => not other.overlaps(button))
    }
  }
}

// The least box on the screen that has all of those places in it.
fn box_around(places: [Vec2], width: Int, height: Int) -> BoundingBox {
  pixels = places.map(at => pixel_in((width, height), at))
  (xs, ys) = (pixels.map(at => at.0).sorted(), pixels.map(at => at.1).sorted())
  BoundingBox {
    x: xs[0],
    y: ys[0],
    width: xs[xs.size - 1] - xs[0],
    height: ys[ys.size - 1] - ys[0],
  }
}

// The corners of 20 stones in each place that the heap can show.
fn heap_corners() -> List<Vec2> {
  var rng = random.new(1), corners = List<Vec2>()
  for stone in 0..20 * heap.most_shown {
    lying = heap.place(stone % heap.most_shown, stone)
    corners.append(quarry.any_stone(edit rng).corners.map(corner => lying.locate(corner)))
  }

  corners
}

test "at every size, all of the plot and the fullest heap are on the screen, and clear of the toolbar" {
  set_time_limit(10m)
  (tab, plot, full_heap) = (open_pass(3), [vec2(0, 0), vec2(10, 3.6)], heap_corners())
  for (width, height) in window_sizes() {
    tab.resize(width, height)
    window = BoundingBox { x: 0.0, y: 0.0, width: F64(width), height: F64(height) }
    panels = tab.bounding_boxes(css(".toolbar .panel"))
    for box in [box_around(plot, width, height), box_around(full_heap, width, height)] {
      expect is_within(box, window) and panels.all(panel => not panel.overlaps(box))
    }
  }
}
