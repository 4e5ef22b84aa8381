// The toolbar, in each size of window that README.md gives.
import test_tabs { BrowserTab, css, open_blank_tab, wait }

with test_tabs

fn open_pass(width: Int, height: Int) -> BrowserTab {
  tab = open_blank_tab()
  tab.resize(width, height)
  tab.set_frame_rate(20)
  tab.visit("/?pass=3")
  wait(50ms)
  tab
}

// This fails if anything else is at that place on the screen.
fn press_at(tab: BrowserTab, target: Str, x: F64, y: F64) {
  tab.point_at(target, x, y)
  tab.pointer_down()
  tab.pointer_up()
  wait(50ms)
}

fn press_middle(tab: BrowserTab, label: Str) {
  box = tab.bounding_box(label)
  press_at(tab, label, box.width / 2.0, box.height / 2.0)
}

test "on a small screen, Take down and Stone choose their tools, and leave the outline" {
  set_time_limit(5m)
  (width, height) = each((320, 454), (360, 400), (412, 420), (320, 400))
  tab = open_pass(width, height)
  for label in ["Take down", "Stone", "Sketch"] {
    press_middle(tab, label)
    expect tab.attribute(label, "aria-pressed") == "true"
  }

  expect tab.is_visible("Draw a line in the air, and the walkers will build up to it.")
}
