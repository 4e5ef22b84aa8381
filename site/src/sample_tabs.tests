// What the page's tests share: opening a pass, finding a place in it, and reading the page.
import shading { Vec2 }
import test_tabs { BrowserTab, becomes_true, css, open_blank_tab, wait }
import ./scene/camera { Camera }

// A width and a height, in pixels.
pub type WindowSize = (Int, Int)

// The tests' GPU is slow, so most use a small window, where a meter is 50 pixels.
pub const small = (560, 387)

// Here the toolbar is beside the heap, and a meter is 100 pixels.
pub const large = (1120, 700)

// At this rate and ten times the speed, the page takes steps of 50 ms, as the tests in life/ do.
pub const few_frames = 4

// At this rate, `next_frame` waits for just one.
const many_frames = 20

pub fn next_frame() { wait(50ms) }

// The GPU draws nothing until a test asks it to, and a test is much quicker without one.
pub fn open_pass(
  seed: Int,
  size: WindowSize = small,
  frame_rate: Int = many_frames,
  has_gpu: Bool = true,
) -> BrowserTab {
  tab = open_blank_tab()
  if has_gpu {
    tab.add_gpu()
    tab.set_gpu_drawing(false)
  }

  tab.resize(size.0, size.1)
  tab.set_frame_rate(frame_rate)
  tab.visit("/?pass={seed}")

  // Asking about the layout moves a test to Chromium, where the picture has its true size.
  expect tab.bounding_box(canvas()).width == F64(size.0)
  next_frame()
  tab
}

// Pass 3, left alone until its work stops with 179 stones.
pub fn open_finished_pass(size: WindowSize = small, has_gpu: Bool = true) -> BrowserTab {
  tab = open_pass(3, size: size, frame_rate: few_frames, has_gpu: has_gpu)
  press_all(tab, "f f")
  expect becomes_true(60s, () => advice(tab).starts_with("Little more will fit."))
  tab.press("f")
  tab.set_frame_rate(many_frames)
  wait(250ms)
  tab
}

// ## Places

pub fn canvas() -> Text { css("canvas") }

// Where a place is drawn before any zooming. This goes by the camera's own sums, so app.tests
// checks it against pixels that were worked out by hand.
pub fn pixel_in(size: WindowSize, at: Vec2) -> (F64, F64) {
  (width, height) = (F64(size.0), F64(size.1))
  view = Camera { width, height }.view()
  share = (at - view.top_left) / view.size
  (F64(share.x) * width, F64(share.y) * height)
}

// The same, at the size that the tab has now.
pub fn pixel(tab: BrowserTab, at: Vec2) -> (F64, F64) {
  box = tab.bounding_box(canvas())
  pixel_in((box.width.to_int_clamped(), box.height.to_int_clamped()), at)
}

// This fails if anything but the picture is at that place on the screen.
pub fn point_to(tab: BrowserTab, at: Vec2) {
  (x, y) = pixel(tab, at)
  tab.point_at(canvas(), x, y)
}

pub fn click_at(tab: BrowserTab, at: Vec2) {
  point_to(tab, at)
  tab.pointer_down()
  tab.pointer_up()
}

// ## Keys

pub fn press_all(tab: BrowserTab, keys: Str) {
  for key in keys.split(' ') { tab.press(key) }
}

// The crosshair starts in the middle of a large window, at x = 5 m and y = 1.35 m, and an arrow
// moves it by 140 mm.
pub fn press_arrow(tab: BrowserTab, key: Str, times: Int) {
  for _ in 0..times { tab.press(key) }
}

// Chooses Take down, and moves the crosshair to the shelter's lintel in a large, finished pass.
pub fn aim_at_lintel(tab: BrowserTab) {
  press_all(tab, "7 tab")
  press_arrow(tab, "right", 21)
  press_all(tab, "shift+right shift+right shift+up")
}

// ## Reading the page

// What it says once it has seen the latest step.
pub fn advice(tab: BrowserTab) -> Text {
  next_frame()
  tab.texts(css(".heading p")).join("")
}

// The five figures, from left to right.
pub fn tally(tab: BrowserTab) -> List<Int> {
  tab.texts(css(".heading dd")).map(figure => figure.to_int() else panic("not a count"))
}

pub fn stones_set(tab: BrowserTab) -> Int { tally(tab)[1] }
pub fn stones_in_heap(tab: BrowserTab) -> Int { tally(tab)[2] }
