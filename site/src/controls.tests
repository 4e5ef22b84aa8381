// What the toolbar's buttons do. layout.tests checks where they are.
import shading { vec2 }
import test_tabs { BrowserTab, wait }
import ./sample_tabs {
  advice, click_at, few_frames, large, next_frame, open_pass, point_to, stones_set, tally,
}

with test_tabs

fn click_all(tab: BrowserTab, labels: [Str]) {
  for label in labels { tab.click(label) }
  next_frame()
}

fn is_chosen(tab: BrowserTab, tool: Str) -> Bool { tab.attribute(tool, "aria-pressed") == "true" }

test "canceling New keeps the stones, the tool and the steps that Undo has" {
  set_time_limit(5m)
  tab = open_pass(3, has_gpu: false)
  click_all(tab, ["Wipe", "Take down", "New", "Cancel"])
  expect stones_set(tab) == 58 and is_chosen(tab, "Take down")

  click_all(tab, ["Undo", "Sketch"])
  expect advice(tab) == "Draw a line in the air, and the walkers will build up to it."
}

test "walking on keeps the speed, and leaves the stones, the tool and Undo's steps behind" {
  set_time_limit(5m)
  tab = open_pass(3, has_gpu: false)
  click_all(tab, ["Wipe", "Take down", "1×", "New", "Walk on"])
  expect tally(tab) == [0, 0, 0, 0, 0]
  expect is_chosen(tab, "Sketch") and not is_chosen(tab, "Take down") and tab.is_visible("3×")
  expect advice(tab) == "Draw the shape that you'd like to see built."

  tab.click("Undo")
  expect advice(tab) == "Draw the shape that you'd like to see built."
}

test "README.md's example builds a cairn, and then a wall" {
  set_time_limit(10m)
  tab = open_pass(3, size: large, frame_rate: few_frames)
  expect stones_set(tab) == 58
  click_all(tab, ["New", "Walk on", "Cairn"])
  click_at(tab, vec2(5, 1.35))
  click_all(tab, ["1×", "3×"])
  wait(60s)
  tab.click("Sketch")
  wait(250ms)
  in_cairn = stones_set(tab)
  expect advice(tab).starts_with("Little more will fit.") and in_cairn > 30

  point_to(tab, vec2(6.5, 1))
  tab.pointer_down()
  point_to(tab, vec2(9, 1))
  tab.pointer_up()
  wait(20s)
  expect stones_set(tab) > in_cairn + 15
}
