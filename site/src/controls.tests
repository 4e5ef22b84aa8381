// What the toolbar's buttons do. layout.tests checks where they are.
import test_tabs { BrowserTab }
import ./sample_tabs { advice, next_frame, open_pass, stones_set, tally }

with test_tabs

fn click_all(tab: BrowserTab, labels: [Str]) {
  for label in labels { tab.click(label) }
  next_frame()
}

fn is_chosen(tab: BrowserTab, tool: Str) -> Bool { tab.attribute(tool, "aria-pressed") == "true" }

test "canceling New keeps the stones, the tool and the steps that Undo has" {
  set_time_limit(5m)
  tab = open_pass(3, has_gpu: false)
  click_all(tab, ["Wipe", "Take down", "New", "Cancel"])
  expect stones_set(tab) == 58 and is_chosen(tab, "Take down")

  click_all(tab, ["Undo", "Sketch"])
  expect advice(tab) == "Draw a line in the air, and the walkers will build up to it."
}

test "walking on keeps the speed, and leaves the stones, the tool and Undo's steps behind" {
  set_time_limit(5m)
  tab = open_pass(3, has_gpu: false)
  click_all(tab, ["Wipe", "Take down", "1×", "New", "Walk on"])
  expect tally(tab) == [0, 0, 0, 0, 0]
  expect is_chosen(tab, "Sketch") and not is_chosen(tab, "Take down") and tab.is_visible("3×")
  expect advice(tab) == "Draw the shape that you'd like to see built."

  tab.click("Undo")
  expect advice(tab) == "Draw the shape that you'd like to see built."
}
