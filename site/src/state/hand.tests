import test_tabs { BrowserTab, css }
import ../helpers { open_at, saved_plan }

with test_tabs

fn press_times(tab: BrowserTab, times: Int, name: Str) {
  for _ in 0..times { tab.press(name) }
}

test "the keyboard alone can read the trunk's light, and saw through it" {
  set_time_limit(120s)
  tab = open_at(15)
  tab.press_in("Plant", "right")
  press_times(tab, 3, "shift+tab")
  expect tab.is_focused(css(".sheet"))
  press_times(tab, 14, "down")
  expect tab.has_text(css(".note"), "This limb sprouted in year 1, and gets")
  tab.press("enter")
  expect saved_plan(tab).cuts.size == 1
}
