import test_tabs { BrowserTab, css }
import ../helpers/driving { open_at, point_to, saved_plan }

with test_tabs

fn press_times(tab: BrowserTab, times: Int, name: Str) {
  for _ in 0..times { tab.press(name) }
}

test "the keyboard alone can read the trunk's light, and saw through it" {
  set_time_limit(120s)
  tab = open_at(15)
  tab.press_in("Plant", "right")
  press_times(tab, 3, "shift+tab")
  expect tab.is_focused(css(".sheet"))
  press_times(tab, 14, "down")
  expect tab.has_text(css(".note"), "This limb sprouted in year 2, and gets")
  tab.press("enter")
  expect saved_plan(tab).cuts.size == 1
}

// Moves the crosshair, by a multiple of 4 each way.
fn press_arrows(tab: BrowserTab, right: Int, down: Int) {
  for (length, name) in [(right, "right"), (-right, "left"), (down, "down"), (-down, "up")] {
    press_times(tab, length / 16, name)
    press_times(tab, length % 16 / 4, "shift+{name}")
  }
}

// What the page says of the limb at one place, and of a cut from there to another. Both places are
// from the middle of the sheet.
fn read_and_cut(from: (Int, Int), to: (Int, Int), is_keyed: Bool) -> List<Text> {
  tab = open_at(15)
  tab.click("Prune")
  if is_keyed {
    tab.focus(css(".sheet"))
    press_arrows(tab, from.0, from.1)
  } else {
    point_to(tab, Point(F64(600 + from.0), F64(440 + from.1)))
  }

  story = tab.texts(css(".note"))
  if is_keyed {
    if to != from { tab.press("space") }
    press_arrows(tab, to.0 - from.0, to.1 - from.1)
    tab.press("enter")
  } else {
    tab.pointer_down()
    point_to(tab, Point(F64(600 + to.0), F64(440 + to.1)))
    tab.pointer_up()
  }

  said = story + tab.texts(css(".outcome"))
  tab.close()
  said
}

test "the keyboard reads and cuts the same wood as the mouse, by a click or a stroke" {
  set_time_limit(120s)
  (from, to) = each(
    ((0, 224), (0, 224)),
    ((20, -72), (20, -72)),
    ((-68, 100), (72, 92)),
    ((52, -100), (-24, -20)),
  )

  by_mouse = read_and_cut(from, to, false)
  expect by_mouse.any(text => text.starts_with("takes"))
  expect read_and_cut(from, to, true) == by_mouse
}

test "Enter cuts nothing unaimed, without the saw, after Escape or after tabbing away" {
  set_time_limit(120s)
  (panel, presses) = each(
    ("Prune", ""),
    ("Plant", "left space right right"),
    ("Prune", "left space right right escape"),
    ("Prune", "left space right right tab shift+tab"),
  )

  tab = open_at(15)
  tab.click(panel)
  tab.focus(css(".sheet"))
  for name in presses.words() { tab.press(name) }
  tab.press("enter")
  expect saved_plan(tab).cuts == []
}

test "holding Enter makes one cut, and the mouse can take over from a stroke that's left open" {
  set_time_limit(120s)
  tab = open_at(15)
  tab.click("Prune")
  tab.focus(css(".sheet"))
  press_arrows(tab, 20, -72)
  tab.key_down("enter")
  tab.key_repeat("enter")
  tab.key_up("enter")
  tab.press("space")
  expect saved_plan(tab).cuts.size == 1 and tab.count(css(".crosshair")) == 1
  point_to(tab, Point(600.0, 664.0))
  tab.pointer_down()
  tab.pointer_up()
  expect saved_plan(tab).cuts.size == 2 and tab.count(css(".crosshair")) == 0
}

test "a mouse that drifts leaves the keyboard's stroke alone, and keys leave the mouse's alone" {
  set_time_limit(120s)
  tab = open_at(15)
  tab.click("Prune")
  tab.focus(css(".sheet"))
  press_arrows(tab, 16, -72)
  tab.press("space")
  point_to(tab, Point(100.0, 100.0))
  press_arrows(tab, 32, 0)
  expect tab.count(css(".crosshair")) == 1
  tab.press("enter")
  point_to(tab, Point(570.0, 664.0))
  expect saved_plan(tab).cuts.size == 1 and tab.count(css(".crosshair")) == 0

  tab.pointer_down()
  point_to(tab, Point(630.0, 664.0))
  for name in ["up", "space", "enter"] { tab.press(name) }
  expect saved_plan(tab).cuts.size == 1 and tab.count(css(".crosshair")) == 0
  tab.pointer_up()
  expect saved_plan(tab).cuts.size == 2
}
