import random
import test_tabs { BrowserTab, css, wait }
import ../helpers/driving { open_at, point_to, saved_plan, touch }
import ../tree/examples { Example }

with test_tabs

fn press_times(tab: BrowserTab, times: Int, name: Str) {
  for _ in 0..times { tab.press(name) }
}

test "the keyboard alone can read the trunk's light, and saw through it" {
  set_time_limit(120s)
  tab = open_at(15)
  tab.press_in("Plant", "right")
  press_times(tab, 3, "shift+tab")
  expect tab.is_focused(css(".sheet"))
  press_times(tab, 14, "down")
  expect tab.has_text(css(".note"), "This limb sprouted in year 2, and gets")
  tab.press("enter")
  expect saved_plan(tab).cuts.size == 1
}

// Moves the crosshair, by a multiple of 4 each way.
fn press_arrows(tab: BrowserTab, right: Int, down: Int) {
  for (length, name) in [(right, "right"), (-right, "left"), (down, "down"), (-down, "up")] {
    press_times(tab, length / 16, name)
    press_times(tab, length % 16 / 4, "shift+{name}")
  }
}

// What the page says of the limb at one place, and of a cut from there to another. Both places are
// from the middle of the sheet.
fn read_and_cut(from: (Int, Int), to: (Int, Int), is_keyed: Bool) -> List<Text> {
  tab = open_at(15)
  tab.click("Prune")
  if is_keyed {
    tab.focus(css(".sheet"))
    press_arrows(tab, from.0, from.1)
  } else {
    point_to(tab, Point(F64(600 + from.0), F64(440 + from.1)))
  }

  story = tab.texts(css(".note"))
  if is_keyed {
    if to != from { tab.press("space") }
    press_arrows(tab, to.0 - from.0, to.1 - from.1)
    tab.press("enter")
  } else {
    tab.pointer_down()
    point_to(tab, Point(F64(600 + to.0), F64(440 + to.1)))
    tab.pointer_up()
  }

  said = story + tab.texts(css(".outcome"))
  tab.close()
  said
}

test "the keyboard reads and cuts the same wood as the mouse, by a click or a stroke" {
  set_time_limit(120s)
  (from, to) = each(
    ((0, 224), (0, 224)),
    ((20, -72), (20, -72)),
    ((-68, 100), (72, 92)),
    ((52, -100), (-24, -20)),
  )

  by_mouse = read_and_cut(from, to, false)
  expect by_mouse.any(text => text.starts_with("takes"))
  expect read_and_cut(from, to, true) == by_mouse
}

test "Enter cuts nothing unaimed, without the saw, after Escape or after tabbing away" {
  set_time_limit(120s)
  (panel, presses) = each(
    ("Prune", ""),
    ("Plant", "left space right right"),
    ("Prune", "left space right right escape"),
    ("Prune", "left space right right tab shift+tab"),
  )

  tab = open_at(15)
  tab.click(panel)
  tab.focus(css(".sheet"))
  for name in presses.words() { tab.press(name) }
  tab.press("enter")
  expect saved_plan(tab).cuts == []
}

test "holding Enter makes one cut, and the mouse can take over from a stroke that's left open" {
  set_time_limit(120s)
  tab = open_at(15)
  tab.click("Prune")
  tab.focus(css(".sheet"))
  press_arrows(tab, 20, -72)
  tab.key_down("enter")
  tab.key_repeat("enter")
  tab.key_up("enter")
  tab.press("space")
  expect saved_plan(tab).cuts.size == 1 and tab.count(css(".crosshair")) == 1
  point_to(tab, Point(600.0, 664.0))
  tab.pointer_down()
  tab.pointer_up()
  expect saved_plan(tab).cuts.size == 2 and tab.count(css(".crosshair")) == 0
}

const courtyard_trunk = Point(470.0, 680.0)

test "a pinch on Courtyard's crown cuts nothing, and a tap on its trunk then does" {
  set_time_limit(120s)
  (is_spread, lifts) = (each(true, false), each([1, 2], [2, 1]))
  tab = open_at(80, plan: Example.courtyard.plan(), is_phone: true)
  tab.click("Prune")
  wait(1s)
  width = tab.bounding_box(css(".sheet")).width
  touch(tab, Point(520.0, 400.0))
  touch(tab, Point(640.0, 400.0), finger: 2)
  if is_spread {
    // Each goes 55 of the phone's pixels outward.
    tab.finger_move(css(".sheet"), 103.6, 122.0)
    tab.finger_move(css(".sheet"), 250.2, 122.0, finger: 2)
  }

  expect (tab.bounding_box(css(".sheet")).width > width) == is_spread
  for finger in lifts { tab.finger_up(finger: finger) }
  expect saved_plan(tab).cuts == [] and not tab.screen().contains("no cut was added")
  touch(tab, courtyard_trunk)
  tab.finger_up()
  wait(100ms)
  expect tab.texts(css(".outcome")) == ["takes 8,268 shoots"]
}

// These are pixels of a window of 1,280 by 800, by the tree of `open_at(15)`. The page's heading is
// off the picture.
table Place | pixel: Point {
  trunk     | Point(444.0, 485.0)
  west      | Point(339.0, 398.0)
  east      | Point(549.0, 398.0)
  heading   | Point(940.0, 37.0)
}

// A pinch zooms the page under the fingers, so this finds what's at their place now.
fn reach_for(tab: BrowserTab, place: Place, finger: Int, is_down: Bool = false) {
  page = tab.bounding_box(css("main"))
  zoom = page.width / 1280.0
  (x, y) = ((place.pixel.x - page.x) / zoom, (place.pixel.y - page.y) / zoom)
  if is_down {
    tab.finger_move(css("main"), x, y, finger: finger)
  } else {
    tab.finger_down(css("main"), x, y, finger: finger)
  }
}

// This limb falls if the trunk does, or if the saw goes from west to east.
fn is_red(tab: BrowserTab) -> Bool { tab.color_at(css("#notes"), 443.8, 350.0).a > 0 }

test "once a touch has had two fingers, nothing is red or cut until all have lifted" {
  set_time_limit(300s)
  (first, second) = (each(Place.trunk, Place.west, Place.heading), each(Place.east, Place.heading))
  has_slid = each(false, true)
  tab = open_at(15)
  tab.click("Prune")
  reach_for(tab, first, 1)
  if has_slid { reach_for(tab, :east, 1, is_down: true) }
  reach_for(tab, second, 2)
  expect not is_red(tab)

  // Three fingers then land, slide and lift at random.
  var down: List<Int> = [1, 2]
  var dice = random.new(u64(8 * Int(first) + 2 * Int(second) + (if has_slid { 1 } else { 0 })))
  for _ in 0..6 {
    finger = 1 + dice.below(3)
    at = down.find(finger)
    if at is some(lifted) and down.size > 1 and dice.below(2) == 0 {
      tab.finger_up(finger: down.remove(lifted))
    } else {
      reach_for(tab, Place.all[dice.below(4)], finger, is_down: at is not none)
      if at is none { down.push(finger) }
    }

    expect not is_red(tab)
  }

  for finger in down { tab.finger_up(finger: finger) }
  expect saved_plan(tab).cuts == [] and not tab.screen().contains("no cut was added")

  // One finger is still the saw.
  reach_for(tab, :west, 1)
  reach_for(tab, :east, 1, is_down: true)
  expect is_red(tab)
  tab.finger_up()
  expect saved_plan(tab).cuts.size == 1
}
