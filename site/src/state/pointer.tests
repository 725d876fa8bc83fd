import random
import test_tabs { BoundingBox, BrowserTab, css, wait }
import ../helpers/driving {
  Place, courtyard_trunk, on_sheet, open_at, put_finger, saved_plan, slide_finger, tap_at,
}
import ../tree/examples { Example }

with test_tabs

// How far each finger of a pinch moves outward, in the phone's pixels.
const spread = 55.0

test "a pinch on Courtyard's crown cuts nothing, and a tap on its trunk then does" {
  set_time_limit(120s)
  (is_spread, lifts) = (each(true, false), each([1, 2], [2, 1]))
  tab = open_at(80, plan: Example.courtyard.plan(), is_phone: true)
  tab.click("Prune")
  wait(1s)
  width = tab.bounding_box(css(".sheet")).width
  (west, east) = (on_sheet(tab, Point(520.0, 400.0)), on_sheet(tab, Point(640.0, 400.0)))
  put_finger(tab, west)
  put_finger(tab, east, finger: 2)
  if is_spread {
    slide_finger(tab, west.moved(-spread, 0.0))
    slide_finger(tab, east.moved(spread, 0.0), finger: 2)
  }

  expect (tab.bounding_box(css(".sheet")).width > width) == is_spread
  for finger in lifts { tab.finger_up(finger: finger) }
  expect saved_plan(tab).cuts == [] and not tab.screen().contains("no cut was added")
  tap_at(tab, on_sheet(tab, courtyard_trunk))
  wait(100ms)
  expect tab.texts(css(".outcome")) == ["takes 8,268 shoots"]
}

// The trunk is that of `open_at(15)`, and west and east are on either side of its crown. They're in
// the sheet's units, though the page's heading is off its right edge.
table Landmark | point: Point {
  trunk        | Point(600.0, 664.0)
  west         | Point(450.0, 540.0)
  east         | Point(750.0, 540.0)
  heading      | Point(1310.0, 24.0)
}

// This limb falls if the trunk does, or if the saw goes from west to east.
const high_limb = Point(634.0, 500.0)

// Where the page and its sheet are in the window, before a pinch has zoomed them.
data Glass { tab: BrowserTab, page: BoundingBox, sheet: BoundingBox }

fn Glass.new(tab: BrowserTab) -> Glass {
  Glass { tab, page: tab.bounding_box(css("main")), sheet: tab.bounding_box(css(".sheet")) }
}

fn Glass.pixels(self, units: F64) -> F64 { units * @sheet.width / sheet_width }

// A pinch zooms the page under the fingers, so this finds what's now where a landmark was.
fn Glass.at(self, landmark: Landmark) -> Place {
  zoomed = @tab.bounding_box(css("main"))
  zoom = zoomed.width / @page.width
  Place {
    target: css("main"),
    x: (@sheet.x + @pixels(landmark.point.x) - zoomed.x) / zoom,
    y: (@sheet.y + @pixels(landmark.point.y) - zoomed.y) / zoom,
  }
}

fn Glass.shows_red(self) -> Bool {
  @tab.color_at(css("#notes"), @pixels(high_limb.x), @pixels(high_limb.y)).a > 0
}

test "once a touch has had two fingers, nothing is red or cut until all have lifted" {
  set_time_limit(300s)
  first = each(Landmark.trunk, Landmark.west, Landmark.heading)
  second = each(Landmark.east, Landmark.heading)
  has_slid = each(false, true)
  tab = open_at(15)
  tab.click("Prune")
  glass = Glass(tab)
  put_finger(tab, glass.at(first))
  if has_slid { slide_finger(tab, glass.at(:east)) }
  put_finger(tab, glass.at(second), finger: 2)
  expect not glass.shows_red()

  // Three fingers then land, slide and lift at random.
  var down: List<Int> = [1, 2]
  var dice = random.new(u64(8 * Int(first) + 2 * Int(second) + (if has_slid { 1 } else { 0 })))
  for _ in 0..6 {
    finger = 1 + dice.below(3)
    at = down.find(finger)
    if at is some(lifted) and down.size > 1 and dice.below(2) == 0 {
      tab.finger_up(finger: down.remove(lifted))
    } else if at is none {
      put_finger(tab, glass.at(Landmark.all[dice.below(4)]), finger: finger)
      down.push(finger)
    } else {
      slide_finger(tab, glass.at(Landmark.all[dice.below(4)]), finger: finger)
    }

    expect not glass.shows_red()
  }

  for finger in down { tab.finger_up(finger: finger) }
  expect saved_plan(tab).cuts == [] and not tab.screen().contains("no cut was added")

  // One finger is still the saw.
  put_finger(tab, glass.at(:west))
  slide_finger(tab, glass.at(:east))
  expect glass.shows_red()
  tab.finger_up()
  expect saved_plan(tab).cuts.size == 1
}

test "under Prune, even a second finger on the picture pauses the tree's growing" {
  set_time_limit(120s)
  tab = open_at(15)
  tab.set_frame_rate(1)
  for step in ["Prune", "Grow on"] { tab.click(step) }
  glass = Glass(tab)
  put_finger(tab, glass.at(:heading))
  expect tab.is_visible("Pause")
  put_finger(tab, glass.at(:trunk), finger: 2)
  expect tab.is_visible("Grow on")
}
