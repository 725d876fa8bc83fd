import json
import test_tabs { BrowserTab }
import ../helpers { open_at, point_to, saved_plan }
import ../picture/marks { Point }
import ../tree/weather { Weather }

with test_tabs

// A tab that's frozen, or in the back/forward cache, doesn't hear what another one saves.
fn save_unheard(tab: BrowserTab, newer: Plan) {
  tab.store(:local, "plan", json.encode(newer), is_heard: false)
}

test "a tab that slept through another's pruning doesn't erase those cuts" {
  set_time_limit(120s)
  tab = open_at(5)
  save_unheard(tab, Example.pollard.plan())
  tab.click("West")
  expect saved_plan(tab).cuts == Example.pollard.plan().cuts
}

test "dragging the sun doesn't take back a turn of the wind that's made meanwhile" {
  set_time_limit(120s)
  tab = open_at(5)
  point_to(tab, Point(600.0, 85.0))
  tab.pointer_down()
  tab.press_in("Wind", "right")
  point_to(tab, Point(330.0, 154.0))
  tab.pointer_up()
  expect saved_plan(tab).garden.weather == Weather { sun_angle: -30, wind: 5 }
}
