import test_tabs { css, open_tab, role, wait }
import ../helpers/driving { open_at, saved_plan, shows_tally_of }
import ../helpers/lives { dark, grown }
import ../tree/examples { Example }
import ../tree/plan { Garden, Plan }
import ../tree/wall { Wall }
import ../tree/weather { Weather }

with test_tabs

const wind_knob = ".dial:last-child .knob"

test "each control sets its own part of the plan, which regrows the tree and outlasts a reload" {
  set_time_limit(120s)
  tab = open_at(20)
  tab.click("Cedar tiered")
  tab.click("East")
  for (label, setting) in [
    ("Sun", "-40"), ("Sunshine", "85"), ("Wind", "-25"), ("Distance", "12"), ("Height", "55"),
    ("stays below", "45"), ("for as long as", "1"),
  ] {
    tab.type(label, setting)
  }

  wait(100ms)
  garden = Garden {
    habit: :cedar,
    weather: Weather { sun_angle: -40, sunshine: 85, wind: -25 },
    wall: Wall { side: :east, distance: 12, height: 55 },
    threshold: 45,
    patience: 1,
  }

  expect saved_plan(tab) == Plan { garden }
  expect shows_tally_of(tab, grown(Plan { garden }, 20))
  tab.reload()
  expect tab.texts(css(".reading"))
    == ["40° west", "85% of days", "25 km/h easterly", "1.2 m", "5.5 m", "45%", "1 year"]
}

test "a dial follows the pointer while it's held, and the whole turn is one step to undo" {
  set_time_limit(120s)
  tab = open_at(5)
  tab.point_at(css(wind_knob), 2.0, 42.0)
  tab.pointer_down()
  expect tab.value("Wind") == "-40"
  tab.point_at(css(wind_knob), 60.0, 120.0)
  tab.pointer_up()
  tab.point_at(css(wind_knob), 42.0, 10.0)
  expect tab.value("Wind") == "60"
  tab.click("Undo")
  expect tab.value("Wind") == "0" and tab.is_disabled("Undo")
  tab.click("Redo")
  expect tab.value("Wind") == "60" and tab.is_disabled("Redo")
}

test "Escape calls off a turn of the wind, even if the pointer moves on" {
  set_time_limit(120s)
  tab = open_at(5, plan: Example.farm.plan())
  tab.point_at(css(wind_knob), 42.0, 10.0)
  tab.pointer_down()
  tab.point_at(css(wind_knob), 62.0, 21.0)
  expect tab.value("Wind") == "20"
  tab.press("escape")
  tab.point_at(css(wind_knob), 2.0, 42.0)
  tab.pointer_up()
  expect tab.texts(css(".reading"))[2] == "45 km/h westerly" and tab.is_disabled("Undo")
}

test "any drag that a key has called off stays off, until she presses that control again" {
  set_time_limit(120s)
  (control, x, y) = each(
    (css(".dial:nth-child(1) .knob"), 20.0, 20.0),
    (css(".dial:nth-child(2) .knob"), 20.0, 20.0),
    (css(wind_knob), 20.0, 20.0),
    (role(:field, "Distance"), 20.0, 8.0),
    (role(:field, "Height"), 20.0, 8.0),
    (role(:field, "stays below"), 20.0, 8.0),
    (role(:field, "for as long as"), 20.0, 8.0),
    (css(".sheet"), 420.0, 60.0),  // This is on the sun.
  )

  plan = Plan { garden: Garden { ..dark.garden, wall: Wall { side: :west, height: 10 } } }
  tab = open_at(1, plan: plan)
  screen = tab.screen()
  tab.point_at(control, x, y)
  tab.pointer_down()
  tab.point_at(control, x + 50.0, y)
  expect tab.screen() != screen
  tab.press(each("escape", "ctrl+z"))
  tab.point_at(control, x + 70.0, y)
  expect tab.screen() == screen
  tab.pointer_up()
  expect tab.screen() == screen and saved_plan(tab) == plan and tab.is_disabled("Undo")

  tab.point_at(control, x, y)
  tab.pointer_down()
  tab.point_at(control, x + 50.0, y)
  tab.pointer_up()
  expect saved_plan(tab) != plan
}

test "a slider that Escape has called off still has the keyboard" {
  set_time_limit(120s)
  tab = open_at(1, plan: dark)
  tab.point_at("for as long as", 120.0, 8.0)
  tab.pointer_down()
  tab.press("escape")
  tab.pointer_up()
  for name in ["right", "escape", "right"] { tab.press(name) }
  expect saved_plan(tab).garden.patience == 6
}

test "choosing what's already chosen is no step, and another seed changes only the seed" {
  set_time_limit(120s)
  tab = open_at(5)
  tab.click("No wall")
  expect tab.is_disabled("Undo") and tab.is_disabled("Height")
  tab.click("Another seed")
  seed = saved_plan(tab).garden.seed
  expect seed != 1 and saved_plan(tab) == Plan { garden: Garden { seed } }
}

test "Undo can't erase what another tab has done" {
  set_time_limit(120s)
  (first, second) = (open_at(5), open_at(5))
  first.click("West")
  second.click("Elm fanning")
  expect first.is_disabled("Undo")
  expect saved_plan(first).garden == Garden { habit: :elm, wall: Wall { side: :west } }
}

test "a saved plan that's out of range is set aside" {
  set_time_limit(120s)
  tab = open_at(5)
  tab.store(:local, "plan", `{"garden": {"patience": 0}}`)
  tab.reload()
  expect tab.value("for as long as") == "4"
}

test "a first visit opens on the hill farm, and another example replaces the whole plan" {
  set_time_limit(120s)
  tab = open_tab("/")
  tab.click("Pause")
  expect tab.attribute("Hill farm", "aria-pressed") == "true"
  tab.click("Pollard")
  expect saved_plan(tab) == Example.pollard.plan()
  tab.click("Sea cliff")
  expect saved_plan(tab).cuts == [] and tab.value("Wind") == "-60"
  tab.type("Wind", "-55")
  expect tab.attribute("Sea cliff", "aria-pressed") == "false"
}
