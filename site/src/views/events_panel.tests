import json
import test_tabs { BrowserTab, css, open_tab, wait }
import ../helpers/driving { open_at, save_drawing, saved_plan }
import ../helpers/lives { dark, westerly }
import ../tree/examples { Example }
import ../tree/plan { Garden, Plan }
import ../tree/wall { Wall, WallYears }

with test_tabs

const walled = Plan { garden: Garden { ..dark.garden, wall: Wall { side: :west } } }

const eventful = Plan {
  ..walled.with_storm(30, westerly(100)).with_storm(20, westerly(90)),
  wall_years: WallYears { up: 20, down: 25 },
}

fn open_events(year: Int, plan: Plan) -> BrowserTab {
  tab = open_at(year, plan: plan)
  tab.click("Events")
  tab
}

fn listed_years(tab: BrowserTab) -> List<Text> { tab.texts(css("li .link")) }

test "a storm is scheduled in the year that she picked, and listed with what it broke" {
  set_time_limit(120s)
  tab = open_events(10, Example.farm.plan())
  expect tab.has_text(css(".hint"), "None yet.")
  tab.type("Storm’s speed", "160 km/h")
  tab.click("Schedule the storm")
  tab.type("Year", "50")
  tab.type("Storm’s speed", "100 km/h")
  tab.click("Schedule the storm")
  wait(1s)
  expect listed_years(tab) == ["Year 10", "Year 50"]
  expect tab.texts(css(".outcome")) == ["storm breaks nothing", "storm breaks 941 shoots"]

  tab.type("Storm’s side", "easterly")
  tab.click("Replace the storm")
  wait(1s)
  expect tab.texts(css(".outcome")) == ["storm breaks nothing", "storm breaks 463 shoots"]
  tab.click(css(".link", text: "Year 10"))
  expect tab.value("Year") == "10"
}

test "the year before a storm has the same saved drawing, and its own year has another" {
  set_time_limit(300s)
  tab = open_at(49, plan: Example.farm.plan())
  drawing = save_drawing(tab)
  tab.type("Year", "50")
  for step in ["Events", "Schedule the storm"] { tab.click(step) }
  tab.type("Year", "49")
  expect save_drawing(tab) == drawing
  for step in ["Events", "Schedule the storm"] { tab.click(step) }
  expect save_drawing(tab) != drawing
}

test "the wall's years are set beside the wall, and listed with what its builders took" {
  set_time_limit(120s)
  tab = open_at(1, plan: Example.cliff.plan())
  expect tab.is_disabled("The wall goes up") and tab.is_disabled("The wall comes down")
  tab.click("West")
  for (label, setting) in [
    ("Distance", "30"), ("Height", "50"),
    ("The wall goes up", "in year 40"), ("The wall comes down", "in year 60"),
  ] {
    tab.type(label, setting)
  }

  tab.click("Events")
  wait(1s)
  expect listed_years(tab) == ["Year 40", "Year 60"]
  expect tab.texts(css(".outcome")) == ["builders take 423 shoots", "pulling down takes nothing"]
  tab.click(css(".link", text: "Year 40"))
  expect tab.is_visible("423 sawn off")

  for step in ["Plant", "No wall", "Events"] { tab.click(step) }
  expect listed_years(tab) == []
}

fn choices(tab: BrowserTab, label: Str) -> List<Text> {
  tab.texts(css("select[aria-label='{label}'] option"))
}

test "the controls offer every year and speed that's allowed, and no other" {
  set_time_limit(120s)
  tab = open_events(3, eventful)
  years = List.filled_by(80, at => "in year {at + 1}")
  expect choices(tab, "The wall goes up") == ["from the start"] + years[..24]
  expect choices(tab, "The wall comes down") == years[20..] + ["never"]
  expect choices(tab, "Year of the storm in year 30")
    == (years[..19] + years[20..]).map(it => it.replace("in ", ""))
  expect choices(tab, "Storm’s speed") == List.filled_by(17, at => "{80 + 5 * at} km/h")

  tab.type("The wall comes down", "never")
  tab.type("The wall goes up", "in year 80")
  tab.click("Plant")
  expect choices(tab, "The wall comes down") == ["never"]
  tab.type("The wall goes up", "from the start")
  expect choices(tab, "The wall comes down") == years + ["never"]
}

test "each change to an event is saved as one step, which Undo takes back after a reload" {
  set_time_limit(120s)
  only_later = Plan { ..eventful, storms: walled.with_storm(30, westerly(100)).storms }
  (control, typed, changed) = each(
    ("Year of the storm in year 20", "year 70", only_later.with_storm(70, westerly(90))),
    ("Speed of the storm in year 20", "155 km/h", eventful.with_storm(20, westerly(155))),
    (
      "Side of the storm in year 20",
      "easterly",
      eventful.with_storm(20, Storm { from: :east, speed: 90 }),
    ),
    ("Remove the storm in year 20", "", only_later),
    ("Schedule the storm", "", eventful.with_storm(3, westerly(110))),
    (
      "The wall goes up",
      "in year 24",
      Plan { ..eventful, wall_years: WallYears { up: 24, down: 25 } },
    ),
    (
      "The wall comes down",
      "in year 21",
      Plan { ..eventful, wall_years: WallYears { up: 20, down: 21 } },
    ),
    (
      "Remove the wall’s going up, so it stands from the start",
      "",
      Plan { ..eventful, wall_years: WallYears { down: 25 } },
    ),
    ("Remove the wall’s coming down", "", Plan { ..eventful, wall_years: WallYears { up: 20 } }),
  )

  tab = open_events(3, eventful)
  expect tab.texts(css(".outcome")).map(text => text.cut(' ').0)
    == ["storm", "builders", "pulling", "storm"]
  if typed.is_empty() { tab.click(control) } else { tab.type(control, typed) }
  expect saved_plan(tab) == changed
  tab.reload()
  tab.click("Undo")
  expect saved_plan(tab) == eventful and tab.is_disabled("Undo")
}

test "the keyboard keeps hold of an event that it moves past another" {
  set_time_limit(120s)
  tab = open_events(3, Plan { ..eventful, storms: eventful.with_storm(19, westerly(80)).storms })
  tab.focus("Year of the storm in year 19")
  for _ in 0..2 { tab.press("down") }
  expect tab.is_focused("Year of the storm in year 22")
  expect saved_plan(tab).storms == eventful.with_storm(22, westerly(80)).storms

  tab.focus("The wall goes up")
  for _ in 0..3 { tab.press("down") }
  expect saved_plan(tab).wall_years.up == 23
  tab.press("ctrl+z")
  expect tab.value("The wall goes up") == "22"
  tab.press_in("Remove the storm in year 22", "enter")
  expect saved_plan(tab).storms == eventful.storms
}

test "a double click or a double tap removes one event" {
  set_time_limit(120s)
  tab = open_events(3, eventful.with_storm(10, westerly(80)))
  button = css("li:nth-child({each(1..=4)}) button.icon")
  if each(true, false) {
    tab.double_click(button)
  } else {
    for _ in 0..2 { tab.tap(button) }
  }

  expect listed_years(tab).size == 4
}

test "Survivor's events are said to be regrowing until it has, and then what each takes" {
  set_time_limit(120s)
  tab = open_at(80, plan: Example.pollard.plan())
  wait(1s)
  for step in ["Survivor", "Events"] { tab.click(step) }
  expect tab.texts(css(".outcome")) == List.filled(4, "regrowing…")
  wait(1s)
  expect tab.texts(css(".outcome")) == [
    "builders take nothing",
    "storm breaks 737 shoots",
    "pulling down takes nothing",
    "storm breaks 1,438 shoots",
  ]
}

test "a tab that slept through another's changes keeps them, and the wall's years in order" {
  set_time_limit(120s)
  newer = Plan {
    ..walled.with_storm(20, Storm { from: :east, speed: 90 }),
    wall_years: WallYears { up: 5, down: 10 },
  }

  (control, typed, saved) = each(
    ("The wall goes up", "in year 22", newer),
    (
      "The wall comes down",
      "in year 40",
      Plan { ..newer, wall_years: WallYears { up: 5, down: 40 } },
    ),
    (
      "Speed of the storm in year 20",
      "80 km/h",
      newer.with_storm(20, Storm { from: :east, speed: 80 }),
    ),
    ("Speed of the storm in year 30", "80 km/h", newer),
    ("Year of the storm in year 30", "year 31", newer),
  )

  tab = open_events(3, eventful)
  tab.store(:local, "plan", json.encode(newer), is_heard: false)
  tab.type(control, typed)
  expect saved_plan(tab) == saved
}

test "two open tabs each add to the other's storms" {
  set_time_limit(120s)
  first = open_events(3, dark)
  second = open_tab("/")
  second.click("Events")
  second.type("Year", "7")
  for tab in [first, second] { tab.click("Schedule the storm") }
  expect [first, second].all(tab => listed_years(tab) == ["Year 3", "Year 7"])
}

test "an example replaces the storms and the wall's years, and Undo brings Survivor's back" {
  set_time_limit(120s)
  tab = open_at(45, plan: dark)
  for step in ["Survivor", "Events"] { tab.click(step) }
  wait(1s)
  expect listed_years(tab) == ["Year 20", "Year 45", "Year 55", "Year 72"]
  expect tab.texts(css(".outcome"))[1] == "storm breaks 737 shoots"

  tab.type("Storm’s side", "easterly")
  tab.type("Storm’s speed", "80 km/h")
  tab.click("Replace the storm")
  expect tab.count(css("li.storm")) == 2
    and saved_plan(tab).storms[45] == Storm { from: :east, speed: 80 }

  for step in ["Plant", "Pollard", "Events"] { tab.click(step) }
  expect listed_years(tab) == [] and saved_plan(tab) == Example.pollard.plan()
  tab.reload()
  for _ in 0..2 { tab.click("Undo") }
  expect tab.attribute("Survivor", "aria-pressed") == "true"
}
