import json
import test_tabs { BrowserTab, wait }
import ../helpers { open_at, point_to, saved_plan }
import ../picture/marks { Point }
import ../picture/portrait { Style }
import ../tree/cut { Cut, Spot }
import ../tree/weather { Weather }

with test_tabs

// A tab that's frozen, or in the back/forward cache, doesn't hear what another one saves.
fn save_unheard(tab: BrowserTab, newer: Plan) {
  tab.store(:local, "plan", json.encode(newer), is_heard: false)
}

test "a tab that slept through another's pruning doesn't erase those cuts" {
  set_time_limit(120s)
  tab = open_at(5)
  save_unheard(tab, Example.pollard.plan())
  tab.click("West")
  expect saved_plan(tab).cuts == Example.pollard.plan().cuts
}

test "dragging the sun doesn't take back a turn of the wind that's made meanwhile" {
  set_time_limit(120s)
  tab = open_at(5)
  point_to(tab, Point(600.0, 85.0))
  tab.pointer_down()
  tab.press_in("Wind", "right")
  point_to(tab, Point(330.0, 154.0))
  tab.pointer_up()
  expect saved_plan(tab).garden.weather == Weather { sun_angle: -30, wind: 5 }
}

const quick_to_grow = Garden { threshold: 60, patience: 1 }
const late_cut = Cut { year: 70, from: Spot { x: -900, y: 500 }, to: Spot { x: 900, y: 500 } }

// Uses a control after another tab has saved, and returns what's saved then.
fn use_after_other_tab(job: Str, control: Str, typed: Str, is_heard: Bool) -> List<Text?> {
  tab = open_at(5, plan: Plan { garden: quick_to_grow, cuts: [late_cut] })
  for step in ["East", "West", "Undo", job] { tab.click(step) }

  var newer = saved_plan(tab)
  newer.garden.patience = 2
  newer.cuts.insert(0, Cut { ..late_cut, year: 60 })
  tab.store(:local, "plan", json.encode(newer), is_heard: is_heard)
  style = Style { title: "Old Tom", has_color: false }
  tab.store(:local, "style", json.encode(style), is_heard: is_heard)

  if not typed.is_empty() {
    tab.type(control, typed)
  } else if not is_heard or tab.is_enabled(control) {
    tab.click(control)
  }

  stored = ["plan", "style"].map(name => tab.stored(:local, name))
  tab.store(:local, "style", none)
  tab.close()
  stored
}

test "each kind of control saves the same, whether or not its tab has heard of another's work" {
  set_time_limit(120s)
  (job, control, typed) = each(
    ("Plant", "Elm fanning", ""),
    ("Plant", "Wind", "20"),
    ("Plant", "Height", "50"),
    ("Plant", "Undo", ""),
    ("Plant", "Redo", ""),
    ("Prune", "Take the top", ""),
    ("Prune", "Remove the cut in year 70", ""),
    ("Draw", "Ghosts", ""),
    ("Draw", "Title", "Tim"),
  )

  expect use_after_other_tab(job, control, typed, false)
    == use_after_other_tab(job, control, typed, true)
}

test "changes still add up, and can be undone, when the browser has no room to save them" {
  set_time_limit(120s)
  tab = open_at(5)
  tab.set_storage_full(true)
  for step in ["West", "Elm fanning", "East", "Undo"] { tab.click(step) }
  expect ["West", "Elm fanning"].all(label => tab.attribute(label, "aria-pressed") == "true")
  for step in ["Draw", "Ghosts", "Color"] { tab.click(step) }
  expect tab.is_checked("Ghosts") and not tab.is_checked("Color")
}

test "after a look at two examples and a reload, Undo brings back her cuts" {
  set_time_limit(120s)
  tab = open_at(70)
  tab.click("Pollard")
  wait(1s)
  for step in ["Prune", "Take the top"] { tab.click(step) }
  hers = saved_plan(tab)
  expect hers.garden == Example.pollard.plan().garden
  expect hers.cuts.map(cut => cut.year) == [22, 40, 58, 70]

  for step in ["Plant", "Sea cliff", "Courtyard"] { tab.click(step) }
  tab.reload()
  expect tab.attribute("Courtyard", "aria-pressed") == "true"
  tab.click("Undo")
  expect tab.attribute("Sea cliff", "aria-pressed") == "true"
  tab.click("Undo")
  expect saved_plan(tab) == hers
  tab.click("Redo")
  expect tab.attribute("Sea cliff", "aria-pressed") == "true"
}
