import json
import random
import test_tabs { BrowserTab, css, open_tab, wait }
import ../helpers/driving { open_at, point_to, saved_plan }
import ../helpers/lives { dark, level_cut }
import ../picture/marks { Point }
import ../picture/portrait { Style }
import ../tree/weather { Weather }

with test_tabs

// A tab that's frozen, or in the back/forward cache, doesn't hear what another one saves.
fn save_unheard(tab: BrowserTab, newer: Plan) {
  tab.store(:local, "plan", json.encode(newer), is_heard: false)
}

test "a tab that slept through another's pruning doesn't erase those cuts" {
  set_time_limit(120s)
  tab = open_at(5)
  save_unheard(tab, Example.pollard.plan())
  tab.click("West")
  expect saved_plan(tab).cuts == Example.pollard.plan().cuts
}

test "dragging the sun doesn't take back a turn of the wind that's made meanwhile" {
  set_time_limit(120s)
  tab = open_at(5)
  point_to(tab, Point(600.0, 85.0))
  tab.pointer_down()
  tab.press_in("Wind", "right")
  point_to(tab, Point(330.0, 154.0))
  tab.pointer_up()
  expect saved_plan(tab).garden.weather == Weather { sun_angle: -30, wind: 5 }
}

const quick_to_grow = Garden { threshold: 60, patience: 1 }
const late_cut = level_cut(70, 500)

// Uses a control after another tab has saved, and returns what's saved then.
fn use_after_other_tab(job: Str, control: Str, typed: Str, is_heard: Bool) -> List<Text?> {
  tab = open_at(5, plan: Plan { garden: quick_to_grow, cuts: [late_cut] })
  for step in ["East", "West", "Undo", job] { tab.click(step) }

  var newer = saved_plan(tab)
  newer.garden.patience = 2
  newer.cuts.insert(0, level_cut(60, 500))
  tab.store(:local, "plan", json.encode(newer), is_heard: is_heard)
  style = Style { title: "Old Tom", has_color: false }
  tab.store(:local, "style", json.encode(style), is_heard: is_heard)

  if not typed.is_empty() {
    tab.type(control, typed)
  } else if not is_heard or tab.is_enabled(control) {
    tab.click(control)
  }

  stored = ["plan", "style"].map(name => tab.stored(:local, name))
  tab.store(:local, "style", none)
  tab.close()
  stored
}

test "each kind of control saves the same, whether or not its tab has heard of another's work" {
  set_time_limit(120s)
  (job, control, typed) = each(
    ("Plant", "Elm fanning", ""),
    ("Plant", "Wind", "20"),
    ("Plant", "Height", "50"),
    ("Plant", "Undo", ""),
    ("Plant", "Redo", ""),
    ("Prune", "Take the top", ""),
    ("Prune", "Remove the cut in year 70", ""),
    ("Draw", "Ghosts", ""),
    ("Draw", "Title", "Tim"),
  )

  expect use_after_other_tab(job, control, typed, false)
    == use_after_other_tab(job, control, typed, true)
}

test "changes still add up, and can be undone, when the browser has no room to save them" {
  set_time_limit(120s)
  tab = open_at(5)
  tab.set_storage_full(true)
  for step in ["West", "Elm fanning", "East", "Undo"] { tab.click(step) }
  expect ["West", "Elm fanning"].all(label => tab.attribute(label, "aria-pressed") == "true")
  for step in ["Draw", "Ghosts", "Color"] { tab.click(step) }
  expect tab.is_checked("Ghosts") and not tab.is_checked("Color")
}

test "after a look at two examples and a reload, Undo brings back her cuts" {
  set_time_limit(120s)
  tab = open_at(70)
  tab.click("Pollard")
  wait(1s)
  for step in ["Prune", "Take the top"] { tab.click(step) }
  hers = saved_plan(tab)
  expect hers.garden == Example.pollard.plan().garden
  expect hers.cuts.map(cut => cut.year) == [22, 40, 58, 70]

  for step in ["Plant", "Sea cliff", "Courtyard"] { tab.click(step) }
  tab.reload()
  expect tab.attribute("Courtyard", "aria-pressed") == "true"
  tab.click("Undo")
  expect tab.attribute("Sea cliff", "aria-pressed") == "true"
  tab.click("Undo")
  expect saved_plan(tab) == hers
  tab.click("Redo")
  expect tab.attribute("Sea cliff", "aria-pressed") == "true"
}

fn paused(tab: BrowserTab) -> BrowserTab {
  tab.type("Year", "1")
  tab
}

type Move = change | undo | redo | reload | visit_later | switch_tabs

// A plain model of one tab's Undo and Redo.
data Stacks { past: List<Plan> = [], future: List<Plan> = [] }

fn expect_undo_to_retrace(tab: BrowserTab, past: [Plan]) {
  for earlier in reverse past {
    tab.click("Undo")
    expect saved_plan(tab) == earlier
  }
}

fn expect_modeled_steps(moves: [Move]) {
  var tabs = [open_at(1, plan: dark), paused(open_tab("/"))], stacks = [Stacks {}, Stacks {}]
  var at = 0, current = copy dark, kept = List<Plan>()
  for move in moves {
    before = copy current
    match move {
      :change => {
        tabs[at].click("Another seed")
        current = saved_plan(tabs[at])
        if current != before { stacks[at] = Stacks { past: stacks[at].past + [before] } }
      }
      :undo => if stacks[at].past.pop() is some(earlier) {
        tabs[at].click("Undo")
        stacks[at].future.push(before)
        current = earlier
      }
      :redo => if stacks[at].future.pop() is some(later) {
        tabs[at].click("Redo")
        stacks[at].past.push(before)
        current = later
      }
      :reload | :visit_later => {
        if move == :reload { tabs[at].reload() } else { tabs[at].close() }
        tabs[at] = paused(if move == :reload { tabs[at] } else { open_tab("/") })
        stacks[at] = Stacks { past: kept }
      }
      :switch_tabs => at = 1 - at
    }

    if current != before {
      kept = stacks[at].past
      stacks[1 - at] = Stacks {}
    }

    expect saved_plan(tabs[at]) == current
    expect tabs[at].is_disabled("Undo") == stacks[at].past.is_empty()
    expect tabs[at].is_disabled("Redo") == stacks[at].future.is_empty()
  }

  tabs[at].reload()
  expect_undo_to_retrace(paused(tabs[at]), kept)
  expect tabs[at].is_disabled("Undo")
}

test "after any work in two tabs, a reload has the steps of the one that saved last" {
  set_time_limit(120s)
  var dice = random.new(u64(each(0..12)))
  moves = List.filled_by(16, _ => Move.all[dice.below(Move.all.size)])
  expect_modeled_steps([Move.change, :change][..] + moves)
}

test "a tab that takes over from another keeps its own steps, through Undo, Redo and later visits" {
  set_time_limit(120s)
  expect_modeled_steps([
    :change, :change, :switch_tabs, :change, :change, :change, :undo, :undo, :redo, :switch_tabs,
    :reload, :undo, :change, :switch_tabs, :visit_later,
  ])
}

test "twenty steps outlast a reload, even if some newer ones were undone before it" {
  set_time_limit(120s)
  tab = open_at(1, plan: dark)
  var past = List<Plan>()
  for _ in 0..25 {
    past.push(saved_plan(tab))
    tab.click("Another seed")
  }

  expect_undo_to_retrace(tab, past[22..])
  tab.reload()
  expect_undo_to_retrace(paused(tab), past[2..22])
}

const twice_cut = dark.with_cut(level_cut(60, 500)).with_cut(late_cut)

fn expect_two_cuts_and_no_steps(tab: BrowserTab) {
  expect paused(tab).is_disabled("Undo")
  expect tab.texts(css(".reading"))
    == ["overhead", "0% of days", "calm", "2.0 m", "3.5 m", "60%", "4 years"]
  tab.click("Prune")
  expect tab.texts(css("li .link")) == ["Year 60", "Year 70"]
  tab.click("Remove the cut in year 60")
  expect saved_plan(tab) == dark.with_cut(late_cut)
}

test "a plan that's saved without its steps opens with none, even beside another plan's" {
  set_time_limit(120s)
  tab = open_at(1, plan: dark)
  if each(false, true) { tab.click("West") }
  old_text = `{"garden":{"seed":1,"habit":"oak","weather":{"sun_angle":0,"sunshine":0,"wind":0},`
    + `"wall":{"side":"nowhere","distance":20,"height":35},"threshold":60,"patience":4},"cuts":[`
    + `{"year":60,"from":{"x":-900,"y":500},"to":{"x":900,"y":500}},`
    + `{"year":70,"from":{"x":-900,"y":500},"to":{"x":900,"y":500}}]}`
  tab.store(:local, "plan", old_text, is_heard: false)
  tab.reload()
  expect_two_cuts_and_no_steps(tab)
}

test "a saved plan and step that name no storms or wall's years open, and grow their known trees" {
  set_time_limit(120s)
  pollard = `{"garden":{"seed":2,"habit":"elm","weather":{"sun_angle":35,"sunshine":70,"wind":-10},`
    + `"wall":{"side":"nowhere","distance":20,"height":35},"threshold":30,"patience":4},"cuts":[`
    + `{"year":22,"from":{"x":-900,"y":260},"to":{"x":900,"y":260}},`
    + `{"year":40,"from":{"x":-900,"y":300},"to":{"x":900,"y":300}},`
    + `{"year":58,"from":{"x":-900,"y":350},"to":{"x":900,"y":350}}]}`
  farm = `{"garden":{"seed":3,"habit":"oak","weather":{"sun_angle":-40,"sunshine":70,"wind":45},`
    + `"wall":{"side":"west","distance":18,"height":35},"threshold":33,"patience":4},"cuts":[]}`
  tab = open_at(1, plan: dark)
  tab.store(:local, "plan", pollard, is_heard: false)
  tab.store(:local, "steps", `{"latest":` + pollard + `,"earlier":[` + farm + "]}")
  tab.reload()
  tab.type("Year", "80")
  wait(1s)
  expect tab.attribute("Pollard", "aria-pressed") == "true"
  expect tab.attribute(css("#tree"), "aria-label")
    == "Elm, 80 years old. It stands 8.2 m tall, and has lost 949 shoots to shade and 3,469 to the saw."
  tab.click("Undo")
  expect saved_plan(tab) == Example.farm.plan()
}

test "a plan whose steps are garbled opens with none, and is still saved" {
  set_time_limit(120s)
  tab = open_at(1, plan: twice_cut)
  for step in ["West", "No wall"] { tab.click(step) }
  steps = tab.stored(:local, "steps") else panic("no steps are saved")
  garbled = [
    "",
    steps.first_bytes(steps.size - 9),
    steps.replace("west", "north"),
    steps.replace(`"west","distance":20`, `"west","distance":0`),
    "[".repeat(100_000),
  ]

  tab.store(:local, "steps", garbled[each(0..5)])
  tab.reload()
  expect_two_cuts_and_no_steps(tab)
}

// How many characters Chromium keeps for a site, counting its keys. Once a slot has been saved, 80
// to 160 of them go to something that `stored_keys` doesn't list.
const storage_quota = 5 * 1024 * 1024 - 160

// Fills the rest of the browser's storage, but for about `spare` characters.
fn leave_room_for(tab: BrowserTab, spare: Int) {
  // The simulated browser has no quota, and a question about layout moves a test to Chromium.
  _ = tab.bounding_box(css(".sheet"))
  used = tab.stored_keys(:local).sum(name => name.size + (tab.stored(:local, name) else "").size)
  tab.store(:local, "filler", "x".repeat(storage_quota - used - "filler".size - spare))
}

test "the steps give up their room to a plan that needs it" {
  set_time_limit(120s)
  tab = open_at(1, plan: dark)
  for step in ["West", "East"] { tab.click(step) }
  leave_room_for(tab, each(0, 250))
  tab.click("Pollard")
  expect saved_plan(tab) == Example.pollard.plan()
  expect tab.is_enabled("Undo") and not tab.screen().contains("save")
  tab.reload()
  expect tab.attribute("Pollard", "aria-pressed") == "true" and tab.is_disabled("Undo")
}
