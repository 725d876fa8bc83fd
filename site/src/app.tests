import test_tabs { BrowserTab, css, open_blank_tab, open_tab, wait }
import ./helpers/driving { open_at, save_drawing, saved_plan }
import ./helpers/lives { dark, grown }
import ./tree/examples { Example }
import ./tree/plan { Plan }

with test_tabs

test "the tree grows to eighty by itself, and can be regrown and paused" {
  set_time_limit(120s)
  tab = open_tab("/")
  tab.set_frame_rate(4)
  wait(14s)
  expect tab.is_visible("Year 80")
  tab.click("Regrow")
  expect tab.is_visible("Year 1")
  wait(1s)
  tab.click("Pause")
  paused = tab.value("Year")
  wait(1s)
  expect tab.value("Year") == paused and paused != "1" and tab.is_visible("Grow on")
}

test "README's example gives the figures and the file that it says" {
  set_time_limit(300s)
  tab = open_tab("/")
  for step in ["Hill farm", "Elm fanning"] { tab.click(step) }
  tab.type("Year", "40")
  wait(1s)
  expect caption(tab)
    == "Elm, 40 years old. It stands 10.9 m tall, and has lost 855 shoots to shade."

  for step in ["Prune", "Take the top"] { tab.click(step) }
  wait(1s)
  expect tab.texts(css(".outcome")) == ["takes 1,050 shoots"]
  expect caption(tab).contains("It stands 7.3 m tall")

  tab.type("Year", "80")
  expect caption(tab)
    == "Elm, 80 years old. It stands 11.2 m tall, and has lost 3,712 shoots to shade and 1,050 to the saw."

  drawing = save_drawing(tab)
  expect tab.downloads()[0].name == "elm-year-80.png"
  expect (drawing.be32(16), drawing.be32(20)) == (3600, 2640)
}

fn caption(tab: BrowserTab) -> Text {
  tab.attribute(css("#tree"), "aria-label") else panic("the picture has no label")
}

// Presses Regrow, and lets it play for a second.
fn open_playing() -> BrowserTab {
  tab = open_at(80, plan: dark)
  tab.set_frame_rate(4)
  tab.click("Regrow")
  wait(1s)
  tab
}

test "Regrow plays on under Plant and Draw, and is paused by Prune and Events" {
  set_time_limit(120s)
  (job, plays_on) = each(("Plant", true), ("Draw", true), ("Prune", false), ("Events", false))
  tab = open_playing()
  for step in ["Draw", job] { tab.click(step) }
  year = tab.value("Year")
  wait(1s)
  expect (tab.value("Year") != year) == plays_on and tab.is_visible("Pause") == plays_on
}

test "Save pauses Regrow, and gives the year that it stopped at" {
  set_time_limit(120s)
  tab = open_playing()
  drawing = save_drawing(tab)
  year = tab.value("Year")
  wait(1s)
  expect tab.value("Year") == year and year != "1" and tab.is_visible("Grow on")
  expect tab.downloads()[0].name == "oak-year-{year}.png" and save_drawing(tab) == drawing
}

test "a year's figures are the difference between its tree and the one before" {
  set_time_limit(120s)
  tab = open_at(25)
  life = grown(Plan {}, 25)
  (before, after) = (life.years[24].skeleton, life.years[25].skeleton)
  gained = after.living().count(id => not before.has(id))
  lost = before.living().count(id => not after.has(id))
  expect gained > lost > 0
  expect tab.texts(css(".tally li"))
    == ["{gained} shoots grown", "{lost} shed", "0 broken", "0 sawn off"]

  // The chart has two bars a year, whose lengths go by the square root.
  for (bar, shoots) in [(49, gained), (50, lost)] {
    height = tab.attribute(css(".track rect:nth-of-type({bar})"), "height")?.to_float() else 0.0
    expect (height / 1.4).pow(2.0).round() == F64(shoots)
  }
}

test "someone who asks for less motion gets the grown tree, standing still" {
  set_time_limit(120s)
  tab = open_blank_tab()
  tab.set_reduced_motion(true)
  tab.visit("/")
  expect tab.value("Year") == "80" and tab.is_visible("Regrow")
}

test "the keyboard undoes and redoes" {
  set_time_limit(120s)
  tab = open_at(5)
  tab.click("Elm fanning")
  tab.press("ctrl+z")
  expect saved_plan(tab).garden.habit == :oak
  tab.press("ctrl+shift+z")
  expect saved_plan(tab).garden.habit == :elm
}

test "a tree that can't grow says what to do, until that's done" {
  set_time_limit(120s)
  tab = open_at(5)
  tab.type("Sunshine", "0")
  tab.type("stays below", "50")
  expect tab.has_text(css(".note"), "The tree gets 45% of full light, and needs 50%.")
  tab.type("Sunshine", "100")
  expect tab.count(css(".note")) == 0
}

test "each job's controls fit a phone" {
  set_time_limit(120s)
  tab = open_at(5, plan: each(Plan {}, Example.survivor.plan()))
  tab.resize(360, 740)
  for job in ["Prune", "Events", "Draw", "Plant"] {
    tab.click(job)
    expect not tab.overflows_horizontally(css("html"))
  }
}

test "aimless clicking and typing breaks nothing" {
  set_time_limit(300s)
  open_at(12).run_random_steps(30)
}
