import random
import test_tabs { BrowserTab, TestColor, TestFile, becomes_true, css, wait }
import ../helpers/driving { color_of, open_at, open_at_one_scale, save_drawing, saved_plan }
import ../helpers/lives { dark, grown, still_view }
import ../picture/camera { Camera }
import ../picture/marks { Point }
import ../tree/examples { Example }
import ../tree/space { Vec }

with test_tabs

test "saving gives a large PNG of the year on show, in the chosen style" {
  set_time_limit(120s)
  tab = open_at(12)
  tab.click("Draw")
  tab.click("Save the ink drawing")
  expect becomes_true(5s, () => tab.downloads().size == 1)
  tab.type("Title", "Old Tom")
  tab.click("Save the ink drawing")
  expect becomes_true(5s, () => tab.downloads().size == 2)
  tab.type("Year", "13")
  tab.click("Save the ink drawing")
  expect becomes_true(5s, () => tab.downloads().size == 3)

  [plain, titled, older] = tab.downloads() else never
  expect plain.name == "oak-year-12.png" and plain.body[1..4] == "PNG".bytes
  expect (plain.body.be32(16), plain.body.be32(20)) == (3600, 2640)
  expect titled.body != plain.body and older.body != titled.body
}

test "saving in the middle of a regrowth waits for the new tree" {
  set_time_limit(120s)
  tab = open_at(60)
  tab.click("Poplar upright")
  tab.click("Draw")
  tab.click("Save the ink drawing")
  expect becomes_true(5s, () => tab.downloads().size == 1)
  expect tab.downloads()[0].name == "poplar-year-60.png"
}

test "without color the sun turns gray, and each switch keeps its own setting" {
  set_time_limit(120s)
  tab = open_at(5)
  tab.click("Draw")
  tab.click("Color")
  sun = color_of(tab, "#setting", Point(600.0, 85.0))
  expect sun.r < 200 and sun.r - sun.b < 25
  tab.click("Ghosts")
  tab.reload()
  tab.click("Draw")
  expect ["Leaves", "Color", "Ghosts"].map(label => tab.is_checked(label)) == [true, false, true]
}

test "One scale is off unless it's saved as on, is kept between visits, and is no step for Undo" {
  set_time_limit(120s)
  tab = open_at(5, plan: Example.farm.plan())
  tab.store(
    :local,
    "style",
    `{"title":"Old Tom","has_leaves":true,"has_color":true,"has_ghosts":true}`,
  )
  tab.reload()
  tab.click("Draw")
  expect tab.value("Title") == "Old Tom" and tab.is_checked("Ghosts")
  expect not tab.is_checked("One scale")
  tab.click("One scale")
  expect tab.is_disabled("Undo")
  for step in ["Plant", "Courtyard"] { tab.click(step) }
  tab.reload()
  tab.click("Draw")
  expect tab.is_checked("One scale") and saved_plan(tab) == Example.courtyard.plan()
  tab.click("Undo")
  expect tab.is_checked("One scale") and saved_plan(tab) == Example.farm.plan()
}

test "the title and all four switches are saved side by side, and are read back from there" {
  set_time_limit(120s)
  saved =
    `{"title":"Old Tom","has_leaves":false,"has_color":true,"has_ghosts":true,"has_one_scale":true}`
  tab = open_at(1, plan: dark)
  tab.store(:local, "style", saved)
  tab.reload()
  tab.click("Draw")
  expect tab.value("Title") == "Old Tom"
  expect ["Leaves", "Color", "Ghosts", "One scale"].map(label => tab.is_checked(label))
    == [false, true, true, true]
  tab.click("Leaves")
  expect tab.stored(:local, "style") == saved.replace("false", "true")
}

test "One scale changes the saved drawing but not its caption, and turning it off puts that back" {
  set_time_limit(300s)
  tab = open_at(20, plan: Example.farm.plan())
  (drawing, caption) = (save_drawing(tab), tab.attribute(css("#tree"), "aria-label"))
  tab.click("One scale")
  expect save_drawing(tab) != drawing and tab.attribute(css("#tree"), "aria-label") == caption
  tab.click("One scale")
  expect save_drawing(tab) == drawing
}

test "a drawing that's saved while the tree regrows has the view that the page ends up with" {
  set_time_limit(300s)
  tab = open_at_one_scale(20, Example.farm.plan())
  tab.click(each("Courtyard", "Pollard"))
  hasty = save_drawing(tab)
  tab.type("Year", "80")
  wait(2s)
  expect tab.is_visible("Year 80")
  tab.type("Year", "20")
  expect save_drawing(tab) == hasty
}

test "at one scale too, the year before a cut has the same saved drawing, even after a reload" {
  set_time_limit(300s)
  tab = open_at_one_scale(20, Example.farm.plan())
  drawing = save_drawing(tab)
  tab.type("Year", "21")
  for step in ["Prune", "Take the top"] { tab.click(step) }
  tab.reload()
  tab.type("Year", "20")
  expect saved_plan(tab).cuts.size == 1 and save_drawing(tab) == drawing
}

// A row of pixels across the gardener's skirt.
fn sample_skirt(tab: BrowserTab, camera: Camera) -> List<TestColor> {
  List.filled_by(8, step => {
    color_of(tab, "#setting", camera.point(Vec(2.25 + 0.1 * F64(step), 0.55, 0.0)))
  })
}

test "at one scale, Sea cliff's foot and gardener stay still as it regrows" {
  set_time_limit(300s)
  still = still_view(grown(Example.cliff.plan(), 80))
  tab = open_at_one_scale(80, Example.cliff.plan())
  skirt = sample_skirt(tab, still)
  expect skirt[0].r > 150 and skirt[3].r < 100 and skirt[7].r > 150
  tab.set_frame_rate(4)
  tab.click("Regrow")
  for _ in 0..12 {
    wait(1s)
    expect sample_skirt(tab, still) == skirt
    expect color_of(tab, "#tree", still.point(Vec(0.0, 0.1, 0.0))).a == 255
  }

  expect tab.is_visible("Year 80")
}

fn press_save(tab: BrowserTab) {
  for step in ["Draw", "Save the ink drawing"] { tab.click(step) }
}

// Saves Pollard's year 20 while its view is settling.
fn save_pollard_hastily() -> BrowserTab {
  tab = open_at_one_scale(20, Example.farm.plan())
  tab.click("Pollard")
  press_save(tab)
  expect tab.is_visible("The view is settling…") and tab.downloads().is_empty()
  tab
}

fn file_names(tab: BrowserTab) -> List<Text> { tab.downloads().map(file => file.name) }

test "two years that are saved while the view settles both come, in order, in the settled view" {
  set_time_limit(300s)
  tab = save_pollard_hastily()
  tab.type("Year", "40")
  press_save(tab)
  wait(3s)
  expect file_names(tab) == ["elm-year-20.png", "elm-year-40.png"]
  for at, year in ["20", "40"] {
    tab.type("Year", year)
    expect save_drawing(tab) == tab.downloads()[at].body
  }
}

test "only a press for the drawing that she last asked for, while it's waiting, gives no file" {
  set_time_limit(300s)
  tab = save_pollard_hastily()
  for year in ["20", "40", "20"] {
    tab.type("Year", year)
    tab.click("Save the ink drawing")
  }

  expect tab.is_visible("The view is settling…") and tab.downloads().is_empty()
  wait(3s)
  expect file_names(tab) == ["elm-year-20.png", "elm-year-40.png", "elm-year-20.png"]
  expect tab.downloads()[2].body == tab.downloads()[0].body
  expect save_drawing(tab) == tab.downloads()[0].body and tab.downloads().size == 4
}

test "a save that waits keeps its tree and its leaves, while the page goes on to a bare cedar" {
  set_time_limit(300s)
  tab = save_pollard_hastily()
  for step in ["Leaves", "Plant", "Sea cliff"] { tab.click(step) }
  wait(3s)
  expect file_names(tab) == ["elm-year-20.png"]
  expect tab.attribute(css("#tree"), "aria-label")?.starts_with("Cedar, 20 years old") == true
  tab.click("Draw")
  expect not tab.is_checked("Leaves")

  for step in ["Leaves", "Plant", "Pollard"] { tab.click(step) }
  wait(3s)
  expect save_drawing(tab) == tab.downloads()[0].body
}

test "with One scale off, a save that waits for the tree keeps its year" {
  set_time_limit(300s)
  tab = open_at(80, plan: Example.farm.plan())
  wait(1s)
  tab.click("Courtyard")
  press_save(tab)
  expect tab.downloads().is_empty()
  tab.type("Year", "40")
  wait(3s)
  expect file_names(tab) == ["elm-year-80.png"] and tab.is_visible("Year 40")
}

// One change of each kind that a drawing shows. A control with no text is clicked.
const changes: List<(Text, Text, Text)> = [
  ("Plant", "Year", "35"),
  ("Plant", "Sea cliff", ""),
  ("Plant", "Wind", "20"),
  ("Plant", "Undo", ""),
  ("Draw", "Title", "Old Tom"),
  ("Draw", "Leaves", ""),
  ("Draw", "Color", ""),
  ("Draw", "Ghosts", ""),
  ("Draw", "One scale", ""),
]

// Picks Survivor, makes those changes in some order, and presses Save after each.
fn files_after_changes(has_one_scale: Bool, whim: Int, is_patient: Bool) -> List<TestFile> {
  var dice = random.new(u64(whim)), shuffled = copy changes
  dice.shuffle(edit shuffled)
  tab = if has_one_scale { open_at_one_scale(25, dark) } else { open_at(25, plan: dark) }
  earlier = tab.downloads().size
  for (job, control, typed) in [("Plant", "Survivor", "")] + shuffled {
    tab.click(job)
    if typed == "" { tab.click(control) } else { tab.type(control, typed) }
    if control == "Wind" { tab.press("enter") }
    wait(if is_patient { 1s } else { 10ms * dice.below(3) })
    press_save(tab)
    expect not is_patient or tab.attribute("Save the ink drawing", "aria-busy") == "false"
  }

  wait(5s)
  files: List<TestFile> = tab.downloads()[earlier..]
  tab.store(:local, "style", none)
  tab.close()
  files
}

test "whatever she changes between saves, she gets the files that she would by waiting each time" {
  set_time_limit(300s)
  (has_one_scale, whim) = each((true, 1), (false, 3))
  hasty = files_after_changes(has_one_scale, whim, false)
  patient = files_after_changes(has_one_scale, whim, true)
  expect patient.size == changes.size + 1
  expect hasty.map(file => file.name) == patient.map(file => file.name)
  for at, file in hasty { expect file.body == patient[at].body }
}
