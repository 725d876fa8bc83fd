import test_tabs { BrowserTab, TestColor, css, wait }
import ../helpers/driving {
  Place, color_of, courtyard_trunk, on_sheet, open_at, point_to, put_finger, save_drawing,
  saved_plan, shows_tally_of, tap_at,
}
import ../helpers/lives { dark, grown, level_cut }
import ../picture/camera { Camera }
import ../picture/marks { Point }
import ../tree/cut { Cut }
import ../tree/examples { Example }
import ../tree/plan { Garden, Plan }
import ../tree/pruning { Trim }
import ../tree/space { Vec }
import ../tree/wall { Wall }

with test_tabs

const missed = "The saw met no limb there, so no cut was added."
const still_regrowing = "The tree was still regrowing, so no cut was added."
const too_much = "That trim would take more than half of the tree, so no cut was added. You can use the saw instead."

const life_of_15 = grown(Plan {}, 15)
const framing = Camera.following(life_of_15, 15.0)

fn middle_of_shoot(id: Size) -> Point {
  stick = life_of_15.years[15].skeleton.stick(id)
  framing.point(stick.base).toward(framing.point(stick.tip), 0.5)
}

// The trunk is a single stem this low, and its shoots are numbered from the ground up.
const on_third_shoot = middle_of_shoot(3)
const on_limb = middle_of_shoot(20)
const on_low_limb = Point(543.0, 540.0)

const shoots_from_third = life_of_15.years[15].skeleton.living().size - 3
const higher_up = framing.point(life_of_15.years[15].skeleton.shoot(5).wood.tip)

fn pick_up_saw() -> BrowserTab {
  tab = open_at(15)
  tab.click("Prune")
  tab
}

fn draw_saw_across_trunk(tab: BrowserTab) {
  point_to(tab, on_third_shoot.moved(-30.0, 0.0))
  tab.pointer_down()
  point_to(tab, on_third_shoot.moved(30.0, 0.0))
}

test "a stroke shows in red what will fall, and letting go takes it off" {
  set_time_limit(120s)
  tab = pick_up_saw()
  draw_saw_across_trunk(tab)
  expect color_of(tab, "#notes", higher_up).r > 150 and color_of(tab, "#tree", higher_up).a == 255
  tab.pointer_up()
  expect tab.texts(css(".outcome")) == ["takes {shoots_from_third} shoots"]
  expect tab.is_visible("{shoots_from_third} sawn off")
  expect color_of(tab, "#notes", higher_up).a == 0 and color_of(tab, "#tree", higher_up).a == 0
}

test "a click cuts the limb under it, and a click on the sky cuts nothing" {
  set_time_limit(120s)
  tab = pick_up_saw()
  for point in [on_third_shoot.moved(-400.0, -300.0), on_third_shoot] {
    point_to(tab, point)
    tab.pointer_down()
    tab.pointer_up()
  }

  expect tab.is_visible(missed)
  expect tab.texts(css(".outcome")) == ["takes {shoots_from_third} shoots"]
}

test "nothing is cut after Escape, by an interrupted touch, or without the saw" {
  set_time_limit(120s)
  tab = pick_up_saw()
  draw_saw_across_trunk(tab)
  tab.press("escape")
  tab.pointer_up()

  put_finger(tab, on_sheet(tab, on_third_shoot))
  tab.cancel_touch()

  tab.click("Plant")
  draw_saw_across_trunk(tab)
  tab.pointer_up()
  expect saved_plan(tab).cuts == []
}

test "a cut leaves the year before it alone, and regrows the years after" {
  set_time_limit(120s)
  tab = pick_up_saw()
  tab.click("Take the top")
  wait(100ms)
  tab.type("Year", "14")
  expect shows_tally_of(tab, grown(Plan {}, 14))
  tab.type("Year", "16")
  expect shows_tally_of(tab, grown(saved_plan(tab), 16))
  expect not shows_tally_of(tab, grown(Plan {}, 16))
}

// A test can only read a canvas a pixel at a time. These are on the twigs, along the caption's last
// line, and across the gardener's skirt, which would move if the framing did.
fn sample_sheet(tab: BrowserTab) -> List<TestColor> {
  (skeleton, camera) = (life_of_15.years[14].skeleton, Camera.following(life_of_15, 14.0))
  twigs = skeleton.living().filter(id => id % 8 == 0).map(id => skeleton.shoot(id).wood.tip)
  caption = List.filled_by(20, step => Point(500.0 + 13.0 * F64(step), 851.0))
  skirt = List.filled_by(10, step => Vec(2.3 + 0.06 * F64(step), 0.6, 0.0))
  twigs.map(tip => color_of(tab, "#tree", camera.point(tip)))
    + caption.map(point => color_of(tab, "#tree", point))
    + skirt.map(place => color_of(tab, "#setting", camera.point(place)))
}

test "the year before a cut has the same picture, on the page and in the saved drawing" {
  set_time_limit(300s)
  tab = open_at(14)
  tab.click("Draw")
  tab.click("Ghosts")
  (shown, drawing) = (sample_sheet(tab), save_drawing(tab))

  tab.type("Year", "15")
  tab.click("Prune")
  tab.click("Take the top")
  wait(100ms)
  cut_line = framing.point(saved_plan(tab).cuts[0].from.place()).moved(2.0, 0.0)
  expect color_of(tab, "#notes", cut_line).a > 0
  tab.type("Year", "14")
  expect color_of(tab, "#notes", cut_line).a == 0
  expect sample_sheet(tab) == shown
  expect save_drawing(tab) == drawing

  // Both ways of looking do notice a cut in that year itself.
  tab.click("Prune")
  tab.click("Trim the east")
  wait(100ms)
  expect sample_sheet(tab) != shown and save_drawing(tab) != drawing
}

test "cuts are listed by year, and each can be visited, removed and brought back" {
  set_time_limit(120s)
  tab = pick_up_saw()
  tab.click("Take the top")
  tab.click("Trim the east")
  tab.type("Year", "14")
  tab.click("Trim the west")
  wait(100ms)
  life = grown(saved_plan(tab), 15)
  sawn = life.years[14].tally.sawn + life.years[15].tally.sawn
  expect tab.texts(css("li .link")) == ["Year 14", "Year 15", "Year 15"]
  expect tab.texts(css(".outcome")) == sawn.map(shoots => "takes {shoots} shoots")
  expect tab.count(css("rect.sawn")) == 2

  tab.type("Year", "3")
  tab.click(css(".link", text: "Year 14"))
  expect tab.value("Year") == "14"
  tab.click("Remove the cut in year 14")
  expect saved_plan(tab).cuts == life.plan.cuts[..2]
  tab.click("Undo")
  expect saved_plan(tab) == life.plan
}

test "a double click removes one cut, and one Undo brings it back" {
  set_time_limit(120s)
  tab = open_at(5, plan: Example.pollard.plan())
  tab.click("Prune")
  tab.double_click("Remove the cut in year 22")
  expect tab.texts(css("li .link")) == ["Year 40", "Year 58"]
  tab.click("Undo")
  expect saved_plan(tab) == Example.pollard.plan()
}

fn remove_button(row: Int) -> Text { css("li:nth-child({row + 1}) button.icon") }

test "in any row of any list, a double click removes just that cut, and two presses remove two" {
  set_time_limit(120s)
  (years, row) = (each([2, 3, 4, 5], [5, 2, 4, 3], [3, 3, 3, 3]), each(0..4))
  cuts = years.map(year => level_cut(year, 260))
  tab = open_at(1, plan: Plan { ..dark, cuts })
  tab.click("Prune")
  listed = tab.texts(css("li .link"))
  tab.double_click(remove_button(row))
  expect tab.texts(css("li .link")) == listed[..row] + listed[row + 1..]

  for _ in 0..2 { tab.click(remove_button(0)) }
  expect saved_plan(tab).cuts.size == 1
  tab.click("Undo")
  for _ in 0..2 { tab.press_in(remove_button(0), "enter") }
  expect saved_plan(tab).cuts == []
}

test "a double tap removes one cut, and a later tap removes another" {
  set_time_limit(120s)
  tab = open_at(1, plan: Plan { ..dark, cuts: Example.pollard.plan().cuts })
  tab.click("Prune")
  for _ in 0..2 { tab.tap(remove_button(0)) }
  expect tab.texts(css("li .link")) == ["Year 40", "Year 58"]
  wait(1s)
  tab.tap(remove_button(0))
  expect tab.texts(css("li .link")) == ["Year 58"]
  expect tab.is_focused(css("section[tabindex]"))
}

test "two taps on a remove button are one press up to half a second apart, and two after that" {
  set_time_limit(120s)
  (gap, removed) = each((490ms, 1), (510ms, 2))
  tab = open_at(1, plan: Example.pollard.plan())
  tab.click("Prune")
  tab.tap(remove_button(0))
  wait(gap)
  tab.tap(remove_button(0))
  expect saved_plan(tab).cuts == Example.pollard.plan().cuts[removed..]
}

test "on a remove button, a tap may stray 28 pixels, and the half second runs from the removal" {
  set_time_limit(120s)
  (stray, taps, removed) = each((28.0, 2, 1), (0.0, 3, 2))
  tab = open_at(1, plan: Plan { ..dark, cuts: Example.pollard.plan().cuts }, is_phone: true)
  tab.click("Prune")
  for tap in 0..taps {
    tap_at(tab, Place { target: remove_button(0), x: 3.0 + stray * F64(tap), y: 18.0 })
    wait(400ms)
  }

  expect saved_plan(tab).cuts.size == 3 - removed
}

test "a cut says so if the tree no longer reaches it" {
  set_time_limit(120s)
  tab = pick_up_saw()
  tab.click("Take the top")
  tab.type("Year", "14")
  tab.click("Take the top")
  tab.click("Take the top")
  wait(100ms)
  expect tab.texts(css(".outcome")).last() == "misses this tree"
}

test "a cut that's asked for in year 80 doesn't land in the year that regrowing has got to" {
  set_time_limit(120s)
  tab = pick_up_saw()
  tab.click("Take the top")
  tab.type("Year", "80")
  tab.click("Take the top")
  expect saved_plan(tab).cuts.map(cut => cut.year).filter(year => year != 80) == [15]
}

// The cuts that are saved if she sets the tree regrowing, and prunes year 70 after a pause.
fn cuts_after(pause: Duration, is_old_tree_on_show: Bool, is_trim: Bool) -> List<Cut> {
  tab = open_at(if is_old_tree_on_show { 70 } else { 5 })
  wait(1s)
  tab.click("Poplar upright")
  tab.click("Prune")
  tab.type("Year", "70")
  wait(pause)
  if is_trim {
    tab.click("Take the top")
  } else {
    point_to(tab, Point(100.0, 500.0))
    tab.pointer_down()
    point_to(tab, Point(1100.0, 500.0))
    tab.pointer_up()
  }

  cuts = saved_plan(tab).cuts
  expect cuts.is_empty() == tab.screen().contains("no cut was added")
  tab.close()
  cuts
}

test "in a regrowth, pruning adds just the cut that it would add afterward, or says it added none" {
  set_time_limit(120s)
  (is_old_tree_on_show, is_trim) = (each(true, false), each(true, false))
  hasty = cuts_after(0s, is_old_tree_on_show, is_trim)
  patient = cuts_after(1s, is_old_tree_on_show, is_trim)
  expect patient.map(cut => cut.year) == [70]
  expect hasty.is_empty() or hasty == patient
}

test "a side trim won't fell Survivor's leaning trunk, and says so, though the saw will" {
  set_time_limit(120s)
  survivor = Example.survivor.plan()
  garden = Garden { ..survivor.garden, wall: Wall { ..survivor.garden.wall, side: :east } }
  plan = Plan { ..survivor, garden }
  tab = open_at(25, plan: plan)
  for step in ["Prune", "Trim the east"] { tab.click(step) }
  expect saved_plan(tab) == plan and tab.is_disabled("Undo") and tab.is_visible(too_much)
  expect tab.attribute(css("#tree"), "aria-label")?.contains("It stands 6.0 m tall") == true

  tab.type("Year", "40")
  wait(1s)
  tab.click("Trim the east")
  wait(1s)
  expect tab.texts(css(".outcome")) == ["takes 76 shoots"]

  tab.click("Undo")
  tab.type("Year", "25")
  wait(1s)
  point_to(tab, Point(100.0, 680.0))
  tab.pointer_down()
  point_to(tab, Point(1100.0, 680.0))
  tab.pointer_up()
  wait(1s)
  expect tab.texts(css(".outcome")) == ["takes 279 shoots"]
}

test "a side trim may take exactly half of the tree, and no more" {
  set_time_limit(120s)
  (example, year, button, outcomes) = each(
    (Example.cliff, 7, "Trim the west", ""),
    (Example.cliff, 8, "Trim the west", "takes 20 shoots"),
    (Example.farm, 40, "Trim the east", "takes 261 shoots"),
  )

  tab = open_at(year, plan: example.plan())
  for step in ["Prune", button] { tab.click(step) }
  wait(100ms)
  expect tab.texts(css(".outcome")).join("") == outcomes
  expect tab.is_visible(too_much) == (outcomes == "")
    and tab.is_disabled("Undo") == (outcomes == "")
}

test "a trim that's too large for the tree on show is told to wait, if that's being replaced" {
  set_time_limit(120s)
  tab = open_at(70, plan: Example.farm.plan())
  for step in ["Willow weeping", "East"] { tab.click(step) }
  for (label, setting) in [
    ("Sunshine", "25"), ("Wind", "-15"), ("Distance", "45"), ("Height", "76"),
    ("stays below", "50"), ("for as long as", "6"),
  ] {
    tab.type(label, setting)
  }

  tab.click("Prune")
  wait(1s)
  tab.click("Trim the east")
  expect tab.is_visible(too_much) and saved_plan(tab).cuts == []

  wait(10s)
  for step in ["Plant", "Courtyard", "Prune", "Trim the east"] { tab.click(step) }
  expect tab.attribute(css("#tree"), "aria-label")?.starts_with("Willow, 70 years old") == true
  expect tab.is_visible(still_regrowing) and not tab.is_visible(too_much)
  expect saved_plan(tab) == Example.courtyard.plan()
}

test "no trim meets a seedling, and each says so" {
  set_time_limit(120s)
  tab = open_at(40, plan: Example.farm.plan())
  tab.type("Distance", "16")
  tab.click("Prune")
  wait(1s)
  tab.click(each(Trim.all).label)
  expect tab.is_visible(missed) and saved_plan(tab).cuts == []
}

test "a right click on Courtyard's trunk does nothing, and a left click then fells it" {
  set_time_limit(120s)
  tab = open_at(80, plan: Example.courtyard.plan())
  tab.click("Prune")
  wait(1s)
  point_to(tab, courtyard_trunk)
  tab.right_click(css(".sheet"))
  expect saved_plan(tab).cuts == [] and not tab.screen().contains("no cut was added")
  tab.pointer_down()
  tab.pointer_up()
  wait(100ms)
  expect tab.texts(css(".outcome")) == ["takes 8,268 shoots"]
}

test "Pollard's cuts are said to be regrowing until it has, and then what each takes" {
  set_time_limit(120s)
  tab = open_at(80, plan: Example.farm.plan())
  wait(1s)
  for step in ["Pollard", "Prune"] { tab.click(step) }
  expect tab.texts(css(".outcome")) == List.filled(3, "regrowing…")
  wait(1s)
  expect tab.texts(css(".outcome"))
    == ["takes 895 shoots", "takes 1,183 shoots", "takes 1,391 shoots"]
}

test "a double click or tap on Take the top makes one cut, and presses a second apart make two" {
  set_time_limit(120s)
  is_phone = each(false, true)
  tab = open_at(40, plan: Example.farm.plan(), is_phone: is_phone)
  tab.click("Prune")
  wait(1s)
  if is_phone {
    tab.tap("Take the top")
    wait(200ms)
    tab.tap("Take the top")
  } else {
    tab.double_click("Take the top")
  }

  wait(1s)
  expect tab.texts(css(".outcome")) == ["takes 1,306 shoots"]
  expect not tab.screen().contains("no cut was added")
  tab.click("Undo")
  expect saved_plan(tab) == Example.farm.plan()
  for _ in 0..2 {
    wait(1s)
    if is_phone { tab.tap("Take the top") } else { tab.click("Take the top") }
  }

  wait(1s)
  expect tab.texts(css(".outcome")) == ["takes 1,306 shoots", "takes 527 shoots"]
}

test "two taps on Take the top are one press up to half a second apart, and two after that" {
  set_time_limit(120s)
  (gap, cuts) = each((490ms, 1), (510ms, 2))
  tab = open_at(40, plan: Example.farm.plan())
  tab.click("Prune")
  wait(1s)
  tab.tap("Take the top")
  wait(gap)
  tab.tap("Take the top")
  expect saved_plan(tab).cuts.size == cuts
}

test "a double click or tap on Courtyard's trunk spares the stump" {
  set_time_limit(120s)
  is_phone = each(false, true)
  tab = open_at(80, plan: Example.courtyard.plan(), is_phone: is_phone)
  tab.click("Prune")
  wait(1s)
  if is_phone {
    for _ in 0..2 {
      tap_at(tab, on_sheet(tab, courtyard_trunk))
      wait(200ms)
    }
  } else {
    point_to(tab, courtyard_trunk)
    tab.double_click(css(".sheet"))
  }

  wait(1s)
  expect tab.texts(css(".outcome")) == ["takes 8,268 shoots"]
  expect not tab.screen().contains("no cut was added")
}

// Each trim button, the trunk and a limb.
fn places_to_cut(tab: BrowserTab) -> List<Place> {
  Trim.all.map(trim => Place { target: trim.label, x: 50.0, y: 15.0 })
    + [on_third_shoot, on_limb].map(point => on_sheet(tab, point))
}

type Repeat = click | tap | slow_tap | stray_tap | slipping_tap | triple_tap

test "wherever a press cuts, the rest of a double click or tap adds nothing to it" {
  set_time_limit(300s)
  tab = pick_up_saw()
  tab.set_frame_rate(1)
  place = places_to_cut(tab)[each(0..5)]
  tab.point_at(place.target, place.x, place.y)
  tab.pointer_down()
  tab.pointer_up()
  [single] = saved_plan(tab).cuts else panic("one click makes one cut")

  for repeat in Repeat.all {
    tab.click("Undo")
    wait(600ms)
    if repeat == :click {
      tab.point_at(place.target, place.x, place.y)
      tab.double_click(place.target)
    } else {
      tap_at(tab, place)
      for _ in 0..(if repeat == :triple_tap { 2 } else { 1 }) {
        wait(if repeat is :slow_tap | :triple_tap { 400ms } else { 50ms })
        stray = if repeat == :stray_tap { 8.0 } else { 0.0 }
        slip = if repeat == :slipping_tap { 20.0 } else { 0.0 }
        tap_at(tab, place.moved(stray, stray), slip: slip)
      }
    }

    expect saved_plan(tab).cuts == [single] and not tab.screen().contains("no cut was added")
  }
}

type TwoPresses = limb_then_trunk | two_buttons | enter_twice | tap_then_stroke

test "two separate presses make two cuts, even if the second comes at once" {
  set_time_limit(120s)
  tab = pick_up_saw()
  tab.set_frame_rate(1)
  match each(TwoPresses.all) {
    :limb_then_trunk => for point in [on_limb, on_third_shoot] { tap_at(tab, on_sheet(tab, point)) }
    :two_buttons => for button in ["Trim the east", "Take the top"] { tab.tap(button) }
    :enter_twice => for _ in 0..2 { tab.press_in("Take the top", "enter") }
    :tap_then_stroke => for slip in [0.0, 150.0] {
      tap_at(tab, on_sheet(tab, on_low_limb), slip: slip)
    }
  }

  expect saved_plan(tab).cuts.size == 2
}
