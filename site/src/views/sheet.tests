import test_tabs { BrowserTab, css, wait }
import ../helpers { color_of, grown, open_at, point_to, saved_plan, westerly }
import ../picture/camera { Camera }
import ../picture/marks { Point }
import ../tree/examples { Example }
import ../tree/plan { Garden, Plan }
import ../tree/space { Vec }
import ../tree/wall { Wall, WallYears }
import ../words { tell_story }

with test_tabs

const walled = Plan { garden: Garden { wall: Wall { side: :west, distance: 20, height: 30 } } }
const sapling = grown(walled, 10)
const framing = Camera.following(sapling, 10.0)
const on_wall = framing.point(Vec(-2.35, 1.0, 0.0))

fn drag(tab: BrowserTab, from: Point, to: Point) {
  point_to(tab, from)
  tab.pointer_down()
  point_to(tab, to)
}

test "the wall can be dragged to the other side and raised, as one step" {
  set_time_limit(120s)
  tab = open_at(10, plan: walled)
  drag(tab, on_wall, framing.point(Vec(-6.0, 6.0, 0.0)))

  // The camera keeps still, so the wall's stone is under the pointer, and there's paper beside it.
  expect color_of(tab, "#setting", framing.point(Vec(-6.0, 6.0, 0.0))).b < 200
  expect color_of(tab, "#setting", framing.point(Vec(-5.4, 6.0, 0.0))).b > 220
  point_to(tab, framing.point(Vec(3.35, 2.5, 0.0)))
  tab.pointer_up()
  expect saved_plan(tab).garden.wall == Wall { side: :east, distance: 30, height: 45 }
  tab.click("Undo")
  expect saved_plan(tab) == walled
}

test "the wall is only shown, and can only be dragged, while it stands, and keeps its years" {
  set_time_limit(120s)
  plan = Plan { ..walled, wall_years: WallYears { up: 8, down: 11 } }
  life = grown(plan, 11)
  (year, is_standing) = each((7, false), (8, true), (10, true), (11, false))
  camera = Camera.following(life, F64(year))
  (stone, higher) = (camera.point(Vec(-2.2, 2.0, 0.0)), camera.point(Vec(-2.2, 3.0, 0.0)))
  tab = open_at(year, plan: plan)
  expect (color_of(tab, "#setting", stone).b < 200) == is_standing
  drag(tab, stone, higher)
  tab.pointer_up()
  expect saved_plan(tab).garden.wall.height == (if is_standing { 40 } else { 30 })
  expect saved_plan(tab).wall_years == plan.wall_years
}

test "the sky darkens in a storm's year, and clears in the next" {
  set_time_limit(120s)
  tab = open_at(4, plan: Plan {}.with_storm(5, westerly(80)))
  for (year, is_stormy) in [(4, false), (5, true), (6, false)] {
    tab.type("Year", "{year}")
    expect (color_of(tab, "#setting", Point(950.0, 80.0)).r < 225) == is_stormy
  }
}

test "a phone shows the whole caption in text that can be read, and the timeline stays put" {
  set_time_limit(120s)
  tab = open_at(1, plan: Example.survivor.plan())
  expect not tab.is_visible(css(".caption"))
  (width, height) = each((360, 740), (932, 430))
  tab.resize(width, height)
  start = tab.bounding_box(css(".timeline")).y
  tab.type("Year", "80")
  wait(1s)
  story = tell_story(grown(Example.survivor.plan(), 80), 80).join(" ")
  expect tab.is_visible("Oak, 80 years old") and tab.is_visible(story)

  // The sheet's lettering would have under 25 square pixels for each character.
  text = tab.bounding_box(css(".caption p"))
  expect text.width * text.height / F64(story.size) > 90.0
  expect not tab.overflows_horizontally(css("html"))
  if width == 360 { expect tab.bounding_box(css(".timeline")).y == start }
}

test "on a phone, the crosshair and the pointer still land where they should on the sheet" {
  set_time_limit(120s)
  tab = open_at(10, plan: walled)
  tab.resize(360, 740)
  tab.press_in(css(".sheet"), "down")
  (sheet, mark) = (tab.bounding_box(css(".sheet")), tab.bounding_box(css(".crosshair")))
  expect (mark.y + mark.height / 2.0 - sheet.y - 456.0 * sheet.width / 1200.0).abs() < 1.0
  drag(tab, Point(600.0, 85.0), Point(330.0, 154.0))
  expect tab.value("Sun") == "-30"
}

test "the sun and its dial follow a drag, and Escape puts them back" {
  set_time_limit(120s)
  tab = open_at(10, plan: walled)
  west_by_30 = Point(330.0, 154.0)
  drag(tab, Point(600.0, 85.0), west_by_30)
  expect tab.value("Sun") == "-30" and color_of(tab, "#setting", west_by_30).b < 150
  tab.press("escape")
  tab.pointer_up()
  expect tab.value("Sun") == "0" and color_of(tab, "#setting", west_by_30).b > 200
  expect tab.is_disabled("Undo")
}

test "pointing at a limb tells its story, and traces it to the ground" {
  set_time_limit(120s)
  tab = open_at(10, plan: walled)
  skeleton = sapling.years[10].skeleton
  tips = List.filled_by(6, id => framing.point(skeleton.shoot(id).wood.tip))
  point_to(tab, tips[2].toward(tips[3], 0.5))
  light = skeleton.shoot(3).light
  expect tab.texts(css(".note"))
    == ["This limb sprouted in year 2, and gets {light}% of full light."]
  expect color_of(tab, "#notes", tips[0]).a == 255 and color_of(tab, "#notes", tips[5]).a == 0
}

test "pointing at a limb that hangs toward the grass gives the light that reaches it" {
  set_time_limit(120s)
  plan = Plan { garden: Garden { ..Example.farm.plan().garden, seed: 106, wall: Wall {} } }
  life = grown(plan, 25)
  camera = Camera.following(life, 25.0)
  ends = [533, 534].map(id => camera.point(life.years[25].skeleton.shoot(id).wood.tip))
  tab = open_at(25, plan: plan)
  point_to(tab, ends[0].toward(ends[1], 0.5))
  expect tab.texts(css(".note")) == ["This limb sprouted in year 21, and gets 65% of full light."]
}
