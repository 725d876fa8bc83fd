import random
import test_tabs { BrowserTab, css, wait }
import ../helpers/driving { color_of, open_at, open_at_one_scale, point_to, saved_plan }
import ../helpers/lives { cliff_with, far_high_wall, grown, still_view, westerly }
import ../picture/camera { Camera }
import ../picture/marks { Point }
import ../picture/sky { sun_point }
import ../tree/examples { Example }
import ../tree/life { Life }
import ../tree/plan { Garden, Plan }
import ../tree/space { Vec }
import ../tree/wall { Wall, WallYears }
import ../words { describe_limb, tell_story }

with test_tabs

const walled = Plan { garden: Garden { wall: Wall { side: :west, distance: 20, height: 30 } } }
const sapling = grown(walled, 10)
const framing = Camera.following(sapling, 10.0)
const on_wall = framing.point(Vec(-2.35, 1.0, 0.0))

fn drag(tab: BrowserTab, from: Point, to: Point) {
  point_to(tab, from)
  tab.pointer_down()
  point_to(tab, to)
}

test "the wall can be dragged to the other side and raised, as one step" {
  set_time_limit(120s)
  tab = open_at(10, plan: walled)
  drag(tab, on_wall, framing.point(Vec(-6.0, 6.0, 0.0)))

  // The camera keeps still, so the wall's stone is under the pointer, and there's paper beside it.
  expect color_of(tab, "#setting", framing.point(Vec(-6.0, 6.0, 0.0))).b < 200
  expect color_of(tab, "#setting", framing.point(Vec(-5.4, 6.0, 0.0))).b > 220
  point_to(tab, framing.point(Vec(3.35, 2.5, 0.0)))
  tab.pointer_up()
  expect saved_plan(tab).garden.wall == Wall { side: :east, distance: 30, height: 45 }
  tab.click("Undo")
  expect saved_plan(tab) == walled
}

test "the wall is only shown, and can only be dragged, while it stands, and keeps its years" {
  set_time_limit(120s)
  plan = Plan { ..walled, wall_years: WallYears { up: 8, down: 11 } }
  life = grown(plan, 11)
  (year, is_standing) = each((7, false), (8, true), (10, true), (11, false))
  camera = Camera.following(life, F64(year))
  (stone, higher) = (camera.point(Vec(-2.2, 2.0, 0.0)), camera.point(Vec(-2.2, 3.0, 0.0)))
  tab = open_at(year, plan: plan)
  expect (color_of(tab, "#setting", stone).b < 200) == is_standing
  drag(tab, stone, higher)
  tab.pointer_up()
  expect saved_plan(tab).garden.wall.height == (if is_standing { 40 } else { 30 })
  expect saved_plan(tab).wall_years == plan.wall_years
}

test "the sky darkens in a storm's year, and clears in the next" {
  set_time_limit(120s)
  tab = open_at(4, plan: Plan {}.with_storm(5, westerly(80)))
  for (year, is_stormy) in [(4, false), (5, true), (6, false)] {
    tab.type("Year", "{year}")
    expect (color_of(tab, "#setting", Point(950.0, 80.0)).r < 225) == is_stormy
  }
}

test "a phone shows the whole caption in text that can be read, and the timeline stays put" {
  set_time_limit(120s)
  tab = open_at(1, plan: Example.survivor.plan())
  expect not tab.is_visible(css(".caption"))
  (width, height) = each((360, 740), (932, 430))
  tab.resize(width, height)
  start = tab.bounding_box(css(".timeline")).y
  tab.type("Year", "80")
  wait(1s)
  story = tell_story(grown(Example.survivor.plan(), 80), 80).join(" ")
  expect tab.is_visible("Oak, 80 years old") and tab.is_visible(story)

  // The sheet's lettering would have under 25 square pixels for each character.
  text = tab.bounding_box(css(".caption p"))
  expect text.width * text.height / F64(story.size) > 90.0
  expect not tab.overflows_horizontally(css("html"))
  if width == 360 { expect tab.bounding_box(css(".timeline")).y == start }
}

test "on a phone, the crosshair and the pointer still land where they should on the sheet" {
  set_time_limit(120s)
  tab = open_at(10, plan: walled)
  tab.resize(360, 740)
  tab.press_in(css(".sheet"), "down")
  (sheet, mark) = (tab.bounding_box(css(".sheet")), tab.bounding_box(css(".crosshair")))
  expect (mark.y + mark.height / 2.0 - sheet.y - 456.0 * sheet.width / 1200.0).abs() < 1.0
  drag(tab, Point(600.0, 85.0), Point(330.0, 154.0))
  expect tab.value("Sun") == "-30"
}

test "the sun and its dial follow a drag, and Escape puts them back" {
  set_time_limit(120s)
  tab = open_at(10, plan: walled)
  west_by_30 = Point(330.0, 154.0)
  drag(tab, Point(600.0, 85.0), west_by_30)
  expect tab.value("Sun") == "-30" and color_of(tab, "#setting", west_by_30).b < 150
  tab.press("escape")
  tab.pointer_up()
  expect tab.value("Sun") == "0" and color_of(tab, "#setting", west_by_30).b > 200
  expect tab.is_disabled("Undo")
}

test "pointing at a limb tells its story, and traces it to the ground" {
  set_time_limit(120s)
  tab = open_at(10, plan: walled)
  skeleton = sapling.years[10].skeleton
  tips = List.filled_by(6, id => framing.point(skeleton.shoot(id).wood.tip))
  point_to(tab, tips[2].toward(tips[3], 0.5))
  light = skeleton.shoot(3).light
  expect tab.texts(css(".note"))
    == ["This limb sprouted in year 2, and gets {light}% of full light."]
  expect color_of(tab, "#notes", tips[0]).a == 255 and color_of(tab, "#notes", tips[5]).a == 0
}

test "pointing at a limb that hangs toward the grass gives the light that reaches it" {
  set_time_limit(120s)
  plan = Plan { garden: Garden { ..Example.farm.plan().garden, seed: 106, wall: Wall {} } }
  life = grown(plan, 25)
  camera = Camera.following(life, 25.0)
  ends = [533, 534].map(id => camera.point(life.years[25].skeleton.shoot(id).wood.tip))
  tab = open_at(25, plan: plan)
  point_to(tab, ends[0].toward(ends[1], 0.5))
  expect tab.texts(css(".note")) == ["This limb sprouted in year 21, and gets 65% of full light."]
}

test "at one scale, the pointer, the crosshair, the saw and the handles act on what's drawn" {
  set_time_limit(300s)
  farm = Example.farm.plan()
  life = grown(farm, 20)
  (still, skeleton) = (still_view(life), life.years[20].skeleton)
  tips = List.filled_by(6, id => still.point(skeleton.shoot(id).wood.tip))
  (middle, twig) = (tips[3].toward(tips[4], 0.5), skeleton.living().last() else 0)
  story = describe_limb(life, 20, 4)
  tab = open_at_one_scale(20, farm)
  point_to(tab, middle)
  expect tab.texts(css(".note")) == [story] and color_of(tab, "#notes", tips[0]).a == 255

  tab.click("Prune")
  on_twig = still.point(skeleton.shoot(twig).wood.tip)
  drag(tab, middle.moved(-30.0, 0.0), middle.moved(30.0, 0.0))
  expect [tips[5], on_twig].all(point => color_of(tab, "#notes", point).r > 150)
  expect color_of(tab, "#notes", tips[1]).a == 0
  tab.press("escape")
  tab.pointer_up()
  expect color_of(tab, "#notes", tips[5]).a == 0 and saved_plan(tab) == farm

  // The crosshair sets out from (600, 440), in steps of 16.
  tab.focus(css(".sheet"))
  for _ in 0..Int(((600.0 - middle.x) / 16.0).round()) { tab.press("left") }
  for _ in 0..Int(((middle.y - 440.0) / 16.0).round()) { tab.press("down") }
  expect tab.texts(css(".note")) == [story]

  tab.click("Plant")
  drag(tab, still.point(Vec(-2.15, 1.0, 0.0)), still.point(Vec(-3.15, 1.5, 0.0)))
  tab.pointer_up()
  expect saved_plan(tab).garden.wall == Wall { side: :west, distance: 28, height: 40 }
  drag(tab, sun_point(farm.garden.weather), Point(600.0, 85.0))
  tab.pointer_up()
  expect saved_plan(tab).garden.weather.sun_angle == 0
}

test "at one scale, a dragged wall stays under the pointer, and on the sheet" {
  set_time_limit(300s)
  plan = cliff_with(Wall { side: :east, distance: 20, height: 30 })
  still = still_view(Life(plan))
  tab = open_at_one_scale(3, plan)
  drag(tab, still.point(Vec(2.35, 1.0, 0.0)), still.point(Vec(-5.35, 5.0, 0.0)))

  // That's long enough to find the new garden's view, which has to wait.
  wait(2s)
  expect color_of(tab, "#setting", still.point(Vec(-5.2, 6.6, 0.0))).b < 200
  expect color_of(tab, "#setting", still.point(Vec(-4.8, 6.6, 0.0))).b > 220

  // The wall's far face would be off the sheet, and is drawn 30 units from its edge.
  point_to(tab, Point(1195.0, still.point(Vec(0.0, 5.0, 0.0)).y))
  expect color_of(tab, "#setting", Point(1160.0, 408.0)).b < 200
  expect color_of(tab, "#setting", Point(1192.0, 408.0)).b > 220
}

// Sea cliff's view has no room for this wall, so it draws back as the wall is dragged out.
const walled_cliff = cliff_with(Wall { side: :east, distance: 47, height: 35 }, up: 30)
const on_cliff_wall = Point(1155.0, 620.0)

// Drags that wall through these offsets from the press, and gives the wall that's saved.
fn wall_after_drag(tab: BrowserTab, path: [Point]) -> Wall {
  point_to(tab, on_cliff_wall)
  tab.pointer_down()
  for offset in path { point_to(tab, on_cliff_wall.moved(offset.x, offset.y)) }
  tab.pointer_up()
  saved_plan(tab).garden.wall
}

fn steps_right(units: Int) -> List<Point> { List.filled_by(units + 1, at => Point(F64(at), 0.0)) }

test "a wall that's dragged level at the sheet's edge, and back, is as it was" {
  set_time_limit(300s)
  tab = open_at_one_scale(40, walled_cliff)
  path = steps_right(12) + steps_right(11).reversed()
  expect wall_after_drag(tab, path) == walled_cliff.garden.wall and tab.is_disabled("Undo")
}

test "a hand that trembles at the sheet's edge gets the wall that a steady one does" {
  set_time_limit(300s)
  tab = open_at_one_scale(40, walled_cliff)
  steady = wall_after_drag(tab, [Point(5.0, 0.0)])
  expect steady == Wall { side: :east, distance: 48, height: 35 }
  tab.click("Undo")
  wait(2s)
  trembling = List.filled_by(30, at => Point(5.0, if at % 2 == 0 { -1.0 } else { 0.0 }))
  expect wall_after_drag(tab, steps_right(5) + trembling) == steady
}

test "however a drag wanders, the wall is where one straight move would have put it" {
  set_time_limit(300s)
  tab = open_at_one_scale(31, walled_cliff)

  // These go all over the sheet, and past its east edge.
  var dice = random.new(u64(each(1..=2)))
  path = List.filled_by(6, at => {
    right = if at % 3 > 0 { 100.0 * dice.float() } else { -1100.0 * dice.float() }
    Point(right, 100.0 - 600.0 * dice.float())
  })

  for end in [
    Point(0.0, 0.0),
    Point(10.0 + 30.0 * dice.float(), 0.0),
    Point(20.0, -150.0),
    path[0],
  ] {
    var walls = List<Wall>()
    for detour in [path[..0], path] {
      walls.push(wall_after_drag(tab, detour + [end]))
      if not tab.is_disabled("Undo") { tab.click("Undo") }
      wait(1s)
    }

    expect walls[1] == walls[0]
    expect (walls[0] == walled_cliff.garden.wall) == (end == Point(0.0, 0.0))
    if end.y == 0.0 { expect walls[0].height == 35 }
  }
}

test "a view that's found during a stroke of the saw doesn't move the stroke" {
  set_time_limit(300s)
  old_view = still_view(Life(Example.farm.plan()))
  tab = open_at_one_scale(3, Example.farm.plan())
  tab.set_frame_rate(4)
  for step in ["Sea cliff", "Prune"] { tab.click(step) }
  drag(tab, old_view.point(Vec(-1.0, 0.5, 0.0)), old_view.point(Vec(1.0, 0.5, 0.0)))
  wait(15s)
  tab.pointer_up()
  [cut] = saved_plan(tab).cuts else panic("no cut was added")
  expect (cut.from.x + 100).abs() <= 3 and (cut.to.x - 100).abs() <= 3
}

const wont_fit = "This year won’t fit at one scale, so it’s drawn smaller."

test "at one scale, a note says which years won't fit, even while she points at a limb" {
  set_time_limit(300s)
  life = grown(cliff_with(far_high_wall, up: 10, down: 12), 11)
  tab = open_at_one_scale(9, life.plan)
  for (year, fits) in [(9, true), (10, false), (12, true), (11, false)] {
    tab.type("Year", "{year}")
    expect tab.texts(css(".note")) == (if fits { [] } else { [wont_fit] })
  }

  camera = Camera.showing(life, 11.0, far_high_wall, still_view(life))
  tips = [1, 2].map(id => camera.point(life.years[11].skeleton.shoot(id).wood.tip))
  point_to(tab, tips[0].toward(tips[1], 0.5))
  expect tab.texts(css(".note")) == [describe_limb(life, 11, 2), wont_fit]
  for step in ["Draw", "One scale"] { tab.click(step) }
  expect tab.count(css(".note.scale")) == 0
}

test "at one scale, an example's view settles with no word that it won't fit" {
  set_time_limit(300s)
  tab = open_at_one_scale(80, Example.farm.plan())
  always(
    () => not tab.is_visible(wont_fit),
    () => {
      for example in ["Sea cliff", "Courtyard", "Survivor"] {
        tab.click(example)
        expect tab.texts(css(".note")) == ["The view is settling…"]
        wait(2s)
        expect tab.count(css(".note")) == 0
      }
    },
  )
}
