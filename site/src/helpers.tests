import json
import test_tabs { BrowserTab, TestColor, css, open_blank_tab, wait }
import ./picture/marks { Point, sheet_width }
import ./tree/life { Life }
import ./tree/plan { Plan }

// Opens the page on a saved plan, stopped at a year.
pub fn open_at(year: Int, plan: Plan = Plan {}) -> BrowserTab {
  tab = open_blank_tab()
  tab.store(:local, "plan", json.encode(plan))
  tab.visit("/")
  tab.type("Year", "{year}")
  wait(100ms)
  tab
}

pub fn grown(plan: Plan, age: Int) -> Life {
  var life = Life(plan)
  for _ in 0..age { life.grow() }
  life
}

pub fn saved_plan(tab: BrowserTab) -> Plan {
  json.try_decode<Plan>(tab.stored(:local, "plan") else "") else panic("no plan is saved")
}

// Whether the timeline shows the figures of this life's latest year.
pub fn shows_tally_of(tab: BrowserTab, life: Life) -> Bool {
  tally = life.years[life.age()].tally
  figures =
    tab.texts(css(".tally li")).map(text => text.cut(' ').0.replace(",", "").to_int() else -1)
  tab.texts(css(".timeline h2")) == ["Year {life.age()}"]
    and figures == [tally.grown, tally.shed, tally.sawn.sum()]
}

// A point of the sheet, in the screen's pixels from the sheet's corner.
pub fn screen_point(tab: BrowserTab, point: Point) -> Point {
  scale = tab.bounding_box(css(".sheet")).width / sheet_width
  Point(point.x * scale, point.y * scale)
}

pub fn point_to(tab: BrowserTab, point: Point) {
  pixel = screen_point(tab, point)
  tab.point_at(css(".sheet"), pixel.x, pixel.y)
}

pub fn color_of(tab: BrowserTab, canvas: Str, point: Point) -> TestColor {
  pixel = screen_point(tab, point)
  tab.color_at(css(canvas), pixel.x, pixel.y)
}
