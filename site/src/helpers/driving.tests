// Opens the page in a test's browser, works its controls, and reads it back.
import json
import test_tabs { BrowserTab, TestColor, becomes_true, css, open_blank_tab, wait }
import ../picture/marks { Point, sheet_width }
import ../tree/life { Life }
import ../tree/plan { Plan }

// This is on the sheet in Courtyard's year 80.
pub const courtyard_trunk = Point(470.0, 680.0)

// Opens the page on a saved plan, stopped at a year.
pub fn open_at(year: Int, plan: Plan = Plan {}, is_phone: Bool = false) -> BrowserTab {
  tab = open_blank_tab()
  if is_phone {
    tab.add_touch_screen()
    tab.resize(390, 800)
  }

  tab.store(:local, "plan", json.encode(plan))
  tab.visit("/")
  tab.type("Year", "{year}")
  wait(100ms)
  tab
}

// The same with One scale on, once the view has settled.
pub fn open_at_one_scale(year: Int, plan: Plan) -> BrowserTab {
  tab = open_at(year, plan: plan)
  for step in ["Draw", "One scale", "Plant"] { tab.click(step) }
  wait(2s)
  tab
}

pub fn saved_plan(tab: BrowserTab) -> Plan {
  json.try_decode<Plan>(tab.stored(:local, "plan") else "") else panic("no plan is saved")
}

pub fn save_drawing(tab: BrowserTab) -> List<u8> {
  saved = tab.downloads().size
  tab.click("Draw")
  tab.click("Save the ink drawing")
  expect becomes_true(5s, () => tab.downloads().size > saved)
  tab.downloads()[saved].body
}

// Whether the timeline shows the figures of this life's latest year.
pub fn shows_tally_of(tab: BrowserTab, life: Life) -> Bool {
  tally = life.years[life.age()].tally
  figures =
    tab.texts(css(".tally li")).map(text => text.cut(' ').0.replace(",", "").to_int() else -1)
  tab.texts(css(".timeline h2")) == ["Year {life.age()}"]
    and figures == [tally.grown, tally.shed, tally.broken, tally.cleared + tally.sawn.sum()]
}

// A point of the sheet, in the screen's pixels from the sheet's corner.
fn screen_point(tab: BrowserTab, point: Point) -> Point {
  scale = tab.bounding_box(css(".sheet")).width / sheet_width
  Point(point.x * scale, point.y * scale)
}

pub fn point_to(tab: BrowserTab, point: Point) {
  pixel = screen_point(tab, point)
  tab.point_at(css(".sheet"), pixel.x, pixel.y)
}

pub fn color_of(tab: BrowserTab, canvas: Str, point: Point) -> TestColor {
  pixel = screen_point(tab, point)
  tab.color_at(css(canvas), pixel.x, pixel.y)
}

// A spot on an element, in the screen's pixels from its top left corner.
pub data Place { target: Text, x: F64, y: F64 }

pub fn on_sheet(tab: BrowserTab, point: Point) -> Place {
  pixel = screen_point(tab, point)
  Place { target: css(".sheet"), x: pixel.x, y: pixel.y }
}

pub fn Place.moved(self, right: F64, down: F64) -> Place {
  Place { ..self, x: @x + right, y: @y + down }
}

pub fn put_finger(tab: BrowserTab, place: Place, finger: Int = 1) {
  tab.finger_down(place.target, place.x, place.y, finger: finger)
}

pub fn slide_finger(tab: BrowserTab, place: Place, finger: Int = 1) {
  tab.finger_move(place.target, place.x, place.y, finger: finger)
}

// The finger slips this many pixels to the right before it lifts.
pub fn tap_at(tab: BrowserTab, place: Place, slip: F64 = 0.0) {
  put_finger(tab, place)
  if slip > 0.0 { slide_finger(tab, place.moved(slip, 0.0)) }
  tab.finger_up()
}
