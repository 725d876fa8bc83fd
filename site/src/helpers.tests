import json
import random
import test_tabs { BrowserTab, TestColor, becomes_true, css, open_blank_tab, wait }
import ./picture/camera { Camera }
import ./picture/marks { Point, sheet_width }
import ./picture/survey { Survey }
import ./tree/calendar { Year }
import ./tree/cut { Cut, Spot }
import ./tree/life { Life }
import ./tree/plan { Garden, Plan }
import ./tree/pruning { Trim, cut_across }
import ./tree/skeleton { Skeleton }
import ./tree/space { Vec }
import ./tree/storm { Quarter, Speed, Storm }
import ./tree/tree { extent_of }
import ./tree/wall { Wall, WallYears }
import ./tree/weather { Weather }

// Nothing grows here, which keeps a test of many changes quick.
pub const dark = Plan { garden: Garden { weather: Weather { sunshine: 0 }, threshold: 60 } }

// Opens the page on a saved plan, stopped at a year.
pub fn open_at(year: Int, plan: Plan = Plan {}, is_phone: Bool = false) -> BrowserTab {
  tab = open_blank_tab()
  if is_phone {
    tab.add_touch_screen()
    tab.resize(390, 800)
  }

  tab.store(:local, "plan", json.encode(plan))
  tab.visit("/")
  tab.type("Year", "{year}")
  wait(100ms)
  tab
}

// The same with One scale on, once the view has settled.
pub fn open_at_one_scale(year: Int, plan: Plan) -> BrowserTab {
  tab = open_at(year, plan: plan)
  for step in ["Draw", "One scale", "Plant"] { tab.click(step) }
  wait(2s)
  tab
}

pub fn grown(plan: Plan, age: Int) -> Life {
  var life = Life(plan)
  for _ in 0..age { life.grow() }
  life
}

// The view that One scale holds for this life's plan.
pub fn still_view(life: Life) -> Camera {
  var survey = Survey(life)
  loop {
    if survey.camera() is some(camera) { return camera }
    survey.grow_for_a_frame()
  }
}

// Grows a plan to eighty, and adds cuts on the way, as a gardener would. A generated Cut seldom
// meets the tree, so these are aimed at it. One whim in four adds none. Most add storms too,
// and some give the wall years.
pub fn tended(plan: Plan, whim: u32) -> Life {
  var life = Life(with_hardships(plan, whim)), dice = random.new(whim)
  for year in 1..=80 {
    life.grow()
    if dice.below(40) >= whim % 4 { continue }
    for _ in 0..=dice.below(2) {
      cut = aim_at(life.years[year].skeleton, year, dice.below(1_000_000))
      life.replan(life.plan.with_cut(cut))
      life.grow()
    }
  }

  life
}

fn with_hardships(take plan: Plan, whim: u32) -> Plan {
  var dice = random.new(u64(whim) + 1)
  for _ in 0..whim % 3 * 2 {
    storm = Storm { from: Quarter.all[dice.below(2)], speed: 80 + 5 * dice.below(17) }
    plan.storms[1 + dice.below(80)] = storm
  }

  up = dice.below(80)
  down = up + 1 + dice.below(80)
  if whim % 5 > 2 {
    plan.wall_years = WallYears { up: Year.of(up), down: Year.of(down) }
  }

  plan
}

pub fn westerly(speed: Speed) -> Storm { Storm { from: :west, speed } }

// A trim, a click on a shoot, or a stroke through the crown at any angle.
pub fn aim_at(skeleton: Skeleton, year: Year, whim: Int) -> Cut {
  var dice = random.new(u64(whim))
  (extent, living) = (extent_of(skeleton), skeleton.living())
  ends = List.filled_by(2, _ => {
    x = extent.west + (extent.east - extent.west) * dice.float()
    Spot.near(Vec(x, extent.height * dice.float(), 0.0))
  })

  match dice.below(3) {
    0 => Trim.all[dice.below(3)].cut(extent, year)
    1 => cut_across(skeleton, living[dice.below(living.size)], year)
    else => Cut { year, from: ends[0], to: ends[1] }
  }
}

// The shoots that have any part in the wall or the ground, or that are nowhere at all.
pub fn buried_shoots(skeleton: Skeleton, wall: Wall) -> List<Size> {
  skeleton.living().filter(id => {
    (base, tip) = (skeleton.shoot(skeleton.shoot(id).parent).wood.tip, skeleton.shoot(id).wood.tip)
    not tip.length().is_finite() or tip.y <= 0.0 or goes_through(wall, base, tip)
  })
}

// Whether a straight line enters the wall's stone, by more than rounding could explain. This uses
// none of Wall's methods, so that it can check them.
pub fn goes_through(wall: Wall, from: Vec, to: Vec) -> Bool {
  if wall.side == :nowhere { return false }

  middle = (F64(wall.distance) / 10.0 + 0.35) * (if wall.side == :east { 1.0 } else { -1.0 })
  west = max(min(from.x, to.x), middle - 0.35 + 1e-9)
  east = min(max(from.x, to.x), middle + 0.35 - 1e-9)
  if west > east { return false }

  top = F64(wall.height) / 10.0 - 1e-9
  if from.x == to.x { return min(from.y, to.y) < top }
  [west, east].any(x => from.y + (to.y - from.y) * (x - from.x) / (to.x - from.x) < top)
}

pub fn saved_plan(tab: BrowserTab) -> Plan {
  json.try_decode<Plan>(tab.stored(:local, "plan") else "") else panic("no plan is saved")
}

pub fn save_drawing(tab: BrowserTab) -> List<u8> {
  saved = tab.downloads().size
  tab.click("Draw")
  tab.click("Save the ink drawing")
  expect becomes_true(5s, () => tab.downloads().size > saved)
  tab.downloads()[saved].body
}

// Whether the timeline shows the figures of this life's latest year.
pub fn shows_tally_of(tab: BrowserTab, life: Life) -> Bool {
  tally = life.years[life.age()].tally
  figures =
    tab.texts(css(".tally li")).map(text => text.cut(' ').0.replace(",", "").to_int() else -1)
  tab.texts(css(".timeline h2")) == ["Year {life.age()}"]
    and figures == [tally.grown, tally.shed, tally.broken, tally.cleared + tally.sawn.sum()]
}

// A point of the sheet, in the screen's pixels from the sheet's corner.
pub fn screen_point(tab: BrowserTab, point: Point) -> Point {
  scale = tab.bounding_box(css(".sheet")).width / sheet_width
  Point(point.x * scale, point.y * scale)
}

pub fn point_to(tab: BrowserTab, point: Point) {
  pixel = screen_point(tab, point)
  tab.point_at(css(".sheet"), pixel.x, pixel.y)
}

pub fn touch(tab: BrowserTab, point: Point, finger: Int = 1) {
  pixel = screen_point(tab, point)
  tab.finger_down(css(".sheet"), pixel.x, pixel.y, finger: finger)
}

pub fn color_of(tab: BrowserTab, canvas: Str, point: Point) -> TestColor {
  pixel = screen_point(tab, point)
  tab.color_at(css(canvas), pixel.x, pixel.y)
}
