// Plans and lives for any test to use.
import random
import ../picture/camera { Camera }
import ../picture/survey { Survey }
import ../tree/calendar { Year }
import ../tree/cut { Cut, Spot }
import ../tree/examples { Example }
import ../tree/extent { extent_of }
import ../tree/life { Life }
import ../tree/plan { Garden, Plan }
import ../tree/pruning { Trim, cut_across }
import ../tree/skeleton { Skeleton }
import ../tree/space { Vec }
import ../tree/storm { Quarter, Speed, Storm }
import ../tree/wall { Wall, WallYears }
import ../tree/weather { Weather }

// Generated numbers tend to be small, so a test that wants old trees counts back from eighty.
pub type YearsLeft = Int where 0 <= it <= 78

// Nothing grows here, which keeps a test of many changes quick.
pub const dark = Plan { garden: Garden { weather: Weather { sunshine: 0 }, threshold: 60 } }

pub fn westerly(speed: Speed) -> Storm { Storm { from: :west, speed } }

// Takes off all that's above a height, in centimeters.
pub fn level_cut(year: Year, height: i16) -> Cut {
  Cut { year, from: Spot { x: -900, y: height }, to: Spot { x: 900, y: height } }
}

pub fn cliff_with(wall: Wall, up: Year? = none, down: Year? = none) -> Plan {
  garden = Garden { ..Example.cliff.plan().garden, wall }
  Plan { garden, wall_years: WallYears { up, down } }
}

// Sea cliff's view has no room for this wall.
pub const far_high_wall = Wall { side: :east, distance: 60, height: 80 }

pub fn grown(plan: Plan, age: Int) -> Life {
  var life = Life(plan)
  grow_to(edit life, age)
  life
}

pub fn grow_to(edit life: Life, age: Int) {
  while life.age() < age { life.grow() }
}

// The view that One scale holds for this life's plan.
pub fn still_view(life: Life) -> Camera {
  var survey = Survey(life)
  loop {
    if survey.camera() is some(camera) { return camera }
    survey.grow_for_a_frame()
  }
}

// Grows a plan to eighty, and adds cuts on the way, as a gardener would. A generated Cut seldom
// meets the tree, so these are aimed at it. One whim in four adds none. Most add storms too,
// and some give the wall years.
pub fn tended(plan: Plan, whim: u32) -> Life {
  var life = Life(with_hardships(plan, whim)), dice = random.new(whim)
  for year in 1..=80 {
    life.grow()
    if dice.below(40) >= whim % 4 { continue }
    for _ in 0..=dice.below(2) {
      cut = aim_at(life.years[year].skeleton, year, dice.below(1_000_000))
      life.replan(life.plan.with_cut(cut))
      life.grow()
    }
  }

  life
}

fn with_hardships(take plan: Plan, whim: u32) -> Plan {
  var dice = random.new(u64(whim) + 1)
  for _ in 0..whim % 3 * 2 {
    storm = Storm { from: Quarter.all[dice.below(2)], speed: 80 + 5 * dice.below(17) }
    plan.storms[1 + dice.below(80)] = storm
  }

  up = dice.below(80)
  down = up + 1 + dice.below(80)
  if whim % 5 > 2 {
    plan.wall_years = WallYears { up: Year.of(up), down: Year.of(down) }
  }

  plan
}

// A trim, a click on a shoot, or a stroke through the crown at any angle.
pub fn aim_at(skeleton: Skeleton, year: Year, whim: Int) -> Cut {
  var dice = random.new(u64(whim))
  (extent, living) = (extent_of(skeleton), skeleton.living())
  ends = List.filled_by(2, _ => {
    x = extent.west + (extent.east - extent.west) * dice.float()
    Spot.near(Vec(x, extent.height * dice.float(), 0.0))
  })

  match dice.below(3) {
    0 => Trim.all[dice.below(3)].cut(extent, year)
    1 => cut_across(skeleton, living[dice.below(living.size)], year)
    else => Cut { year, from: ends[0], to: ends[1] }
  }
}
