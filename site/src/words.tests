import ./helpers/lives { grown, level_cut, tended, westerly }
import ./tree/calendar { Year }
import ./tree/examples { Example }
import ./tree/plan { Garden, Plan }
import ./tree/storm { Storm }
import ./tree/wall { Wall, WallYears }
import ./tree/weather { Weather }

test "a starving limb's story counts down to the year in which it falls" {
  life = grown(Plan {}, 30)
  (before, after) = (life.years[29].skeleton, life.years[30].skeleton)
  id = before.living().first_where(it => after.fates[it] is :shed) else panic("none was shed")
  expect describe_limb(life, 25, id).ends_with("of full light.")
  expect describe_limb(life, 26, id).ends_with("It has starved for 1 year, and falls after 3 more.")
  expect describe_limb(life, 29, id).ends_with("It has starved for 4 years, and falls next year.")
}

test "the caption gives the height that's left, and the losses up to its year" {
  cut = level_cut(26, 36)
  life = grown(Plan { cuts: [cut] }, 28)
  uncut = grown(Plan {}, 26).years[26].skeleton
  (shed, sawn) = (uncut.fates.size - uncut.living().size, uncut.living().size - 1)
  expect describe_life(life, 26)
    == "It stands 0.3 m tall, and has lost {shed} shoots to shade and {sawn.with_commas()} to the saw."
  expect describe_life(life, 2).ends_with("has lost 0 shoots to shade.")
}

test "the page says why a seedling in the dark stays one" {
  weather = Weather { sun_angle: 60, sunshine: 50, wind: 10 }
  garden = Garden { weather, wall: Wall { side: :east, distance: 8, height: 80 } }
  expect describe_garden(Plan { garden }, 9)
    == "Sun 60° east on 50% of days. Wind 10 km/h westerly. A wall 8.0 m high to the east."
  expect explain_darkness(grown(Plan {}, 1), 1) is none
  expect explain_darkness(grown(Plan { garden }, 9), 9)
    == "It’s too dark to grow here. The tree gets 27% of full light, and needs 30%."
}

test "the dark isn't blamed once the wall has come down, or for what a storm did" {
  farm = Example.farm.plan()
  garden = Garden { ..farm.garden, wall: Wall { ..farm.garden.wall, distance: 16 } }
  freed = grown(Plan { garden, wall_years: WallYears { down: 20 } }, 21)
  expect [19, 20, 21].map(year => explain_darkness(freed, year) is none) == [false, true, true]

  felled =
    grown(Plan { ..farm.with_storm(20, westerly(120)), wall_years: WallYears { down: 19 } }, 20)
  expect felled.years[20].skeleton.living() == [trunk] and explain_darkness(felled, 20) is none
}

test "the caption tells of the wall's coming and going, but not before they happen" {
  (up, year, told) = each(
    (some(20), 19, ""),
    (some(20), 20, " A wall 3.5 m high to the west went up in year 20."),
    (some(20), 54, " A wall 3.5 m high to the west went up in year 20."),
    (some(20), 55, " A wall 3.5 m high to the west went up in year 20, and came down in year 55."),
    (none, 54, " A wall 3.5 m high to the west."),
    (none, 80, " A wall 3.5 m high to the west came down in year 55."),
  )

  wall_years = WallYears { up, down: 55 }
  expect describe_garden(Plan { ..Example.farm.plan(), wall_years }, year)
    == "Sun 40° west on 70% of days. Wind 45 km/h westerly.{told}"
  expect not describe_garden(Plan { wall_years }, year).contains("wall")
}

test "the caption tells of each storm so far and what it broke, and sums up four or more" {
  set_time_limit(120s)
  var plan = Example.farm.plan().with_storm(50, westerly(100))
  for year in [9, 3] {
    plan = plan.with_storm(year, Storm { from: :east, speed: 80 })
  }

  life = grown(plan.with_storm(51, westerly(80)), 51)
  expect [2, 3, 9, 50, 51].map(year => describe_storms(life, year)) == [
    none,
    "In year 3, a storm from the east at 80 km/h broke nothing.",
    "Storms broke nothing in year 3 and nothing in year 9.",
    "Storms broke nothing in year 3, nothing in year 9 and 941 shoots in year 50.",
    "4 storms came from year 3 to year 51. The worst, in year 50, broke 941 shoots.",
  ]

  harmless = grown(plan.with_storm(4, westerly(80)).with_storm(5, westerly(80)), 9)
  expect describe_storms(harmless, 9) == "4 storms came from year 3 to year 9, and broke nothing."
}

test "the caption keeps what storms broke apart from what was shed or sawn" {
  set_time_limit(120s)
  cut = level_cut(50, 700)
  farm = Example.farm.plan()
  shed = grown(farm, 50).years.sum(tree => tree.tally.shed)
  expect describe_life(grown(farm.with_cut(cut).with_storm(50, westerly(100)), 50), 50)
    .ends_with("lost {shed.with_commas()} shoots to shade, 941 to storms and 994 to the saw.")
}

// In the open this oak gets just enough light, so in some years its own leaves starve all of it.
const gloomy = Garden { weather: Weather { sunshine: 10 }, threshold: 50, patience: 3 }

test "a stump isn't blamed on the dark because the crown that was sawn off it was dim" {
  cut = level_cut(3, 36)
  life = grown(Plan { garden: gloomy, cuts: [cut] }, 3)
  expect life.years[3].skeleton.living() == [trunk]
  expect life.years[3].skeleton.shoot(trunk).light < 50
  expect explain_darkness(life, 3) is none
}

test "the foot of a starving trunk isn't said to fall" {
  life = grown(Plan { garden: gloomy }, 4)
  expect describe_limb(life, 4, trunk)
    .ends_with("It has starved for 3 years, but the foot of the trunk is never shed.")
}

test "a starving twig isn't given more years than the limb that it grows from" {
  life = grown(Plan { garden: Garden { threshold: 55 } }, 24)
  skeleton = life.years[24].skeleton
  var twigs = 0
  for id in skeleton.living() {
    limb_years = foretold(describe_limb(life, 24, skeleton.shoot(id).parent)) else continue
    expect foretold(describe_limb(life, 24, id)) is some(years) and years <= limb_years
    twigs += 1
  }

  expect twigs > 50
}

// In how many years a limb's story says that it falls.
fn foretold(story: Str) -> Int? {
  if story.contains("falls next year") { return 1 }

  rest = try story.cut_text("falls after ").1
  (rest.cut(' ').0.to_int() else panic("no number of years")) + 1
}

test "in any life, no limb falls sooner than its story says, and one that falls next year does" (
  garden: Garden,
  whim: u32,
  first: Year,
) {
  set_time_limit(120s)
  life = tended(Plan { garden }, whim)
  var eventful = life.plan.cuts.map(cut => cut.year) + life.plan.storms.keys()
  if life.plan.wall_years.up is some(year) { eventful.push(year) }
  for year in first % 8 + 1..80 by 8 {
    for id in life.years[year].skeleton.living() {
      if life.years[year].skeleton.shoot(id).dim_years == 0 { continue }
      years = foretold(describe_limb(life, year, id))
      expect (years is none) == (id == trunk)
      due = year + (years else continue)
      expect due > year
      if due == year + 1 { expect not life.years[due].skeleton.has(id) }
      if not eventful.any(it => year < it < due) {
        expect life.years[min(due - 1, 80)].skeleton.has(id)
      }
    }
  }
}
