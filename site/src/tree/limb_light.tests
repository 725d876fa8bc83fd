import ../helpers/lives { grown, level_cut, tended }
import ../words { describe_limb }
import ./buds { find_buds, find_tufts }
import ./calendar { Year }
import ./climate { Climate }
import ./examples { Example }
import ./extent { extent_of }
import ./habit { Habit }
import ./life { Life }
import ./plain_light { PlainLight, leafy_shoots }
import ./plan { Events, Garden, Plan }
import ./route { route }
import ./skeleton { Skeleton, Wood, trunk }
import ./space { Vec, up }
import ./tree { Tree }
import ./wall { Wall }
import ./weather { Weather }

// Each of these sheds a limb after 4 years below 33%.
const farm = Example.farm.plan().garden
const open_farm = Garden { ..farm, wall: Wall {} }
const walled_willow = Garden { ..farm, habit: :willow }
const open_willow = Garden { ..open_farm, habit: :willow }
const calm_willow = Garden { ..open_willow, weather: Weather { ..farm.weather, wind: 0 } }

data Spread { darkest: Int = 100, brightest: Int = 0 }

// What stands when the light is measured in the year after this tree's, and the climate around it.
fn next_spring(tree: Tree, garden: Garden) -> (Skeleton, Climate) {
  var skeleton = copy tree.skeleton
  skeleton.shed(garden.patience)
  climate = Climate(garden.weather, garden.wall, find_tufts(skeleton, tree.year + 1))
  (skeleton, climate)
}

// The light on each limb's darkest and brightest shoot, by id, in the year after this tree's.
fn next_spreads(tree: Tree, garden: Garden) -> List<Spread> {
  (skeleton, climate) = next_spring(tree, garden)
  var spreads = List.filled(skeleton.fates.size, Spread {})
  for id in reverse skeleton.living() {
    light = climate.light_at(skeleton.shoot(id).wood.tip).amount
    (darkest, brightest) = (min(spreads[id].darkest, light), max(spreads[id].brightest, light))
    for limb in [id, skeleton.shoot(id).parent] {
      spreads[limb].darkest = min(spreads[limb].darkest, darkest)
      spreads[limb].brightest = max(spreads[limb].brightest, brightest)
    }
  }

  spreads
}

fn expect_true_readings(life: Life) {
  for year in 1..=life.age() {
    for id, spread in next_spreads(life.years[year - 1], life.plan.garden_after(year - 1)) {
      :living(shoot) = life.years[year].skeleton.fates[id] else continue
      expect spread.darkest <= shoot.light <= spread.brightest
    }

    expect_true_first_readings(life, year)
  }
}

// Each of a year's new shoots has the light that reached the place where its twig set out.
fn expect_true_first_readings(life: Life, year: Int) {
  (standing, climate) = next_spring(life.years[year - 1], life.plan.garden_after(year - 1))
  skeleton = life.years[year].skeleton
  for id in skeleton.living().filter(it => not standing.has(it)) {
    var source = id
    while not standing.has(source) { source = skeleton.shoot(source).parent }
    expect skeleton.shoot(id).light == climate.light_at(standing.shoot(source).wood.tip).amount
  }
}

test "in any garden, pruned or not, every limb reads light that reaches it" (
  garden: Garden,
  height: u8?,
  whim: u32,
) {
  set_time_limit(120s)
  var plan = Plan { garden }
  if height is some(y) { plan.cuts.push(level_cut(12, y)) }
  expect_true_readings(tended(plan, whim))
}

// Twigs only droop to the grass late in life, and these gardens are sure to have some.
test "every habit's limbs read true for all eighty years" {
  set_time_limit(120s)
  expect_true_readings(grown(Plan { garden: Garden { ..farm, habit: each(Habit.all) } }, 80))
}

// The checks above take the program's figure for the light at a shoot. This compares that with the
// plain model's, and then each limb's recorded light with the exact figure that it should be.
fn expect_modeled_light(life: Life, year: Int) {
  (garden, before) = (life.plan.garden_after(year - 1), life.years[year - 1])
  (standing, climate) = next_spring(before, garden)
  model = PlainLight(standing, garden, year)
  var lights = List.filled(standing.fates.size, 0)
  for id in standing.living() {
    tip = standing.shoot(id).wood.tip
    lights[id] = climate.light_at(tip).amount
    expect (F64(lights[id]) - model.at(tip)).abs() < 0.5 + 1e-9
  }

  season = Season { year, seed: garden.seed, nature: garden.habit.nature(), climate }
  wounds = before.scars.filter(
    scar => scar.cause != :shade and scar.year >= year - 2 and standing.has(scar.on)
  )
  buds = find_buds(standing, season, wounds.map(scar => scar.on))
  measured = buds.map(bud => bud.shoot) + leafy_shoots(standing, year)
  readings = gather_by_limb(standing, measured, lights)
  for id in standing.living() {
    :living(shoot) = life.years[year].skeleton.fates[id] else continue
    expect shoot.light == readings[id].max()
  }
}

// For each limb, by id, the light on each of these shoots that's part of it.
fn gather_by_limb(skeleton: Skeleton, shoots: [Size], lights: [Int]) -> List<List<Int>> {
  var limbs = List.filled(skeleton.fates.size, List<Int>())
  for shoot in shoots {
    for limb in route(skeleton, shoot) { limbs[limb].push(lights[shoot]) }
  }

  limbs
}

test "in any garden and any year, every shoot and limb has the light that the plain model gives" (
  garden: Garden,
  whim: u32,
  year: Year,
) {
  set_time_limit(120s)
  life = tended(Plan { garden }, whim)

  // Generated numbers tend to be small, so this counts back from the last year too.
  for age in [year, 81 - year] { expect_modeled_light(life, age) }
}

test "the examples have the plain model's light in every one of their years" {
  set_time_limit(300s)
  life = grown(each(Example.all).plan(), 80)
  for year in 1..=80 { expect_modeled_light(life, year) }
}

test "an old oak's bare wood that bows out past all its leaves has the plain model's light" {
  garden = Garden { weather: Weather { sun_angle: -70, sunshine: 100 }, threshold: 55, patience: 1 }
  expect_modeled_light(grown(Plan { garden }, 76), 76)
}

test "a cedar with a tuft that's a hair short of the wall has the plain model's light" {
  weather = Weather { sun_angle: 1, sunshine: 1, wind: 5 }
  wall = Wall { side: :east, distance: 10, height: 64 }
  garden = Garden { seed: 4, habit: :cedar, weather, wall, threshold: 0, patience: 1 }
  expect_modeled_light(grown(Plan { garden }, 80), 80)
}

// Shoot 1 hangs from a short trunk toward the grass, and is too old to bend.
fn weeping_stump() -> Tree {
  var skeleton = Skeleton(Wood { tip: up, heading: up, length: 1.0 })
  wood = Wood { tip: Vec(-0.3, 0.6, 0.0), heading: Vec(-0.6, -0.8, 0.0), length: 0.5 }
  _ = skeleton.sprout(trunk, wood, 100)
  Tree { year: 20, skeleton }
}

test "a limb that hangs toward the grass in open sun reads all of it, and stays" {
  garden = Garden { ..open_farm, weather: Weather { sunshine: 20 } }
  var tree = weeping_stump()
  for _ in 0..6 {
    tree = tree.next_year(garden, Events {})
    expect (tree.skeleton.shoot(1).light, tree.skeleton.shoot(1).dim_years) == (56, 0)
    expect tree.tally.grown == 0
  }
}

test "a limb that hangs toward the grass in the wall's shadow starves for four years, and falls" {
  var tree = weeping_stump()
  for years in 1..=4 {
    tree = tree.next_year(farm, Events {})

    // The wall hides the sun, and two fifths of the sky's 45%.
    expect (tree.skeleton.shoot(1).light, tree.skeleton.shoot(1).dim_years) == (27, years)
  }

  expect tree.next_year(farm, Events {}).skeleton.fates[1] is :shed
}

test "a limb goes by its buds and its leaves, and not by its bare wood" {
  // Close to this wall a shoot gets 27%, and far from it 100%.
  wall = Wall { side: :west, distance: 10, height: 50 }
  climate = Climate(Weather { sun_angle: -60, sunshine: 100 }, wall, [])
  season = Season { year: 20, seed: 1, nature: Habit.oak.nature(), climate }
  (shade, sun, down) = (Vec(0.0, 1.0, 0.0), Vec(20.0, 1.0, 0.0), Vec(0.0, -1.0, 0.0))

  // Twigs 2 and 3 hang from the bare shoot 1, which is in the sun. Only twig 4 has a bud.
  (second, lights) = each((sun, [100, 100, 100, 27, 27]), (shade, [27, 27, 27, 27, 27]))
  var skeleton = Skeleton(Wood { tip: shade, heading: up, length: 1.0 })
  for (parent, tip, heading) in [
    (0, sun, down),
    (1, second, down),
    (1, shade, down),
    (0, shade, up),
  ] {
    _ = skeleton.sprout(parent, Wood { tip, heading, length: 1.0 }, 100)
  }

  expect limb_lights(skeleton, find_buds(skeleton, season, []), season) == lights
}

// Where the shoot with this id ends, if none is to shade another.
fn apart(id: Int) -> Vec { Vec(0.25 + 3.0 * F64(id), 1.25, 0.0) }

// Shoot 1 is bare, and the twigs on it are numbered from 2. One that points down has no bud.
fn limb_with_twigs(headings: [Vec]) -> Skeleton {
  var skeleton = Skeleton(Wood { tip: apart(trunk), heading: up, length: 1.0 })
  limb = skeleton.sprout(trunk, Wood { tip: apart(1), heading: up, length: 1.0 }, 100)
  for at, heading in headings {
    _ = skeleton.sprout(limb, Wood { tip: apart(at + 2), heading, length: 1.0 }, 100)
  }

  skeleton
}

// Records a year in which those twigs get these lights, and the threshold is 35%.
fn shine_on_twigs(edit skeleton: Skeleton, lights: [Percent]) {
  // With this much sun, whole tufts give each light that the tests ask for.
  weather = Weather { sunshine: 97 }
  var tufts = List<Vec>()
  for at, light in lights {
    tip = apart(at + 2)
    while Climate(weather, Wall {}, tufts).light_at(tip).amount > light { tufts.push(tip) }
  }

  climate = Climate(weather, Wall {}, tufts)
  season = Season { year: 20, seed: 1, nature: Habit.oak.nature(), climate }
  skeleton.record_light(limb_lights(skeleton, find_buds(skeleton, season, []), season), 35)
  expect skeleton.living()[2..].map(id => skeleton.shoot(id).light) == lights
}

test "a limb stays with its one bright twig, when its two dim ones fall" {
  var skeleton = limb_with_twigs([up, up, up])
  for _ in 0..4 {
    shine_on_twigs(edit skeleton, [80, 10, 10])
    expect skeleton.shoot(1).light == 80
    skeleton.shed(4)
  }

  expect skeleton.living() == [trunk, 1, 2]
}

test "a limb with a dim bud goes by the brighter leaves of a twig that has none" {
  (leaves, dim_years) = each((70, 0), (35, 0), (34, 1))
  var skeleton = limb_with_twigs([up, Vec(0.0, -1.0, 0.0)])
  shine_on_twigs(edit skeleton, [10, leaves])
  expect (skeleton.shoot(1).light, skeleton.shoot(1).dim_years) == (leaves, dim_years)
}

test "an oak that needs a lot of light never loses its crown, and grows tall" {
  set_time_limit(120s)
  life = grown(Plan { garden: Garden { ..open_farm, threshold: each(55, 60) } }, 80)
  for year in 1..=80 {
    standing = life.years[year - 1].skeleton.living().size
    if standing > 50 { expect 2 * life.years[year].tally.shed < standing }
  }

  expect extent_of(life.years[80].skeleton).height > 10.0
}

test "an oak's low limb in the sun is never called starving, and stays" {
  (life, limb) = (grown(Plan { garden: Garden { ..open_farm, seed: 106 } }, 26), 534)
  start = life.years[25].skeleton.shoot(limb).wood.tip
  expect "{start.x.to_fixed(1)} east, {start.y.to_fixed(1)} up" == "2.1 east, 1.0 up"
  for year in 22..=25 {
    expect life.years[year].skeleton.shoot(limb).light > 40
    expect describe_limb(life, year, limb).ends_with("of full light.")
  }

  expect life.years[26].skeleton.has(limb)
}

test "a willow sheds no limb that was lately all in the light, and keeps none that stayed dark" {
  set_time_limit(120s)
  garden = each(calm_willow, open_willow, walled_willow)
  life = grown(Plan { garden }, 80)
  spreads = life.years.map(tree => next_spreads(tree, garden))
  var wrongly_shed = 0, wrongly_kept = 0, starved = 0
  for year in 5..=80 {
    for id in life.years[year - 5].skeleton.living() {
      if not life.years[year - 1].skeleton.has(id) { continue }
      last_four = spreads[year - 5..year - 1].map(limbs => limbs[id])
      fate = life.years[year].skeleton.fates[id]
      if fate is :shed and last_four.any(spread => spread.darkest >= 33) { wrongly_shed += 1 }
      if last_four.all(spread => spread.brightest < 33) {
        if fate is :living(_) { wrongly_kept += 1 } else { starved += 1 }
      }
    }
  }

  expect (wrongly_shed, wrongly_kept) == (0, 0)
  expect starved > 500
}
