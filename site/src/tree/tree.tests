import ../helpers/lives { grown, level_cut }
import ./cut { Cut, Spot, shoots_doomed }
import ./habit { Habit }
import ./plan { Plan }
import ./wall { Wall }
import ./weather { Weather }

fn tree_at(garden: Garden, age: Int) -> Tree { grown(Plan { garden }, age).years[age] }

fn tips(tree: Tree) -> List<Vec> {
  tree.skeleton.living().map(id => tree.skeleton.shoot(id).wood.tip)
}

// How far east of its foot the middle of the tree is.
fn lean(weather: Weather) -> F64 {
  places = tips(tree_at(Garden { weather }, 20))
  places.sum(tip => tip.x) / F64(places.size)
}

test "a tree leans with the wind, and toward the sun" {
  calm = lean(Weather {})
  expect lean(Weather { wind: -50 }) < calm - 0.5 and lean(Weather { wind: 50 }) > calm + 0.5
  expect lean(Weather { sun_angle: -70 }) < calm - 0.3
    and lean(Weather { sun_angle: 70 }) > calm + 0.3
}

test "no shoot ends in the wall or the ground, even when a gale drives it there" {
  wall = Wall { side: :east, distance: 8, height: 15 }
  places = tips(tree_at(Garden { habit: each(Habit.all), wall, weather: Weather { wind: 60 } }, 25))
  expect places.any(tip => tip.x > 1.5)
  expect places.all(tip => tip.y > 0.0 and not (0.8 < tip.x < 1.5 and tip.y < 1.5))
}

test "limbs are shed in the shade, but none if no light is too dim" {
  expect tree_at(Garden { threshold: 40 }, 25).skeleton.fates.any(fate => fate is :shed)
  expect tree_at(Garden { threshold: 0 }, 25).skeleton.fates.all(fate => fate is :living(_))
}

test "a level cut takes all that's above it, and is counted as it was foretold" {
  young = tree_at(Garden {}, 15)
  uncut = young.next_year(Garden {}, Events {})
  pruned = young.next_year(Garden {}, Events { cuts: [level_cut(16, 150), level_cut(16, 200)] })
  lost = uncut.skeleton.living().filter(id => not pruned.skeleton.has(id))
  expect tips(uncut).any(tip => tip.y > 2.0) and tips(pruned).all(tip => tip.y <= 1.5)
  expect lost == shoots_doomed(uncut.skeleton, [level_cut(16, 150)])
  expect pruned.tally.sawn == [lost.size, 0]
}

test "a cut that stops short of the tree takes nothing" {
  cut = Cut { year: 16, from: Spot { x: 900, y: 100 }, to: Spot { x: 2000, y: 100 } }
  expect tree_at(Garden {}, 15).next_year(Garden {}, Events { cuts: [cut] }).tally.sawn == [0]
}

test "a felled tree comes back from its stump" {
  var tree = tree_at(Garden {}, 15).next_year(Garden {}, Events { cuts: [level_cut(16, 36)] })
  expect tips(tree).all(tip => tip.y <= 0.36)
  for _ in 0..5 { tree = tree.next_year(Garden {}, Events {}) }
  expect tree.skeleton.living().size > 20
}

// How far the first shoot turns toward the east in the year after it grew.
fn second_year_bend(garden: Garden) -> F64 {
  heading = [1, 2].map(age => tree_at(garden, age).skeleton.shoot(1).wood.heading.x)
  heading[1] - heading[0]
}

test "an exposed shoot bends downwind, and a sheltered one hardly moves" {
  westerly = Weather { wind: 60 }
  expect second_year_bend(Garden { weather: westerly }) > 0.05
  expect second_year_bend(Garden { weather: Weather { wind: -60 } }) < -0.05
  expect second_year_bend(Garden { weather: westerly, wall: Wall { side: :west } }) < 0.02
}
