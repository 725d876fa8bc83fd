import ../helpers/lives { grown, level_cut, tended, westerly }
import ./calendar { Year }
import ./examples { Example }
import ./plain_storm { survivors_of }
import ./plan { Events, Garden, Plan }
import ./scars { Scar }
import ./skeleton { Wood }
import ./space { Vec, up }
import ./tally { Tally }
import ./tree { Tree }
import ./wall { Wall }
import ./weather { Weather }

const farm = Example.farm.plan()

test "a storm in Hill farm's fiftieth year breaks more the stronger it is, and changes no more" {
  set_time_limit(120s)
  (storm, broken) = each(
    (westerly(80), 0),
    (westerly(100), 941),
    (westerly(120), 1255),
    (Storm { from: :east, speed: 100 }, 463),
  )

  (calm, stormy) = (grown(farm, 50), grown(farm.with_storm(50, storm), 50))
  (found, left) = (calm.years[50].skeleton, stormy.years[50].skeleton)
  expect found.living().size == 2642 and left.living().size == 2642 - broken
  expect stormy.years[50].tally == Tally { grown: 144, shed: 99, broken }
  expect stormy.years[..50] == calm.years[..50]
  expect left.living().all(id => left.shoot(id) == found.shoot(id))
}

test "the strongest storm leaves a tree with no thick wood just as it would have been" {
  set_time_limit(120s)
  expect grown(farm.with_storm(10, westerly(160)), 80).years == grown(farm, 80).years
}

test "a year's storm comes before its cut, whichever was scheduled first" {
  set_time_limit(120s)
  cut = level_cut(50, 700)
  plan = farm.with_cut(cut).with_storm(50, westerly(100))
  expect plan == farm.with_storm(50, westerly(100)).with_cut(cut)
  tree = grown(plan, 50).years[50]
  expect (tree.tally.broken, tree.tally.sawn, tree.skeleton.living().size) == (941, [994], 707)
}

test "another storm in the same year replaces it, and only the years from then on are regrown" {
  var life = grown(farm.with_storm(9, westerly(100)), 14)
  life.replan(life.plan.with_storm(9, westerly(160)))
  expect life.plan == farm.with_storm(9, westerly(160)) and life.age() == 8
}

// Whether the one shoot on a stout foot snaps, with nothing to shelter it.
fn snaps_in_the_open(radius: F64, speed: Speed) -> Bool {
  var skeleton = Skeleton(Wood { tip: up, heading: up, length: 1.0, radius: 0.06 })
  _ = skeleton.sprout(
    trunk,
    Wood { tip: Vec(0.0, 2.0, 0.0), heading: up, length: 1.0, radius },
    100,
  )
  left = westerly(speed).batter(skeleton, Climate(Weather { wind: -60 }, Wall {}, []), 20)
  expect left.has(trunk)
  left.fates[1] is :broken
}

test "wood snaps from 10 cm thick, in a wind that's more than it bears and not just as much" {
  expect not snaps_in_the_open(0.0499, 160) and snaps_in_the_open(0.05, 80)

  // At 25 cm, it bears 100 km/h.
  expect not snaps_in_the_open(0.125, 100)
  expect snaps_in_the_open(0.125, 105) and snaps_in_the_open(0.1249, 100)
}

test "a broken stump sprouts just as a sawn one does" {
  set_time_limit(120s)
  broken = grown(farm.with_storm(50, westerly(120)), 50).years[50]
  sawn = broken.scars.map(it => if it.cause == :storm { Scar { ..it, cause: :saw } } else { it })
  healed = broken.scars.filter(it => it.cause != :storm)
  next = [broken.scars, sawn, healed].map(scars => {
    Tree { ..broken, scars }
      .next_year(farm.garden, Events {})
      .next_year(farm.garden, Events {}).skeleton
  })

  expect next[0] == next[1] and next[0] != next[2]
}

test "in any life, a storm takes what the plain model does, and a stronger one takes that too" (
  garden: Garden,
  whim: u32,
  storm: Storm,
  other_speed: Speed,
  years_left: Year,
) {
  set_time_limit(120s)
  year = 81 - years_left
  before = tended(Plan { garden }, whim).years[year - 1]
  calm = before.next_year(garden, Events {})
  trees = [storm.speed, other_speed].sorted().map(speed => {
    before.next_year(garden, Events { storm: Storm { ..storm, speed } })
  })

  weaker = Storm { ..storm, speed: min(storm.speed, other_speed) }
  left = survivors_of(weaker, calm.skeleton, garden.wall, year)
  expect trees[0].skeleton.living() == left
  expect trees[0].tally == Tally { ..calm.tally, broken: calm.skeleton.living().size - left.size }
  expect trees[1].skeleton.living().all(id => trees[0].skeleton.has(id))
}
