import ./cut { Spot }
import ./plan { Garden }

type EarlyYear = Int where 1 <= it <= 14

fn grown(take life: Life, age: Int) -> Life {
  while life.age() < age { life.grow() }
  life
}

fn topping(year: EarlyYear) -> Cut {
  Cut { year, from: Spot { x: -900, y: 60 }, to: Spot { x: 900, y: 60 } }
}

test "a cut leaves the years before it alone" (
  garden: Garden,
  first: EarlyYear,
  second: EarlyYear,
) {
  plan = Plan { garden, cuts: [topping(first)] }
  uncut = grown(Life(plan), 14)
  pruned = grown(Life(plan.with_cut(topping(second))), 14)
  expect pruned.years[..second] == uncut.years[..second]
}

test "a new cut keeps the years before it, and changes its own" {
  uncut = grown(Life(Plan {}), 14)
  var life = uncut
  life.replan(Plan {}.with_cut(topping(9)))
  expect life.age() == 8
  expect grown(life, 14).years[9].skeleton != uncut.years[9].skeleton
}

test "the same plan keeps every year, and another garden keeps none" {
  var life = grown(Life(Plan {}), 14)
  life.replan(Plan {})
  expect life.age() == 14
  life.replan(Plan { garden: Garden { patience: 9 } })
  expect life.age() == 0
}

test "in a shady life, limbs are shed, each after exactly three dim years" {
  life = grown(Life(Plan { garden: Garden { threshold: 35, patience: 3 } }), 30)
  var limbs_shed = 0
  for id, fate in life.years[30].skeleton.fates {
    if fate is not :shed { continue }
    lights =
      life.years.filter(tree => tree.skeleton.has(id)).map(tree => tree.skeleton.shoot(id).light)
    expect lights[lights.size - 4..].map(light => light < 35) == [false, true, true, true]
    limbs_shed += 1
  }

  expect limbs_shed > 20
}

test "any plan grows, and its tallies add up to the tree that stands" (plan: Plan) {
  life = grown(Life(plan), 14)
  net = life.years.sum(tree => tree.tally.grown - tree.tally.shed - tree.tally.sawn.sum())
  expect life.years[14].skeleton.living().size == 1 + net
}
