import ../helpers/lives { grow_to, grown, level_cut, tended }
import ./cut { Cut }
import ./plain_wall { buried_shoots }
import ./plan { Events, Garden }
import ./route { route }
import ./skeleton { Skeleton }
import ./wall { Wall }

type EarlyYear = Int where 1 <= it <= 14

test "a cut leaves the years before it alone" (
  garden: Garden,
  first: EarlyYear,
  second: EarlyYear,
) {
  plan = Plan { garden, cuts: [level_cut(first, 60)] }
  uncut = grown(plan, 14)
  pruned = grown(plan.with_cut(level_cut(second, 60)), 14)
  expect pruned.years[..second] == uncut.years[..second]
}

test "a new cut keeps the years before it, and changes its own" {
  uncut = grown(Plan {}, 14)
  var life = copy uncut
  life.replan(Plan {}.with_cut(level_cut(9, 60)))
  expect life.age() == 8
  grow_to(edit life, 14)
  expect life.years[9].skeleton != uncut.years[9].skeleton
}

test "the same plan keeps every year, and another garden keeps none" {
  var life = grown(Plan {}, 14)
  life.replan(Plan {})
  expect life.age() == 14
  life.replan(Plan { garden: Garden { patience: 9 } })
  expect life.age() == 0
}

test "in a shady life, limbs are shed, each after exactly three dim years" {
  life = grown(Plan { garden: Garden { threshold: 35, patience: 3 } }, 30)
  var limbs_shed = 0
  for id, fate in life.years[30].skeleton.fates {
    if fate is not :shed { continue }
    lights =
      life.years.filter(tree => tree.skeleton.has(id)).map(tree => tree.skeleton.shoot(id).light)
    expect lights[lights.size - 4..].map(light => light < 35) == [false, true, true, true]
    limbs_shed += 1
  }

  expect limbs_shed > 20
}

test "any plan grows to eighty clear of the wall, and its tallies add up to the tree that stands" (
  plan: Plan,
  whim: u32,
) {
  set_time_limit(120s)
  life = tended(plan, whim)
  expect life.age() == 80
  var standing = 1
  for tree in life.years {
    standing += tree.tally.grown - tree.tally.shed - tree.tally.broken - tree.tally.all_sawn()
    expect tree.skeleton.living().size == standing
    (up, down) = (life.plan.wall_years.up else 0, life.plan.wall_years.down else 81)
    wall = if up <= tree.year < down { plan.garden.wall } else { Wall {} }
    expect buried_shoots(tree.skeleton, wall) == []
  }
}

// Whether a cut's line crosses a twig's route to the trunk. It's none if the line only grazes it.
fn severs(cut: Cut, skeleton: Skeleton, twig: Size) -> Bool? {
  (run, rise) = (F64(cut.to.x) - F64(cut.from.x), F64(cut.to.y) - F64(cut.from.y))
  joints = route(skeleton, twig).map(id => skeleton.shoot(id).wood.tip)
  var is_grazed = false
  for at in 1..joints.size {
    (x, y) = (joints[at].x * 100.0, joints[at].y * 100.0)
    (right, upward) = (joints[at - 1].x * 100.0 - x, joints[at - 1].y * 100.0 - y)
    (gap_x, gap_y) = (x - F64(cut.from.x), y - F64(cut.from.y))
    whole = run * upward - rise * right
    if whole == 0.0 { continue }
    along_cut = (gap_x * upward - gap_y * right) / whole
    along_shoot = (gap_x * rise - gap_y * run) / whole
    margin = 0.5 - max((along_cut - 0.5).abs(), (along_shoot - 0.5).abs())
    if margin > 1e-9 { return true }
    if margin > -1e-9 { is_grazed = true }
  }

  if is_grazed { none } else { false }
}

test "at any age, each cut takes the twigs whose route it severs, and is listed as taking those" (
  garden: Garden,
  whim: u32,
) {
  set_time_limit(120s)
  life = tended(Plan { garden }, whim)
  for year in 1..=80 {
    cuts = life.plan.cuts.filter(cut => cut.year == year)
    (found, events) = (life.plan.garden_after(year - 1), life.plan.events_in(year))
    expect life.years[year].tally.sawn.size == cuts.size
    for turn, cut in cuts {
      before =
        life.years[year - 1].next_year(found, Events { ..events, cuts: cuts[..turn] }).skeleton
      after =
        life.years[year - 1].next_year(found, Events { ..events, cuts: cuts[..turn + 1] }).skeleton
      for id in before.living() {
        if severs(cut, before, id) is some(is_severed) { expect after.has(id) != is_severed }
      }

      expect life.years[year].tally.sawn[turn] == before.living().size - after.living().size
    }
  }
}
