import ../helpers/lives { grown }
import ../picture/portrait { Style, draw_portrait }
import ./cut { shoots_doomed }
import ./habit { Habit }
import ./outcomes { cut_outcomes }
import ./plan { Events, Garden, Plan }

test "a cut that's aimed at a shoot always takes it" {
  skeleton = grown(Plan { garden: Garden { habit: each(Habit.all) } }, 16).years[16].skeleton
  for id in skeleton.living() {
    target = shoot_near(skeleton, Vec { ..skeleton.shoot(id).wood.tip, z: 0.0 }, 1.0) else never
    expect shoots_doomed(skeleton, [cut_across(skeleton, target, 16)]).has(target)
  }

  expect shoot_near(skeleton, Vec(20.0, 1.0, 0.0), 1.0) is none
}

test "a trim's line is a third of the way in, and a side trim's is at least 30 cm from the foot" {
  extent = Extent { west: 0.0, east: 6.0, height: 9.0 }
  expect Trim.top.cut(extent, 5)
    == Cut { year: 5, from: Spot { x: -50, y: 600 }, to: Spot { x: 650, y: 600 } }
  expect Trim.east.cut(extent, 5).to == Spot { x: 400, y: 950 }
  expect Trim.west.cut(extent, 5).to == Spot { x: -30, y: 950 }
}

test "a year with six hundred snips doesn't hang the page" {
  uncut = grown(Plan {}, 80)
  skeleton = uncut.years[80].skeleton
  cuts = skeleton.living().reversed()[..600].map(id => cut_across(skeleton, id, 80))
  expect uncut.years[79].next_year(uncut.plan.garden, Events { cuts }).tally.sawn.size == 600
}

// This sets no time limit, since it relies on the limit that a test otherwise has on its steps.
test "a thousand cuts can be grown, listed and drawn, however they're spread over the years" {
  (uncut, years) = (grown(Plan {}, 80), each(1, 4, 60))
  cuts = List.filled_by(1000, index => {
    year = 80 - index % years
    skeleton = uncut.years[year].skeleton
    cut_across(skeleton, skeleton.living().reversed()[index / years], year)
  })

  life = grown(Plan { cuts }, 80)
  expect cut_outcomes(life.plan, life).count(outcome => outcome.shoots is not none) == 1000
  expect draw_portrait(life, 80.0, Style { has_ghosts: true }).size > 20
}
