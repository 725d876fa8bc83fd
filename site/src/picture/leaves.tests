import ../helpers/lives { grown }
import ../helpers/pictures { close_up }
import ../tree/plan { Garden, Plan }
import ../tree/weather { Weather }
import ./camera { Camera, ground_line }
import ./pose { pose }

fn is_on(part: Part, point: Point) -> Bool {
  part.base.distance_to(point) + point.distance_to(part.tip) - part.base.distance_to(part.tip)
    < 1e-6
}

test "each of a seedling's leaves starts on its wood, and clear of the ground" {
  // In the darker garden it never grows.
  garden = Garden {
    habit: each(Habit.all),
    threshold: each(30, 60),
    weather: Weather { sunshine: 10 },
  }

  life = grown(Plan { garden }, 6)
  for year in 1..=6 {
    camera = Camera.following(life, F64(year))
    tufts = pose(life, F64(year), camera).flat_map(it => it.parts.filter(part => part.is_leafy))
    leaves = draw_leaves(tufts, garden.habit, camera.scale, 0.75).flat_map(layer => layer.marks)
    expect leaves.size == 3 * tufts.size > 0
    for leaf in leaves {
      :shape([start, ..]) = leaf else panic("a leaf is a shape")
      expect tufts.any(tuft => is_on(tuft, start)) and start.y < ground_line - 10.0
    }
  }
}

test "each starving tuft has three rust-colored leaves, and no other tuft has any" {
  life = grown(Plan {}, 30)
  tufts = pose(life, 30.0, close_up).flat_map(branch => branch.parts.filter(part => part.is_leafy))
  starving = tufts.count(tuft => life.years[30].skeleton.shoot(tuft.id).dim_years > 0)
  rusty = draw_leaves(tufts, :oak, 100.0, 0.0).filter(layer => layer.color == 0xb0692c)
  expect 0 < starving < tufts.size / 2 and rusty[0].marks.size == 3 * starving
}
