import ../helpers/lives {
  aim_at, cliff_with, far_high_wall, grow_to, grown, level_cut, still_view, tended, westerly,
}
import ../helpers/pictures { bounds, close_up, outline_of }
import ../tree/calendar { Year }
import ../tree/examples { Example }
import ../tree/habit { Habit }
import ../tree/plan { Plan }
import ../tree/skeleton { trunk }
import ../tree/space { origin }
import ../tree/storm { Storm }
import ../tree/wall { Side, Wall, WallYears }
import ../tree/weather { Weather }
import ./camera { ground_line }
import ./marks { sheet_height }
import ./sky { sun_point }

test "the wall is drawn where it stands, under a cap that juts out by 5 cm" {
  wall = Wall { side: :west, distance: 20, height: 30 }
  expect bounds(draw_wall(wall, close_up)[0]) == (325.0, 405.0, ground_line - 300.0)
  expect draw_wall(Wall { ..wall, side: :nowhere }, close_up).is_empty()
}

test "the wall's shade falls away from the sun" {
  wall = Wall { side: :east, distance: 20, height: 30 }
  morning = draw_wall_shade(wall, Weather { sun_angle: 45 }, close_up)
  evening = draw_wall_shade(wall, Weather { sun_angle: -45 }, close_up)
  expect bounds(morning[0]) == (500.0, 800.0, ground_line - 300.0)
  expect bounds(evening[0]) == (870.0, 1170.0, ground_line - 300.0)
}

test "a western sun is on the left, and a calm sky has no gusts" {
  expect sun_point(Weather { sun_angle: -30 }).x.round() == 330.0
  expect draw_sky(Weather { wind: 0 })[2].marks.size == 0
  expect draw_sky(Weather { wind: -40 })[2].marks.size == 10
}

test "there's one ghost for each shoot that's gone, and a winter tree has fewer marks" {
  life = grown(Plan {}, 30)
  lost = life.years[28].skeleton.fates.count(fate => fate is not :living(_))
  counts = [Style {}, Style { has_ghosts: true }, Style { has_leaves: false }].map(style => {
    draw_portrait(life, 28.0, style).sum(layer => Int(layer.marks.size))
  })

  expect lost > 0 and counts[1] == counts[0] + lost and counts[2] < counts[0]
}

test "a blank title gives way to the tree's kind and age" {
  (title, shown) = each((" ", "Oak, 3 years old"), ("Old Tom ", "Old Tom"))
  caption = draw_caption(grown(Plan {}, 3), 3, Style { title })
  expect caption.marks[0] is :lettering(text, _, _) and text == shown
}

const extreme_plans = [
  Plan {
    garden: Garden { threshold: 0, weather: Weather { sun_angle: 70, sunshine: 100, wind: 60 } },
  },
  Plan { garden: Garden { threshold: 60, patience: 1, weather: Weather { sunshine: 30 } } },
  Plan {
    garden: Garden {
      weather: Weather { sun_angle: 70, wind: -60 },
      wall: Wall { side: :west, distance: 8, height: 80 },
    },
  },
  Example.pollard.plan(),
]

test "the most extreme lives reach eighty, on the sheet and above the ground" {
  set_time_limit(120s)
  var extreme = copy extreme_plans[each(0..4)]
  extreme.garden.habit = each(Habit.all)
  life = grown(extreme, 80)
  expect draw_portrait(life, 80.0, Style { has_ghosts: true }).size > 20
  for branch in pose(life, 80.0, Camera.following(life, 80.0)) {
    expect branch.parts.all(
      part => 0.0 < part.tip.x < sheet_width and 0.0 < part.tip.y < ground_line
    )
  }
}

test "each starving tuft has three rust-colored leaves, and no other tuft has any" {
  life = grown(Plan {}, 30)
  tufts = pose(life, 30.0, close_up).flat_map(branch => branch.parts.filter(part => part.is_leafy))
  starving = tufts.count(tuft => life.years[30].skeleton.shoot(tuft.id).dim_years > 0)
  rusty = draw_leaves(tufts, :oak, 100.0, 0.0).filter(layer => layer.color == 0xb0692c)
  expect 0 < starving < tufts.size / 2 and rusty[0].marks.size == 3 * starving
}

test "an easterly's gusts are a westerly's in a mirror" {
  (left, right, _) = bounds(draw_sky(Weather { wind: 40 })[2])
  (mirror_left, mirror_right, _) = bounds(draw_sky(Weather { wind: -40 })[2])
  expect (mirror_right, mirror_left) == (left.map(x => 1200.0 - x), right.map(x => 1200.0 - x))
}

test "a felled trunk has a sawn face, and only shed limbs leave snags" {
  cut = level_cut(40, 36)
  life = grown(Plan { cuts: [cut] }, 40)
  expect [39, 40].map(year => draw_saw_marks(life.years[year], close_up)[1].marks.size) == [0, 1]
  expect [39, 40].map(year => draw_snags(life.years[year], close_up).all(it => it.marks.is_empty()))
    == [false, true]
}

// A portrait, and the camera that it would have with One scale, in a view that most trees outgrow.
fn draw_both_ways(life: Life, time: F64, style: Style) -> (List<Layer>, Camera) {
  wall = life.plan.garden_after(year_at(time)).wall
  (draw_portrait(life, time, style), Camera.showing(life, time, wall, close_up))
}

type YearsLeft = Int where 0 <= it <= 78

test "a cut at any age changes no mark of an earlier year's portrait, still or playing" (
  garden: Garden,
  whim: u32,
  style: Style,
  years_left: YearsLeft,
) {
  set_time_limit(120s)
  (uncut, year) = (tended(Plan { garden }, whim), 80 - years_left)
  cut = aim_at(uncut.years[year].skeleton, year, whim)
  pruned = grown(uncut.plan.with_cut(cut), min(year + 3, 80))
  for time in [1.0, max(F64(year) - 1.25, 1.0), F64(year - 1)] {
    expect draw_both_ways(pruned, time, style) == draw_both_ways(uncut, time, style)
  }
}

// Replans a life that has been grown, as the page does, and grows the other plan afresh too.
fn expect_same_before(year: Year, life: Life, other: Plan, style: Style) {
  var replanned = copy life
  replanned.replan(other)
  grow_to(edit replanned, min(year + 2, 80))
  fresh = grown(other, replanned.age())
  expect replanned.years == fresh.years and fresh.years[..year] == life.years[..year]
  for time in [1.0, max(F64(year) - 1.25, 1.0), F64(year - 1)] {
    if year > 1 {
      expect draw_both_ways(fresh, time, style) == draw_both_ways(life, time, style)
    }
  }
}

type Change = storm(Storm?) | up(Year?) | down(Year?)

test "a change to a storm or the wall's years changes no earlier year, or mark of its portrait" (
  garden: Garden,
  whim: u32,
  style: Style,
  change: Change,
  years_left: Year,
) {
  set_time_limit(120s)
  life = tended(Plan { garden }, whim)
  var other = copy life.plan
  (up, down) = (other.wall_years.up, other.wall_years.down)
  first = match change {
    :storm(storm) => {
      year = other.storms.keys().get(years_left % 4) else (81 - years_left)
      if storm is some(it) { other.storms[year] = it } else { other.storms.swap_remove(year) }
      year
    }
    :up(year) => {
      if (year else 0) >= (down else 81) { return }
      other.wall_years = WallYears { up: year, down }
      min(year else 1, up else 1)
    }
    :down(year) => {
      if (up else 0) >= (year else 81) { return }
      other.wall_years = WallYears { up, down: year }
      min(year else 80, down else 80)
    }
  }

  expect_same_before(first, life, other, style)
}

test "Sea cliff keeps its own portraits until a wall goes up, and has none once it's down" {
  set_time_limit(120s)
  wall = Wall { side: each(Side.west, :east), distance: 30, height: 50 }
  (open, walled) = (grown(Example.cliff.plan(), 39), grown(cliff_with(wall, up: 40, down: 42), 42))
  for year in 1..=39 {
    expect draw_portrait(walled, F64(year), Style {}) == draw_portrait(open, F64(year), Style {})
  }

  stone = draw_wall(wall, close_up)[0].color
  expect [39.0, 40.0, 41.0, 42.0].map(
    time => draw_portrait(walled, time, Style {}).any(it => it.color == stone)
  ) == [false, true, true, false]
}

test "the caption fits under the grass with room to spare, however many storms there are" {
  set_time_limit(120s)
  weather = Weather { sun_angle: -70, sunshine: 100, wind: 60 }
  var plan = Plan {
    garden: Garden { weather, wall: Wall { side: :west }, threshold: 20 },
    cuts: Example.pollard.plan().cuts,
    wall_years: WallYears { up: 10, down: 60 },
  }

  for year in reverse 1..=80 by each(1, 20, 30) { plan.storms[year] = westerly(160) }
  life = grown(plan, 80)
  for year in 1..=80 {
    for mark in draw_caption(life, year, Style {}).marks {
      :lettering(text, center, size) = mark else panic("a caption is all lettering")

      // An italic letter is under half as wide as its size, on average.
      expect F64(text.char_count()) * size / 2.0 < sheet_width - 80.0
      expect ground_line + 25.0 < center.y - size and center.y + size / 2.0 < sheet_height
    }
  }
}

test "any tree's portrait inks every living shoot, in strokes that each start on their parent" (
  garden: Garden,
  whim: u32,
  years_left: YearsLeft,
) {
  set_time_limit(120s)
  (life, year) = (tended(Plan { garden }, whim), 80 - years_left)
  (skeleton, camera) = (life.years[year].skeleton, Camera.following(life, F64(year)))
  branches = pose(life, F64(year), camera)
  expect branches.flat_map(it => it.parts.map(part => part.id)).sorted() == skeleton.living()

  layers = draw_portrait(life, F64(year), Style { has_leaves: false })
  wood = layers.first_where(it => it.color == ink and it.opacity == 1.0) else panic("no wood")
  expect wood.marks.size == branches.size
  for at, branch in branches {
    outline = outline_of(wood.marks[at])
    (first, last) = (branch.parts[0].id, branch.parts[branch.parts.size - 1].id)
    fork = if first == trunk {
      origin
    } else {
      skeleton.shoot(skeleton.shoot(first).parent).wood.tip
    }

    // An outline goes out along one side of its branch, joint by joint, and back along the other.
    joints = branch.parts.size + 1
    expect outline.size == 2 * joints
    expect spans(outline[0], outline[outline.size - 1], camera.point(fork))
    expect spans(outline[joints - 1], outline[joints], camera.point(skeleton.shoot(last).wood.tip))
  }
}

fn spans(left: Point, right: Point, middle: Point) -> Bool {
  left.toward(right, 0.5).distance_to(middle) < 1e-6
}

// Changes if any layer has another color, or any mark moves by a thousandth of a unit.
fn fingerprint(layers: [Layer]) -> u32 {
  var mixed: u32 = 0
  for layer in layers {
    for figure in [F64(layer.color), layer.opacity] + layer.marks.flat_map(figures_of) {
      mixed = mixed *% 1_000_003 +% u32.wrap(Int((figure * 1e3).round()))
    }
  }

  mixed
}

fn figures_of(mark: Mark) -> List<F64> {
  match mark {
    :line(points, width) => points.flat_map(point => [point.x, point.y]) + [width]
    :shape(outline) | :blot(outline) => outline.flat_map(point => [point.x, point.y])
    :dab(center, size) | :lettering(_, center, size) => [center.x, center.y, size]
  }
}

test "the examples have the portraits that they did before there was One scale" {
  set_time_limit(120s)
  (example, known) = each(
    (Example.farm, 0x0eeabbc0),
    (Example.cliff, 0x87eacb77),
    (Example.courtyard, 0x5110aefa),
    (Example.pollard, 0xf7baacca),
    (Example.survivor, 0xbd13c076),
  )

  (life, style) = (grown(example.plan(), 80), Style { has_ghosts: true })
  layers = [1.0, 20.0, 44.5, 80.0].flat_map(time => draw_portrait(life, time, style))
  expect fingerprint(layers) == known
}

test "at one scale, Hill farm's wall, gardener and foot stay put, and it doubles in height" {
  set_time_limit(120s)
  life = grown(Example.farm.plan(), 80)
  still = still_view(life)
  setting = draw_setting(life.plan.garden, none, still, Style {})
  var heights = List<F64>()
  for time in [1.0, 20.0, 40.0, 80.0] {
    portrait = draw_portrait(life, time, Style {}, still: still)
    expect portrait[..setting.size] == setting
    wood = portrait.first_where(it => it.color == ink and it.opacity == 1.0) else panic("no wood")
    stem = outline_of(wood.marks[0])
    expect spans(stem[0], stem[stem.size - 1], Point(still.foot, ground_line))
    heights.push(ground_line - (bounds(wood).2 else ground_line))
  }

  expect (heights[1] / heights[3]).is_near(6.0 / 11.7, 0.01)
}

test "at one scale too, a cut, a storm or the wall's years change no earlier portrait" {
  set_time_limit(120s)
  (farm, cliff) = (Example.farm.plan(), Example.cliff.plan())
  wall_in_40 = cliff_with(far_high_wall, up: 40)
  (one, other) = each(
    (farm, farm.with_cut(level_cut(40, 260))),
    (farm, farm.with_storm(40, westerly(160))),
    (farm, Plan { ..farm, wall_years: WallYears { down: 40 } }),
    (cliff, wall_in_40),
    (wall_in_40, cliff_with(far_high_wall, up: 70)),
  )

  portraits = [one, other].map(plan => {
    life = grown(plan, 80)
    still = still_view(life)
    [1.0, 38.5, 39.0, 40.0].map(time => draw_portrait(life, time, Style {}, still: still))
  })

  expect portraits[0][..3] == portraits[1][..3] and portraits[0][3] != portraits[1][3]
}
