import ../helpers/lives { YearsLeft, grown, still_view, tended, westerly }
import ../helpers/pictures { bounds, outline_of }
import ../tree/examples { Example }
import ../tree/habit { Habit }
import ../tree/plan { Plan }
import ../tree/skeleton { trunk }
import ../tree/space { origin }
import ../tree/wall { Wall, WallYears }
import ../tree/weather { Weather }
import ./camera { ground_line }
import ./marks { sheet_height }

test "there's one ghost for each shoot that's gone, and a winter tree has fewer marks" {
  life = grown(Plan {}, 30)
  lost = life.years[28].skeleton.fates.count(fate => fate is not :living(_))
  counts = [Style {}, Style { has_ghosts: true }, Style { has_leaves: false }].map(style => {
    draw_portrait(life, 28.0, style).sum(layer => Int(layer.marks.size))
  })

  expect lost > 0 and counts[1] == counts[0] + lost and counts[2] < counts[0]
}

test "a blank title gives way to the tree's kind and age" {
  (title, shown) = each((" ", "Oak, 3 years old"), ("Old Tom ", "Old Tom"))
  caption = draw_caption(grown(Plan {}, 3), 3, Style { title })
  expect caption.marks[0] is :lettering(text, _, _) and text == shown
}

const extreme_plans = [
  Plan {
    garden: Garden { threshold: 0, weather: Weather { sun_angle: 70, sunshine: 100, wind: 60 } },
  },
  Plan { garden: Garden { threshold: 60, patience: 1, weather: Weather { sunshine: 30 } } },
  Plan {
    garden: Garden {
      weather: Weather { sun_angle: 70, wind: -60 },
      wall: Wall { side: :west, distance: 8, height: 80 },
    },
  },
  Example.pollard.plan(),
]

test "the most extreme lives reach eighty, on the sheet and above the ground" {
  set_time_limit(120s)
  var extreme = copy extreme_plans[each(0..4)]
  extreme.garden.habit = each(Habit.all)
  life = grown(extreme, 80)
  expect draw_portrait(life, 80.0, Style { has_ghosts: true }).size > 20
  for branch in pose(life, 80.0, Camera.following(life, 80.0)) {
    expect branch.parts.all(
      part => 0.0 < part.tip.x < sheet_width and 0.0 < part.tip.y < ground_line
    )
  }
}

test "the caption fits under the grass with room to spare, however many storms there are" {
  set_time_limit(120s)
  weather = Weather { sun_angle: -70, sunshine: 100, wind: 60 }
  var plan = Plan {
    garden: Garden { weather, wall: Wall { side: :west }, threshold: 20 },
    cuts: Example.pollard.plan().cuts,
    wall_years: WallYears { up: 10, down: 60 },
  }

  for year in reverse 1..=80 by each(1, 20, 30) { plan.storms[year] = westerly(160) }
  life = grown(plan, 80)
  for year in 1..=80 {
    for mark in draw_caption(life, year, Style {}).marks {
      :lettering(text, center, size) = mark else panic("a caption is all lettering")

      // An italic letter is under half as wide as its size, on average.
      expect F64(text.char_count()) * size / 2.0 < sheet_width - 80.0
      expect ground_line + 25.0 < center.y - size and center.y + size / 2.0 < sheet_height
    }
  }
}

test "any tree's portrait inks every living shoot, in strokes that each start on their parent" (
  garden: Garden,
  whim: u32,
  years_left: YearsLeft,
) {
  set_time_limit(120s)
  (life, year) = (tended(Plan { garden }, whim), 80 - years_left)
  (skeleton, camera) = (life.years[year].skeleton, Camera.following(life, F64(year)))
  branches = pose(life, F64(year), camera)
  expect branches.flat_map(it => it.parts.map(part => part.id)).sorted() == skeleton.living()

  layers = draw_portrait(life, F64(year), Style { has_leaves: false })
  wood = layers.first_where(it => it.color == ink and it.opacity == 1.0) else panic("no wood")
  expect wood.marks.size == branches.size
  for at, branch in branches {
    outline = outline_of(wood.marks[at])
    (first, last) = (branch.parts[0].id, branch.parts[branch.parts.size - 1].id)
    fork = if first == trunk {
      origin
    } else {
      skeleton.shoot(skeleton.shoot(first).parent).wood.tip
    }

    // An outline goes out along one side of its branch, joint by joint, and back along the other.
    joints = branch.parts.size + 1
    expect outline.size == 2 * joints
    expect spans(outline[0], outline[outline.size - 1], camera.point(fork))
    expect spans(outline[joints - 1], outline[joints], camera.point(skeleton.shoot(last).wood.tip))
  }
}

fn spans(left: Point, right: Point, middle: Point) -> Bool {
  left.toward(right, 0.5).distance_to(middle) < 1e-6
}

// Changes if any layer has another color, or any mark moves by a thousandth of a unit.
fn fingerprint(layers: [Layer]) -> u32 {
  var mixed: u32 = 0
  for layer in layers {
    for figure in [F64(layer.color), layer.opacity] + layer.marks.flat_map(figures_of) {
      mixed = mixed *% 1_000_003 +% u32.wrap(Int((figure * 1e3).round()))
    }
  }

  mixed
}

fn figures_of(mark: Mark) -> List<F64> {
  match mark {
    :line(points, width) => points.flat_map(point => [point.x, point.y]) + [width]
    :shape(outline) | :blot(outline) => outline.flat_map(point => [point.x, point.y])
    :dab(center, size) | :lettering(_, center, size) => [center.x, center.y, size]
  }
}

test "with One scale off, the examples have their known portraits, mark for mark" {
  set_time_limit(120s)
  (example, known) = each(
    (Example.farm, 0x0eeabbc0),
    (Example.cliff, 0x87eacb77),
    (Example.courtyard, 0x5110aefa),
    (Example.pollard, 0xf7baacca),
    (Example.survivor, 0xbd13c076),
  )

  (life, style) = (grown(example.plan(), 80), Style { has_ghosts: true })
  layers = [1.0, 20.0, 44.5, 80.0].flat_map(time => draw_portrait(life, time, style))
  expect fingerprint(layers) == known
}

test "at one scale, Hill farm's wall, gardener and foot stay put, and it doubles in height" {
  set_time_limit(120s)
  life = grown(Example.farm.plan(), 80)
  still = still_view(life)
  setting = draw_setting(life.plan.garden, none, still, Style {})
  var heights = List<F64>()
  for time in [1.0, 20.0, 40.0, 80.0] {
    portrait = draw_portrait(life, time, Style {}, still: still)
    expect portrait[..setting.size] == setting
    wood = portrait.first_where(it => it.color == ink and it.opacity == 1.0) else panic("no wood")
    stem = outline_of(wood.marks[0])
    expect spans(stem[0], stem[stem.size - 1], Point(still.foot, ground_line))
    heights.push(ground_line - (bounds(wood).2 else ground_line))
  }

  expect (heights[1] / heights[3]).is_near(6.0 / 11.7, 0.01)
}
