// Whatever she plans for a year, the portraits of the years before it stay as they were.
import ../helpers/lives {
  YearsLeft, aim_at, cliff_with, far_high_wall, grow_to, grown, level_cut, still_view, tended,
  westerly,
}
import ../helpers/pictures { close_up }
import ../tree/calendar { Year, year_at }
import ../tree/examples { Example }
import ../tree/life { Life }
import ../tree/plan { Garden, Plan }
import ../tree/storm { Storm }
import ../tree/wall { Side, Wall, WallYears }
import ./camera { Camera }
import ./marks { Layer }
import ./masonry { draw_wall }
import ./portrait { Style, draw_portrait }

// A portrait, and the camera that it would have with One scale, in a view that most trees outgrow.
fn draw_both_ways(life: Life, time: F64, style: Style) -> (List<Layer>, Camera) {
  wall = life.plan.garden_after(year_at(time)).wall
  (draw_portrait(life, time, style), Camera.showing(life, time, wall, close_up))
}

test "a cut at any age changes no mark of an earlier year's portrait, still or playing" (
  garden: Garden,
  whim: u32,
  style: Style,
  years_left: YearsLeft,
) {
  set_time_limit(120s)
  (uncut, year) = (tended(Plan { garden }, whim), 80 - years_left)
  cut = aim_at(uncut.years[year].skeleton, year, whim)
  pruned = grown(uncut.plan.with_cut(cut), min(year + 3, 80))
  for time in [1.0, max(F64(year) - 1.25, 1.0), F64(year - 1)] {
    expect draw_both_ways(pruned, time, style) == draw_both_ways(uncut, time, style)
  }
}

// Replans a life that has been grown, as the page does, and grows the other plan afresh too.
fn expect_same_before(year: Year, life: Life, other: Plan, style: Style) {
  var replanned = copy life
  replanned.replan(other)
  grow_to(edit replanned, min(year + 2, 80))
  fresh = grown(other, replanned.age())
  expect replanned.years == fresh.years and fresh.years[..year] == life.years[..year]
  for time in [1.0, max(F64(year) - 1.25, 1.0), F64(year - 1)] {
    if year > 1 {
      expect draw_both_ways(fresh, time, style) == draw_both_ways(life, time, style)
    }
  }
}

type Change = storm(Storm?) | up(Year?) | down(Year?)

test "a change to a storm or the wall's years changes no earlier year, or mark of its portrait" (
  garden: Garden,
  whim: u32,
  style: Style,
  change: Change,
  years_left: Year,
) {
  set_time_limit(120s)
  life = tended(Plan { garden }, whim)
  var other = copy life.plan
  (up, down) = (other.wall_years.up, other.wall_years.down)
  first = match change {
    :storm(storm) => {
      year = other.storms.keys().get(years_left % 4) else (81 - years_left)
      if storm is some(it) { other.storms[year] = it } else { other.storms.swap_remove(year) }
      year
    }
    :up(year) => {
      if (year else 0) >= (down else 81) { return }
      other.wall_years = WallYears { up: year, down }
      min(year else 1, up else 1)
    }
    :down(year) => {
      if (up else 0) >= (year else 81) { return }
      other.wall_years = WallYears { up, down: year }
      min(year else 80, down else 80)
    }
  }

  expect_same_before(first, life, other, style)
}

test "Sea cliff keeps its own portraits until a wall goes up, and has none once it's down" {
  set_time_limit(120s)
  wall = Wall { side: each(Side.west, :east), distance: 30, height: 50 }
  (open, walled) = (grown(Example.cliff.plan(), 39), grown(cliff_with(wall, up: 40, down: 42), 42))
  for year in 1..=39 {
    expect draw_portrait(walled, F64(year), Style {}) == draw_portrait(open, F64(year), Style {})
  }

  stone = draw_wall(wall, close_up)[0].color
  expect [39.0, 40.0, 41.0, 42.0].map(
    time => draw_portrait(walled, time, Style {}).any(it => it.color == stone)
  ) == [false, true, true, false]
}

test "at one scale too, a cut, a storm or the wall's years change no earlier portrait" {
  set_time_limit(120s)
  (farm, cliff) = (Example.farm.plan(), Example.cliff.plan())
  wall_in_40 = cliff_with(far_high_wall, up: 40)
  (one, other) = each(
    (farm, farm.with_cut(level_cut(40, 260))),
    (farm, farm.with_storm(40, westerly(160))),
    (farm, Plan { ..farm, wall_years: WallYears { down: 40 } }),
    (cliff, wall_in_40),
    (wall_in_40, cliff_with(far_high_wall, up: 70)),
  )

  portraits = [one, other].map(plan => {
    life = grown(plan, 80)
    still = still_view(life)
    [1.0, 38.5, 39.0, 40.0].map(time => draw_portrait(life, time, Style {}, still: still))
  })

  expect portraits[0][..3] == portraits[1][..3] and portraits[0][3] != portraits[1][3]
}
