import ../helpers/lives { cliff_with, far_high_wall, grown, still_view, tended }
import ../helpers/pictures { close_up, corners }
import ../tree/examples { Example }
import ../tree/habit { Habit }
import ../tree/plan { Garden, Plan }
import ../tree/wall { Side }
import ./bark { draw_wood }
import ./gardener { draw_gardener }
import ./marks { sheet_height }
import ./masonry { draw_wall }
import ./pose { pose }

fn shown(life: Life, time: F64, still: Camera) -> Camera {
  Camera.showing(life, time, life.plan.garden_after(year_at(time)).wall, still)
}

// Goes by what's inked, so it covers the bark, and the gardener's hat and spade.
fn expect_whole(life: Life, time: F64, still: Camera) {
  camera = shown(life, time, still)
  layers = draw_wood(pose(life, time, camera), Point(0.0, -1.0))
    + draw_wall(life.plan.garden_after(year_at(time)).wall, camera)
    + [Side.east, :west].flat_map(side => draw_gardener(Wall { side }, camera))
  points = corners(layers)
  expect points.all(point => 0.0 < point.x < sheet_width and 0.0 < point.y < sheet_height)
  expect camera.foot == still.foot and camera.scale <= still.scale

  // It's only drawn smaller to save something that's near the edge.
  if camera != still and time == time.round() {
    expect points.any(point => min(point.y, min(point.x, sheet_width - point.x)) < 45.0)
  }
}

test "every example fits in all of its years, and between them" {
  set_time_limit(120s)
  life = grown(each(Example.all).plan(), 80)
  still = still_view(life)
  for quarter in 4..=320 { expect shown(life, F64(quarter) / 4.0, still) == still }
  expect_whole(life, 80.0, still)
}

test "Hill farm's tree fits in all of its years, whatever its habit" {
  set_time_limit(120s)
  life = grown(Plan { garden: Garden { ..Example.farm.plan().garden, habit: each(Habit.all) } }, 80)
  still = still_view(life)
  for year in 1..=80 { expect shown(life, F64(year), still) == still }
  expect_whole(life, 80.0, still)
}

test "a wall that won't fit makes just the years in which it stands smaller" {
  set_time_limit(120s)
  life = grown(cliff_with(far_high_wall, up: 10, down: 12), 12)
  still = still_view(life)
  times = [9.0, 9.1, 10.0, 11.0, 11.1, 12.0]
  expect times.map(time => shown(life, time, still) == still)
    == [true, false, false, false, true, true]
  expect shown(life, 10.0, still).point(Vec(6.7, 0.0, 0.0)).x.is_near(1170.0, 1e-6)
  for time in times { expect_whole(life, time, still) }
}

test "a tree that outgrows a view is drawn smaller until it's cut back, and stays whole as it plays" {
  set_time_limit(120s)
  life = grown(Example.pollard.plan(), 80)
  expect [10.0, 57.0, 58.0, 80.0].map(time => shown(life, time, close_up) == close_up)
    == [true, false, true, false]
  for time in [57.0, 57.01, 57.5, 58.0, 79.5, 80.0] { expect_whole(life, time, close_up) }
}

type Tenths = Int where 0 <= it <= 790

test "no life's wood, wall or gardener is ever cropped, in its own view or one that's too close" (
  garden: Garden,
  whim: u32,
  tenths_left: Tenths,
) {
  set_time_limit(120s)
  life = tended(Plan { garden }, whim)
  for still in [still_view(life), close_up] {
    for time in [80.0 - F64(tenths_left) / 10.0, 80.0] { expect_whole(life, time, still) }
  }
}
