import ../helpers/lives { grown, tended }
import ../helpers/pictures { outline_of }
import ../tree/calendar { Year }
import ../tree/examples { Example }
import ../tree/life { Life }
import ../tree/plan { Garden, Plan }
import ../tree/weather { Weather }
import ./camera { Camera }
import ./pose { pose }

// The outlines of all that's drawn in solid ink for one branch.
fn outlines_of(branch: Branch) -> List<List<Point>> {
  draw_wood([branch], Point(0.0, -1.0))
    .filter(layer => layer.color == ink and layer.opacity == 1.0)
    .flat_map(layer => layer.marks)
    .map(outline_of)
}

// Whether a canvas fills this point, which it does if the outline winds around it.
fn is_filled(corners: [Point], point: Point) -> Bool {
  var windings = 0
  for at, from in corners {
    to = corners[(at + 1) % corners.size]
    side = (to.x - from.x) * (point.y - from.y) - (point.x - from.x) * (to.y - from.y)
    if from.y <= point.y < to.y and side > 0.0 { windings += 1 }
    if to.y <= point.y < from.y and side < 0.0 { windings -= 1 }
  }

  windings != 0
}

// Whether the ink covers this point, or has it on its very edge.
fn touches(corners: [Point], point: Point) -> Bool {
  for at, from in corners {
    to = corners[(at + 1) % corners.size]
    if from.distance_to(point) + point.distance_to(to) - from.distance_to(to) < 1e-9 { return true }
  }

  is_filled(corners, point)
}

test "no limb of an old willow floats beside the hairpin bend that it grows from" {
  set_time_limit(120s)
  weather = Weather { sun_angle: -10, sunshine: 100, wind: -35 }
  life = grown(Plan { garden: Garden { habit: :willow, weather, threshold: 2, patience: 5 } }, 80)
  branches = pose(life, 80.0, Camera.following(life, 80.0))
  floating = branches[1..].map(branch => branch.parts[0]).filter(first => {
    parent = life.years[80].skeleton.shoot(first.id).parent
    bough = branches.first_where(branch => branch.parts.any(part => part.id == parent)) else never
    not outlines_of(bough).any(corners => touches(corners, first.base))
  })

  expect floating.size == 0
}

// Twigs, leaves, snags and sawn faces are all drawn from the tip of a shoot, so none of them can
// float if the wood's ink gets to every tip.
fn expect_ink_at_every_tip(life: Life, time: F64) {
  for branch in pose(life, time, Camera.following(life, time)) {
    outlines = outlines_of(branch)
    missed = branch.parts.filter(part => not outlines.any(corners => touches(corners, part.tip)))
    expect missed.map(part => part.id) == []
  }
}

test "in any garden and any year, a branch's ink gets to the tip of each of its shoots" (
  garden: Garden,
  whim: u32,
  year: Year,
) {
  set_time_limit(120s)
  life = tended(Plan { garden }, whim)
  for time in [F64(year) - 0.5, F64(81 - year)] { expect_ink_at_every_tip(life, time) }
}

test "the examples' ink gets to the tip of every shoot" {
  set_time_limit(120s)
  life = grown(each(Example.all).plan(), 80)
  for year in 10..=80 by 10 { expect_ink_at_every_tip(life, F64(year)) }
}
