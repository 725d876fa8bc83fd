// The buds compete for the year's energy, and a new shoot costs one unit of it.
import math { tau }
import ./buds { Bud, Season }
import ./energy { share_energy }
import ./luck { luck, wobble }
import ./skeleton { Skeleton, Wood, only_grew, trunk }
import ./space { Vec, up }

// The roots can only supply so much, however many leaves there are.
const most_energy = 200.0
const most_shoots_per_bud = 2
const half_stride_reach = 14.0

pub fn grow_shoots(edit skeleton: Skeleton, buds: [Bud], season: Season, threshold: Int) {
  proved require every bud in buds { bud.light.amount < threshold or can_bear(skeleton, bud) }
  claim only_grew(old skeleton, skeleton)
  claim identical(skeleton.fates[trunk], old skeleton.fates[trunk])

  appetites = buds.map(bud => appetite(bud, threshold))
  shares = share_energy(harvest(skeleton, buds), appetites)
  for index, bud in buds {
    grow_twig(edit skeleton, bud, min(shares[index], most_shoots_per_bud), season)
  }
}

// A new shoot has its bud's light and no dim years, and the limb under it has to be as well off.
spec fn can_bear(skeleton: Skeleton, bud: Bud) -> Bool {
  skeleton.has(bud.shoot)
    and skeleton.shoot(bud.shoot).light >= bud.light.amount
    and skeleton.shoot(bud.shoot).dim_years == 0
}

// The energy that the buds gather, and a little from the trunk's store, by which a stump can
// regrow.
fn harvest(skeleton: Skeleton, buds: [Bud]) -> Size {
  gathered = F64(buds.sum(bud => Int(bud.light.amount))) / 60.0
  stored = 2.0 + 60.0 * skeleton.shoot(trunk).wood.radius
  (stored + most_energy * gathered / (gathered + most_energy)).to_int_clamped(0, 10_000)
}

// Squaring the light lets the brightest buds race ahead. One that's below the threshold gets
// nothing.
fn appetite(bud: Bud, threshold: Int) -> Size {
  light = bud.light.amount
  if light < threshold { return 0 }
  light * light * (bud.vigor * 100.0).to_int_clamped(1, 100) * (if bud.is_at_end { 2 } else { 1 })
}

fn grow_twig(edit skeleton: Skeleton, bud: Bud, shoots: Int, season: Season) {
  proved require shoots == 0 or can_bear(skeleton, bud)
  claim only_grew(old skeleton, skeleton)
  claim identical(skeleton.fates[trunk], old skeleton.fates[trunk])

  var end = bud.shoot
  for step in 0..shoots {
    id = skeleton.fates.size
    parent = skeleton.shoot(end).wood
    is_side_shoot = step == 0 and not bud.is_at_end
    course = if is_side_shoot {
      parent.heading.veered(season.nature.fork, tau * luck(season.seed, id, 1))
    } else {
      parent.heading
    }

    end = skeleton.sprout(end, new_wood(id, parent.tip, course, bud, season), bud.light.amount)
  }
}

fn new_wood(id: Size, base: Vec, course: Vec, bud: Bud, season: Season) -> Wood {
  (nature, seed) = (season.nature, season.seed)
  whim = Vec(wobble(seed, id, 2), wobble(seed, id, 3), wobble(seed, id, 4))
  is_stem = bud.is_on_stem and base.y < nature.stem_height

  // Branches turn a little toward the plane of the picture, where they can be seen.
  heading = Vec { ..course, z: course.z * 0.92 }
    .plus(up, times: if is_stem { 0.3 } else { nature.rise - nature.leveling * course.y })
    .plus(bud.light.brightest_way, times: nature.light_seeking)
    .plus(whim, times: nature.wander)
    .unit()

  // A shoot that grows into the wind is stunted, and so is one that the sap has far to go to.
  headwind = max(-heading.x * season.climate.wind_at(base), 0.0)
  health = (1.0 - 0.7 * headwind) / (1.0 + (base.length() / half_stride_reach).pow(3.0))
  length = nature.stride * health * (1.0 + 0.25 * wobble(seed, id, 5))
  Wood { tip: base.plus(heading, times: length), heading, length, born: season.year }
}
