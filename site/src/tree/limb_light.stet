// The light that a limb is judged by, and what makes that a true reading.
import ./buds { Bud, Season, find_leafy_shoots }
import ./climate { Climate }
import ./skeleton { Percent, Skeleton }

data Reading { shoot: Size, light: Percent }

// Each living limb's light, by id, which is the average over its buds. A limb that trails toward
// the grass may have none, and then it's the average over its leaves.
pub fn limb_lights(skeleton: Skeleton, buds: [Bud], season: Season) -> List<Percent> {
  proved require every bud in buds {
    is_light_on(skeleton, season.climate, bud.shoot, bud.light.amount)
  }

  claim result.size == skeleton.fates.size
  claim every id, light in result {
    if skeleton.has(id) { reaches_limb(skeleton, season.climate, id, light) }
  }

  at_buds = buds.map(bud => Reading { shoot: bud.shoot, light: bud.light.amount })
  by_buds = average_by_limb(skeleton, at_buds, proof_only(season.climate))

  budless = find_leafy_shoots(skeleton, season.year).filter(id => by_buds[id] is none)
  at_leaves = budless.map(shoot => {
    Reading { shoot, light: season.climate.light_at(skeleton.shoot(shoot).wood.tip).amount }
  })

  by_leaves = average_by_limb(skeleton, at_leaves, proof_only(season.climate))
  List.filled_by(skeleton.fates.size, id => {
    if not skeleton.has(id) { return 0 }
    by_buds[id] else by_leaves[id] else panic("every limb ends in leaves")
  })
}

// The average of the readings on each limb, by id, or none if there aren't any.
fn average_by_limb(
  skeleton: Skeleton,
  readings: [Reading],
  climate: ProofOnly<Climate>,
) -> List<Percent?> {
  proved require every reading in readings {
    is_light_on(skeleton, climate, reading.shoot, reading.light)
  }

  claim result.size == skeleton.fates.size
  claim every id, average in result {
    if average is some(light) { reaches_limb(skeleton, climate, id, light) }
  }

  var totals = List.filled(skeleton.fates.size, 0), counts = List.filled(skeleton.fates.size, 0)
  for reading in readings {
    totals[reading.shoot] += reading.light
    counts[reading.shoot] += 1
  }

  for id in reverse 1..skeleton.fates.size {
    invariant are_in_bounds(skeleton, climate, totals, counts)

    :living(shoot) = skeleton.fates[id] else continue
    totals[shoot.parent] += totals[id]
    counts[shoot.parent] += counts[id]
  }

  List.filled_by(totals.size, id => {
    if counts[id] > 0 { some(totals[id] / counts[id]) } else { none }
  })
}

// Whether `light` is no less than the limb's darkest shoot gets, and no more than its brightest.
pub spec fn reaches_limb(skeleton: Skeleton, climate: Climate, limb: Int, light: Int) -> Bool {
  every low: Percent, high: Percent {
    if is_lit_between(skeleton, climate, limb, low, high) { low <= light <= high }
  }
}

// Whether every shoot of a living limb gets from `low` to `high`.
spec fn is_lit_between(
  skeleton: Skeleton,
  climate: Climate,
  limb: Int,
  low: Int,
  high: Int,
) -> Bool {
  decreases skeleton.fates.size - limb

  skeleton.has(limb)
    and low <= climate.light_at(skeleton.shoot(limb).wood.tip).amount <= high
    and every id in limb + 1..skeleton.fates.size {
      if skeleton.has(id) and skeleton.shoot(id).parent == limb {
        is_lit_between(skeleton, climate, id, low, high)
      }
    }
}

spec fn is_light_on(skeleton: Skeleton, climate: Climate, shoot: Int, light: Int) -> Bool {
  skeleton.has(shoot) and light == climate.light_at(skeleton.shoot(shoot).wood.tip).amount
}

// Whether each limb's total is one that so many readings of its shoots could come to.
spec fn are_in_bounds(skeleton: Skeleton, climate: Climate, totals: [Int], counts: [Int]) -> Bool {
  totals.size == counts.size and every id, total in totals {
    every low: Percent, high: Percent {
      if is_lit_between(skeleton, climate, id, low, high) {
        low * counts[id] <= total <= high * counts[id]
      }
    }
  }
}
