// The light that a limb is judged by, and what makes that a true reading.
import ./buds { Bud }
import ./climate { Climate }
import ./skeleton { Percent, Skeleton }

// Each limb's light, by id, which is the average over all its buds.
pub fn limb_lights(skeleton: Skeleton, buds: [Bud]) -> List<Percent> {
  var totals = List.filled(skeleton.fates.size, 0.0), counts = List.filled(skeleton.fates.size, 0.0)
  for bud in buds {
    totals[bud.shoot] += F64(bud.light.amount)
    counts[bud.shoot] += 1.0
  }

  skeleton.add_up_limbs(edit totals)
  skeleton.add_up_limbs(edit counts)
  List.filled_by(
    totals.size,
    id => (totals[id] / max(counts[id], 1.0)).floor().to_int_clamped(0, 100),
  )
}

// Whether `light` is no less than the limb's darkest shoot gets, and no more than its brightest.
pub spec fn reaches_limb(skeleton: Skeleton, climate: Climate, limb: Int, light: Int) -> Bool {
  every low: Percent, high: Percent {
    if is_lit_between(skeleton, climate, limb, low, high) { low <= light <= high }
  }
}

// Whether every shoot of a living limb gets from `low` to `high`.
spec fn is_lit_between(
  skeleton: Skeleton,
  climate: Climate,
  limb: Int,
  low: Int,
  high: Int,
) -> Bool {
  decreases skeleton.fates.size - limb

  skeleton.has(limb)
    and low <= climate.light_at(skeleton.shoot(limb).wood.tip).amount <= high
    and every id in limb + 1..skeleton.fates.size {
      if skeleton.has(id) and skeleton.shoot(id).parent == limb {
        is_lit_between(skeleton, climate, id, low, high)
      }
    }
}
