// The light that a limb is judged by, and what makes that a true reading.
import ./buds { Bud, Season, find_leafy_shoots }
import ./climate { Climate }
import ./skeleton { Percent, Skeleton, never_brightens_outward }

// Each living limb's light, by id, which is that of the brightest of its buds and leafy shoots.
pub fn limb_lights(skeleton: Skeleton, buds: [Bud], season: Season) -> List<Percent> {
  proved require every bud in buds {
    is_light_on(skeleton, season.climate, bud.shoot, bud.light.amount)
  }

  claim result.size == skeleton.fates.size
  claim every id, light in result {
    if skeleton.has(id) { reaches_limb(skeleton, season.climate, id, light) }
  }

  claim never_brightens_outward(skeleton, result)
  claim every bud in buds { result[bud.shoot] >= bud.light.amount }
  claim every id in find_leafy_shoots(skeleton, season.year) {
    result[id] >= season.climate.light_at(skeleton.shoot(id).wood.tip).amount
  }

  brightest_by_limb(skeleton, measure(skeleton, buds, season), proof_only(season.climate))
}

// The light on each shoot, by id, or none if it has no bud or leaves.
fn measure(skeleton: Skeleton, buds: [Bud], season: Season) -> List<Percent?> {
  proved require every bud in buds {
    is_light_on(skeleton, season.climate, bud.shoot, bud.light.amount)
  }

  claim result.size == skeleton.fates.size
  claim every id, reading in result {
    if reading is some(light) { is_light_on(skeleton, season.climate, id, light) }
  }

  claim every bud in buds { result[bud.shoot] is not none }
  claim every id in find_leafy_shoots(skeleton, season.year) { result[id] is not none }

  var readings: List<Percent?> = List.filled(skeleton.fates.size, none)
  for bud in buds { readings[bud.shoot] = bud.light.amount }
  for id in find_leafy_shoots(skeleton, season.year) {
    if readings[id] is none {
      readings[id] = season.climate.light_at(skeleton.shoot(id).wood.tip).amount
    }
  }

  readings
}

// The brightest of the readings on each living limb, by id.
fn brightest_by_limb(
  skeleton: Skeleton,
  readings: [Percent?],
  climate: ProofOnly<Climate>,
) -> List<Percent> {
  require readings.size == skeleton.fates.size
  proved require every id, reading in readings {
    if reading is some(light) { is_light_on(skeleton, climate, id, light) }
  }

  claim result.size == skeleton.fates.size and never_brightens_outward(skeleton, result)
  claim every id, light in result {
    if skeleton.has(id) {
      light >= (readings[id] else 0) and reaches_limb(skeleton, climate, id, light)
    }
  }

  var lights: List<Percent?> = copy readings
  for id in reverse 1..skeleton.fates.size {
    invariant every limb, light in lights {
      (light else 0) >= (readings[limb] else 0)
        and (if light is some(amount) { reaches_limb(skeleton, climate, limb, amount) })
    }

    invariant every done in id + 1..lights.size {
      if skeleton.has(done) {
        (lights[skeleton.shoot(done).parent] else 0) >= (lights[done] else 0)
      }
    }

    :living(shoot) = skeleton.fates[id] else continue
    light = lights[id] else continue
    lights[shoot.parent] = max(lights[shoot.parent] else light, light)
  }

  List.filled_by(skeleton.fates.size, id => {
    if not skeleton.has(id) { return 0 }
    lights[id] else panic("every limb ends in leaves")
  })
}

// Whether `light` is no less than the limb's darkest shoot gets, and no more than its brightest.
pub spec fn reaches_limb(skeleton: Skeleton, climate: Climate, limb: Int, light: Int) -> Bool {
  every low: Percent, high: Percent {
    if is_lit_between(skeleton, climate, limb, low, high) { low <= light <= high }
  }
}

// Whether every shoot of a living limb gets from `low` to `high`.
spec fn is_lit_between(
  skeleton: Skeleton,
  climate: Climate,
  limb: Int,
  low: Int,
  high: Int,
) -> Bool {
  decreases skeleton.fates.size - limb

  skeleton.has(limb)
    and low <= climate.light_at(skeleton.shoot(limb).wood.tip).amount <= high
    and every id in limb + 1..skeleton.fates.size {
      if skeleton.has(id) and skeleton.shoot(id).parent == limb {
        is_lit_between(skeleton, climate, id, low, high)
      }
    }
}

spec fn is_light_on(skeleton: Skeleton, climate: Climate, shoot: Int, light: Int) -> Bool {
  skeleton.has(shoot) and light == climate.light_at(skeleton.shoot(shoot).wood.tip).amount
}
