// A storm snaps thick wood whose leaves catch more wind than it can bear.
import json { Json }
import ./buds { find_leafy_shoots }
import ./climate { Climate }
import ./skeleton { Skeleton, has_lost_just, trunk }

// These are in kilometers an hour.
pub const weakest = 80
pub const strongest = 160
pub const speed_step = 5
pub type Speed = Int where weakest <= it <= strongest and it % speed_step == 0

// Wood that's thinner than this many centimeters only whips about.
const thinnest_to_snap = 10.0

// A shoot bears this many kilometers an hour, and more for each centimeter of its thickness.
const base_strength = 50.0
const strength_per_centimeter = 2.0

// Where a storm comes from.
pub table Quarter | label: Str | downwind: F64 {
  west            | "westerly" | 1.0
  east            | "easterly" | -1.0
}

Quarter is Json

pub data Storm { from: Quarter, speed: Speed }
Storm is Json

// What a storm leaves. `climate` is the one around this skeleton's own leaves.
pub fn Storm.batter(self, take skeleton: Skeleton, climate: Climate, year: Int) -> Skeleton {
  claim has_lost_just(old skeleton, result, @shoots_snapped(old skeleton, climate, year), :broken)

  skeleton.snap(@shoots_snapped(skeleton, climate, year))
  skeleton
}

// Whether each shoot snaps, by id.
pub fn Storm.shoots_snapped(self, skeleton: Skeleton, climate: Climate, year: Int) -> List<Bool> {
  claim result.size == skeleton.fates.size
  claim every id, is_snapped in result {
    if is_snapped {
      id != trunk and skeleton.has(id) and 200.0 * skeleton.shoot(id).wood.radius >= 10.0
    }
  }

  claim every id, is_snapped in result {
    if id != trunk and skeleton.has(id) {
      is_snapped == snaps(
        thickness_of(skeleton, id),
        limb_exposures(skeleton, climate, @from, year)[id],
        @speed,
      )
    }
  }

  exposures = limb_exposures(skeleton, climate, @from, year)
  List.filled_by(skeleton.fates.size, id => {
    id != trunk and skeleton.has(id) and snaps(thickness_of(skeleton, id), exposures[id], @speed)
  })
}

// A shoot's diameter, in centimeters.
fn thickness_of(skeleton: Skeleton, id: Int) -> F64 { 200.0 * skeleton.shoot(id).wood.radius }

fn snaps(thickness: F64, exposure: F64, speed: Speed) -> Bool {
  thickness >= thinnest_to_snap
    and F64(speed) * exposure > base_strength + strength_per_centimeter * thickness
}

// The average share of the wind that gets to each living limb's leafy shoots, by id.
fn limb_exposures(skeleton: Skeleton, climate: Climate, from: Quarter, year: Int) -> List<F64> {
  claim result.size == skeleton.fates.size

  var shares = List.filled(skeleton.fates.size, 0.0), tufts = List.filled(skeleton.fates.size, 0.0)
  for id in find_leafy_shoots(skeleton, year) {
    shares[id] = climate.sheltered(1.0, from.downwind, skeleton.shoot(id).wood.tip)
    tufts[id] = 1.0
  }

  skeleton.add_up_limbs(edit shares)
  skeleton.add_up_limbs(edit tufts)
  for id in skeleton.living() { shares[id] /= tufts[id] }
  shares
}

pub proof fn a_stronger_storm_snaps_more(
  skeleton: Skeleton,
  climate: Climate,
  year: Int,
  weak: Storm,
  strong: Storm,
) {
  require strong.from == weak.from, strong.speed >= weak.speed
  claim if weak.shoots_snapped(skeleton, climate, year) returns fewer
      and strong.shoots_snapped(skeleton, climate, year) returns more {
    every id, is_snapped in fewer { more[id] or not is_snapped }
  }

  if limb_exposures(skeleton, climate, weak.from, year) returns exposures {
    prove every id, exposure in exposures {
      if skeleton.has(id) and snaps(thickness_of(skeleton, id), exposure, weak.speed) {
        snaps(thickness_of(skeleton, id), exposure, strong.speed)
      }
    } by {
      if skeleton.has(id) {
        more_wind_still_snaps(thickness_of(skeleton, id), exposure, weak.speed, strong.speed)
      }
    }
  }
}

proof fn more_wind_still_snaps(thickness: F64, exposure: F64, weak: Speed, strong: Speed) {
  require strong >= weak
  claim if snaps(thickness, exposure, weak) { snaps(thickness, exposure, strong) }
}
