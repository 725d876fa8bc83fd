// A pruning cut is a line across the picture, and takes off whatever crosses it in its year. It
// names no limb, so it still means something when a dial is turned and another tree grows.
import json { Json }
import ./calendar { Year }
import ./skeleton { Skeleton, trunk }
import ./space { Vec }

// A place in the picture, in centimeters east of the foot of the tree and above the ground.
pub data Spot { x: i16, y: i16 }
Spot is Json

pub data Cut { year: Year, from: Spot, to: Spot }
Cut is Json

pub fn Spot.near(place: Vec) -> Spot { Spot { x: centimeters(place.x), y: centimeters(place.y) } }

fn centimeters(meters: F64) -> i16 {
  i16((meters * 100.0).round().to_int_clamped(-30_000, 30_000))
}

pub fn Spot.place(self) -> Vec { Vec(F64(@x) / 100.0, F64(@y) / 100.0, 0.0) }

// Whether a cut's line crosses this living shoot. The foot of the trunk is never sawn.
pub spec fn is_crossed(skeleton: Skeleton, cuts: [Cut], id: Int) -> Bool {
  id != trunk and skeleton.has(id) and any cut in cuts {
    cut.crosses(skeleton.shoot(skeleton.shoot(id).parent).wood.tip, skeleton.shoot(id).wood.tip)
  }
}

// Whether a cut's line crosses this living shoot, or any that it grows from.
pub spec fn is_cut_off(skeleton: Skeleton, cuts: [Cut], id: Int) -> Bool {
  decreases id

  id != trunk
    and skeleton.has(id)
    and (is_crossed(skeleton, cuts, id) or is_cut_off(skeleton, cuts, skeleton.shoot(id).parent))
}

// Whether `after` has lost just what these cuts cut off, and is otherwise exactly as it was. Only a
// shoot that leaves a stub counts as sawn.
pub spec fn is_pruned(before: Skeleton, after: Skeleton, cuts: [Cut]) -> Bool {
  after.fates.size == before.fates.size and every id, fate in after.fates {
    if not is_cut_off(before, cuts, id) {
      identical(fate, before.fates[id])
    } else if after.has(before.shoot(id).parent) {
      fate is :sawn
    } else {
      fate is :carried_off
    }
  }
}

pub fn prune(take skeleton: Skeleton, cuts: [Cut]) -> Skeleton {
  claim is_pruned(old skeleton, result, cuts)
  claim if cuts.is_empty() { identical(result, old skeleton) }

  skeleton.saw(shoots_met(skeleton, cuts))
  skeleton
}

// Whether each shoot crosses any of the cuts, by id.
fn shoots_met(skeleton: Skeleton, cuts: [Cut]) -> List<Bool> {
  claim result.size == skeleton.fates.size
  claim every id, is_met in result { is_met == is_crossed(skeleton, cuts, id) }

  skeleton.fates.map(fate => {
    :living(shoot) = fate else return false
    cuts.any(cut => cut.crosses(skeleton.shoot(shoot.parent).wood.tip, shoot.wood.tip))
  })
}

// The ids of all the shoots that these cuts would bring down.
pub fn shoots_doomed(skeleton: Skeleton, cuts: [Cut]) -> List<Size> {
  claim every id: Size { result.has(id) == is_cut_off(skeleton, cuts, id) }
  claim result.size == skeleton.living().count(id => is_cut_off(skeleton, cuts, id))

  var is_doomed = shoots_met(skeleton, cuts)
  for id, fate in skeleton.fates {
    invariant every earlier in 0..id { is_doomed[earlier] == is_cut_off(skeleton, cuts, earlier) }
    invariant every later in id..is_doomed.size {
      is_doomed[later] == is_crossed(skeleton, cuts, later)
    }

    if fate is :living(shoot) and is_doomed[shoot.parent] { is_doomed[id] = true }
  }

  skeleton.living().filter(id => is_doomed[id])
}

fn Cut.crosses(self, base: Vec, tip: Vec) -> Bool {
  (from, to) = (@from.place(), @to.place())
  is_left_of(base, from, to) != is_left_of(tip, from, to)
    and is_left_of(from, base, tip) != is_left_of(to, base, tip)
}

fn is_left_of(place: Vec, from: Vec, to: Vec) -> Bool {
  (to.x - from.x) * (place.y - from.y) > (to.y - from.y) * (place.x - from.x)
}
