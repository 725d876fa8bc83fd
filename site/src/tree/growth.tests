import ./buds { find_buds }
import ./climate { Climate, Light }
import ./habit { Habit }
import ./limb_light { limb_lights }
import ./skeleton { Percent }
import ./wall { Wall }
import ./weather { Weather }

fn spring() -> Season {
  Season { year: 1, seed: 1, nature: Habit.oak.nature(), climate: Climate(Weather {}, Wall {}, []) }
}

// Limbs 1 to 3 grow from the trunk, and twigs 4 and 5 from limb 1.
fn sapling() -> Skeleton {
  wood = Wood { tip: up, heading: up, length: 1.0 }
  var skeleton = Skeleton(wood)
  for parent in [0, 0, 0, 1, 1] { _ = skeleton.sprout(parent, wood, 100) }
  skeleton
}

fn bud(shoot: Size, amount: Percent) -> Bud {
  Bud {
    shoot,
    is_at_end: true,
    is_on_stem: false,
    vigor: 1.0,
    light: Light { amount, brightest_way: up },
  }
}

test "the brighter bud wins more of the energy, and one below the threshold wins none" {
  var skeleton = sapling()
  grow_shoots(edit skeleton, [bud(2, 60), bud(3, 19), bud(4, 100)], spring(), 20)
  parents = skeleton.living()[6..].map(id => skeleton.shoot(id).parent)

  // Five units are split one to four, but a bud can only use two.
  expect parents == [2, 4, 7]
}

test "a new shoot has the light of its own bud, and not that of the limb that it grows from" {
  var skeleton = sapling()
  skeleton.record_light([95; 6], 20)
  grow_shoots(edit skeleton, [Bud { ..bud(1, 70), is_at_end: false }], spring(), 20)
  expect skeleton.living()[6..].map(id => skeleton.shoot(id).light) == [70, 70]
}

test "more light always means more appetite" (dim: Percent, bright: Percent) {
  if 20 <= dim < bright {
    expect appetite(bud(1, dim), 20) < appetite(bud(1, bright), 20)
  }
}

test "a limb has the light of its brightest bud" {
  buds = [bud(2, 10), bud(3, 90), bud(4, 60), bud(5, 30)]
  expect limb_lights(sapling(), buds, Season { ..spring(), year: 4 }) == [90, 60, 10, 90, 60, 30]

  // Until it's over three years old, limb 1 has leaves of its own, which are in the open.
  expect limb_lights(sapling(), buds, Season { ..spring(), year: 3 }) == [90, 84, 10, 90, 60, 30]
}

test "every twig ends in a bud, and only the leader's is on the main stem" {
  ends = find_buds(sapling(), spring(), []).filter(it => it.is_at_end)
  expect ends.map(it => (it.shoot, it.is_on_stem))
    == [(2, false), (3, false), (4, true), (5, false)]
}

test "a wound wakes two more buds" {
  expect find_buds(sapling(), spring(), [3]).count(it => it.shoot == 3) == 3
}
