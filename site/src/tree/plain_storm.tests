// A slow, plain model of the storms that README.md describes. It shares no code or constant with
// the storm, the canopy, the climate or the wall, and has to stay that way.
import ./plain_light { leafy_shoots }
import ./route { route }
import ./skeleton { Skeleton }
import ./space { Vec }
import ./storm { Storm }
import ./wall { Wall }

// The shoots that a storm leaves, of those that it found.
pub fn survivors_of(storm: Storm, found: Skeleton, wall: Wall, year: Int) -> List<Size> {
  leafy = leafy_shoots(found, year)
  tufts = leafy.map(id => found.shoot(id).wood.tip)
  eastward = if storm.from == :west { 1.0 } else { -1.0 }
  var winds = List.filled(found.fates.size, List<F64>())
  for at, tuft in tufts {
    share = past_wall(wall, tuft, eastward) * past_leaves(tufts, tuft, eastward)
    for limb in route(found, leafy[at]) { winds[limb].push(F64(storm.speed) * share) }
  }

  snapped = Set.of(found.living().filter(id => {
    centimeters = 2.0 * found.shoot(id).wood.radius * 100.0
    average = winds[id].sum() / F64(winds[id].size)
    id != 0 and centimeters >= 10.0 and average > 50.0 + 2.0 * centimeters
  }))

  found.living().filter(id => not route(found, id).any(step => snapped.has(step)))
}

// The calm behind a wall drops by an eighth of a meter for each meter from its far face. A tenth of
// the wind is left deep inside it, and the wind is whole again at its top.
fn past_wall(wall: Wall, place: Vec, eastward: F64) -> F64 {
  if wall.side == :nowhere { return 1.0 }

  far_face = (F64(wall.distance) / 10.0 + 0.7) * (if wall.side == :east { 1.0 } else { -1.0 })
  behind = (place.x - far_face) * eastward
  depth = F64(wall.height) / 10.0 - behind / 8.0 - place.y
  if behind < 0.0 or depth <= 0.0 { 1.0 } else { max(1.0 - depth, 0.1) }
}

fn past_leaves(tufts: [Vec], place: Vec, eastward: F64) -> F64 {
  (column, row) = ((place.x * 2.0).floor(), (place.y * 2.0).floor())
  var upwind = 0.0, around = 0.0
  for tuft in tufts {
    if (tuft.y * 2.0).floor() != row { continue }
    gap = (column - (tuft.x * 2.0).floor()) * eastward
    if gap == 0.0 { around += 1.0 }
    if gap > 0.0 { upwind += 1.0 }
  }

  (-0.012 * (upwind + (around - 1.0) / 2.0)).exp()
}
