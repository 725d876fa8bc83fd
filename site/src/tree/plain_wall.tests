// A plain model of the wall's stone. It uses none of Wall's methods, so that it can check them, and
// has to stay that way.
import ./skeleton { Skeleton }
import ./space { Vec }
import ./wall { Wall }

// Whether a straight line enters the wall's stone, by more than rounding could explain.
pub fn goes_through(wall: Wall, from: Vec, to: Vec) -> Bool {
  if wall.side == :nowhere { return false }

  middle = (F64(wall.distance) / 10.0 + 0.35) * (if wall.side == :east { 1.0 } else { -1.0 })
  west = max(min(from.x, to.x), middle - 0.35 + 1e-9)
  east = min(max(from.x, to.x), middle + 0.35 - 1e-9)
  if west > east { return false }

  top = F64(wall.height) / 10.0 - 1e-9
  if from.x == to.x { return min(from.y, to.y) < top }
  [west, east].any(x => from.y + (to.y - from.y) * (x - from.x) / (to.x - from.x) < top)
}

// The shoots that have any part in the wall or the ground, or that are nowhere at all.
pub fn buried_shoots(skeleton: Skeleton, wall: Wall) -> List<Size> {
  skeleton.living().filter(id => {
    (base, tip) = (skeleton.shoot(skeleton.shoot(id).parent).wood.tip, skeleton.shoot(id).wood.tip)
    not tip.length().is_finite() or tip.y <= 0.0 or goes_through(wall, base, tip)
  })
}
