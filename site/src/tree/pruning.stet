// Ways to aim a cut.
import ./calendar { Year }
import ./cut { Cut, Spot, is_cut_off, is_pruned, shoots_doomed }
import ./extent { Extent, extent_of }
import ./skeleton { Skeleton }
import ./space { Vec }

// A shoot that points at the gardener looks shorter than this, which is too short to aim at.
const shortest_target = 0.03

pub table Trim | label: Str {
  west         | "Trim the west"
  top          | "Take the top"
  east         | "Trim the east"
}

// Takes a third off the tree's reach in one direction.
pub fn Trim.cut(self, extent: Extent, year: Year) -> Cut {
  (west, east, height) = (extent.west / 1.5, extent.east / 1.5, extent.height / 1.5)
  (from, to) = match self {
    :west => (Vec(min(west, -0.3), 0.0, 0.0), Vec(min(west, -0.3), extent.height + 0.5, 0.0))
    :east => (Vec(max(east, 0.3), 0.0, 0.0), Vec(max(east, 0.3), extent.height + 0.5, 0.0))
    :top => (Vec(extent.west - 0.5, height, 0.0), Vec(extent.east + 0.5, height, 0.0))
  }

  Cut { year, from: Spot.near(from), to: Spot.near(to) }
}

// The cut that a trim's button adds. A trunk that leans may cross a side trim's line, so there's
// none if that would take more than half of the tree.
pub fn Trim.cut_on(self, skeleton: Skeleton, year: Year) -> Cut? {
  spec line = @cut(extent_of(skeleton), year)
  spec taken = skeleton.living().count(id => is_cut_off(skeleton, [line], id))
  claim (result is none) == (self != :top and 2 * taken > skeleton.living().size)
  claim if result is some(made) { made == line }

  cut = @cut(extent_of(skeleton), year)
  if self == :top { return cut }

  if 2 * shoots_doomed(skeleton, [cut]).size > skeleton.living().size { none } else { cut }
}

// The harm that she fears is a button that fells her tree, with no red to warn her.
pub proof fn a_side_trim_leaves_half_standing(
  trim: Trim,
  before: Skeleton,
  after: Skeleton,
  year: Year,
) {
  require trim != :top
  claim if trim.cut_on(before, year) is some(cut) and is_pruned(before, after, [cut]) {
    2 * before.living().count(id => after.has(id)) >= before.living().size
  }

  if trim.cut_on(before, year) is some(cut) and is_pruned(before, after, [cut]) {
    // Each shoot is either left or cut off, so the two counts add up to the whole tree.
    prove every id in before.living() { after.has(id) == not is_cut_off(before, [cut], id) }
    prove before.living().count(id => after.has(id))
        + before.living().count(id => is_cut_off(before, [cut], id))
      == before.living().size
  }
}

// The shoot whose bark is nearest to a place in the picture, if any is within reach.
pub fn shoot_near(skeleton: Skeleton, place: Vec, reach: F64) -> Size? {
  var nearest: Size? = none, least_gap = reach
  for id in skeleton.living() {
    (middle, run) = as_seen(skeleton, id)
    gap = middle.plus(place, times: -1.0).length() - skeleton.shoot(id).wood.radius
    if gap < least_gap and run.length() >= shortest_target {
      nearest = id
      least_gap = gap
    }
  }

  nearest
}

// A short cut, straight across one shoot.
pub fn cut_across(skeleton: Skeleton, id: Size, year: Year) -> Cut {
  (middle, run) = as_seen(skeleton, id)
  across = Vec(run.y, -run.x, 0.0).unit()
  reach = skeleton.shoot(id).wood.radius + 0.02
  Cut {
    year,
    from: Spot.near(middle.plus(across, times: -reach)),
    to: Spot.near(middle.plus(across, times: reach)),
  }
}

// A shoot's middle, and the step from its base to its tip, both without depth.
fn as_seen(skeleton: Skeleton, id: Size) -> (Vec, Vec) {
  shoot = skeleton.shoot(id)
  (base, tip) = (skeleton.shoot(shoot.parent).wood.tip, shoot.wood.tip)
  (
    Vec((base.x + tip.x) / 2.0, (base.y + tip.y) / 2.0, 0.0),
    Vec(tip.x - base.x, tip.y - base.y, 0.0),
  )
}
