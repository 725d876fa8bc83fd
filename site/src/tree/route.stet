// Every living twig has exactly one unbroken route to the trunk. `route` shows that there's one,
// and `there_is_one_route` that there's no other.
import ./skeleton { Skeleton, trunk }

// Whether `ids` leads from the twig to the trunk, through living shoots that each grow from the
// next.
pub spec fn is_route(skeleton: Skeleton, twig: Int, ids: [Size]) -> Bool {
  ids.size > 0
    and ids[0] == twig
    and ids[ids.size - 1] == trunk
    and every step in 0..ids.size - 1 { grows_from(skeleton, ids[step], ids[step + 1]) }
}

spec fn grows_from(skeleton: Skeleton, id: Int, parent: Int) -> Bool {
  id != trunk and skeleton.has(id) and skeleton.has(parent) and skeleton.shoot(id).parent == parent
}

pub fn route(skeleton: Skeleton, twig: Size) -> List<Size> {
  require skeleton.has(twig)
  claim is_route(skeleton, twig, result)
  claim terminates
  claim never panics

  var ids: List<Size> = [twig], id = twig
  while id != trunk {
    decreases id

    id = skeleton.shoot(id).parent
    ids.push(id)
  }

  ids
}

pub proof fn there_is_one_route(skeleton: Skeleton, twig: Size, one: [Size], other: [Size]) {
  require is_route(skeleton, twig, one), is_route(skeleton, twig, other)
  claim one == other

  prove every step in 0..min(one.size, other.size) { one[step] == other[step] }
}
