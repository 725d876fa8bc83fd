// The living tree, laid flat on the sheet.
import ../tree/buds { count_children, find_leaders, is_leafy }
import ../tree/skeleton { trunk }
import ../tree/space { origin }
import ../tree/tree { Tree }
import ./camera { Camera }
import ./marks { Point }

// One shoot as it's seen. `depth` is how far in front of the trunk it is, in meters.
pub data Part {
  id: Size,
  base: Point,
  tip: Point,
  radius: F64,
  depth: F64,
  light: Int,
  is_starving: Bool,
  is_leafy: Bool,
}

// A branch from its fork to its end, which the pen draws in one stroke.
pub data Branch { parts: List<Part> }

pub fn pose(tree: Tree, camera: Camera) -> List<Branch> {
  skeleton = tree.skeleton
  (children, leaders) = (count_children(skeleton), find_leaders(skeleton))
  var branches = List<Branch>(), branch_of = List.filled(skeleton.fates.size, 0)
  for id in skeleton.living() {
    shoot = skeleton.shoot(id)
    if leaders[shoot.parent] == id {
      branch_of[id] = branch_of[shoot.parent]
    } else {
      branch_of[id] = branches.size
      branches.push(Branch { parts: [] })
    }

    branches[branch_of[id]].parts.push(Part {
      id,
      base: camera.point(if id == trunk { origin } else { skeleton.shoot(shoot.parent).wood.tip }),
      tip: camera.point(shoot.wood.tip),
      radius: shoot.wood.radius * camera.scale,
      depth: shoot.wood.tip.z,
      light: shoot.light,
      is_starving: shoot.dim_years > 0,
      is_leafy: is_leafy(shoot, children[id], tree.year),
    })
  }

  branches
}
