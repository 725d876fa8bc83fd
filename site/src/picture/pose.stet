// The living tree, laid flat on the sheet.
import ../tree/buds { count_children, find_leaders, is_leafy }
import ../tree/calendar { year_at }
import ../tree/life { Life }
import ../tree/skeleton { Skeleton, Stick, trunk }
import ../tree/space { origin }
import ./camera { Camera }
import ./marks { Mark, Point }

// One shoot as it's seen.
pub data Part {
  id: Size,
  base: Point,
  tip: Point,
  radius: F64,
  light: Int,
  is_starving: Bool,
  is_leafy: Bool,
}

// A branch from its fork to its end, which the pen draws in one stroke.
pub data Branch { parts: List<Part> }

pub fn pose(life: Life, time: F64, camera: Camera) -> List<Branch> {
  year = year_at(time)
  skeleton = life.years[year].skeleton
  tips = tips_between(life.years[year - 1].skeleton, skeleton, time - F64(year - 1), camera)
  (children, leaders) = (count_children(skeleton), find_leaders(skeleton))
  var branches = List<Branch>(), branch_of = List.filled(skeleton.fates.size, 0)
  for id in skeleton.living() {
    shoot = skeleton.shoot(id)
    if leaders[shoot.parent] == id {
      branch_of[id] = branch_of[shoot.parent]
    } else {
      branch_of[id] = branches.size
      branches.push(Branch { parts: [] })
    }

    branches[branch_of[id]].parts.push(Part {
      id,
      base: if id == trunk { camera.point(origin) } else { tips[shoot.parent] },
      tip: tips[id],
      radius: shoot.wood.radius * camera.scale,
      light: shoot.light,
      is_starving: shoot.dim_years > 0,
      is_leafy: is_leafy(shoot, children[id], year),
    })
  }

  branches
}

// Each tip, by id, partway through a year. A new shoot sets out from the bud that it grew from.
fn tips_between(earlier: Skeleton, later: Skeleton, progress: F64, camera: Camera) -> List<Point> {
  var tips = List.filled(later.fates.size, Point(0.0, 0.0))
  for id in later.living() {
    var source = id
    while not earlier.has(source) { source = later.shoot(source).parent }
    start = camera.point(earlier.shoot(source).wood.tip)
    tips[id] = start.toward(camera.point(later.shoot(id).wood.tip), progress)
  }

  tips
}

// A plain line along each of these shoots.
pub fn trace_shoots(sticks: [Stick], camera: Camera, least_width: F64) -> List<Mark> {
  sticks.map(stick => {
    width = max(stick.radius * camera.scale * 1.5, least_width)
    Mark.line([camera.point(stick.base), camera.point(stick.tip)], width)
  })
}
