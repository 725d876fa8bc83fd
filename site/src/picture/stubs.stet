// What's left of lost limbs: a splintered snag if one was shed, and a clean face if it was sawn.
import ../tree/luck { luck }
import ../tree/space { Vec }
import ../tree/tree { Scar, Tree }
import ./camera { Camera }
import ./marks { Layer, Mark, Point, ink }

const sawn_wood = 0xd9a05b

// These go behind the wood, so only what sticks out of it shows.
pub fn draw_snags(tree: Tree, camera: Camera) -> List<Layer> {
  snags = tree.scars.filter(scar => scar.cause == :shade)
  [Layer(ink, 0.9, snags.map(scar => draw_snag(scar, tree, camera)))]
}

fn draw_snag(scar: Scar, tree: Tree, camera: Camera) -> Mark {
  parent = tree.skeleton.shoot(scar.on).wood
  length = parent.radius + min(scar.wood.radius * (6.0 + 14.0 * luck(scar.on, scar.year, 0)), 0.9)
  base = camera.point(parent.tip)
  end = camera.point(parent.tip.plus(scar.wood.heading, times: length))
  radius = scar.wood.radius * camera.scale * 1.3
  (right, down) = (scar.wood.heading.y * radius, scar.wood.heading.x * radius)
  notch = base.toward(end, 0.8).moved(-right * 0.7, -down * 0.7)
  :shape([
    base.moved(right, down),
    end.moved(right * 0.5, down * 0.5),
    notch,
    base.moved(-right, -down),
  ])
}

pub fn draw_saw_marks(tree: Tree, camera: Camera) -> List<Layer> {
  var rims = List<Mark>(), faces = List<Mark>()
  for scar in tree.scars {
    radius = scar.wood.radius * camera.scale
    if scar.cause != :saw or radius < 1.0 { continue }
    center = camera.point(tree.skeleton.shoot(scar.on).wood.tip)
    rims.push(draw_face(center, scar.wood.heading, radius + 1.0))
    faces.push(draw_face(center, scar.wood.heading, radius - 0.6))
  }

  [Layer(ink, 1.0, rims), Layer(sawn_wood, 1.0, faces)]
}

// An oval that lies across the limb.
fn draw_face(center: Point, heading: Vec, radius: F64) -> Mark {
  angle = heading.x.atan2(heading.y)
  (cos, sin) = (radius * angle.cos(), radius * angle.sin())
  corners = [(-1.0, -0.55), (1.0, -0.55), (1.0, 0.55), (-1.0, 0.55)]
  :blot(corners.map(((x, y)) => center.moved(x * cos - y * sin, x * sin + y * cos)))
}
