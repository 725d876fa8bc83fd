// What's left of lost limbs: a weathered snag if one was shed, a pale, splintered stub if it was
// broken, and a clean face if it was sawn.
import ../tree/luck { luck }
import ../tree/scars { Scar }
import ../tree/space { Vec }
import ../tree/tree { Tree }
import ./camera { Camera }
import ./marks { Layer, Mark, Point, ink }

const sawn_wood = 0xd9a05b
const weathered_wood = 0x9d927c
const torn_wood = 0xfff3cf

// A snag that's any thinner on the sheet is solid ink, as a twig is.
const least_radius_with_grain = 2.2

// A stub as it's seen. `way` is a unit step on the sheet, from its base toward its end.
data Stub { base: Point, way: Point, length: F64, radius: F64 }

// It's laid flat, so that one that points at the gardener still shows.
fn Stub.new(scar: Scar, tree: Tree, camera: Camera, length: F64, radius: F64) -> Stub {
  heading = Vec { ..scar.wood.heading, z: 0.0 }.unit()
  base = camera.point(tree.skeleton.shoot(scar.on).wood.tip)
  Stub { base, way: Point(heading.x, -heading.y), length, radius }
}

// `along` runs from 0 at its base to 1 at its end, and `across` from -1 to 1.
fn Stub.at(self, along: F64, across: F64) -> Point {
  (ahead, aside) = (along * @length, across * @radius)
  @base.moved(@way.x * ahead - @way.y * aside, @way.y * ahead + @way.x * aside)
}

// These go behind the wood, so only what sticks out of it shows.
pub fn draw_snags(tree: Tree, camera: Camera) -> List<Layer> {
  var solid = List<Mark>(), faces = List<Mark>(), grain = List<Mark>()
  for scar in tree.scars {
    if scar.cause != :shade { continue }
    parent = tree.skeleton.shoot(scar.on).wood
    length = parent.radius + min(scar.wood.radius * (6.0 + 14.0 * luck(scar.on, scar.year, 0)), 0.9)
    base = camera.point(parent.tip)
    end = camera.point(parent.tip.plus(scar.wood.heading, times: length))
    radius = scar.wood.radius * camera.scale * 1.3
    if radius < least_radius_with_grain {
      solid.push(draw_thin_snag(base, end, scar.wood.heading, radius))
    } else {
      stub = Stub(scar, tree, camera, base.distance_to(end), radius)
      outline = worn_corners.map(((along, across)) => stub.at(along, across))
      faces.push(:shape(outline))
      grain.append(draw_grain(stub, scar) + [:line(outline, 1.1)])
    }
  }

  [Layer(ink, 0.9, solid), Layer(weathered_wood, 1.0, faces), Layer(ink, 0.9, grain)]
}

fn draw_thin_snag(base: Point, end: Point, heading: Vec, radius: F64) -> Mark {
  (right, down) = (heading.y * radius, heading.x * radius)
  notch = base.toward(end, 0.8).moved(-right * 0.7, -down * 0.7)
  :shape([
    base.moved(right, down),
    end.moved(right * 0.5, down * 0.5),
    notch,
    base.moved(-right, -down),
  ])
}

// A thick snag's outline, which has rotted blunt.
const worn_corners = [
  (0.0, -0.85), (0.45, -0.8), (0.8, -0.7), (0.86, -0.35), (0.82, -0.05), (1.0, 0.3), (0.96, 0.65),
  (0.5, 0.8), (0.0, 0.85),
]

fn draw_grain(stub: Stub, scar: Scar) -> List<Mark> {
  lines = (stub.radius * 0.5).to_int_clamped(1, 20)
  List.filled_by(lines, line => {
    across = 1.4 * (F64(line) + 0.5) / F64(lines) - 0.7
    (from, to) = (0.4 * luck(scar.on, line, 1), 0.55 + 0.25 * luck(scar.on, line, 2))
    Mark.line([stub.at(from, across), stub.at(to, across * 0.8)], 0.6)
  })
}

// These go over the wood and the leaves, and stick out by as much however thick the wood grows.
pub fn draw_breaks(tree: Tree, camera: Camera) -> List<Layer> {
  var faces = List<Mark>(), edges = List<Mark>()
  for scar in tree.scars {
    if scar.cause != :storm { continue }
    radius = max(scar.wood.radius * camera.scale * 1.2, 4.5)
    buried = tree.skeleton.shoot(scar.on).wood.radius * camera.scale
    stub = Stub(scar, tree, camera, buried + 12.0 + 2.2 * radius, radius)
    outline = splinter(stub, scar)
    faces.push(:shape(outline))
    edges.push(:line(outline, 1.2))
    for notch in [3, 5] {
      edges.push(:line([outline[notch], outline[notch].toward(stub.base, 0.45)], 0.5))
    }
  }

  [Layer(torn_wood, 1.0, faces), Layer(ink, 0.95, edges)]
}

// An outline that's torn on the slant, and ends in four spikes.
fn splinter(stub: Stub, scar: Scar) -> List<Point> {
  slant = if luck(scar.on, scar.year, 9) < 0.5 { -0.25 } else { 0.25 }
  var outline: List<Point> = [stub.at(0.0, -0.85), stub.at(0.3, -1.0)]
  for corner in 0..7 {
    (across, chance) = (F64(corner) / 3.0 - 1.0, luck(scar.on, scar.year, corner))
    along = if corner % 2 == 0 { 0.72 + 0.3 * chance } else { 0.45 + 0.1 * chance }
    outline.push(stub.at(along * (1.0 + slant * across), across))
  }

  outline + [stub.at(0.3, 1.0), stub.at(0.0, 0.85)]
}

pub fn draw_saw_marks(tree: Tree, camera: Camera) -> List<Layer> {
  var rims = List<Mark>(), faces = List<Mark>()
  for scar in tree.scars {
    radius = scar.wood.radius * camera.scale
    if scar.cause != :saw or radius < 1.0 { continue }
    center = camera.point(tree.skeleton.shoot(scar.on).wood.tip)
    rims.push(draw_face(center, scar.wood.heading, radius + 1.0))
    faces.push(draw_face(center, scar.wood.heading, radius - 0.6))
  }

  [Layer(ink, 1.0, rims), Layer(sawn_wood, 1.0, faces)]
}

// An oval that lies across the limb.
fn draw_face(center: Point, heading: Vec, radius: F64) -> Mark {
  angle = heading.x.atan2(heading.y)
  (cos, sin) = (radius * angle.cos(), radius * angle.sin())
  corners = [(-1.0, -0.55), (1.0, -0.55), (1.0, 0.55), (-1.0, 0.55)]
  :blot(corners.map(((x, y)) => center.moved(x * cos - y * sin, x * sin + y * cos)))
}
