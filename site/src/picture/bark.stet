// The wood in ink. Every branch is first filled in solid. The thick ones then have their sunny side
// lifted out again and lined with bark, which leaves one outline round all the forks.
import ../tree/luck { luck, wobble }
import ../tree/skeleton { trunk }
import ./marks { Layer, Mark, Point, ink }
import ./pose { Branch }

const hairline = 0.2
const least_radius_with_bark = 2.2
const pale_bark = 0xcfc1a2

// How far smoothing may move the wood off a joint, as a share of its radius.
const most_drift = 0.7

// A place on a branch's center line. `across` is a unit step toward its right-hand edge.
data Ring { center: Point, across: Point, radius: F64 }

// `sun` is a unit step on the sheet toward the sun.
pub fn draw_wood(branches: [Branch], sun: Point) -> List<Layer> {
  var solid = List<Mark>(), folds = List<Mark>(), lifted = List<Mark>(), grain = List<Mark>()
  for branch in branches {
    rings = rings_of(branch)
    solid.push(:shape(outline(rings)))
    folds.append(fill_folds(rings))
    thick = rings.filter(ring => ring.radius > least_radius_with_bark)
    if thick.size > 1 {
      lifted.push(:shape(outline(thick.map(ring => lit_part(ring, sun)))))
      grain.append(bark_lines(thick, sun, branch.parts[0].id))
    }
  }

  [
    Layer(ink, 1.0, solid),
    Layer(ink, 1.0, folds),
    Layer(pale_bark, 1.0, lifted),
    Layer(ink, 0.8, grain),
  ]
}

fn rings_of(branch: Branch) -> List<Ring> {
  first = branch.parts[0]
  joints = [first.base] + branch.parts.map(part => part.tip)
  radii = [first.radius] + branch.parts.map(part => part.radius)
  centers = List.filled_by(joints.size, at => smoothed(joints, at, radii[at]))
  List.filled_by(joints.size, at => {
    (before, after) = (centers[max(at - 1, 0)], centers[min(at + 1, centers.size - 1)])
    length = max(before.distance_to(after), 0.001)
    across = Point((before.y - after.y) / length, (after.x - before.x) / length)
    flare = if first.id == trunk {
      root_flare(centers[at].distance_to(first.base), first.radius)
    } else {
      1.0
    }

    Ring { center: centers[at], across, radius: radii[at] * flare + hairline }.around(joints[at])
  })
}

// The nearest ring that has this joint well inside it, so that whatever grows there is joined on.
fn Ring.around(self, joint: Point) -> Ring {
  share = ((@center.x - joint.x) * @across.x + (@center.y - joint.y) * @across.y) / @radius
  centered = Ring { ..self, center: joint }
  Ring { ..self, center: centered.at(share.clamp(-most_drift, most_drift)) }
}

// Old wood grows over its kinks, so a joint is averaged with those that are within its thickness.
fn smoothed(joints: [Point], at: Int, radius: F64) -> Point {
  var x = joints[at].x, y = joints[at].y, total = 1.0
  for step in 1..=min(at, joints.size - 1 - at) {
    (before, after) = (joints[at - step], joints[at + step])
    weight = 1.0 - before.distance_to(after) / (radius * 6.0)
    if weight <= 0.0 { break }
    x += (before.x + after.x) * weight
    y += (before.y + after.y) * weight
    total += 2.0 * weight
  }

  Point(x / total, y / total)
}

fn root_flare(height: F64, radius: F64) -> F64 { 1.0 + 0.8 * (-height / (radius * 0.9)).exp() }

// `share` runs from -1 at the left edge to 1 at the right.
fn Ring.at(self, share: F64) -> Point {
  @center.moved(@across.x * @radius * share, @across.y * @radius * share)
}

// How squarely the right-hand edge faces the sun, from -1 to 1.
fn Ring.facing(self, sun: Point) -> F64 { @across.x * sun.x + @across.y * sun.y }

fn outline(rings: [Ring]) -> List<Point> {
  var points = rings.map(ring => ring.at(-1.0))
  for ring in reverse rings { points.push(ring.at(1.0)) }
  points
}

// At a sharp bend an outline folds back over itself, and a canvas leaves the fold blank. So each
// length that folds is filled again by itself.
fn fill_folds(rings: [Ring]) -> List<Mark> {
  var folds = List<Mark>()
  for at in 1..rings.size {
    (back, front) = (rings[at - 1], rings[at])
    is_flat = [-1.0, 1.0].all(edge => {
      back.distance_ahead(front.at(edge)) > 0.0 and front.distance_ahead(back.at(edge)) < 0.0
    })

    if not is_flat { folds.push(:shape(outline([back, front]))) }
  }

  folds
}

// How far a point is beyond this ring, toward the end of its branch.
fn Ring.distance_ahead(self, point: Point) -> F64 {
  (point.x - @center.x) * @across.y - (point.y - @center.y) * @across.x
}

fn lit_part(ring: Ring, sun: Point) -> Ring {
  edge = 1.5 + ring.radius * 0.04
  center = ring.at(0.5 * edge * ring.facing(sun) / ring.radius)
  Ring { ..ring, center, radius: ring.radius - edge }
}

// Broken lines along the grain, which crowd together on the shaded side.
fn bark_lines(rings: [Ring], sun: Point, id: Int) -> List<Mark> {
  var lines = List<Mark>()
  for at in 0..rings.size - 1 {
    run = rings[at..min(at + 3, rings.size)]
    for line in 0..(rings[at].radius * 1.3).to_int_clamped(0, 40) {
      share = 0.92 * wobble(id, at, line)
      shade = 0.3 + 0.35 * share * share - 0.5 * share * rings[at].facing(sun)
      if luck(id, at, line + 100) > shade { continue }
      points = List.filled_by(
        run.size,
        step => run[step].at(share + 0.05 * wobble(id, at + step, line + 200)),
      )
      lines.push(:line(points, 0.4 + 0.6 * shade))
    }
  }

  lines
}
