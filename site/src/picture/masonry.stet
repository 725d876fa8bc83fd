// The wall's end, stone by stone, and the shade that it casts.
import ../tree/luck { luck, wobble }
import ../tree/space { Vec, skyward }
import ../tree/wall { Wall, thickness }
import ../tree/weather { Weather }
import ./camera { Camera }
import ./marks { Layer, Mark, Point, ink }

const course_height = 0.27

// The wall's lines meet this many meters to one side of it.
pub const vanishing_distance = 7.0

pub fn draw_wall_shade(wall: Wall, weather: Weather, camera: Camera) -> List<Layer> {
  if not wall.is_built() { return [] }

  sun = skyward(weather.sun_angle)
  x = wall.side.sign
    * (if sun.x * wall.side.sign > 0.0 { wall.near_face() } else { wall.far_face() })
  corners = [
    Vec(x, 0.0, 0.0),
    Vec(x, wall.top(), 0.0),
    Vec(x - wall.top() * sun.x / sun.y, 0.0, 0.0),
  ]
  [Layer(0x45506b, 0.1, [:shape(corners.map(corner => camera.point(corner)))])]
}

// The wall's length, fading into the distance on the side away from the tree.
pub fn draw_wall_beyond(wall: Wall, camera: Camera) -> List<Layer> {
  if not wall.is_built() { return [] }

  foot = camera.point(Vec(wall.far_face() * wall.side.sign, 0.0, 0.0))
  top = foot.moved(0.0, -wall.top() * camera.scale)
  vanishing = foot.moved(wall.side.sign * camera.scale * vanishing_distance, -12.0)
  washes = List.filled_by(14, coat => {
    share = F64(coat + 1) * 0.04
    Mark.shape([foot, top, top.toward(vanishing, share), foot.toward(vanishing, share)])
  })

  var joints = List<Mark>()
  courses = count_courses(wall)
  for course in 0..courses {
    below = foot.toward(top, F64(course) / F64(courses))
    above = foot.toward(top, F64(course + 1) / F64(courses))
    length = if course == courses - 1 { 0.56 } else { 0.2 + 0.3 * luck(course, 2, 3) }
    joints.push(:line([above, above.toward(vanishing, length)], 0.7))
    for stone in 0..4 {
      share = length * (F64(stone) + luck(course, stone, 4)) / 4.5
      joints.push(:line([above.toward(vanishing, share), below.toward(vanishing, share)], 0.7))
    }
  }

  [Layer(0xb0ab88, 0.065, washes), Layer(ink, 0.45, joints)]
}

fn count_courses(wall: Wall) -> Int { (wall.top() / course_height).round().to_int_clamped(1, 100) }

pub fn draw_wall(wall: Wall, camera: Camera) -> List<Layer> {
  if not wall.is_built() { return [] }

  stones = lay_stones(wall).map(stone => stone.map(corner => {
    camera.point(Vec(wall.side.sign * (wall.near_face() + corner.x), corner.y, 0.0))
  }))

  var weathered = List<Mark>()
  for index, stone in stones {
    if luck(index, 2, 0) < 0.4 { weathered.push(:shape(stone)) }
  }

  [
    Layer(0xddd2ba, 1.0, stones.map(stone => Mark.shape(stone))),
    Layer(ink, 0.16, weathered),
    Layer(ink, 0.9, stones.map(stone => Mark.line(stone + [stone[0]], 1.1))),
  ]
}

// Each stone's outline, in meters from the foot of the near face. One stone caps the wall.
fn lay_stones(wall: Wall) -> List<List<Point>> {
  courses = count_courses(wall)
  height = wall.top() / F64(courses)
  var stones: List<List<Point>> = [
    chip(Point(-0.05, wall.top() - height), thickness + 0.1, height, 0),
  ]
  for course in 0..courses - 1 {
    joint = thickness * (0.36 + 0.28 * F64(course % 2) + 0.08 * wobble(course, 2, 1))
    bottom = height * F64(course)
    stones.push(chip(Point(0.0, bottom), joint, height, stones.size))
    stones.push(chip(Point(joint, bottom), thickness - joint, height, stones.size))
  }

  stones
}

// A block with its corners knocked off.
fn chip(corner: Point, width: F64, height: F64, stone: Int) -> List<Point> {
  chips = List.filled_by(4, at => 0.015 + 0.05 * luck(stone, at, 2))
  [
    corner.moved(chips[0], 0.0), corner.moved(width - chips[1], 0.0),
    corner.moved(width, chips[1]), corner.moved(width, height - chips[2]),
    corner.moved(width - chips[2], height), corner.moved(chips[3], height),
    corner.moved(0.0, height - chips[3]), corner.moved(0.0, chips[0]),
  ]
}
