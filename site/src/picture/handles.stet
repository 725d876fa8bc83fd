// The sun and the wall can be dragged about in the picture.
import ../tree/plan { Garden }
import ../tree/wall { Wall, farthest, highest, lowest, nearest, thickness }
import ./camera { Camera }
import ./marks { Point }
import ./masonry { vanishing_distance }
import ./sky { sun_angle_at, sun_point }

const sun_reach = 50.0

// This is in meters.
const wall_reach = 0.3

pub type Handle = sun | wall

pub fn handle_at(point: Point, garden: Garden, camera: Camera) -> Handle? {
  if point.distance_to(sun_point(garden.weather)) < sun_reach { return :sun }
  if is_on_wall(point, garden.wall, camera) { :wall } else { none }
}

// That's on its end, or on the nearer half of its length, which tapers into the distance.
fn is_on_wall(point: Point, wall: Wall, camera: Camera) -> Bool {
  place = camera.place(point)
  out = place.x * wall.side.sign
  receded = max(out - wall.far_face(), 0.0) / vanishing_distance
  out > wall.near_face() - wall_reach
    and receded < 0.5
    and 0.0 < place.y < wall.top() * (1.0 - receded) + wall_reach
}

// Moves this handle, and nothing else, from where it was in `start`. `camera` is the view in which
// she pressed. The one on show may draw back from the wall, which would then move the wall again.
pub fn Handle.drag(
  self,
  edit garden: Garden,
  start: Garden,
  from: Point,
  to: Point,
  camera: Camera,
) {
  (right, down) = (to.x - from.x, to.y - from.y)
  match self {
    :sun => garden.weather.sun_angle = sun_angle_at(sun_point(start.weather).moved(right, down))
    :wall => garden.wall = moved_wall(start.wall, right / camera.scale, -down / camera.scale)
  }
}

fn moved_wall(wall: Wall, eastward: F64, upward: F64) -> Wall {
  middle = (wall.near_face() + thickness / 2.0) * wall.side.sign + eastward
  Wall {
    side: if middle < 0.0 { :west } else { :east },
    distance: ((middle.abs() - thickness / 2.0) * 10.0).round().to_int_clamped(nearest, farthest),
    height: ((wall.top() + upward) * 10.0).round().to_int_clamped(lowest, highest),
  }
}
