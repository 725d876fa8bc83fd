// The sun and the wall can be dragged about in the picture.
import ../tree/plan { Garden }
import ../tree/space { Vec }
import ../tree/wall { Wall, farthest, highest, lowest, nearest, thickness }
import ./camera { Camera }
import ./marks { Point }
import ./masonry { vanishing_distance }
import ./sky { sun_angle_at, sun_point }

const sun_reach = 50.0

// This is in meters.
const wall_reach = 0.3

pub type Handle = sun | wall

// A point on the sheet, and the place in the garden that was drawn there at the time.
pub data Sighting { point: Point, place: Vec }

pub fn Sighting.new(point: Point, camera: Camera) -> Sighting {
  Sighting { point, place: camera.place(point) }
}

pub fn handle_at(point: Point, garden: Garden, camera: Camera) -> Handle? {
  if point.distance_to(sun_point(garden.weather)) < sun_reach { return :sun }
  if is_on_wall(point, garden.wall, camera) { :wall } else { none }
}

// That's on its end, or on the nearer half of its length, which tapers into the distance.
fn is_on_wall(point: Point, wall: Wall, camera: Camera) -> Bool {
  place = camera.place(point)
  out = place.x * wall.side.sign
  receded = max(out - wall.far_face(), 0.0) / vanishing_distance
  out > wall.near_face() - wall_reach
    and receded < 0.5
    and 0.0 < place.y < wall.top() * (1.0 - receded) + wall_reach
}

// Moves this handle, and nothing else, from where it was in `start`.
pub fn Handle.drag(self, edit garden: Garden, start: Garden, from: Sighting, to: Sighting) {
  match self {
    :sun => {
      sun = sun_point(start.weather).moved(to.point.x - from.point.x, to.point.y - from.point.y)
      garden.weather.sun_angle = sun_angle_at(sun)
    }
    :wall => {
      garden.wall = moved_wall(start.wall, to.place.x - from.place.x, to.place.y - from.place.y)
    }
  }
}

fn moved_wall(wall: Wall, eastward: F64, upward: F64) -> Wall {
  middle = (wall.near_face() + thickness / 2.0) * wall.side.sign + eastward
  Wall {
    side: if middle < 0.0 { :west } else { :east },
    distance: ((middle.abs() - thickness / 2.0) * 10.0).round().to_int_clamped(nearest, farthest),
    height: ((wall.top() + upward) * 10.0).round().to_int_clamped(lowest, highest),
  }
}
