import ../tree/space { Vec }
import ../tree/tree { Extent }
import ../tree/wall { Wall }
import ./marks { Point, blend, sheet_width }

pub const ground_line = 735.0

const room_across = 1060.0
const room_above = 630.0
const least_height = 4.5

// `scale` is the length of a meter on the sheet, and `foot` is how far across the tree stands.
pub data Camera { scale: F64, foot: F64 }

// The closest view that takes in the tree and the wall.
pub fn Camera.fitting(extent: Extent, wall: Wall) -> Camera {
  wall_x = wall.far_face() * wall.side.sign
  (west, east) = (min(min(extent.west, wall_x), -2.0), max(max(extent.east, wall_x), 2.0))
  height =
    max(max(extent.height, least_height), if wall.is_built() { wall.top() + 1.0 } else { 0.0 })
  scale = min(room_across / (east - west), room_above / height)
  Camera { scale, foot: sheet_width / 2.0 - scale * (west + east) / 2.0 }
}

pub fn Camera.point(self, place: Vec) -> Point {
  Point(@foot + place.x * @scale, ground_line - place.y * @scale)
}
