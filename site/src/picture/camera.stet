import ../tree/cut { last_year, year_at }
import ../tree/life { Life }
import ../tree/space { Vec }
import ../tree/tree { Tree }
import ../tree/wall { Wall }
import ./marks { Point, blend, sheet_width }

pub const ground_line = 735.0

const room_across = 1060.0
const room_above = 630.0
const least_height = 6.0
const headroom = 2.5

// `scale` is the length of a meter on the sheet, and `foot` is how far across the tree stands.
pub data Camera { scale: F64, foot: F64 }

// The camera draws back as the tree grows. It never looks at a later year, so a cut, a storm or a
// wall that's still to come can't change even the framing.
pub fn Camera.following(life: Life, time: F64) -> Camera {
  year = year_at(time)
  from = Camera.fitting(life.years[year - 1], life.plan.garden_after(year - 1).wall)
  to = Camera.fitting(life.years[year], life.plan.garden_after(year).wall)
  progress = time - F64(year - 1)
  Camera { scale: blend(from.scale, to.scale, progress), foot: blend(from.foot, to.foot, progress) }
}

// Takes in the tree and any wall that's standing, and leaves a young tree some sky to grow into.
pub fn Camera.fitting(tree: Tree, wall: Wall) -> Camera {
  wall_x = (wall.far_face() + 1.0) * wall.side.sign
  wall_height = if wall.is_built() { wall.top() + 1.0 } else { 0.0 }
  (west, east) = (min(min(tree.room.west, wall_x), -3.0), max(max(tree.room.east, wall_x), 3.0))
  height =
    max(tree.room.height + headroom * F64(last_year - tree.year) / F64(last_year), least_height)
  scale = min(room_across / (east - west), room_above / max(height, wall_height))
  Camera { scale, foot: sheet_width / 2.0 - scale * (west + east) / 2.0 }
}

pub fn Camera.point(self, place: Vec) -> Point {
  Point(@foot + place.x * @scale, ground_line - place.y * @scale)
}

pub fn Camera.place(self, point: Point) -> Vec {
  Vec((point.x - @foot) / @scale, (ground_line - point.y) / @scale, 0.0)
}
