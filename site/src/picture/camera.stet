import ../tree/calendar { Year, last_year, year_at }
import ../tree/extent { Extent, extent_of, is_earthbound }
import ../tree/life { Life }
import ../tree/space { Vec }
import ../tree/tree { Tree }
import ../tree/wall { Wall }
import ./gardener { gardeners_height, gardeners_reach, spades_reach }
import ./marks { Point, blend, sheet_width }

pub const ground_line = 735.0

const room_across = 1060.0
const room_above = 630.0
const least_height = 6.0
const headroom = 2.5

// With One scale, this much of the sheet's edge is kept for bark and leaves.
const edge = 30.0

// A view that has drawn back has only that edge to spare, so it makes room for her spade too.
const gardeners_room = Extent { west: -spades_reach, east: spades_reach, height: gardeners_height }

// `scale` is the length of a meter on the sheet, and `foot` is how far across the tree stands.
pub data Camera { scale: F64, foot: F64 }

// Holds a still view if there is one, and otherwise follows the tree.
pub fn Camera.showing(life: Life, time: F64, wall: Wall, still: Camera?) -> Camera {
  if still is some(view) { view.drawn_back(life, time, wall) } else { Camera.following(life, time) }
}

// The camera draws back as the tree grows. It never looks at a later year, so a cut, a storm or a
// wall that's still to come can't change even the framing.
pub fn Camera.following(life: Life, time: F64) -> Camera {
  year = year_at(time)
  from = Camera.fitting(life.years[year - 1], life.plan.garden_after(year - 1).wall)
  to = Camera.fitting(life.years[year], life.plan.garden_after(year).wall)
  progress = time - F64(year - 1)
  Camera { scale: blend(from.scale, to.scale, progress), foot: blend(from.foot, to.foot, progress) }
}

// Takes in the tree, the gardener and any wall that's standing, and leaves a young tree some sky to
// grow into. Her spade may jut into the wide margin that this leaves.
pub fn Camera.fitting(tree: Tree, wall: Wall) -> Camera {
  wall_x = (wall.far_face() + 1.0) * wall.side.sign
  wall_height = if wall.is_built() { wall.top() + 1.0 } else { 0.0 }
  west = min(min(tree.room.west, wall_x), -gardeners_reach)
  east = max(max(tree.room.east, wall_x), gardeners_reach)
  height =
    max(tree.room.height + headroom * F64(last_year - tree.year) / F64(last_year), least_height)
  scale = min(room_across / (east - west), room_above / max(height, wall_height))
  Camera { scale, foot: sheet_width / 2.0 - scale * (west + east) / 2.0 }
}

// This view, or if the living wood or the wall's near end won't fit it, one that's just small
// enough.
fn Camera.drawn_back(self, life: Life, time: F64, wall: Wall) -> Camera {
  claim identical(result.foot, @foot)

  @taking_in(reach_at(life, time).with_room_for(reach_of(wall)).with_room_for(gardeners_room))
}

fn Camera.taking_in(self, reach: Extent) -> Camera {
  across = min((@foot - edge) / -reach.west, (sheet_width - edge - @foot) / reach.east)
  Camera { scale: min(@scale, min(across, (ground_line - edge) / reach.height)), foot: @foot }
}

// While a year plays, each tip moves in a straight line from somewhere on the last year's tree.
fn reach_at(life: Life, time: F64) -> Extent {
  year = year_at(time)
  to = extent_of(life.years[year].skeleton)
  if time == F64(year) { return to }

  (from, progress) = (extent_of(life.years[year - 1].skeleton), time - F64(year - 1))
  Extent {
    west: blend(from.west, to.west, progress),
    east: blend(from.east, to.east, progress),
    height: blend(from.height, to.height, progress),
  }
}

fn reach_of(wall: Wall) -> Extent {
  if not wall.is_built() { return Extent {} }
  x = wall.far_face() * wall.side.sign
  Extent { west: min(x, 0.0), east: max(x, 0.0), height: wall.top() }
}

pub fn Camera.point(self, place: Vec) -> Point {
  Point(@foot + place.x * @scale, ground_line - place.y * @scale)
}

pub fn Camera.place(self, point: Point) -> Vec {
  Vec((point.x - @foot) / @scale, (ground_line - point.y) / @scale, 0.0)
}

// The harm that she fears is a portrait with a limb cut off by its edge. A shoot is straight, and
// starts at its parent's tip or the foot, so it's on the sheet if every tip is.
pub proof fn no_living_wood_is_off_the_sheet(
  view: Camera,
  life: Life,
  year: Year,
  wall: Wall,
  id: Size,
) {
  require year <= life.age(), life.years[year].skeleton.has(id)
  require is_sane(view), is_earthbound(life.years[year].skeleton)

  spec tip = life.years[year].skeleton.shoot(id).wood.tip
  claim if Camera.showing(life, F64(year), wall, view) returns camera {
    is_on_sheet(camera.point(tip))
  }

  prove year_at(F64(year)) == year
  if reach_at(life, F64(year)) returns reach {
    takes_in_all_within(
      view,
      reach.with_room_for(reach_of(wall)).with_room_for(gardeners_room),
      tip,
    )
  }
}

spec fn is_sane(view: Camera) -> Bool {
  1.0 <= view.scale <= 1000.0 and 31.0 <= view.foot <= 1169.0
}

spec fn is_on_sheet(point: Point) -> Bool { 0.0 < point.x < 1200.0 and 0.0 < point.y <= 735.0 }

proof fn takes_in_all_within(view: Camera, reach: Extent, place: Vec) {
  require is_sane(view)
  require -1000.0 <= reach.west <= -1.0, 1.0 <= reach.east <= 1000.0, 1.0 <= reach.height <= 1000.0
  require reach.west <= place.x <= reach.east, 0.0 <= place.y <= reach.height
  claim is_on_sheet(view.taking_in(reach).point(place))

  scale = view.taking_in(reach).scale
  stays_within(view.foot - edge, -reach.west, scale, -place.x)
  stays_within(sheet_width - edge - view.foot, reach.east, scale, place.x)
  stays_within(ground_line - edge, reach.height, scale, place.y)
}

// Rounding adds less than a unit to a length that's scaled to fit some room.
proof fn stays_within(room: F64, longest: F64, scale: F64, length: F64) {
  require 0.5 <= room <= 1200.0, 1.0 <= longest <= 1000.0, -1000.0 <= length <= longest
  require 0.0 <= scale <= room / longest
  claim length * scale <= room + 1.0
}
