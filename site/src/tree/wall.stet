// The wall runs from north to south, so the picture shows it end on.
import json { Json }
import ./calendar { Year, last_year }
import ./space { Vec }

pub const thickness = 0.7

pub table Side | label: Str | sign: F64 {
  west         | "West"     | -1.0
  nowhere      | "No wall"  | 0.0
  east         | "East"     | 1.0
}

Side is Json

// These are in tenths of a meter.
pub const nearest = 8
pub const farthest = 60
pub const lowest = 10
pub const highest = 80
pub type Distance = Int where nearest <= it <= farthest
pub type Height = Int where lowest <= it <= highest

pub data Wall { side: Side = :nowhere, distance: Distance = 20, height: Height = 35 }
Wall is Json

// The years at whose ends the wall goes up and comes down. With no `up` it stands from the start,
// and with no `down` it stands for good.
pub data WallYears { up: Year? = none, down: Year? = none } where are_in_order(up, down)
WallYears is Json

pub fn are_in_order(up: Year?, down: Year?) -> Bool { (up else 0) < (down else last_year + 1) }

// Whether the wall is standing at the end of a year. A tree is planted in year 0.
pub fn WallYears.cover(self, year: Int) -> Bool {
  (@up else 0) <= year < (@down else last_year + 1)
}

pub fn Wall.is_built(self) -> Bool { @side != :nowhere }

// The heights and distances from here on are in meters.
pub fn Wall.top(self) -> F64 { F64(@height) / 10.0 }

pub fn Wall.near_face(self) -> F64 { F64(@distance) / 10.0 }

pub fn Wall.far_face(self) -> F64 { @near_face() + thickness }

// Whether the wall hides this part of the sky from a place. `toward` has to point upward.
pub fn Wall.hides(self, place: Vec, toward: Vec) -> Bool {
  (out, outward) = (place.x * @side.sign, toward.x * @side.sign)
  if outward == 0.0 { return false }

  face = if outward > 0.0 { @near_face() } else { @far_face() }
  reach = (face - out) / outward
  reach >= 0.0 and place.y + toward.y * reach < @top()
}

// How much of the wind gets to a place, from 0 to 1. `downwind` is 1 for a wind that blows toward
// the east, and -1 for the other. The calm behind a wall tapers off over eight times its height.
pub fn Wall.wind_past(self, place: Vec, downwind: F64) -> F64 {
  behind = (place.x - @far_face() * @side.sign) * downwind
  if not @is_built() or behind < 0.0 { return 1.0 }

  calm_height = @top() - behind / 8.0
  (1.0 + place.y - calm_height).clamp(0.1, 1.0)
}

// Whether straight wood between two places may be in the wall. It isn't if both of its ends are on
// one side of the wall, or both are over its top.
pub fn Wall.blocks(self, from: Vec, to: Vec) -> Bool {
  (start, end) = (from.x * @side.sign, to.x * @side.sign)
  @is_built()
    and (start > @near_face() or end > @near_face())
    and (start < @far_face() or end < @far_face())
    and not (from.y >= @top() and to.y >= @top())
}

// Where a shoot that reaches from one place for another ends up. It slides along the wall's face or
// its top, and never goes through.
pub fn Wall.deflect(self, from: Vec, to: Vec) -> Vec {
  claim if not @blocks(from, from) { not @blocks(from, result) }

  if not @is_built() { return to }

  (start, end) = (from.x * @side.sign, to.x * @side.sign)
  is_clear = max(start, end) <= @near_face() or min(start, end) >= @far_face()
  if is_clear { return to }
  if from.y >= @top() { return Vec(to.x, to.y.max_ignoring_nan(@top()), to.z) }

  face = if start <= @near_face() { @near_face() } else { @far_face() }
  Vec(face * @side.sign, to.y, to.z)
}
