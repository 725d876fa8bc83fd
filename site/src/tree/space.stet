// Places and directions in the garden, in meters from the foot of the tree. East is +x and up is
// +y. The gardener looks north, so z, which points toward her, doesn't show in the picture.
import math { pi }

pub data Vec { x: F64, y: F64, z: F64 }

pub const origin = Vec(0.0, 0.0, 0.0)
pub const up = Vec(0.0, 1.0, 0.0)
pub const east = Vec(1.0, 0.0, 0.0)

pub fn Vec.new(x: F64, y: F64, z: F64) -> Vec { Vec { x, y, z } }

// The direction that's this many degrees east of overhead.
pub fn skyward(degrees: Int) -> Vec {
  angle = F64(degrees) * pi / 180.0
  Vec(angle.sin(), angle.cos(), 0.0)
}

pub fn Vec.plus(self, other: Vec, times: F64 = 1.0) -> Vec {
  Vec(@x + other.x * times, @y + other.y * times, @z + other.z * times)
}

pub fn Vec.length(self) -> F64 { (@x * @x + @y * @y + @z * @z).sqrt() }

// Pulls that cancel out leave no direction, and a shoot then grows straight up.
pub fn Vec.unit(self) -> Vec {
  length = @length()
  if length < 1e-9 { up } else { Vec(@x / length, @y / length, @z / length) }
}

fn Vec.cross(self, other: Vec) -> Vec {
  Vec(@y * other.z - @z * other.y, @z * other.x - @x * other.z, @x * other.y - @y * other.x)
}

// The direction that's `angle` away from this one. `turn` says on which side. Both are in radians.
pub fn Vec.veered(self, angle: F64, turn: F64) -> Vec {
  across = @cross(if @y.abs() < 0.9 { up } else { east }).unit()
  side = origin.plus(across, times: turn.cos()).plus(@cross(across), times: turn.sin())
  origin.plus(self, times: angle.cos()).plus(side, times: angle.sin())
}

expect Vec(3.0, 0.0, 4.0).unit() == Vec(0.6, 0.0, 0.8)
expect origin.unit() == up

test "a direction veers by the same angle on every side" {
  veered = up.veered(0.5, F64(each(0..7)))
  expect (veered.y - 0.5.cos()).abs() < 1e-9 and (veered.length() - 1.0).abs() < 1e-9
}
