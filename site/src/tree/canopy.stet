// The tree's leaves, counted into cubes, so that a ray of light or wind can be followed through
// them.
import ./space { Vec, origin }

const cube_side = 0.5

pub type Canopy { corner: Vec, columns: Int, rows: Int, layers: Int, leaves: List<F64> }

// Each of `tufts` is the place of one shoot's leaves.
pub fn Canopy.new(tufts: [Vec]) -> Canopy {
  var low = origin, high = origin
  for tuft in tufts {
    low = Vec(min(low.x, tuft.x), min(low.y, tuft.y), min(low.z, tuft.z))
    high = Vec(max(high.x, tuft.x), max(high.y, tuft.y), max(high.z, tuft.z))
  }

  // The cubes stay in the same places from year to year, so that a limb's light doesn't flicker.
  corner = Vec(snapped(low.x), snapped(low.y), snapped(low.z))
  size = high.plus(corner, times: -1.0)
  (columns, rows, layers) = (cubes_in(size.x) + 1, cubes_in(size.y) + 1, cubes_in(size.z) + 1)
  leaves = List.filled(columns * rows * layers, 0.0)
  var canopy = Canopy { corner, columns, rows, layers, leaves }
  for tuft in tufts {
    cube = canopy.cube_at(tuft.x, tuft.y, tuft.z) else panic("the canopy holds every tuft")
    canopy.leaves[cube] += 1.0
  }

  canopy
}

fn snapped(meters: F64) -> F64 { (meters / cube_side).floor() * cube_side }

fn cubes_in(meters: F64) -> Int { (meters / cube_side).floor().to_int_clamped(-1, 1000) }

fn Canopy.cube_at(self, x: F64, y: F64, z: F64) -> Int? {
  column = cubes_in(x - @corner.x)
  row = cubes_in(y - @corner.y)
  layer = cubes_in(z - @corner.z)
  if not (0 <= column < @columns and 0 <= row < @rows and 0 <= layer < @layers) { return none }
  (layer * @rows + row) * @columns + column
}

// How many tufts a ray passes on its way out of the tree. A tuft doesn't shade itself.
pub fn Canopy.tufts_along(self, from: Vec, toward: Vec) -> F64 {
  own_cube = @cube_at(from.x, from.y, from.z) else return 0.0
  var tufts = 0.0, reach = 0.0
  loop {
    reach += cube_side
    (x, y, z) = (from.x + toward.x * reach, from.y + toward.y * reach, from.z + toward.z * reach)
    cube = @cube_at(x, y, z) else return tufts
    if cube != own_cube { tufts += @leaves[cube] }
  }
}

// How many other tufts share a tuft's cube.
pub fn Canopy.tufts_beside(self, place: Vec) -> F64 {
  cube = @cube_at(place.x, place.y, place.z) else return 0.0
  max(@leaves[cube] - 1.0, 0.0)
}
