// The tree's leaves, counted into squares, so that a ray of light or wind can be followed through
// them. Depth is left out. That way, what's shaded is just what looks shaded in the picture.
import ./space { Vec }

const square_side = 0.5

// `west` is the first column, counted in squares from the foot of the tree.
pub type Canopy { west: Int, columns: Int, rows: Int, tufts: List<F64> }

// Each of `tufts` is the place of one shoot's leaves, and has to be above the ground.
pub fn Canopy.new(tufts: [Vec]) -> Canopy {
  var low = 0.0, high = 0.0, top = 0.0
  for tuft in tufts {
    low = min(low, tuft.x)
    high = max(high, tuft.x)
    top = max(top, tuft.y)
  }

  // The squares stay in the same places from year to year, so that a limb's light doesn't flicker.
  west = squares_in(low)
  (columns, rows) = (squares_in(high) - west + 1, squares_in(top) + 1)
  var canopy = Canopy { west, columns, rows, tufts: List.filled(columns * rows, 0.0) }
  for tuft in tufts {
    square = canopy.square_at(tuft.x, tuft.y) else panic("the canopy holds every tuft")
    canopy.tufts[square] += 1.0
  }

  canopy
}

fn squares_in(meters: F64) -> Int { (meters / square_side).floor().to_int_clamped(-1000, 1000) }

fn Canopy.square_at(self, x: F64, y: F64) -> Int? {
  (column, row) = (squares_in(x) - @west, squares_in(y))
  if 0 <= column < @columns and 0 <= row < @rows { row * @columns + column } else { none }
}

// How many tufts a ray passes on its way out of the tree. Of the others in the square where it
// starts, half are taken to be in its way. It may start beyond all the leaves, as it does from bare
// wood that bows out past them, but it mustn't point downward.
pub fn Canopy.tufts_along(self, from: Vec, toward: Vec) -> F64 {
  start = @square_at(from.x, from.y)
  var passed = 0.0, reach = 0.0
  if start is some(square) { passed = max(@tufts[square] - 1.0, 0.0) / 2.0 }
  loop {
    reach += square_side
    (x, y) = (from.x + toward.x * reach, from.y + toward.y * reach)
    if @square_at(x, y) is some(square) {
      if square != start { passed += @tufts[square] }
    } else {
      // The box always takes in the foot of the tree, where x is 0.
      is_nearing_leaves = x * toward.x < 0.0 and squares_in(y) < @rows
      if not is_nearing_leaves { return passed }
    }
  }
}
