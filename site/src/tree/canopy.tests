import ./space { east, skyward, up }

// The middle of a square, counted east from the foot of the tree and up from the ground.
fn middle(column: Int, row: Int) -> Vec {
  Vec(0.25 + 0.5 * F64(column), 0.25 + 0.5 * F64(row), 0.0)
}

test "a ray passes the tufts in the squares ahead of it, and none beside or behind it" {
  ahead = [middle(-1, 2), middle(-1, 2), middle(-1, 9)]
  elsewhere = [middle(-1, 0), middle(0, 2), middle(-2, 9)]
  expect Canopy(ahead[..] + elsewhere).tufts_along(middle(-1, 1), up) == 3.0
}

test "half of the other tufts in a ray's own square are in its way" {
  (tufts, passed) = each((0, 0.0), (1, 0.0), (2, 0.5), (9, 4.0))
  expect Canopy(List.filled(tufts, middle(0, 0))).tufts_along(middle(0, 0), up) == passed
}

test "a slanting ray doesn't count its own square again on its way out" {
  expect Canopy(List.filled(9, middle(0, 0))).tufts_along(Vec(0.01, 0.01, 0.0), skyward(45)) == 4.0
}

test "a ray that's in a square for two of its half-meter steps passes those tufts twice" {
  canopy = Canopy([middle(0, 4)])
  expect canopy.tufts_along(middle(-3, 1), skyward(45)) == 1.0
  expect canopy.tufts_along(middle(-4, 0), skyward(45)) == 2.0
}

test "a tuft counts however near to the gardener it is" {
  tufts = [Vec { ..middle(0, 3), z: 5.0 }, Vec { ..middle(0, 3), z: -5.0 }]
  expect Canopy(tufts).tufts_along(middle(0, 0), up) == 2.0
}

test "a ray from beyond all the leaves passes those that it's aimed at" {
  canopy = Canopy([middle(-1, 4), middle(0, 4), middle(0, 4)])
  west = Vec(-1.0, 0.0, 0.0)
  expect [east, west, up].map(way => canopy.tufts_along(middle(-9, 4), way)) == [3.0, 0.0, 0.0]
  expect [east, west, up].map(way => canopy.tufts_along(middle(9, 4), way)) == [0.0, 3.0, 0.0]
  expect canopy.tufts_along(middle(-9, 5), east) == 0.0
  expect canopy.tufts_along(middle(3, 1), skyward(-45)) == 2.0
}

test "a tuft at the very edge of a square stays in it, however far west the tree reaches" {
  canopy = Canopy([Vec(0.9999999999999999, 2.25, 0.0), middle(each(0, -20), 0)])
  expect [1, 2].map(column => canopy.tufts_along(middle(column, 0), up)) == [1.0, 0.0]
}
