import ./skeleton { Wood }
import ./space { up }

fn line(from: (i16, i16), to: (i16, i16)) -> Cut {
  Cut { year: 1, from: Spot { x: from.0, y: from.1 }, to: Spot { x: to.0, y: to.1 } }
}

// The trunk forks at 1 m. Shoot 1 goes west, and shoot 2 east, from which 3 and 4 hang down again.
fn forked() -> Skeleton {
  var skeleton = Skeleton(Wood { tip: up, heading: up, length: 1.0 })
  for (parent, x, y) in [(0, -1.0, 2.0), (0, 1.0, 2.0), (2, 2.0, 1.0), (3, 2.0, 0.5)] {
    _ = skeleton.sprout(parent, Wood { tip: Vec(x, y, 3.0 * x), heading: up, length: 1.0 }, 100)
  }

  skeleton
}

fn left_by(cuts: [Cut]) -> List<Size> { prune(forked(), cuts).living() }

test "a cut takes the shoot that it crosses, with the twigs that hang below its line" {
  expect left_by([line((20, 150), (80, 150))]) == [0, 1]
  expect left_by([line((-20, 150), (-80, 150)), line((190, 75), (210, 75))]) == [0, 2, 3]
}

test "a cut that stops a centimeter short takes nothing, and nor does one just past a tip" {
  expect left_by([line((-49, 150), (49, 150)), line((-900, 201), (900, 201))]) == [0, 1, 2, 3, 4]
  expect left_by([line((-51, 150), (49, 150))]) == [0, 2, 3, 4]
}

test "a cut with no length takes nothing, and nor does one across the foot of the trunk" {
  expect left_by([line((50, 150), (50, 150)), line((-50, 20), (50, 20))]) == [0, 1, 2, 3, 4]
}

test "a cut through the very joint of two shoots can't slip between them" {
  left = left_by([each(line((190, 100), (210, 100)), line((210, 100), (190, 100)))])
  expect left.has(2) and not left.has(4)
}

// Solves in whole numbers for how far along each of two lines they meet. It's none if one only
// touches the other with its end, which may count either way.
fn meet(one: Cut, other: Cut) -> Bool? {
  (run, rise) = (Int(one.to.x - one.from.x), Int(one.to.y - one.from.y))
  (other_run, other_rise) = (Int(other.to.x - other.from.x), Int(other.to.y - other.from.y))
  (gap_x, gap_y) = (Int(other.from.x - one.from.x), Int(other.from.y - one.from.y))
  whole = run * other_rise - rise * other_run
  if whole == 0 { return false }

  parts = [gap_x * other_rise - gap_y * other_run, gap_x * rise - gap_y * run]
  if parts.any(part => part * whole < 0 or part.abs() > whole.abs()) { return false }
  if parts.has(0) or parts.has(whole) { none } else { true }
}

test "on a small grid, every cut crosses just the shoots that it meets" {
  grid = List.filled_by(20, at => Spot { x: i16(at % 5 * 25 - 50), y: i16(at / 5 * 75) })
  lines = grid.flat_map(from => grid.map(to => Cut { year: 1, from, to }))
  for cut in lines {
    for shoot in lines {
      is_met = meet(cut, shoot) else continue
      expect cut.crosses(shoot.from.place(), shoot.to.place()) == is_met
    }
  }
}
