import ./plain_wall { goes_through }
import ./space { up }

// It stands from 2 m to 2.7 m west of the tree, and is 3 m high.
const wall = Wall { side: :west, distance: 20, height: 30 }
const western_sun = Vec(-1.0, 1.0, 0.0).unit()

test "a sun at 45 degrees casts a shadow as long as the wall is high" {
  expect wall.hides(Vec(0.9, 0.0, 0.0), western_sun)
  expect not wall.hides(Vec(1.1, 0.0, 0.0), western_sun)
  expect not wall.hides(Vec(-3.0, 0.0, 0.0), western_sun)
  expect not wall.hides(Vec(-1.9, 0.0, 0.0), up)
  expect not Wall { ..wall, side: :nowhere }.hides(Vec(0.0, 0.0, 0.0), western_sun)
}

test "the wall only shelters what's low and behind it" {
  expect wall.wind_past(Vec(0.0, 1.0, 0.0), 1.0) == 0.1
  expect wall.wind_past(Vec(0.0, 3.5, 0.0), 1.0) == 1.0
  expect wall.wind_past(Vec(0.0, 1.0, 0.0), -1.0) == 1.0
}

test "a shoot slides along either face or the top, and may pass over" {
  expect wall.deflect(Vec(-1.9, 1.0, 0.0), Vec(-2.1, 1.1, 0.0)) == Vec(-2.0, 1.1, 0.0)
  expect wall.deflect(Vec(-2.8, 1.0, 0.0), Vec(-2.6, 0.9, 0.0)) == Vec(-2.7, 0.9, 0.0)
  expect wall.deflect(Vec(-2.2, 3.1, 0.0), Vec(-2.3, 2.9, 0.0)) == Vec(-2.3, 3.0, 0.0)
  expect wall.deflect(Vec(-1.9, 3.1, 0.0), Vec(-2.1, 3.2, 0.0)) == Vec(-2.1, 3.2, 0.0)
}

test "a shoot can't cut a corner of the wall or leap through it, though both its ends are outside" {
  (from, to, stopped) = each(
    (Vec(-1.9, 2.8, 0.0), Vec(-2.2, 3.1, 0.0), Vec(-2.0, 3.1, 0.0)),
    (Vec(-2.6, 3.1, 0.0), Vec(-2.8, 2.7, 0.0), Vec(-2.8, 3.0, 0.0)),
    (Vec(-1.9, 1.0, 0.0), Vec(-2.8, 1.0, 0.0), Vec(-2.0, 1.0, 0.0)),
  )

  expect goes_through(wall, from, to) and not goes_through(wall, from, stopped)
  expect wall.deflect(from, to) == stopped
}
