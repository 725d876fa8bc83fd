import ../helpers/pictures { bounds, close_up, corners }
import ./camera { ground_line }

test "she stands 2.6 m from the trunk, away from any wall, and within the room that's kept for her" {
  (wall, left, right) = each(
    (Wall {}, 832.0, 913.0),
    (Wall { side: :west }, 832.0, 913.0),
    (Wall { side: :east }, 312.0, 393.0),
  )

  [drawn] = draw_gardener(wall, close_up) else never
  expect bounds(drawn) == (left, right, ground_line - 173.0)
  expect corners([drawn])
    .map(corner => close_up.place(corner))
    .all(place => place.x.abs() < spades_reach and place.y < gardeners_height)
}

// Every portrait's framing goes by these.
expect (gardeners_reach, spades_reach) == (3.0, 3.2)
