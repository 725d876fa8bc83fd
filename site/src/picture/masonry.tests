import ../helpers/pictures { bounds, close_up }
import ./camera { ground_line }

test "the wall is drawn where it stands, under a cap that juts out by 5 cm" {
  wall = Wall { side: :west, distance: 20, height: 30 }
  expect bounds(draw_wall(wall, close_up)[0]) == (325.0, 405.0, ground_line - 300.0)
  expect draw_wall(Wall { ..wall, side: :nowhere }, close_up).is_empty()
}

test "the wall's shade falls away from the sun" {
  wall = Wall { side: :east, distance: 20, height: 30 }
  morning = draw_wall_shade(wall, Weather { sun_angle: 45 }, close_up)
  evening = draw_wall_shade(wall, Weather { sun_angle: -45 }, close_up)
  expect bounds(morning[0]) == (500.0, 800.0, ground_line - 300.0)
  expect bounds(evening[0]) == (870.0, 1170.0, ground_line - 300.0)
}
