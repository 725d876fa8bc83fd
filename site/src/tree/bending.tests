import ../helpers/lives { grown }
import ./habit { Habit }
import ./plain_wall { buried_shoots }
import ./plan { Garden, Plan }
import ./wall { Side }
import ./weather { Weather }

test "a tree that a gale drives over the wall never has any wood in it" {
  set_time_limit(120s)
  (side, wind) = each((Side.west, -60), (Side.east, 60))
  (distance, height) = each((8, 10), (13, 40), (40, 20))
  wall = Wall { side, distance, height }
  garden = Garden { habit: each(Habit.all), wall, weather: Weather { wind } }
  life = grown(Plan { garden }, 80)
  for tree in life.years { expect buried_shoots(tree.skeleton, wall) == [] }

  room = life.years[80].room
  expect (if side == :east { room.east } else { -room.west }) > wall.far_face()
}
