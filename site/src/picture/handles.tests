import ../helpers/pictures { close_up }
import ../tree/space { Vec }
import ../tree/wall { Side }

test "a wall can be held by its end or its length, but not by the sky above that" {
  garden = Garden { wall: Wall { side: :west, distance: 20, height: 30 } }
  places = [Vec(-2.3, 2.9, 0.0), Vec(-5.0, 1.0, 0.0), Vec(-5.0, 2.9, 0.0), Vec(2.3, 1.0, 0.0)]
  points = places.map(place => close_up.point(place))
  expect points.map(point => handle_at(point, garden, close_up)) == [:wall, :wall, none, none]
  expect points.all(point => handle_at(point, Garden {}, close_up) is none)
}

test "every wall keeps its height in a level drag, and is as it was if the pointer comes back" {
  (camera, from) = (Camera { scale: 47.3, foot: 912.5 }, Point(1155.2, 620.7))
  for distance in nearest..=farthest {
    for height in lowest..=highest {
      for start in [Side.west, :east].map(side => Garden {
        wall: Wall { side, distance, height },
      }) {
        var garden = copy start
        Handle.wall.drag(edit garden, start, from, from.moved(-30.0, 0.0), camera)
        expect garden.wall.height == height
        Handle.wall.drag(edit garden, start, from, from, camera)
        expect garden == start
      }
    }
  }
}
