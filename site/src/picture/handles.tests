test "a wall can be held by its end or its length, but not by the sky above that" {
  close_up = Camera { scale: 100.0, foot: 600.0 }
  garden = Garden { wall: Wall { side: :west, distance: 20, height: 30 } }
  places = [Vec(-2.3, 2.9, 0.0), Vec(-5.0, 1.0, 0.0), Vec(-5.0, 2.9, 0.0), Vec(2.3, 1.0, 0.0)]
  points = places.map(place => close_up.point(place))
  expect points.map(point => handle_at(point, garden, close_up)) == [:wall, :wall, none, none]
  expect points.all(point => handle_at(point, Garden {}, close_up) is none)
}
