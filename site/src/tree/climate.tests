const bud = Vec(0.25, 1.25, 0.25)

fn light(weather: Weather, wall: Wall = Wall {}, tufts: [Vec] = []) -> Percent {
  Climate(weather, wall, tufts + [bud]).light_at(bud).amount
}

test "a lone bud gets the whole sky, and as much of the sun as shines" {
  expect light(Weather { sunshine: 100 }) == 100
  expect light(Weather { sunshine: 20 }) == 56
  expect light(Weather { sunshine: 0 }) == 45
}

test "a wall takes two fifths of the sky, and the sun too if that's behind it" {
  wall = Wall { side: :west, distance: 10, height: 50 }
  expect light(Weather { sun_angle: 60, sunshine: 100 }, wall: wall) == 82
  expect light(Weather { sun_angle: -60, sunshine: 100 }, wall: wall) == 27
}

test "leaves shade what's below them, and not what's above" {
  noon = Weather { sunshine: 100 }
  expect light(noon, tufts: List.filled(200, Vec(0.25, 2.75, 0.25))) == 36
  expect light(noon, tufts: List.filled(200, Vec(0.25, 0.25, 0.25))) == 100
}

test "a bud is drawn toward the sun" {
  climate = Climate(Weather { sun_angle: -50 }, Wall {}, [bud])
  expect climate.light_at(bud).brightest_way.x < -0.3
}

test "leaves only shelter what's downwind of them" {
  tufts = List.filled(200, Vec(-1.25, 1.25, 0.25)) + [bud]
  expect 0.0 < Climate(Weather { wind: 60 }, Wall {}, tufts).wind_at(bud) < 0.1
  expect Climate(Weather { wind: -30 }, Wall {}, tufts).wind_at(bud) == -0.5
}
