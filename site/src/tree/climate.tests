const bud = Vec(0.25, 1.25, 0.25)

fn light(weather: Weather, wall: Wall = Wall {}, tufts: [Vec] = []) -> Percent {
  Climate(weather, wall, tufts + [bud]).light_at(bud).amount
}

test "a lone bud gets the whole sky, and as much of the sun as shines" {
  expect light(Weather { sunshine: 100 }) == 100
  expect light(Weather { sunshine: 20 }) == 56
  expect light(Weather { sunshine: 0 }) == 45
}

test "a wall takes two fifths of the sky, and the sun too if that's behind it" {
  wall = Wall { side: :west, distance: 10, height: 50 }
  expect light(Weather { sun_angle: 60, sunshine: 100 }, wall: wall) == 82
  expect light(Weather { sun_angle: -60, sunshine: 100 }, wall: wall) == 27
}

test "leaves shade what's below them, and not what's above" {
  noon = Weather { sunshine: 100 }
  expect light(noon, tufts: List.filled(200, Vec(0.25, 2.75, 0.25))) == 36
  expect light(noon, tufts: List.filled(200, Vec(0.25, 0.25, 0.25))) == 100
}

test "a bud is drawn toward the sun" {
  climate = Climate(Weather { sun_angle: -50 }, Wall {}, [bud])
  expect climate.light_at(bud).brightest_way.x < -0.3
}

test "leaves only shelter what's downwind of them" {
  tufts = List.filled(200, Vec(-1.25, 1.25, 0.25)) + [bud]
  expect 0.0 < Climate(Weather { wind: 60 }, Wall {}, tufts).wind_at(bud) < 0.1
  expect Climate(Weather { wind: -30 }, Wall {}, tufts).wind_at(bud) == -0.5
}

test "leaves shelter a place beyond them, if it's level with them and downwind" {
  climate = Climate(Weather { wind: 60 }, Wall {}, List.filled(50, Vec(0.0, 3.0, 0.0)))
  places = [Vec(2.0, 3.0, 0.0), Vec(-2.0, 3.0, 0.0), Vec(2.0, 4.0, 0.0)]
  expect places.map(place => (100.0 * climate.wind_at(place)).round()) == [55.0, 100.0, 100.0]
}

test "each tuft in a ray's way takes about 4% of the light that's left" {
  // These are in the way of the sun's 55% and of the 9% from overhead. The other 36% gets by.
  (tufts, amount) = each((1, 97), (10, 78), (33, 52))
  expect light(Weather { sunshine: 100 }, tufts: List.filled(tufts, Vec(0.25, 2.75, 0.0))) == amount
}

test "leaves to one side shade a bud from a sun on that side, and turn it the other way" {
  side = each(-1, 1)
  bush = List.filled(200, Vec(0.25 + F64(side), 2.25, 0.0))
  sun_behind_bush = Weather { sun_angle: 45 * side, sunshine: 100 }
  expect light(sun_behind_bush, tufts: bush) == 36
  expect light(Weather { ..sun_behind_bush, sun_angle: -45 * side }, tufts: bush) == 91
  expect Climate(sun_behind_bush, Wall {}, bush).light_at(bud).brightest_way.x * F64(side) < -0.2
}

test "bare wood that's beyond all the leaves is in their shade and their shelter" {
  side = each(-1, 1)
  weather = Weather { sun_angle: -45 * side, sunshine: 100, wind: 60 * side }
  climate = Climate(weather, Wall {}, List.filled(200, Vec(0.25 * F64(side), 2.25, 0.0)))
  expect climate.light_at(Vec(1.25 * F64(side), 1.25, 0.0)).amount == 36
  expect (100.0 * climate.wind_at(Vec(3.25 * F64(side), 2.25, 0.0))).round() == 9.0 * F64(side)
}

// Some tufts within 4 m of the trunk. They're never on the edge of a square.
data Clump { across: u8, height: u8, tufts: u8 }

fn Clump.place(self) -> Vec {
  Vec(F64(@across % 32) / 4.0 - 3.87, F64(@height % 16) / 4.0 + 0.11, 0.0)
}

fn tufts_of(clumps: [Clump]) -> List<Vec> {
  clumps.flat_map(clump => List.filled(clump.tufts, clump.place()))
}

test "more leaves never brighten a place, and those below it never dim it" (
  weather: Weather,
  wall: Wall,
  crown: List<Clump>,
  added: Clump,
) {
  sparse = Climate(weather, wall, tufts_of(crown))
  dense = Climate(weather, wall, tufts_of(crown + [added]))
  for across in 0..32 {
    for height in 0..16 {
      place = Clump { across: u8(across), height: u8(height), tufts: 0 }.place()
      expect dense.light_at(place).amount <= sparse.light_at(place).amount
      if added.place().y + 0.5 < place.y { expect dense.light_at(place) == sparse.light_at(place) }
    }
  }
}

// A plain model, which counts the tufts in a place's row of half-meter squares, on the side that
// the wind comes from. In the place's own square, one is let off and half of the rest count.
fn tufts_upwind(crown: [Clump], place: Vec, wind: Int) -> F64 {
  var upwind = 0, around = 0
  for clump in crown {
    if (clump.place().y * 2.0).floor() != (place.y * 2.0).floor() { continue }
    gap = (place.x * 2.0).floor() - (clump.place().x * 2.0).floor()
    if gap == 0.0 { around += clump.tufts }
    if gap * F64(wind) > 0.0 { upwind += clump.tufts }
  }

  F64(upwind) + F64(max(around - 1, 0)) / 2.0
}

test "any place, among the leaves or far from them, is sheltered by just the tufts upwind of it" (
  weather: Weather,
  wall: Wall,
  crown: List<Clump>,
) {
  (bare, leafy) = (Climate(weather, wall, []), Climate(weather, wall, tufts_of(crown)))
  for across in -20..=20 {
    for height in 0..14 {
      place = Vec(F64(across) * 0.4 + 0.03, F64(height) * 0.4 + 0.03, 0.0)
      share = (-0.012 * tufts_upwind(crown, place, weather.wind)).exp()
      expect (leafy.wind_at(place) - bare.wind_at(place) * share).abs() < 1e-9
    }
  }
}
