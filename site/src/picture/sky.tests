import ../helpers/pictures { bounds }

test "a western sun is on the left, and a calm sky has no gusts" {
  expect sun_point(Weather { sun_angle: -30 }).x.round() == 330.0
  expect draw_sky(Weather { wind: 0 })[2].marks.size == 0
  expect draw_sky(Weather { wind: -40 })[2].marks.size == 10
}

test "an easterly's gusts are a westerly's in a mirror" {
  (left, right, _) = bounds(draw_sky(Weather { wind: 40 })[2])
  (mirror_left, mirror_right, _) = bounds(draw_sky(Weather { wind: -40 })[2])
  expect (mirror_right, mirror_left) == (left.map(x => 1200.0 - x), right.map(x => 1200.0 - x))
}
