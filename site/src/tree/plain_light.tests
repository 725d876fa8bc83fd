// A slow, plain model of the light that README.md describes. It shares no code or constant with
// the canopy, the climate or the wall, and has to stay that way.
import math { pi }
import ./plain_wall { goes_through }
import ./plan { Garden }
import ./skeleton { Skeleton }
import ./space { Vec }

// `tufts` has how many leafy shoots end in each half-meter square.
pub type PlainLight { garden: Garden, tufts: Map<(Int, Int), Int>, height: F64 }

pub fn PlainLight.new(standing: Skeleton, garden: Garden, year: Int) -> PlainLight {
  var tufts = Map<(Int, Int), Int>(), height = 0.0
  for id in leafy_shoots(standing, year) {
    tip = standing.shoot(id).wood.tip
    tufts.get_or_insert(square_of(tip.x, tip.y), 0) += 1
    height = max(height, tip.y)
  }

  PlainLight { garden, tufts, height }
}

// The ends of the twigs, and any shoots up to three years old.
pub fn leafy_shoots(standing: Skeleton, year: Int) -> List<Size> {
  parents = Set.of(standing.living()[1..].map(id => standing.shoot(id).parent))
  standing.living().filter(id => not parents.has(id) or standing.shoot(id).wood.born + 3 >= year)
}

fn square_of(x: F64, y: F64) -> (Int, Int) { (Int((x * 2.0).floor()), Int((y * 2.0).floor())) }

// The percentage of full light at a place, before it's rounded.
pub fn PlainLight.at(self, place: Vec) -> F64 {
  weather = @garden.weather
  var light = 0.0
  for degrees in [-56, -28, 0, 28, 56] { light += 9.0 * @share_from(degrees, place) }
  for degrees in [weather.sun_angle - 6, weather.sun_angle + 6] {
    light += 0.275 * F64(weather.sunshine) * @share_from(degrees, place)
  }

  light
}

// How much of the light from this many degrees east of overhead gets to a place, from 0 to 1.
fn PlainLight.share_from(self, degrees: Int, place: Vec) -> F64 {
  angle = F64(degrees) * pi / 180.0
  (right, upward) = (angle.sin(), angle.cos())
  far_off = Vec(place.x + 100.0 * right, place.y + 100.0 * upward, 0.0)
  if goes_through(@garden.wall, place, far_off) { return 0.0 }

  home = square_of(place.x, place.y)
  var passed = F64((@tufts.get(home) else 1) - 1) / 2.0, meters = 0.5
  while place.y + upward * meters < @height + 1.0 {
    (x, y) = (place.x + right * meters, place.y + upward * meters)
    square = square_of(x, y)
    if square != home { passed += F64(@tufts.get(square) else 0) }
    meters += 0.5
  }

  (-0.042 * passed).exp()
}
