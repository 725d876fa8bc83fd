// The light and the wind at each place in the tree, once the wall and the leaves have had their
// share.
import ./canopy { Canopy }
import ./skeleton { Percent }
import ./space { Vec, origin, skyward }
import ./wall { Wall }
import ./weather { Weather }

// The open sky gives this much light with no sun at all, and full sunshine gives the rest.
const skylight = 45.0
const shade_per_tuft = 0.042
const shelter_per_tuft = 0.012

data Ray { toward: Vec, light: F64 }

pub data Light { amount: Percent, brightest_way: Vec }

pub type Climate { weather: Weather, wall: Wall, canopy: Canopy, rays: List<Ray> }

pub fn Climate.new(weather: Weather, wall: Wall, tufts: [Vec]) -> Climate {
  Climate { weather, wall, canopy: Canopy(tufts), rays: sky_rays() + sun_rays(weather) }
}

fn sky_rays() -> List<Ray> {
  [-56, -28, 0, 28, 56].map(angle => Ray { toward: skyward(angle), light: skylight / 5.0 })
}

// Two rays stand for the sun's swing through the seasons, which softens the shadows.
fn sun_rays(weather: Weather) -> List<Ray> {
  light = (100.0 - skylight) * F64(weather.sunshine) / 200.0
  [-6, 6].map(swing => Ray { toward: skyward(weather.sun_angle + swing), light })
}

pub fn Climate.light_at(self, place: Vec) -> Light {
  var total = 0.0, pull = origin
  for ray in @rays {
    if @wall.hides(place, ray.toward) { continue }
    tufts = @canopy.tufts_along(place, ray.toward)
    light = ray.light * (-shade_per_tuft * tufts).exp()
    total += light
    pull = pull.plus(ray.toward, times: light)
  }

  Light { amount: total.round().to_int_clamped(0, 100), brightest_way: pull.unit() }
}

// The push of the prevailing wind toward the east, from -1 to 1.
pub fn Climate.wind_at(self, place: Vec) -> F64 {
  if @weather.wind == 0 { 0.0 } else { @sheltered(@weather.gale(), @weather.downwind(), place) }
}

// What's left of any wind when it gets to a place. `downwind` is 1 if it blows toward the east, and
// -1 if toward the west. Leaves shelter what's level with them and downwind.
pub fn Climate.sheltered(self, wind: F64, downwind: F64, place: Vec) -> F64 {
  tufts = @canopy.tufts_along(place, Vec(-downwind, 0.0, 0.0))
  wind * @wall.wind_past(place, downwind) * (-shelter_per_tuft * tufts).exp()
}
