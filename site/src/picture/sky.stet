import math { pi }
import ../tree/luck { luck }
import ../tree/space { skyward }
import ../tree/weather { SunAngle, Weather, lowest_sun }
import ./marks { Layer, Mark, Point, sheet_width }

const sun_color = 0xdd6b35
const wind_color = 0x56707d

// The sun travels along the top of an ellipse.
const orbit_center = Point(sheet_width / 2.0, 600.0)
const orbit_width = 540.0
const orbit_height = 515.0

pub fn sun_point(weather: Weather) -> Point {
  way = skyward(weather.sun_angle)
  orbit_center.moved(way.x * orbit_width, -way.y * orbit_height)
}

// The angle of a sun that's at this point, to the nearest five degrees, as on its dial.
pub fn sun_angle_at(point: Point) -> SunAngle {
  angle =
    ((point.x - orbit_center.x) / orbit_width).atan2((orbit_center.y - point.y) / orbit_height)
  ((angle * 36.0 / pi).round() * 5.0).to_int_clamped(-lowest_sun, lowest_sun)
}

pub fn draw_sky(weather: Weather) -> List<Layer> {
  (center, strength) = (sun_point(weather), F64(weather.sunshine) / 100.0)
  radius = 28.0 + 16.0 * strength
  glow = List.filled_by(3, ring => Mark.dab(center, radius + F64(ring + 1) * 11.0 * strength))
  gusts = List.filled_by(weather.wind.abs().ceil_div(4), gust => draw_gust(gust, weather))
  [
    Layer(sun_color, 0.045, glow),
    Layer(sun_color, 0.1 + 0.7 * strength, [:dab(center, radius)]),
    Layer(wind_color, 0.4, gusts),
  ]
}

// A long ripple that ends in a curl, and thickens in the middle as a pen's line does.
fn draw_gust(gust: Int, weather: Weather) -> Mark {
  start = 30.0 + 760.0 * luck(gust, 3, 0) * luck(gust, 3, 0)
  stride = 3.0 + 5.0 * weather.gale().abs() * luck(gust, 3, 1)
  var point = Point(
    sheet_width / 2.0 + (start - sheet_width / 2.0) * weather.downwind(),
    70.0 + F64((gust * 197 + 90) % 510),
  )
  var upper = List<Point>(), lower = List<Point>()
  for step in 0..=50 {
    curl = if gust % 2 == 0 { F64(max(step - 32, 0)) } else { 0.0 }
    slope = 0.14 * (F64(step) / 6.0 + F64(gust)).sin() + 0.018 * curl * curl
    length = stride / (1.0 + curl * 0.03)
    point = point.moved(slope.cos() * length * weather.downwind(), -slope.sin() * length)
    weight = F64(step * (50 - step)) / 800.0
    (right, down) = (slope.sin() * weight * weather.downwind(), slope.cos() * weight)
    upper.push(point.moved(-right, -down))
    lower.push(point.moved(right, down))
  }

  :shape(upper + lower.reversed())
}
