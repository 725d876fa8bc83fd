// How the page puts a garden's settings into words.

pub fn describe_sun(angle: Int) -> Text {
  if angle == 0 { "overhead" } else { "{angle.abs()}° {if angle < 0 { "west" } else { "east" }}" }
}

// A wind is named for where it comes from.
pub fn describe_wind(wind: Int) -> Text {
  if wind == 0 {
    "calm"
  } else {
    "{wind.abs()} km/h {if wind > 0 { "westerly" } else { "easterly" }}"
  }
}

pub fn meters(length: F64) -> Text { "{length.to_fixed(1)} m" }

expect [-40, 0, 5].map(describe_sun) == ["40° west", "overhead", "5° east"]
expect [-40, 0, 5].map(describe_wind) == ["40 km/h easterly", "calm", "5 km/h westerly"]
