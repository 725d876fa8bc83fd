import json { Json }
import ./skeleton { Percent }

pub const lowest_sun = 70
pub const strongest_wind = 60

// This is in degrees from overhead, and is negative in the west.
pub type SunAngle = Int where -lowest_sun <= it <= lowest_sun

// This is in kilometers an hour toward the east, so a wind from the east is negative.
pub type Wind = Int where -strongest_wind <= it <= strongest_wind

pub data Weather { sun_angle: SunAngle = 0, sunshine: Percent = 70, wind: Wind = 0 }
Weather is Json

// The wind on a scale from -1 to 1.
pub fn Weather.gale(self) -> F64 { F64(@wind) / F64(strongest_wind) }

// 1 if the wind blows toward the east, and -1 if it blows toward the west.
pub fn Weather.downwind(self) -> F64 {
  if @wind < 0 { -1.0 } else { 1.0 }
}
