// A tree is planted in year 0, and lives through years 1 to 80.

pub const last_year = 80

pub type Year = Int where 1 <= it <= last_year

// The year that's under way at a time. Year 3 runs from just after 2.0 up to 3.0.
pub fn year_at(time: F64) -> Year { time.ceil().to_int_clamped(1, last_year) }
