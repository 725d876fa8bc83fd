// How the page puts a garden and its tree into words.
import ./tree/life { Life }

pub fn describe_sun(angle: Int) -> Text {
  if angle == 0 { "overhead" } else { "{angle.abs()}° {if angle < 0 { "west" } else { "east" }}" }
}

// A wind is named for where it comes from.
pub fn describe_wind(wind: Int) -> Text {
  if wind == 0 {
    "calm"
  } else {
    "{wind.abs()} km/h {if wind > 0 { "westerly" } else { "easterly" }}"
  }
}

pub fn meters(length: F64) -> Text { "{length.to_fixed(1)} m" }

pub fn describe_limb(life: Life, year: Int, id: Size) -> Text {
  shoot = life.years[year].skeleton.shoot(id)
  story = "This limb sprouted in year {shoot.wood.born}, and gets {shoot.light}% of full light."
  if shoot.dim_years == 0 { return story }

  years_left = life.plan.garden.patience - shoot.dim_years
  end = if years_left == 0 { "next year" } else { "after {years_left} more" }
  "{story} It has starved for {shoot.dim_years.with_noun("year", "years")}, and falls {end}."
}

expect [-40, 0, 5].map(describe_sun) == ["40° west", "overhead", "5° east"]
expect [-40, 0, 5].map(describe_wind) == ["40 km/h easterly", "calm", "5 km/h westerly"]
