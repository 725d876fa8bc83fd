// How the page puts a garden and its tree into words.
import ./tree/life { Life }
import ./tree/plan { Garden }
import ./tree/skeleton { trunk }
import ./tree/tree { extent_of }

pub fn describe_sun(angle: Int) -> Text {
  if angle == 0 { "overhead" } else { "{angle.abs()}° {if angle < 0 { "west" } else { "east" }}" }
}

// A wind is named for where it comes from.
pub fn describe_wind(wind: Int) -> Text {
  if wind == 0 {
    "calm"
  } else {
    "{wind.abs()} km/h {if wind > 0 { "westerly" } else { "easterly" }}"
  }
}

pub fn meters(length: F64) -> Text { "{length.to_fixed(1)} m" }

pub fn name_tree(life: Life, year: Int) -> Text {
  "{life.plan.garden.habit.label}, {year.with_noun("year", "years")} old"
}

pub fn describe_garden(garden: Garden) -> Text {
  (weather, wall) = (garden.weather, garden.wall)
  sky = "Sun {describe_sun(weather.sun_angle)} on {weather.sunshine}% of days. Wind {describe_wind(weather.wind)}."
  if wall.is_built() {
    "{sky} A wall {meters(wall.top())} high to the {wall.side.name}."
  } else {
    sky
  }
}

// Says why there's no tree, if there's nothing but a stem that's too dim to grow.
pub fn explain_darkness(life: Life, year: Int) -> Text? {
  skeleton = life.years[year].skeleton
  (light, threshold) = (skeleton.shoot(trunk).light, life.plan.garden.threshold)
  was_felled = life.years[year].tally.all_sawn() + life.years[year].tally.broken > 0
  if light >= threshold or skeleton.living().size > 1 or was_felled { return none }
  "It’s too dark to grow here. The tree gets {light}% of full light, and needs {threshold}%."
}

pub fn describe_life(life: Life, year: Int) -> Text {
  height = meters(extent_of(life.years[year].skeleton).height)
  shed = life.years[..year + 1].sum(tree => tree.tally.shed)
  sawn = life.years[..year + 1].sum(tree => tree.tally.all_sawn())
  story = "It stands {height} tall, and has lost {shed.with_noun("shoot", "shoots")} to shade"
  if sawn == 0 { "{story}." } else { "{story} and {sawn.with_commas()} to the saw." }
}

pub fn describe_limb(life: Life, year: Int, id: Size) -> Text {
  skeleton = life.years[year].skeleton
  shoot = skeleton.shoot(id)
  story = "This limb sprouted in year {shoot.wood.born}, and gets {shoot.light}% of full light."
  if shoot.dim_years == 0 { return story }

  hunger = "{story} It has starved for {shoot.dim_years.with_noun("year", "years")}"
  if id == trunk { return "{hunger}, but the foot of the trunk is never shed." }

  years_left = life.plan.garden.patience - shoot.dim_years
  end = if years_left == 0 { "next year" } else { "after {years_left} more" }
  "{hunger}, and falls {end}."
}

expect [-40, 0, 5].map(describe_sun) == ["40° west", "overhead", "5° east"]
expect [-40, 0, 5].map(describe_wind) == ["40 km/h easterly", "calm", "5 km/h westerly"]
