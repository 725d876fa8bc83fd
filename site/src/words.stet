// How the page puts a garden and its tree into words.
import ./tree/extent { extent_of }
import ./tree/life { Life }
import ./tree/plan { Plan }
import ./tree/skeleton { trunk }

// Any more than this are summed up, so that the caption fits the sheet.
const most_storms_named = 3

pub fn describe_sun(angle: Int) -> Text {
  if angle == 0 { "overhead" } else { "{angle.abs()}° {if angle < 0 { "west" } else { "east" }}" }
}

// A wind is named for where it comes from.
pub fn describe_wind(wind: Int) -> Text {
  if wind == 0 {
    "calm"
  } else {
    "{wind.abs()} km/h {if wind > 0 { "westerly" } else { "easterly" }}"
  }
}

pub fn meters(length: F64) -> Text { "{length.to_fixed(1)} m" }

pub fn name_tree(life: Life, year: Int) -> Text {
  "{life.plan.garden.habit.label}, {year.with_noun("year", "years")} old"
}

// The caption's lines, which tell of nothing later than this year. There are three at most.
pub fn tell_story(life: Life, year: Int) -> List<Text> {
  var lines: List<Text> = [describe_garden(life.plan, year), describe_life(life, year)]
  if describe_storms(life, year) is some(line) { lines.push(line) }
  lines
}

fn describe_garden(plan: Plan, year: Int) -> Text {
  (weather, wall, years) = (plan.garden.weather, plan.garden.wall, plan.wall_years)
  sky = "Sun {describe_sun(weather.sun_angle)} on {weather.sunshine}% of days. Wind {describe_wind(weather.wind)}."
  if not wall.is_built() or year < (years.up else 0) { return sky }

  var changes = List<Text>()
  if years.up is some(up) { changes.push(" went up in year {up}") }
  if years.down is some(down) and down <= year { changes.push(" came down in year {down}") }
  "{sky} A wall {meters(wall.top())} high to the {wall.side.name}{changes.join(", and")}."
}

fn describe_storms(life: Life, year: Int) -> Text? {
  years = life.plan.storms.keys().filter(it => it <= year).sorted()
  worst = try years.max_by(it => life.years[it].tally.broken)
  damage = count_shoots(life.years[worst].tally.broken)
  if years.size == 1 {
    storm = life.plan.storms[worst]
    return "In year {worst}, a storm from the {storm.from.name} at {storm.speed} km/h broke {damage}."
  }

  if years.size <= most_storms_named {
    each_one = years.map(it => "{count_shoots(life.years[it].tally.broken)} in year {it}")
    return "Storms broke {list_with_and(each_one)}."
  }

  all = "{years.size} storms came from year {years[0]} to year {years[years.size - 1]}"
  if life.years[worst].tally.broken == 0 { return "{all}, and broke nothing." }
  "{all}. The worst, in year {worst}, broke {damage}."
}

pub fn count_shoots(shoots: Int) -> Text {
  if shoots == 0 { "nothing" } else { shoots.with_noun("shoot", "shoots") }
}

fn list_with_and(items: [Text]) -> Text {
  last = items.size - 1
  if last == 0 { items[0] } else { "{items[..last].join(", ")} and {items[last]}" }
}

// Says why there's no tree, if there's nothing but a stem that's too dim to grow.
pub fn explain_darkness(life: Life, year: Int) -> Text? {
  skeleton = life.years[year].skeleton
  (light, threshold) = (skeleton.shoot(trunk).light, life.plan.garden.threshold)
  was_felled = life.years[year].tally.all_sawn() + life.years[year].tally.broken > 0
  if light >= threshold or skeleton.living().size > 1 or was_felled { return none }

  // That light was measured while the wall still stood.
  if life.plan.garden.wall.is_built() and life.plan.wall_years.down == year { return none }
  "It’s too dark to grow here. The tree gets {light}% of full light, and needs {threshold}%."
}

pub fn describe_life(life: Life, year: Int) -> Text {
  height = meters(extent_of(life.years[year].skeleton).height)
  shed = life.years[..year + 1].sum(tree => tree.tally.shed)
  broken = life.years[..year + 1].sum(tree => tree.tally.broken)
  sawn = life.years[..year + 1].sum(tree => tree.tally.all_sawn())
  var losses: List<Text> = ["{shed.with_noun("shoot", "shoots")} to shade"]
  if broken > 0 { losses.push("{broken.with_commas()} to storms") }
  if sawn > 0 { losses.push("{sawn.with_commas()} to the saw") }
  "It stands {height} tall, and has lost {list_with_and(losses)}."
}

pub fn describe_limb(life: Life, year: Int, id: Size) -> Text {
  skeleton = life.years[year].skeleton
  shoot = skeleton.shoot(id)
  story = "This limb sprouted in year {shoot.wood.born}, and gets {shoot.light}% of full light."
  if shoot.dim_years == 0 { return story }

  hunger = "{story} It has starved for {shoot.dim_years.with_noun("year", "years")}"
  if id == trunk { return "{hunger}, but the foot of the trunk is never shed." }

  years_left = life.plan.garden.patience - shoot.dim_years
  end = if years_left == 0 { "next year" } else { "after {years_left} more" }
  "{hunger}, and falls {end}."
}

expect [-40, 0, 5].map(describe_sun) == ["40° west", "overhead", "5° east"]
expect [-40, 0, 5].map(describe_wind) == ["40 km/h easterly", "calm", "5 km/h westerly"]
