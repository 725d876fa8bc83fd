// The choices of the wall's years. Each offers only those that keep the two in order.
import ../state/planner
import ../tree/calendar { Year, last_year }
import ../tree/wall { are_in_order }

pub view WallUpChoice() {
  live years = planner.plan.wall_years

  <select
    aria-label="The wall goes up"
    disabled={not planner.garden.wall.is_built()}
    value={@years.up}
    on.change={planner.put_wall_up(value)}
  >
    <option value="">"from the start"</option>
    for year in 1..=last_year {
      if are_in_order(year, @years.down) { <option value={year}>"in year {year}"</option> }
    }
  </select>
}

pub view WallDownChoice() {
  live years = planner.plan.wall_years

  <select
    aria-label="The wall comes down"
    disabled={not planner.garden.wall.is_built()}
    value={@years.down}
    on.change={planner.take_wall_down(value)}
  >
    for year in 1..=last_year {
      if are_in_order(@years.up, year) { <option value={year}>"in year {year}"</option> }
    }
    <option value="">"never"</option>
  </select>
}
