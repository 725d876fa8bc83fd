// What holds in every year of any life: README's rules 1, 4 and 5. None of it runs.
import ./bending { stands_clear }
import ./cut { is_cut_off, is_pruned }
import ./life { Life }
import ./plan { Events }

pub proof fn only_a_starved_limb_is_shed(life: Life, year: Size, id: Size) {
  require 1 <= year <= life.age(), id < life.years[year].skeleton.fates.size
  require life.years[year - 1].skeleton.has(id), life.years[year].skeleton.fates[id] is :shed
  claim every earlier in year - life.plan.garden.patience..year { was_dim(life, earlier, id) }

  dim_years_are_real(life, year - 1, id)
}

// The same goes for each twig on a limb that's shed, even in a year in which other wood is sawn.
pub proof fn only_starved_broken_or_sawn_shoots_fall(life: Life, year: Size, id: Size) {
  require 1 <= year <= life.age()
  require life.years[year - 1].skeleton.has(id), not life.years[year].skeleton.has(id)

  spec before = life.years[year - 1]
  spec garden = life.plan.garden_after(year - 1)
  spec events = life.plan.events_in(year)
  claim if before.next_year(garden, events) returns _
      and before.next_year(garden, Events { ..events, cuts: [] }) returns uncut
      and before.next_year(garden, Events {}) returns spared {
    is_cut_off(uncut.skeleton, events.cuts, id)
      or (spared.skeleton.has(id) and not uncut.skeleton.has(id))
      or every earlier in year - life.plan.garden.patience..year { was_dim(life, earlier, id) }
  }

  dim_years_are_real(life, year - 1, id)
}

// The harm that a gardener fears is losing a healthy limb in a year for which she planned no such
// thing.
pub proof fn a_sunlit_limb_stays(life: Life, year: Size, id: Size) {
  require 1 <= year <= life.age(), life.years[year - 1].skeleton.has(id)
  require life.years[year - 1].skeleton.shoot(id).light >= life.plan.garden.threshold
  require every cut in life.plan.cuts { cut.year != year }
  require not life.plan.storms.has(year), life.plan.wall_years.up != year
  claim life.years[year].skeleton.has(id)

  dim_years_are_real(life, year - 1, id)
}

spec fn was_dim(life: Life, year: Int, id: Int) -> Bool {
  1 <= year <= life.age()
    and life.years[year].skeleton.has(id)
    and life.years[year].skeleton.shoot(id).light < life.plan.garden.threshold
}

// A shoot's count of dim years agrees with the light that those years recorded.
proof fn dim_years_are_real(life: Life, year: Size, id: Size) {
  require year <= life.age(), life.years[year].skeleton.has(id)
  claim every earlier in year - life.years[year].skeleton.shoot(id).dim_years + 1..=year {
    was_dim(life, earlier, id)
  }

  if year > 0 and life.years[year - 1].skeleton.has(id) { dim_years_are_real(life, year - 1, id) }
}

// A year's tree is the one that would have stood with no cut that year, less what's cut off.
pub proof fn a_cut_takes_just_what_it_crosses(life: Life, year: Size) {
  require 1 <= year <= life.age()

  spec before = life.years[year - 1]
  spec garden = life.plan.garden_after(year - 1)
  spec events = life.plan.events_in(year)
  claim if before.next_year(garden, events) returns _
      and before.next_year(garden, Events { ..events, cuts: [] }) returns uncut {
    is_pruned(uncut.skeleton, life.years[year].skeleton, events.cuts)
  }
}

pub proof fn no_shoot_is_in_a_standing_wall(life: Life, year: Size) {
  require year <= life.age()
  require (life.plan.wall_years.up else 0) <= year < (life.plan.wall_years.down else 81)
  claim stands_clear(life.years[year].skeleton, life.plan.garden.wall)
}
