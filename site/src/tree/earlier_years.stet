// Nothing that she plans for a year changes an earlier one. These are README's rules 3 and 7.
import ./calendar { Year }
import ./cut { Cut }
import ./life { Life }
import ./plan { Plan }

pub proof fn a_cut_changes_no_earlier_year(uncut: Life, pruned: Life, cut: Cut, year: Size) {
  require pruned.plan == uncut.plan.with_cut(cut)
  require year < cut.year, year <= uncut.age(), year <= pruned.age()
  claim identical(pruned.years[year], uncut.years[year])

  plans_that_agree_grow_the_same_tree(uncut, pruned, year)
}

// This covers adding a storm, changing it and removing it.
pub proof fn a_storm_changes_no_earlier_year(one: Life, other: Life, changed: Year, year: Size) {
  require other.plan == Plan { ..one.plan, storms: other.plan.storms }
  require every earlier: Year {
    if earlier < changed {
      other.plan.storms.get(earlier) == one.plan.storms.get(earlier)
    }
  }

  require year < changed, year <= one.age(), year <= other.age()
  claim identical(other.years[year], one.years[year])

  plans_that_agree_grow_the_same_tree(one, other, year)
}

// Each of the wall's years is either the same in both plans, or later than `year` in both.
pub proof fn moving_the_wall_changes_no_earlier_year(one: Life, other: Life, year: Size) {
  spec was = one.plan.wall_years
  spec now = other.plan.wall_years

  require other.plan == Plan { ..one.plan, wall_years: now }
  require was.up == now.up or year < min(was.up else 0, now.up else 0)
  require was.down == now.down or year < min(was.down else 81, now.down else 81)
  require year <= one.age(), year <= other.age()

  claim identical(other.years[year], one.years[year])

  plans_that_agree_grow_the_same_tree(one, other, year)
}

pub proof fn the_same_plan_grows_the_same_tree(one: Life, other: Life, year: Size) {
  require other.plan == one.plan, year <= one.age(), year <= other.age()
  claim identical(other.years[year], one.years[year])

  plans_that_agree_grow_the_same_tree(one, other, year)
}

// A year's tree comes from the last one, the garden that it finds and its own events, and no more.
proof fn plans_that_agree_grow_the_same_tree(one: Life, other: Life, year: Size) {
  require year <= one.age(), year <= other.age()
  require every earlier in 1..=year { agree_on(one.plan, other.plan, earlier) }
  claim identical(other.years[year], one.years[year])

  if year > 0 { plans_that_agree_grow_the_same_tree(one, other, year - 1) }
}

spec fn agree_on(one: Plan, other: Plan, year: Year) -> Bool {
  other.garden_after(year - 1) == one.garden_after(year - 1)
    and other.events_in(year) == one.events_in(year)
}
