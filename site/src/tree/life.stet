// A tree's years so far. It's grown a year at a time, so that the page can draw in between.
import ./bending { stands_clear }
import ./calendar { Year, last_year }
import ./cut { Cut, is_cut_off, is_pruned }
import ./plan { Events, Plan }
import ./tree { Tree, seedling }
import ./year_rules { follows }

// Growing stops for a frame after it has gone over this many shoots, to keep the page responsive.
const shoots_a_frame = 12_000

pub type Life { pub readonly plan: Plan, pub readonly years: List<Frozen<Tree>> }
  claim 1 <= @years.size <= last_year + 1
  // However the plan has changed, every year that's kept is just what this plan would grow.
  claim identical(@years[0], Frozen.of(seedling()))
  claim every year in 1..@years.size {
    identical(
      @years[year],
      Frozen.of(@years[year - 1].next_year(@plan.garden_after(year - 1), @plan.events_in(year))),
    )
  }
  claim every year in 1..@years.size {
    follows(
      @years[year - 1].skeleton,
      @years[year].skeleton,
      @plan.garden_after(year - 1),
      @plan.events_in(year),
    )
  }
  claim every year, tree in @years { stands_clear(tree.skeleton, @plan.garden_after(year).wall) }

pub fn Life.new(take plan: Plan) -> Life { Life { plan, years: [Frozen.of(seedling())] } }

// The latest year that has been grown.
pub fn Life.age(self) -> Int { @years.size - 1 }

pub fn Life.grow(edit self) {
  require @age() < last_year
  claim @age() == old @age() + 1

  (garden, events) = (@plan.garden_after(@age()), @plan.events_in(@years.size))
  @years.push(Frozen.of(@years[@age()].next_year(garden, events)))
}

pub fn Life.grow_for_a_frame(edit self) {
  claim identical(@plan, old @plan)

  var shoots = 0
  while shoots < shoots_a_frame and @age() < last_year {
    @grow()
    shoots += @years[@age()].skeleton.fates.size
  }
}

// Takes up another plan, and forgets the years from the first one that it could change.
pub fn Life.replan(edit self, take plan: Plan) {
  claim identical(@plan, plan)

  var kept = 1
  while kept < @years.size
      and plan.garden_after(kept - 1) == @plan.garden_after(kept - 1)
      and plan.garden_after(kept) == @plan.garden_after(kept)
      and plan.events_in(kept) == @plan.events_in(kept) {
    kept += 1
  }

  @years.truncate(kept)
  @plan = plan
}

pub proof fn a_cut_changes_no_earlier_year(uncut: Life, pruned: Life, cut: Cut, year: Size) {
  require pruned.plan == uncut.plan.with_cut(cut)
  require year < cut.year, year <= uncut.age(), year <= pruned.age()
  claim identical(pruned.years[year], uncut.years[year])

  if year > 0 {
    prove pruned.plan.storms.get(year) == uncut.plan.storms.get(year)
    prove pruned.plan.cuts_in(year) == uncut.plan.cuts_in(year)
    a_cut_changes_no_earlier_year(uncut, pruned, cut, year - 1)
  }
}

// This covers adding a storm, changing it and removing it.
pub proof fn a_storm_changes_no_earlier_year(one: Life, other: Life, changed: Year, year: Size) {
  require other.plan == Plan { ..one.plan, storms: other.plan.storms }
  require every earlier: Year {
    if earlier < changed {
      other.plan.storms.get(earlier) == one.plan.storms.get(earlier)
    }
  }

  require year < changed, year <= one.age(), year <= other.age()
  claim identical(other.years[year], one.years[year])

  if year > 0 {
    a_storm_changes_no_earlier_year(one, other, changed, year - 1)
  }
}

// Each of the wall's years is either the same in both plans, or later than `year` in both.
pub proof fn moving_the_wall_changes_no_earlier_year(one: Life, other: Life, year: Size) {
  spec was = one.plan.wall_years
  spec now = other.plan.wall_years

  require other.plan == Plan { ..one.plan, wall_years: now }
  require was.up == now.up or year < min(was.up else 0, now.up else 0)
  require was.down == now.down or year < min(was.down else 81, now.down else 81)
  require year <= one.age(), year <= other.age()

  claim identical(other.years[year], one.years[year])

  if year > 0 {
    moving_the_wall_changes_no_earlier_year(one, other, year - 1)
  }
}

pub proof fn no_shoot_is_in_a_standing_wall(life: Life, year: Size) {
  require year <= life.age()
  require (life.plan.wall_years.up else 0) <= year < (life.plan.wall_years.down else 81)
  claim stands_clear(life.years[year].skeleton, life.plan.garden.wall)
}

// A year's tree is the one that would have stood with no cut that year, less what's cut off.
pub proof fn a_cut_takes_just_what_it_crosses(life: Life, year: Size) {
  require 1 <= year <= life.age()

  spec before = life.years[year - 1]
  spec garden = life.plan.garden_after(year - 1)
  spec events = life.plan.events_in(year)
  claim if before.next_year(garden, events) returns _
      and before.next_year(garden, Events { ..events, cuts: [] }) returns uncut {
    is_pruned(uncut.skeleton, life.years[year].skeleton, events.cuts)
  }
}

pub proof fn only_a_starved_limb_is_shed(life: Life, year: Size, id: Size) {
  require 1 <= year <= life.age(), id < life.years[year].skeleton.fates.size
  require life.years[year - 1].skeleton.has(id), life.years[year].skeleton.fates[id] is :shed
  claim every earlier in year - life.plan.garden.patience..year { was_dim(life, earlier, id) }

  dim_years_are_real(life, year - 1, id)
}

// The same goes for each twig on a limb that's shed, even in a year in which other wood is sawn.
pub proof fn only_starved_broken_or_sawn_shoots_fall(life: Life, year: Size, id: Size) {
  require 1 <= year <= life.age()
  require life.years[year - 1].skeleton.has(id), not life.years[year].skeleton.has(id)

  spec before = life.years[year - 1]
  spec garden = life.plan.garden_after(year - 1)
  spec events = life.plan.events_in(year)
  claim if before.next_year(garden, events) returns _
      and before.next_year(garden, Events { ..events, cuts: [] }) returns uncut
      and before.next_year(garden, Events {}) returns spared {
    is_cut_off(uncut.skeleton, events.cuts, id)
      or (spared.skeleton.has(id) and not uncut.skeleton.has(id))
      or every earlier in year - life.plan.garden.patience..year { was_dim(life, earlier, id) }
  }

  dim_years_are_real(life, year - 1, id)
}

// The harm that a gardener fears is losing a healthy limb in a year for which she planned no such
// thing.
pub proof fn a_sunlit_limb_stays(life: Life, year: Size, id: Size) {
  require 1 <= year <= life.age(), life.years[year - 1].skeleton.has(id)
  require life.years[year - 1].skeleton.shoot(id).light >= life.plan.garden.threshold
  require every cut in life.plan.cuts { cut.year != year }
  require not life.plan.storms.has(year), life.plan.wall_years.up != year
  claim life.years[year].skeleton.has(id)

  dim_years_are_real(life, year - 1, id)
}

spec fn was_dim(life: Life, year: Int, id: Int) -> Bool {
  1 <= year <= life.age()
    and life.years[year].skeleton.has(id)
    and life.years[year].skeleton.shoot(id).light < life.plan.garden.threshold
}

// A shoot's count of dim years agrees with the light that those years recorded.
proof fn dim_years_are_real(life: Life, year: Size, id: Size) {
  require year <= life.age(), life.years[year].skeleton.has(id)
  claim every earlier in year - life.years[year].skeleton.shoot(id).dim_years + 1..=year {
    was_dim(life, earlier, id)
  }

  if year > 0 and life.years[year - 1].skeleton.has(id) { dim_years_are_real(life, year - 1, id) }
}
