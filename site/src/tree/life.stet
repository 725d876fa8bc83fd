// A tree's years so far. It's grown a year at a time, so that the page can draw in between.
// What follows from its claims is in life_rules.stet and earlier_years.stet.
import ./bending { stands_clear }
import ./calendar { last_year }
import ./plan { Plan }
import ./tree { Tree, seedling }
import ./year_rules { follows }

// Growing stops for a frame after it has gone over this many shoots, to keep the page responsive.
const shoots_a_frame = 12_000

pub type Life { pub readonly plan: Plan, pub readonly years: List<Frozen<Tree>> }
  claim 1 <= @years.size <= last_year + 1
  // However the plan has changed, every year that's kept is just what this plan would grow.
  claim identical(@years[0], Frozen.of(seedling()))
  claim every year in 1..@years.size {
    identical(
      @years[year],
      Frozen.of(@years[year - 1].next_year(@plan.garden_after(year - 1), @plan.events_in(year))),
    )
  }
  claim every year in 1..@years.size {
    follows(
      @years[year - 1].skeleton,
      @years[year].skeleton,
      @plan.garden_after(year - 1),
      @plan.events_in(year),
    )
  }
  claim every year, tree in @years { stands_clear(tree.skeleton, @plan.garden_after(year).wall) }

pub fn Life.new(take plan: Plan) -> Life { Life { plan, years: [Frozen.of(seedling())] } }

// The latest year that has been grown.
pub fn Life.age(self) -> Int { @years.size - 1 }

pub fn Life.grow(edit self) {
  require @age() < last_year
  claim @age() == old @age() + 1

  (garden, events) = (@plan.garden_after(@age()), @plan.events_in(@years.size))
  @years.push(Frozen.of(@years[@age()].next_year(garden, events)))
}

pub fn Life.grow_for_a_frame(edit self) {
  claim identical(@plan, old @plan)

  var shoots = 0
  while shoots < shoots_a_frame and @age() < last_year {
    @grow()
    shoots += @years[@age()].skeleton.fates.size
  }
}

// Takes up another plan, and forgets the years from the first one that it could change.
pub fn Life.replan(edit self, take plan: Plan) {
  claim identical(@plan, plan)

  var kept = 1
  while kept < @years.size
      and plan.garden_after(kept - 1) == @plan.garden_after(kept - 1)
      and plan.garden_after(kept) == @plan.garden_after(kept)
      and plan.events_in(kept) == @plan.events_in(kept) {
    kept += 1
  }

  @years.truncate(kept)
  @plan = plan
}
