// Finds the one view that's held for all eighty years. It's that of the tree as planted and then
// left alone, so a cut, a storm or a change to the wall can't reach back into an earlier portrait.
import ../tree/calendar { last_year }
import ../tree/earlier_years { the_same_plan_grows_the_same_tree }
import ../tree/life { Life }
import ../tree/plan { Garden, Plan }
import ../tree/wall { Wall }
import ./camera { Camera }

// `unwalled` is only grown if the wall keeps the tree a seedling, as it may be taken down.
pub type Survey { planted: Life, unwalled: Life }
  claim @planted.plan == Plan { garden: @planted.plan.garden }
  claim @unwalled.plan == Plan { garden: Garden { ..@planted.plan.garden, wall: Wall {} } }

// It keeps any of this life's years that are the same as those of the tree that's left alone.
pub fn Survey.new(take life: Life) -> Survey {
  claim result.garden() == old life.plan.garden_after(0)

  garden = life.plan.garden_after(0)
  life.replan(Plan { garden })
  Survey { planted: life, unwalled: Life(Plan { garden: Garden { ..garden, wall: Wall {} } }) }
}

pub fn Survey.garden(self) -> Garden { @planted.plan.garden }

pub fn Survey.grow_for_a_frame(edit self) {
  claim @garden() == old @garden()

  if @is_stifled() { @unwalled.grow_for_a_frame() } else { @planted.grow_for_a_frame() }
}

// This is none until the survey has been grown far enough.
pub fn Survey.camera(self) -> Camera? {
  life = if @is_stifled() { @unwalled } else { @planted }
  if life.age() < last_year { return none }
  Camera.fitting(life.years[last_year], @garden().wall)
}

fn Survey.is_stifled(self) -> Bool {
  @planted.age() == last_year and @planted.years[last_year].skeleton.fates.size == 1
}

// The plans may have any cuts, storms and years of the wall, if both or neither start with it.
pub proof fn what_befalls_a_tree_never_moves_its_view(
  one: Survey,
  other: Survey,
  plan: Plan,
  other_plan: Plan,
) {
  require one.garden() == plan.garden_after(0), other.garden() == other_plan.garden_after(0)
  require plan.garden == other_plan.garden
  require (plan.wall_years.up is none) == (other_plan.wall_years.up is none)
  claim if one.camera() is some(view) and other.camera() is some(other_view) {
    identical(view, other_view)
  }

  if one.planted.age() == last_year and other.planted.age() == last_year {
    the_same_plan_grows_the_same_tree(one.planted, other.planted, last_year)
  }

  if one.unwalled.age() == last_year and other.unwalled.age() == last_year {
    the_same_plan_grows_the_same_tree(one.unwalled, other.unwalled, last_year)
  }
}
