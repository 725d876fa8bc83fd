// Finds the one view that's held for all eighty years. It's that of the tree as planted and then
// left alone, so a cut, a storm or a change to the wall can't reach back into an earlier portrait.
import ../tree/cut { last_year }
import ../tree/life { Life }
import ../tree/plan { Garden, Plan }
import ../tree/wall { Wall }
import ./camera { Camera }

// `unwalled` is only grown if the wall keeps the tree a seedling, as it may be taken down.
pub type Survey { planted: Life, unwalled: Life }

// It keeps any of this life's years that are the same as those of the tree that's left alone.
pub fn Survey.new(take life: Life) -> Survey {
  garden = life.plan.garden_after(0)
  life.replan(Plan { garden })
  Survey { planted: life, unwalled: Life(Plan { garden: Garden { ..garden, wall: Wall {} } }) }
}

pub fn Survey.garden(self) -> Garden { @planted.plan.garden }

pub fn Survey.grow_for_a_frame(edit self) {
  if @is_stifled() { @unwalled.grow_for_a_frame() } else { @planted.grow_for_a_frame() }
}

// This is none until the survey has been grown far enough.
pub fn Survey.camera(self) -> Camera? {
  life = if @is_stifled() { @unwalled } else { @planted }
  if life.age() < last_year { return none }
  Camera.fitting(life.years[last_year], @garden().wall)
}

fn Survey.is_stifled(self) -> Bool {
  @planted.age() == last_year and @planted.years[last_year].skeleton.fates.size == 1
}
