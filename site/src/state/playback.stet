// The life that's on show, and how far through it the picture is.
import ../tree/calendar { Year, last_year, year_at }
import ../tree/life { Life }
import ../tree/plan { Plan }
import ./planner

const years_a_second = 7.0

pub var life = sapling(planner.plan)
pub var is_playing = not Window.matches_media("(prefers-reduced-motion: reduce)")

// The time that was asked for, in years. It's only between two years while playing.
var wanted = if @is_playing { 1.0 } else { F64(last_year) }

pub live time = min(@wanted, F64(@life.age()))
pub live year: Year = year_at(@time)
pub live wanted_year: Year = year_at(@wanted)

// The setting of the year on show. It follows the controls without waiting for the tree to regrow.
pub live garden = planner.plan.garden_after(@year)
pub live storm = planner.plan.storms.get(@year)

pub live is_out_of_date = @life.plan != planner.plan

// Whether the picture has yet to reach the plan and the year that she asked for.
pub live is_catching_up = @is_out_of_date or @year != @wanted_year

fn sapling(plan: Plan) -> Life {
  var young = Life(plan)
  young.grow()
  young
}

// The old tree stays on show until the new one is as old.
task regrow {
  restart on planner.plan

  var next = copy @life
  next.replan(planner.plan)
  loop {
    next.grow_for_a_frame()
    if next.age() >= @year { @life = next }
    if next.age() == last_year { return }
    _ = await Window.next_frame()
  }
}

task advance {
  run while @is_playing

  var last_frame = await Window.next_frame()
  while @time < F64(last_year) {
    now = await Window.next_frame()
    seconds = min(now - last_frame, 250.0) / 1000.0
    last_frame = now
    @wanted = min(@wanted + seconds * years_a_second, F64(last_year))
  }

  @is_playing = false
}

// Plays on from the year that's shown, or from the start if that's the last.
pub fn play() {
  if @wanted_year == last_year { @wanted = 1.0 }
  @is_playing = true
}

pub fn pause() { go_to(@wanted_year) }

pub fn go_to(chosen: Year) {
  @is_playing = false
  @wanted = F64(chosen)
}
