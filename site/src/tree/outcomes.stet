// What each thing that she has planned comes to, for the lists under Prune and Events.
import ./calendar { Year }
import ./life { Life }
import ./plan { Plan }
import ./tally { Tally }

// `shoots` is how many it took, and is none until its year has been regrown.
pub data Outcome<T> { key of: T, year: Year, shoots: Int? }

// Storms are numbered from the earliest, so one keeps its row on the page while its year is nudged.
pub type Upheaval = storm(number: Size) | wall_up | wall_down

// Each is of the cut that has that place in the plan.
pub fn cut_outcomes(plan: Plan, life: Life) -> List<Outcome<Size>> {
  var dates = List<(Size, Year)>()
  for index, cut in plan.cuts { dates.push((index, cut.year)) }
  outcomes(dates, plan, life, (index, tally) => {
    turn = plan.cuts[..index].count(earlier => earlier.year == plan.cuts[index].year)
    tally.sawn[turn]
  })
}

pub fn upheaval_outcomes(plan: Plan, life: Life) -> List<Outcome<Upheaval>> {
  var dates = List<(Upheaval, Year)>()
  for number, year in plan.storms.keys().sorted() { dates.push((:storm(number), year)) }
  if plan.garden.wall.is_built() {
    if plan.wall_years.up is some(year) { dates.push((:wall_up, year)) }
    if plan.wall_years.down is some(year) { dates.push((:wall_down, year)) }
  }

  outcomes(dates, plan, life, (upheaval, tally) => match upheaval {
    :storm(_) => tally.broken
    :wall_up => tally.cleared
    :wall_down => 0
  })
}

// They're in the order in which they happen. `life` may be too young, or that of an earlier plan.
fn outcomes<T: Copy>(
  dates: [(T, Year)],
  plan: Plan,
  life: Life,
  shoots_taken: fn(T, Tally) -> Int,
) -> List<Outcome<T>> {
  regrown = if life.plan == plan { life.age() } else { 0 }
  dates.sorted_by(((_, year)) => year).map(((of, year)) => {
    shoots = if year <= regrown { some(shoots_taken(of, life.years[year].tally)) } else { none }
    Outcome { of, year, shoots }
  })
}
