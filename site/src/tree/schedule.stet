// The storms and the wall's changes that a plan has, and what each came to.
import ./calendar { Year }
import ./life { Life }
import ./plan { Plan }

// Storms are numbered from the earliest, so one keeps its row on the page while its year is nudged.
pub type Kind = storm(number: Size) | wall_up | wall_down

// `shoots` is how many it took, and is none until its year has been regrown.
pub data Event { key kind: Kind, year: Year, shoots: Int? }

// They're in the order in which they happen.
pub fn list_events(plan: Plan, life: Life) -> List<Event> {
  var dates = List<(Kind, Year)>()
  for number, year in plan.storms.keys().sorted() { dates.push((:storm(number), year)) }
  if plan.garden.wall.is_built() {
    if plan.wall_years.up is some(year) { dates.push((:wall_up, year)) }
    if plan.wall_years.down is some(year) { dates.push((:wall_down, year)) }
  }

  known_years = if life.plan == plan { life.age() } else { 0 }
  dates.sorted_by(((_, year)) => year).map(((kind, year)) => {
    shoots = if year <= known_years { some(shoots_taken(kind, life, year)) } else { none }
    Event { kind, year, shoots }
  })
}

fn shoots_taken(kind: Kind, life: Life, year: Year) -> Int {
  match kind {
    :storm(_) => life.years[year].tally.broken
    :wall_up => life.years[year].tally.cleared
    :wall_down => 0
  }
}
