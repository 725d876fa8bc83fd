import json { Json }
import ./calendar { Year }
import ./cut { Cut }
import ./habit { Habit }
import ./storm { Storm }
import ./wall { Wall, WallYears }
import ./weather { Weather }

pub const highest_threshold = 60
pub const most_patience = 12

pub type Threshold = Int where 0 <= it <= highest_threshold
pub type Patience = Int where 1 <= it <= most_patience

// Where a tree grows, and how. A limb is shed once its light has been below `threshold`
// percent for `patience` years running.
pub data Garden {
  seed: u32 = 1,
  habit: Habit = :oak,
  weather: Weather = Weather {},
  wall: Wall = Wall {},
  threshold: Threshold = 30,
  patience: Patience = 4,
}

Garden is Json

// All that the gardener chooses. The same plan always grows the same tree.
pub data Plan {
  garden: Garden = Garden {},
  cuts: List<Cut> = [],
  storms: Map<Year, Storm> = Map(),
  wall_years: WallYears = WallYears {},
}

Plan is Json

// What befalls a tree at the end of one year, in this order.
pub data Events { storm: Storm? = none, new_wall: Wall? = none, cuts: List<Cut> = [] }

pub fn Plan.events_in(self, year: Year) -> Events {
  new_wall = if @wall_years.up == year and @garden.wall.is_built() {
    some(@garden.wall)
  } else {
    none
  }

  Events { storm: @storms.get(year), new_wall, cuts: @cuts_in(year) }
}

// The garden as a year leaves it and the next one finds it, with a wall only if that's standing.
pub fn Plan.garden_after(self, year: Int) -> Garden {
  if @wall_years.cover(year) { @garden } else { Garden { ..@garden, wall: Wall {} } }
}

pub fn Plan.cuts_in(self, year: Int) -> List<Cut> {
  claim every cut: Cut { result.has(cut) == (@cuts.has(cut) and cut.year == year) }

  @cuts.filter(cut => cut.year == year)
}

pub fn Plan.with_cut(take self, cut: Cut) -> Plan { Plan { ..self, cuts: @cuts + [cut] } }

// The storm takes the place of any other in its year.
pub fn Plan.with_storm(take self, year: Year, storm: Storm) -> Plan {
  var storms = copy @storms
  storms[year] = storm
  Plan { ..self, storms }
}
