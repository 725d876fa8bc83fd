import json { Json }
import ./cut { Cut, Year }
import ./habit { Habit }
import ./storm { Storm }
import ./wall { Wall }
import ./weather { Weather }

pub const highest_threshold = 60
pub const most_patience = 12

pub type Threshold = Int where 0 <= it <= highest_threshold
pub type Patience = Int where 1 <= it <= most_patience

// What holds for the whole of a tree's life. A limb is shed once its light has been below
// `threshold` percent for `patience` years running.
pub data Garden {
  seed: u32 = 1,
  habit: Habit = :oak,
  weather: Weather = Weather {},
  wall: Wall = Wall {},
  threshold: Threshold = 30,
  patience: Patience = 4,
}

Garden is Json

// All that the gardener chooses. The same plan always grows the same tree.
pub data Plan { garden: Garden = Garden {}, cuts: List<Cut> = [], storms: Map<Year, Storm> = Map() }
Plan is Json

// What befalls a tree at the end of one year, in this order.
pub data Events { storm: Storm? = none, cuts: List<Cut> = [] }

pub fn Plan.events_in(self, year: Year) -> Events {
  Events { storm: @storms.get(year), cuts: @cuts_in(year) }
}

pub fn Plan.cuts_in(self, year: Int) -> List<Cut> {
  claim every cut: Cut { result.has(cut) == (@cuts.has(cut) and cut.year == year) }

  @cuts.filter(cut => cut.year == year)
}

pub fn Plan.with_cut(take self, cut: Cut) -> Plan { Plan { ..self, cuts: @cuts + [cut] } }

// The storm takes the place of any other in its year.
pub fn Plan.with_storm(take self, year: Year, storm: Storm) -> Plan {
  var storms = copy @storms
  storms[year] = storm
  Plan { ..self, storms }
}
