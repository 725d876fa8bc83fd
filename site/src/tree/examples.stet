// Hard lives to start from.
import ./calendar { Year }
import ./cut { Cut, Spot }
import ./plan { Garden, Plan }
import ./storm { Storm }
import ./wall { Wall, WallYears }
import ./weather { Weather }

pub table Example | label: Str {
  farm            | "Hill farm"
  cliff           | "Sea cliff"
  courtyard       | "Courtyard"
  pollard         | "Pollard"
  survivor        | "Survivor"
}

pub fn Example.plan(self) -> Plan {
  match self {
    :farm => Plan { garden: farm_oak }
    :cliff => Plan { garden: cliff_cedar }
    :courtyard => Plan { garden: courtyard_elm }
    :pollard => Plan { garden: lane_elm, cuts: [lop(22, 260), lop(40, 300), lop(58, 350)] }
    :survivor => survivor
  }
}

const farm_oak = Garden {
  seed: 3,
  weather: Weather { sun_angle: -40, wind: 45 },
  wall: Wall { side: :west, distance: 18, height: 35 },
  threshold: 33,
}

const cliff_cedar = Garden {
  seed: 4,
  habit: :cedar,
  weather: Weather { sun_angle: 20, wind: -60 },
  threshold: 36,
}

const courtyard_elm = Garden {
  seed: 3,
  habit: :elm,
  weather: Weather { sun_angle: 50, sunshine: 90 },
  wall: Wall { side: :east, distance: 14, height: 60 },
  threshold: 20,
}

const lane_elm = Garden { seed: 2, habit: :elm, weather: Weather { sun_angle: 35, wind: -10 } }

const survivor = Plan {
  garden: Garden { ..farm_oak, wall: Wall { side: :west, distance: 14, height: 50 } },
  wall_years: WallYears { up: 20, down: 55 },
}
  .with_storm(45, Storm { from: :west, speed: 110 })
  .with_storm(72, Storm { from: :west, speed: 110 })

// Takes off all that's above a height, in centimeters.
fn lop(year: Year, height: i16) -> Cut {
  Cut { year, from: Spot { x: -900, y: height }, to: Spot { x: 900, y: height } }
}
