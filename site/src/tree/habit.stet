// The ways in which a tree can branch.

pub table Habit | label: Str | manner: Str {
  oak           | "Oak"      | "spreading"
  elm           | "Elm"      | "fanning"
  pine          | "Pine"     | "tiered"
  poplar        | "Poplar"   | "upright"
  willow        | "Willow"   | "weeping"
}

pub data Nature {
  // The length of a shoot, in meters.
  stride: F64,
  // The chance that a shoot has side buds, and how many it then has.
  branching: F64,
  side_buds: Int = 1,
  // The angle at which a side shoot sets out, in radians.
  fork: F64,
  // The share of its parent's vigor that a branch keeps if it isn't the leader at its fork.
  side_vigor: F64,
  // How hard a new branch is pulled upward, toward the light, and off course.
  rise: F64,
  light_seeking: F64,
  wander: F64,
  // How far a thin twig droops in a year, in radians.
  droop: F64,
}

pub fn Habit.nature(self) -> Nature {
  match self {
    :oak => Nature {
      stride: 0.21,
      branching: 0.6,
      fork: 1.0,
      side_vigor: 0.86,
      rise: -0.05,
      light_seeking: 0.13,
      wander: 0.42,
      droop: 0.012,
    }
    :elm => Nature {
      stride: 0.24,
      branching: 0.6,
      fork: 0.6,
      side_vigor: 0.92,
      rise: 0.0,
      light_seeking: 0.16,
      wander: 0.16,
      droop: 0.035,
    }
    :pine => Nature {
      stride: 0.2,
      branching: 0.35,
      side_buds: 3,
      fork: 1.3,
      side_vigor: 0.5,
      rise: -0.03,
      light_seeking: 0.08,
      wander: 0.14,
      droop: 0.02,
    }
    :poplar => Nature {
      stride: 0.24,
      branching: 0.6,
      fork: 0.65,
      side_vigor: 0.66,
      rise: 0.22,
      light_seeking: 0.08,
      wander: 0.14,
      droop: 0.0,
    }
    :willow => Nature {
      stride: 0.26,
      branching: 0.4,
      fork: 0.8,
      side_vigor: 0.88,
      rise: 0.0,
      light_seeking: 0.14,
      wander: 0.18,
      droop: 0.2,
    }
  }
}
