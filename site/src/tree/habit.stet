// The ways in which a tree can branch.
import json { Json }

pub table Habit | label: Str | manner: Str {
  oak           | "Oak"      | "spreading"
  elm           | "Elm"      | "fanning"
  cedar         | "Cedar"    | "tiered"
  poplar        | "Poplar"   | "upright"
  willow        | "Willow"   | "weeping"
}

Habit is Json

pub data Nature {
  // The length of a shoot, in meters.
  stride: F64,
  // The chance that a shoot has side buds, and how many it then has.
  branching: F64,
  side_buds: Int,
  // The angle at which a side shoot sets out, in radians.
  fork: F64,
  // The share of its parent's vigor that a branch keeps if it isn't the leader at its fork.
  side_vigor: F64,
  // The height at which the main stem gives up its lead, in meters.
  stem_height: F64,
  // How hard a new branch is pulled upward, level, toward the light, and off course.
  rise: F64,
  leveling: F64,
  light_seeking: F64,
  wander: F64,
  // How far a thin twig droops in a year, in radians.
  droop: F64,
}

pub fn Habit.nature(self) -> Nature {
  match self {
    :oak => Nature {
      stride: 0.22,
      branching: 0.6,
      side_buds: 1,
      fork: 1.0,
      side_vigor: 0.99,
      stem_height: 2.0,
      rise: 0.0,
      leveling: 0.1,
      light_seeking: 0.11,
      wander: 0.44,
      droop: 0.008,
    }
    :elm => Nature {
      stride: 0.22,
      branching: 0.6,
      side_buds: 1,
      fork: 0.7,
      side_vigor: 0.99,
      stem_height: 3.0,
      rise: 0.0,
      leveling: 0.04,
      light_seeking: 0.09,
      wander: 0.2,
      droop: 0.035,
    }
    :cedar => Nature {
      stride: 0.2,
      branching: 0.4,
      side_buds: 3,
      fork: 1.35,
      side_vigor: 0.6,
      stem_height: 30.0,
      rise: 0.0,
      leveling: 0.35,
      light_seeking: 0.08,
      wander: 0.22,
      droop: 0.008,
    }
    :poplar => Nature {
      stride: 0.22,
      branching: 0.7,
      side_buds: 2,
      fork: 0.7,
      side_vigor: 0.6,
      stem_height: 30.0,
      rise: 0.15,
      leveling: 0.0,
      light_seeking: 0.08,
      wander: 0.18,
      droop: 0.0,
    }
    :willow => Nature {
      stride: 0.25,
      branching: 0.5,
      side_buds: 1,
      fork: 0.9,
      side_vigor: 0.99,
      stem_height: 2.0,
      rise: 0.0,
      leveling: 0.08,
      light_seeking: 0.13,
      wander: 0.24,
      droop: 0.5,
    }
  }
}
