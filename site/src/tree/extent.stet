import ./skeleton { Skeleton }

// How far a tree reaches, in meters from its foot. `west` is 0 or less.
pub data Extent { west: F64 = 0.0, east: F64 = 0.0, height: F64 = 0.0 }

pub fn Extent.with_room_for(self, other: Extent) -> Extent {
  Extent {
    west: min(@west, other.west),
    east: max(@east, other.east),
    height: max(@height, other.height),
  }
}

pub fn extent_of(skeleton: Skeleton) -> Extent {
  claim if is_earthbound(skeleton) {
    -1000.0 <= result.west <= 0.0 <= result.east <= 1000.0 and 0.0 <= result.height <= 1000.0
  }

  claim if is_earthbound(skeleton) {
    every id in skeleton.living() {
      result.west <= skeleton.shoot(id).wood.tip.x <= result.east
        and skeleton.shoot(id).wood.tip.y <= result.height
    }
  }

  var extent = Extent {}
  for id in skeleton.living() {
    tip = skeleton.shoot(id).wood.tip
    extent = extent.with_room_for(Extent { west: tip.x, east: tip.x, height: tip.y })
  }

  extent
}

// Whether every living tip is above the ground, and within a kilometer of the foot each way.
pub spec fn is_earthbound(skeleton: Skeleton) -> Bool {
  every fate in skeleton.fates {
    if fate is :living(shoot) {
      -1000.0 <= shoot.wood.tip.x <= 1000.0 and 0.0 <= shoot.wood.tip.y <= 1000.0
    }
  }
}
