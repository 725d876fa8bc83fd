// What a lost limb leaves on the tree.
import ./skeleton { Skeleton, Wood }

const smallest_snag = 0.011
const years_to_heal = 2

pub type Cause = shade | storm | saw

// The stub of a lost limb. `on` is the living shoot that the limb grew from.
pub data Scar { on: Size, wood: Wood, year: Int, cause: Cause }

pub fn new_scars(before: Skeleton, after: Skeleton, year: Int) -> List<Scar> {
  var scars = List<Scar>()
  for id in before.living() {
    shoot = before.shoot(id)
    cause: Cause = match after.fates[id] {
      :shed if shoot.wood.radius >= smallest_snag => :shade
      :broken => :storm
      :sawn => :saw
      else => continue
    }

    scars.push(Scar { on: shoot.parent, wood: shoot.wood, year, cause })
  }

  scars
}

// The shoots that a storm or a saw has left raw at the end of this year.
pub fn find_wounds(scars: [Scar], year: Int) -> List<Size> {
  scars
    .filter(scar => scar.cause != :shade and year - scar.year < years_to_heal)
    .map(scar => scar.on)
}
