// Each year the wood gains a ring, and whatever is still thin gives way to the wind and its weight.
import ./buds { Season, count_children, is_leafy }
import ./skeleton { Skeleton, Wood, only_grew, trunk }
import ./space { Vec, east, up }
import ./wall { Wall }

// Each tuft of leaves adds this much to the square of the radius of all the wood that carries it.
const ring_per_tuft = 2.4e-6

// Wood of this radius bends half as much as a new shoot.
const supple_radius = 0.01
const years_to_set = 12
const wind_bend = 0.12
const grass_height = 0.25

pub spec fn is_upright(skeleton: Skeleton) -> Bool { skeleton.shoot(trunk).wood.tip.x == 0.0 }

// Whether no part of any living shoot is in the wall.
pub spec fn stands_clear(skeleton: Skeleton, wall: Wall) -> Bool {
  is_upright(skeleton) and every id in 1..skeleton.fates.size { is_clear(skeleton, wall, id) }
}

spec fn is_clear(skeleton: Skeleton, wall: Wall, id: Int) -> Bool {
  if not skeleton.has(id) { return true }
  shoot = skeleton.shoot(id)
  not wall.blocks(skeleton.shoot(shoot.parent).wood.tip, shoot.wood.tip)
}

pub fn thicken_and_bend(edit skeleton: Skeleton, season: Season, wall: Wall) {
  claim only_grew(old skeleton, skeleton)
  claim if is_upright(old skeleton) { stands_clear(skeleton, wall) }

  loads = count_tufts_carried(skeleton, season.year)
  for id in 0..skeleton.fates.size {
    invariant if is_upright(old skeleton) {
      is_upright(skeleton) and every placed in 1..id { is_clear(skeleton, wall, placed) }
    }

    if not skeleton.has(id) { continue }
    shoot = skeleton.shoot(id)
    radius = (shoot.wood.radius * shoot.wood.radius + ring_per_tuft * loads[id]).sqrt()
    var wood = Wood { ..shoot.wood, radius }
    if id != trunk {
      base = skeleton.shoot(shoot.parent).wood.tip
      if season.year - wood.born < years_to_set { wood.heading = bent_heading(wood, season) }
      place(edit wood, base, wall)
    }

    skeleton.reshape(id, wood)
  }
}

fn count_tufts_carried(skeleton: Skeleton, year: Int) -> List<F64> {
  children = count_children(skeleton)
  var loads = List.filled(skeleton.fates.size, 0.0)
  for id in skeleton.living() {
    if is_leafy(skeleton.shoot(id), children[id], year) { loads[id] = 1.0 }
  }

  skeleton.add_up_limbs(edit loads)
  loads
}

fn bent_heading(wood: Wood, season: Season) -> Vec {
  thickness = wood.radius / supple_radius
  give = 1.0 / (1.0 + thickness * thickness)

  // An upright shoot carries its own weight, and a level one feels all of it.
  leverage = wood.heading.x.hypot(wood.heading.z)

  // A young tree holds its twigs up, or a weeping one would never get off the ground.
  maturity = ((F64(season.year) - 25.0) / 50.0).clamp(0.0, 1.0)
  wood.heading
    .plus(east, times: give * wind_bend * season.climate.wind_at(wood.tip))
    .plus(up, times: -give * season.nature.droop * leverage * maturity)
    .unit()
}

// Sets a shoot on the end of its parent. If the wall or the ground is in its way, it turns aside.
fn place(edit wood: Wood, base: Vec, wall: Wall) {
  wanted = base.plus(wood.heading, times: wood.length)
  wood.tip = wall.deflect(base, Vec { ..wanted, y: max(wanted.y, grass_height) })
  if wood.tip != wanted { wood.heading = wood.tip.plus(base, times: -1.0).unit() }
}
