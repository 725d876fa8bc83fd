// A tree at the end of one year, and how it gets to the end of the next. The terms of its claims
// are in year_rules.stet.
import ./bending { is_upright, stands_clear, thicken_and_bend }
import ./buds { Season, find_buds, find_tufts }
import ./builders { make_room }
import ./climate { Climate }
import ./cut { is_pruned, prune }
import ./extent { Extent, extent_of }
import ./growth { grow_shoots }
import ./limb_light { limb_lights, reaches_limb }
import ./plan { Events, Garden }
import ./scars { Scar, find_wounds, new_scars }
import ./skeleton { Skeleton, Stick, Wood }
import ./space { Vec, up }
import ./tally { Tally, count_sawn }
import ./year_rules { after_builders, after_storm, credits_all_leaves, follows }

const seedling_height = 0.35

// `room` is the most that it has reached in any year so far, before any storm or saw. `fallen` has
// the shoots that were lost this year, as they last stood.
pub data Tree {
  year: Int,
  skeleton: Skeleton,
  room: Extent = Extent {},
  scars: List<Scar> = [],
  fallen: List<Stick> = [],
  tally: Tally = Tally {},
}

pub fn seedling() -> Tree {
  wood = Wood { tip: Vec(0.0, seedling_height, 0.0), heading: up, length: seedling_height }
  Tree { year: 0, skeleton: Skeleton(wood) }
}

// Starved limbs fall in winter, the rest grow in summer, and the year's events come in the fall.
pub fn Tree.next_year(self, garden: Garden, events: Events) -> Tree {
  claim result.year == @year + 1
  claim follows(@skeleton, result.skeleton, garden, events)
  claim if is_upright(@skeleton) { stands_clear(result.skeleton, garden.wall) }
  claim if is_upright(@skeleton) and events.new_wall is some(wall) {
    stands_clear(result.skeleton, wall)
  }

  spec battered = after_storm(@after_summer(garden), garden, events, @year + 1)
  spec uncut = after_builders(battered, events)
  claim is_pruned(uncut, result.skeleton, events.cuts)
  claim if events.cuts.is_empty() { identical(result.skeleton, uncut) }

  spec standing = @after_winter(garden)
  claim every id in 0..@skeleton.fates.size {
    if result.skeleton.fates[id] is :living(shoot) {
      reaches_limb(standing, climate_in(standing, garden, result.year), id, shoot.light)
    }
  }

  claim credits_all_leaves(standing, result.skeleton, garden, result.year)

  year = @year + 1
  skeleton = @after_summer(garden)

  // Summer takes no wood, so all that has fallen so far was shed.
  fallen = sticks_lost(@skeleton, skeleton)
  var tree = Tree {
    year,
    room: @room.with_room_for(extent_of(skeleton)),
    scars: @scars + new_scars(@skeleton, skeleton, year),
    tally: Tally { grown: skeleton.fates.size - @skeleton.fates.size, shed: fallen.size },
    fallen,
    skeleton,
  }

  if events.storm is some(storm) {
    climate = climate_in(tree.skeleton, garden, year)
    tree.tally.broken = tree.reduce_to(storm.batter(tree.skeleton, climate, year))
  }

  if events.new_wall is some(wall) {
    tree.tally.cleared = tree.reduce_to(make_room(tree.skeleton, wall))
  }

  tree.tally.sawn = count_sawn(tree.skeleton, events.cuts)
  _ = tree.reduce_to(prune(tree.skeleton, events.cuts))
  tree.scars = tree.scars.filter(scar => tree.skeleton.has(scar.on))
  tree
}

fn Tree.after_winter(self, garden: Garden) -> Skeleton {
  var skeleton = copy @skeleton
  skeleton.shed(garden.patience)
  skeleton
}

// The wood that's left by the winter has its light measured, grows new shoots, thickens and bends.
fn Tree.after_summer(self, garden: Garden) -> Skeleton {
  spec standing = @after_winter(garden)
  claim follows(@skeleton, result, garden, Events {})
  claim if is_upright(@skeleton) { stands_clear(result, garden.wall) }
  claim every id in 0..@skeleton.fates.size {
    if result.fates[id] is :living(shoot) {
      reaches_limb(standing, climate_in(standing, garden, @year + 1), id, shoot.light)
    }
  }

  claim credits_all_leaves(standing, result, garden, @year + 1)

  year = @year + 1
  var skeleton = @after_winter(garden)
  climate = climate_in(skeleton, garden, year)
  season = Season { year, seed: garden.seed, nature: garden.habit.nature(), climate }
  buds = find_buds(skeleton, season, find_wounds(@scars, @year).filter(id => skeleton.has(id)))
  skeleton.record_light(limb_lights(skeleton, buds, season), garden.threshold)
  grow_shoots(edit skeleton, buds, season, garden.threshold)
  thicken_and_bend(edit skeleton, season, garden.wall)
  skeleton
}

pub fn climate_in(skeleton: Skeleton, garden: Garden, year: Int) -> Climate {
  Climate(garden.weather, garden.wall, find_tufts(skeleton, year))
}

// Keeps only this part of its wood, and returns how many shoots it has lost.
fn Tree.reduce_to(edit self, take rest: Skeleton) -> Int {
  lost = sticks_lost(@skeleton, rest)
  @scars.append(new_scars(@skeleton, rest, @year))
  @fallen.extend(lost)
  @skeleton = rest
  lost.size
}

fn sticks_lost(before: Skeleton, after: Skeleton) -> List<Stick> {
  before.living().filter(id => not after.has(id)).map(id => before.stick(id))
}
