// A tree at the end of one year, and how it gets to the end of the next.
import ./bending { is_upright, stands_clear, thicken_and_bend }
import ./buds { Season, find_buds, find_leafy_shoots, find_tufts }
import ./builders { make_room, shoots_in }
import ./climate { Climate }
import ./cut { is_pruned, prune }
import ./extent { Extent, extent_of }
import ./growth { grow_shoots }
import ./limb_light { limb_lights, reaches_limb }
import ./plan { Events, Garden }
import ./scars { Scar, find_wounds, new_scars }
import ./skeleton { Skeleton, Stick, Wood, choosing_more_takes_more, has_lost_just, trunk }
import ./space { Vec, up }
import ./storm { Storm, a_stronger_storm_snaps_more }
import ./tally { Tally, count_sawn }
import ./wall { Wall }

const seedling_height = 0.35

// `room` is the most that it has reached in any year so far, before any storm or saw. `fallen` has
// the shoots that were lost this year, as they last stood.
pub data Tree {
  year: Int,
  skeleton: Skeleton,
  room: Extent = Extent {},
  scars: List<Scar> = [],
  fallen: List<Stick> = [],
  tally: Tally = Tally {},
}

pub fn seedling() -> Tree {
  wood = Wood { tip: Vec(0.0, seedling_height, 0.0), heading: up, length: seedling_height }
  Tree { year: 0, skeleton: Skeleton(wood) }
}

// Starved limbs fall in winter, the rest grow in summer, and the year's events come in the fall.
pub fn Tree.next_year(self, garden: Garden, events: Events) -> Tree {
  claim result.year == @year + 1
  claim follows(@skeleton, result.skeleton, garden, events)
  claim if is_upright(@skeleton) { stands_clear(result.skeleton, garden.wall) }
  claim if is_upright(@skeleton) and events.new_wall is some(wall) {
    stands_clear(result.skeleton, wall)
  }

  spec standing = @after_winter(garden)
  spec battered = after_storm(@after_summer(standing, garden), garden, events, @year + 1)
  spec uncut = after_builders(battered, events)
  claim is_pruned(uncut, result.skeleton, events.cuts)
  claim if events.cuts.is_empty() { identical(result.skeleton, uncut) }
  claim every id in 0..@skeleton.fates.size {
    if result.skeleton.fates[id] is :living(shoot) {
      reaches_limb(standing, climate_in(standing, garden, result.year), id, shoot.light)
    }
  }

  claim credits_all_leaves(standing, result.skeleton, garden, result.year)

  year = @year + 1
  survivors = @after_winter(garden)
  shed = @skeleton.living().size - survivors.living().size
  skeleton = @after_summer(survivors, garden)
  var tree = Tree {
    year,
    room: @room.with_room_for(extent_of(skeleton)),
    scars: @scars + new_scars(@skeleton, skeleton, year),
    fallen: sticks_lost(@skeleton, skeleton),
    tally: Tally { grown: skeleton.fates.size - @skeleton.fates.size, shed },
    skeleton,
  }

  if events.storm is some(storm) {
    climate = climate_in(tree.skeleton, garden, year)
    tree.tally.broken = tree.reduce_to(storm.batter(tree.skeleton, climate, year))
  }

  if events.new_wall is some(wall) {
    tree.tally.cleared = tree.reduce_to(make_room(tree.skeleton, wall))
  }

  tree.tally.sawn = count_sawn(tree.skeleton, events.cuts)
  _ = tree.reduce_to(prune(tree.skeleton, events.cuts))
  tree.scars = tree.scars.filter(scar => tree.skeleton.has(scar.on))
  tree
}

// Keeps only this part of its wood, and returns how many shoots it has lost.
fn Tree.reduce_to(edit self, take rest: Skeleton) -> Int {
  lost = sticks_lost(@skeleton, rest)
  @scars.append(new_scars(@skeleton, rest, @year))
  @fallen.extend(lost)
  @skeleton = rest
  lost.size
}

spec fn after_storm(skeleton: Skeleton, garden: Garden, events: Events, year: Int) -> Skeleton {
  storm = events.storm else return skeleton
  storm.batter(skeleton, climate_in(skeleton, garden, year), year)
}

spec fn after_builders(skeleton: Skeleton, events: Events) -> Skeleton {
  wall = events.new_wall else return skeleton
  make_room(skeleton, wall)
}

// A storm leaves the tree that a calm year would have, less what it snaps and what grows from that.
pub proof fn a_storm_takes_just_what_it_snaps(tree: Tree, garden: Garden, storm: Storm) {
  claim if tree.next_year(garden, Events {}) returns calm
      and tree.next_year(garden, Events { storm }) returns battered {
    has_lost_just(
      calm.skeleton,
      battered.skeleton,
      storm.shoots_snapped(calm.skeleton, climate_in(calm.skeleton, garden, calm.year), calm.year),
      :broken,
    )
  }
}

pub proof fn a_stronger_storm_spares_no_more(
  tree: Tree,
  garden: Garden,
  weak: Storm,
  strong: Storm,
  id: Size,
) {
  require strong.from == weak.from, strong.speed >= weak.speed
  claim if tree.next_year(garden, Events {}) returns _
      and tree.next_year(garden, Events { storm: weak }) returns after_weak
      and tree.next_year(garden, Events { storm: strong }) returns after_strong {
    if after_strong.skeleton.has(id) { after_weak.skeleton.has(id) }
  }

  if tree.next_year(garden, Events {}) returns calm {
    climate = climate_in(calm.skeleton, garden, calm.year)
    a_storm_takes_just_what_it_snaps(tree, garden, weak)
    a_storm_takes_just_what_it_snaps(tree, garden, strong)
    a_stronger_storm_snaps_more(calm.skeleton, climate, calm.year, weak, strong)
    if weak.shoots_snapped(calm.skeleton, climate, calm.year) returns fewer
        and strong.shoots_snapped(calm.skeleton, climate, calm.year) returns more {
      choosing_more_takes_more(calm.skeleton, fewer, more, id)
    }
  }
}

// The builders come after any storm, and take what would be in the wall and what grows from that.
pub proof fn builders_take_just_what_is_in_the_way(
  tree: Tree,
  garden: Garden,
  storm: Storm?,
  wall: Wall,
) {
  claim if tree.next_year(garden, Events { storm }) returns found
      and tree.next_year(garden, Events { storm, new_wall: wall }) returns left {
    has_lost_just(found.skeleton, left.skeleton, shoots_in(found.skeleton, wall), :sawn)
  }
}

fn Tree.after_winter(self, garden: Garden) -> Skeleton {
  var skeleton = copy @skeleton
  skeleton.shed(garden.patience)
  skeleton
}

// What the wood that survived the winter has become by the fall.
fn Tree.after_summer(self, take skeleton: Skeleton, garden: Garden) -> Skeleton {
  proved require identical(skeleton, @after_winter(garden))
  spec standing = old skeleton
  claim follows(@skeleton, result, garden, Events {})
  claim if is_upright(@skeleton) { stands_clear(result, garden.wall) }
  claim every id in 0..@skeleton.fates.size {
    if result.fates[id] is :living(shoot) {
      reaches_limb(standing, climate_in(standing, garden, @year + 1), id, shoot.light)
    }
  }

  claim credits_all_leaves(standing, result, garden, @year + 1)

  year = @year + 1
  climate = climate_in(skeleton, garden, year)
  season = Season { year, seed: garden.seed, nature: garden.habit.nature(), climate }
  buds = find_buds(skeleton, season, find_wounds(@scars, @year).filter(id => skeleton.has(id)))
  skeleton.record_light(limb_lights(skeleton, buds, season), garden.threshold)
  grow_shoots(edit skeleton, buds, season, garden.threshold)
  thicken_and_bend(edit skeleton, season, garden.wall)
  skeleton
}

fn climate_in(skeleton: Skeleton, garden: Garden, year: Int) -> Climate {
  Climate(garden.weather, garden.wall, find_tufts(skeleton, year))
}

// Whether each shoot that had leaves in `standing` reads at least the light that they got there.
spec fn credits_all_leaves(standing: Skeleton, after: Skeleton, garden: Garden, year: Int) -> Bool {
  every id in find_leafy_shoots(standing, year) {
    if after.has(id) {
      after.shoot(id).light
        >= climate_in(standing, garden, year).light_at(standing.shoot(id).wood.tip).amount
    }
  }
}

// All that a year may do to a skeleton.
pub spec fn follows(before: Skeleton, after: Skeleton, garden: Garden, events: Events) -> Bool {
  before.fates.size <= after.fates.size and every id in 0..after.fates.size {
    if before.has(id) {
      is_fair(before, after, id, garden, events)
    } else if id < before.fates.size {
      identical(after.fates[id], before.fates[id])
    } else {
      after.fates[id] is not :shed
        and (if after.has(id) { after.shoot(id).dim_years == 0 } else { takes_wood(events) })
    }
  }
}

spec fn is_fair(
  before: Skeleton,
  after: Skeleton,
  id: Int,
  garden: Garden,
  events: Events,
) -> Bool {
  require before.has(id), id < after.fates.size

  was = before.shoot(id)
  match after.fates[id] {
    :living(now) => now.parent == was.parent
      and (id == trunk or was.dim_years < garden.patience)
      and now.dim_years == (if now.light < garden.threshold { was.dim_years + 1 } else { 0 })
    :shed => was.dim_years >= garden.patience
    :broken => events.storm is not none
    :sawn => events.new_wall is not none or not events.cuts.is_empty()
    :carried_off =>
      not after.has(was.parent) and (takes_wood(events) or was.dim_years >= garden.patience)
  }
}

spec fn takes_wood(events: Events) -> Bool {
  events.storm is not none or events.new_wall is not none or not events.cuts.is_empty()
}

fn sticks_lost(before: Skeleton, after: Skeleton) -> List<Stick> {
  before.living().filter(id => not after.has(id)).map(id => before.stick(id))
}
