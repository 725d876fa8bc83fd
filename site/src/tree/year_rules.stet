// What one year may do to a tree. These are the terms of Tree.next_year's claims, and what follows
// from them for storms and the wall's builders. None of it runs.
// All that a year may do to a skeleton.
import ./buds { find_leafy_shoots }
import ./builders { make_room, shoots_in }
import ./plan { Events, Garden }
import ./skeleton { Skeleton, choosing_more_takes_more, has_lost_just, trunk }
import ./storm { Storm, a_stronger_storm_snaps_more }
import ./tree { Tree, climate_in }
import ./wall { Wall }

pub spec fn follows(before: Skeleton, after: Skeleton, garden: Garden, events: Events) -> Bool {
  before.fates.size <= after.fates.size and every id in 0..after.fates.size {
    if before.has(id) {
      is_fair(before, after, id, garden, events)
    } else if id < before.fates.size {
      identical(after.fates[id], before.fates[id])
    } else {
      after.fates[id] is not :shed
        and (if after.has(id) { after.shoot(id).dim_years == 0 } else { takes_wood(events) })
    }
  }
}

spec fn is_fair(
  before: Skeleton,
  after: Skeleton,
  id: Int,
  garden: Garden,
  events: Events,
) -> Bool {
  require before.has(id), id < after.fates.size

  was = before.shoot(id)
  match after.fates[id] {
    :living(now) => now.parent == was.parent
      and (id == trunk or was.dim_years < garden.patience)
      and now.dim_years == (if now.light < garden.threshold { was.dim_years + 1 } else { 0 })
    :shed => was.dim_years >= garden.patience
    :broken => events.storm is not none
    :sawn => events.new_wall is not none or not events.cuts.is_empty()
    :carried_off =>
      not after.has(was.parent) and (takes_wood(events) or was.dim_years >= garden.patience)
  }
}

spec fn takes_wood(events: Events) -> Bool {
  events.storm is not none or events.new_wall is not none or not events.cuts.is_empty()
}

// Whether each shoot that had leaves in `standing` reads at least the light that they got there.
pub spec fn credits_all_leaves(
  standing: Skeleton,
  after: Skeleton,
  garden: Garden,
  year: Int,
) -> Bool {
  every id in find_leafy_shoots(standing, year) {
    if after.has(id) {
      after.shoot(id).light
        >= climate_in(standing, garden, year).light_at(standing.shoot(id).wood.tip).amount
    }
  }
}

pub spec fn after_storm(skeleton: Skeleton, garden: Garden, events: Events, year: Int) -> Skeleton {
  storm = events.storm else return skeleton
  storm.batter(skeleton, climate_in(skeleton, garden, year), year)
}

pub spec fn after_builders(skeleton: Skeleton, events: Events) -> Skeleton {
  wall = events.new_wall else return skeleton
  make_room(skeleton, wall)
}

// A storm leaves the tree that a calm year would have, less what it snaps and what grows from that.
pub proof fn a_storm_takes_just_what_it_snaps(tree: Tree, garden: Garden, storm: Storm) {
  claim if tree.next_year(garden, Events {}) returns calm
      and tree.next_year(garden, Events { storm }) returns battered {
    has_lost_just(
      calm.skeleton,
      battered.skeleton,
      storm.shoots_snapped(calm.skeleton, climate_in(calm.skeleton, garden, calm.year), calm.year),
      :broken,
    )
  }
}

pub proof fn a_stronger_storm_spares_no_more(
  tree: Tree,
  garden: Garden,
  weak: Storm,
  strong: Storm,
  id: Size,
) {
  require strong.from == weak.from, strong.speed >= weak.speed
  claim if tree.next_year(garden, Events {}) returns _
      and tree.next_year(garden, Events { storm: weak }) returns after_weak
      and tree.next_year(garden, Events { storm: strong }) returns after_strong {
    if after_strong.skeleton.has(id) { after_weak.skeleton.has(id) }
  }

  if tree.next_year(garden, Events {}) returns calm {
    climate = climate_in(calm.skeleton, garden, calm.year)
    a_storm_takes_just_what_it_snaps(tree, garden, weak)
    a_storm_takes_just_what_it_snaps(tree, garden, strong)
    a_stronger_storm_snaps_more(calm.skeleton, climate, calm.year, weak, strong)
    if weak.shoots_snapped(calm.skeleton, climate, calm.year) returns fewer
        and strong.shoots_snapped(calm.skeleton, climate, calm.year) returns more {
      choosing_more_takes_more(calm.skeleton, fewer, more, id)
    }
  }
}

// The builders come after any storm, and take what would be in the wall and what grows from that.
pub proof fn builders_take_just_what_is_in_the_way(
  tree: Tree,
  garden: Garden,
  storm: Storm?,
  wall: Wall,
) {
  claim if tree.next_year(garden, Events { storm }) returns found
      and tree.next_year(garden, Events { storm, new_wall: wall }) returns left {
    has_lost_just(found.skeleton, left.skeleton, shoots_in(found.skeleton, wall), :sawn)
  }
}
