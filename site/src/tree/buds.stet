// Where a tree can grow this year, and how much light each of those places gets.
import ./climate { Climate, Light }
import ./habit { Nature }
import ./luck { luck }
import ./skeleton { Percent, Shoot, Skeleton, Wood, trunk }
import ./space { Vec }

// A shoot keeps its leaves and its side buds for this long, unless it's the end of a twig.
const leafy_years = 3
const waking_chance = 0.02
const half_sap_reach = 9.0

// Deer eat the side buds up to this height, which leaves the tree a clear trunk.
const browse_line = 1.5

pub data Season { year: Int, seed: Int, nature: Nature, climate: Climate }

// `vigor` is how much of its light a bud can make a claim with, from 0 to 1.
pub data Bud { shoot: Size, is_at_end: Bool, is_on_stem: Bool, vigor: F64, light: Light }

// How many living shoots grow from each shoot, by id.
pub fn count_children(skeleton: Skeleton) -> List<Int> {
  var counts = List.filled(skeleton.fates.size, 0)
  for id in skeleton.living()[1..] { counts[skeleton.shoot(id).parent] += 1 }
  counts
}

pub fn is_leafy(shoot: Shoot, children: Int, year: Int) -> Bool {
  children == 0 or year - shoot.wood.born <= leafy_years
}

pub fn find_leafy_shoots(skeleton: Skeleton, year: Int) -> List<Size> {
  children = count_children(skeleton)
  skeleton.living().filter(id => is_leafy(skeleton.shoot(id), children[id], year))
}

pub fn find_tufts(skeleton: Skeleton, year: Int) -> List<Vec> {
  find_leafy_shoots(skeleton, year).map(id => skeleton.shoot(id).wood.tip)
}

// `wounds` are the shoots that were lately sawn or broken, each of which wakes two sleeping buds.
pub fn find_buds(skeleton: Skeleton, season: Season, wounds: [Size]) -> List<Bud> {
  children = count_children(skeleton)
  ranks = find_ranks(skeleton, season.nature)
  var buds = List<Bud>()
  for id in skeleton.living() {
    shoot = skeleton.shoot(id)
    if is_trailing(shoot.wood) { continue }
    if children[id] == 0 or has_side_bud(id, shoot, children[id], season) {
      buds.push(open_bud(id, shoot.wood.tip, ranks[id], season, is_at_end: children[id] == 0))
    }
  }

  for id in wounds + wounds {
    buds.push(open_bud(id, skeleton.shoot(id).wood.tip, ranks[id], season))
  }

  buds
}

// A bud is weaker if it's far from the roots, or out in the wind.
fn open_bud(shoot: Size, place: Vec, rank: F64, season: Season, is_at_end: Bool = false) -> Bud {
  sap = 1.0 / (1.0 + (place.length() / half_sap_reach).pow(3.0))
  vigor = rank * sap * (1.0 - 0.7 * season.climate.wind_at(place).abs())
  Bud { shoot, is_at_end, is_on_stem: rank == 1.0, vigor, light: season.climate.light_at(place) }
}

// Rabbits eat the buds of a shoot that's heading into the grass.
fn is_trailing(wood: Wood) -> Bool { wood.tip.y + wood.heading.y < 0.5 }

fn has_side_bud(id: Size, shoot: Shoot, children: Int, season: Season) -> Bool {
  if children > season.nature.side_buds or shoot.wood.tip.y < browse_line { return false }

  if is_leafy(shoot, children, season.year) {
    luck(season.seed, id, 0) < season.nature.branching
  } else {
    luck(season.seed, id, -season.year) < waking_chance
  }
}

// A shoot's rank is 1 on the main stem, and less for each fork at which its limb isn't the leader.
// The thickest branch leads, so if a leader is lost, another takes over.
fn find_ranks(skeleton: Skeleton, nature: Nature) -> List<F64> {
  leaders = find_leaders(skeleton)
  var ranks = List.filled(skeleton.fates.size, 1.0)
  for id in skeleton.living()[1..] {
    parent = skeleton.shoot(id).parent
    ranks[id] = ranks[parent] * (if leaders[parent] == id { 1.0 } else { nature.side_vigor })
  }

  ranks
}

// Each shoot's thickest child, by id. The eldest wins a tie.
pub fn find_leaders(skeleton: Skeleton) -> List<Size?> {
  var leaders: List<Size?> = List.filled(skeleton.fates.size, none)
  for id in skeleton.living()[1..] {
    shoot = skeleton.shoot(id)
    rival = leaders[shoot.parent].map(leader => skeleton.shoot(leader).wood.radius) else 0.0
    if shoot.wood.radius > rival { leaders[shoot.parent] = id }
  }

  leaders
}
