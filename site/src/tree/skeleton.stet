// Which shoot grows from which, and how long each has been in the shade. A shoot is one short
// length of wood, and a limb is a shoot with everything that grows from it. Only this file can add
// a shoot or take one away.
import ./space { Vec, origin }

pub type Percent = Int where 0 <= it <= 100

// The foot of the trunk, which is never shed, broken or sawn.
pub const trunk = 0

pub data Wood { tip: Vec, heading: Vec, length: F64, radius: F64 = 0.003, born: Int = 0 }

pub data Shoot {
  parent: Size,
  wood: Wood,
  // The light on the limb that starts here, as limb_light.stet measures it. In the year that it
  // sprouts, it has its bud's.
  light: Percent,
  // For how many years running that light has been below the threshold.
  dim_years: Size = 0,
}

// Where a shoot is, and how thick.
pub data Stick { base: Vec, tip: Vec, radius: F64 }

// A shoot is `carried_off` when it falls as part of a larger limb.
pub type Fate = living(Shoot) | shed | broken | sawn | carried_off

// A shoot's id is its place in `fates`, and is never given to another.
pub type Skeleton { pub readonly fates: List<Fate> }
  claim is_living(@fates, trunk)
  claim @fates[trunk] is :living(foot) and foot.parent == trunk
  // Each living shoot grows from one older shoot, which is living too.
  claim every id in 1..@fates.size {
    if @fates[id] is :living(shoot) { shoot.parent < id and is_living(@fates, shoot.parent) }
  }
  // No limb reads less light than one that grows from it, or has been dim for longer. So by the
  // time that a limb's years run out, so have those of every twig on it.
  claim every id in 1..@fates.size {
    if @fates[id] is :living(shoot) and @fates[shoot.parent] is :living(limb) {
      limb.light >= shoot.light and limb.dim_years <= shoot.dim_years
    }
  }

fn is_living(fates: [Fate], id: Int) -> Bool { 0 <= id < fates.size and fates[id] is :living(_) }

pub fn Skeleton.new(wood: Wood) -> Skeleton {
  claim result.fates.size == 1 and result.shoot(trunk).dim_years == 0

  Skeleton { fates: [:living(Shoot { parent: trunk, wood, light: 100 })] }
}

pub fn Skeleton.has(self, id: Int) -> Bool { is_living(@fates, id) }

pub fn Skeleton.shoot(self, id: Int) -> read Shoot {
  require @has(id)

  :living(shoot) = @fates[id] else never
  shoot
}

pub fn Skeleton.stick(self, id: Int) -> Stick {
  require @has(id)

  shoot = @shoot(id)
  base = if id == trunk { origin } else { @shoot(shoot.parent).wood.tip }
  Stick { base, tip: shoot.wood.tip, radius: shoot.wood.radius }
}

// The ids of the living shoots. Each comes after its parent.
pub fn Skeleton.living(self) -> List<Size> {
  claim every id: Size { result.has(id) == @has(id) }

  var ids = List<Size>()
  for id, fate in @fates {
    if fate is :living(_) { ids.push(id) }
  }

  ids
}

// Turns an amount for each shoot into the total for the limb that starts there.
pub fn Skeleton.add_up_limbs(self, edit amounts: List<F64>) {
  require amounts.size == @fates.size

  for id in reverse 1..@fates.size {
    if @fates[id] is :living(shoot) { amounts[shoot.parent] += amounts[id] }
  }
}

// Whether `later` has lost no shoot, and has only new wood or wood of another shape.
pub spec fn only_grew(earlier: Skeleton, later: Skeleton) -> Bool {
  earlier.fates.size <= later.fates.size and every id in 0..later.fates.size {
    if id >= earlier.fates.size {
      later.has(id) and later.shoot(id).dim_years == 0
    } else if earlier.fates[id] is :living(was) {
      later.fates[id] is :living(now)
        and (now.parent, now.light, now.dim_years) == (was.parent, was.light, was.dim_years)
    } else {
      identical(later.fates[id], earlier.fates[id])
    }
  }
}

// Returns the new shoot's id.
pub fn Skeleton.sprout(edit self, parent: Size, wood: Wood, light: Percent) -> Size {
  require @has(parent)
  proved require light <= @shoot(parent).light and @shoot(parent).dim_years == 0
  claim only_grew(old self, self)
  claim result == old @fates.size and @has(result) and @shoot(result).parent == parent

  @fates.push(:living(Shoot { parent, wood, light }))
  @fates.size - 1
}

pub fn Skeleton.reshape(edit self, id: Size, wood: Wood) {
  require @has(id)
  claim only_grew(old self, self)

  @fates[id] = :living(Shoot { ..@shoot(id), wood })
}

// Enters one year's light, which is listed by id. One bright year wipes out any run of dim ones.
pub fn Skeleton.record_light(edit self, lights: [Percent], threshold: Int) {
  require lights.size == @fates.size
  proved require never_brightens_outward(self, lights)
  claim @fates.size == old @fates.size
  claim every id, fate in old @fates { is_recorded(fate, @fates[id], lights[id], threshold) }

  for id in 0..@fates.size {
    :living(shoot) = @fates[id] else continue
    dim_years = if lights[id] < threshold { shoot.dim_years + 1 } else { 0 }
    @fates[id] = :living(Shoot { ..shoot, light: lights[id], dim_years })
  }
}

// Whether each limb has at least the light of those that grow from it. `lights` is listed by id.
pub spec fn never_brightens_outward(skeleton: Skeleton, lights: [Percent]) -> Bool {
  every id, light in lights {
    if skeleton.has(id) { lights[skeleton.shoot(id).parent] >= light }
  }
}

spec fn is_recorded(before: Fate, after: Fate, light: Percent, threshold: Int) -> Bool {
  :living(was) = before else return identical(after, before)
  :living(now) = after else return false
  now.parent == was.parent
    and identical(now.wood, was.wood)
    and now.light == light
    and now.dim_years == (if light < threshold { was.dim_years + 1 } else { 0 })
}

// Drops each limb that has been dim for `patience` years running.
pub fn Skeleton.shed(edit self, patience: Int) {
  claim @fates.size == old @fates.size and every id in 1..@fates.size {
    if old @fates[id] is :living(shoot) { @has(id) == (shoot.dim_years < patience) }
  }

  @drop_limbs(@fates.map(fate => fate is :living(shoot) and shoot.dim_years >= patience), :shed)
}

// Drops each limb that starts at a shoot that the blade met, which is listed by id.
pub fn Skeleton.saw(edit self, is_met: [Bool]) {
  require is_met.size == @fates.size

  @drop_limbs(is_met, :sawn)
}

// Drops each limb that starts at a shoot that a storm snapped, which is listed by id.
pub fn Skeleton.snap(edit self, is_snapped: [Bool]) {
  require is_snapped.size == @fates.size

  @drop_limbs(is_snapped, :broken)
}

// Whether this living shoot is one of those chosen, which are listed by id, or grows from one.
pub spec fn is_taken(skeleton: Skeleton, is_chosen: [Bool], id: Int) -> Bool {
  decreases id

  id != trunk
    and skeleton.has(id)
    and id < is_chosen.size
    and (is_chosen[id] or is_taken(skeleton, is_chosen, skeleton.shoot(id).parent))
}

pub proof fn choosing_more_takes_more(skeleton: Skeleton, fewer: [Bool], more: [Bool], id: Size) {
  require fewer.size == more.size
  require every at, is_chosen in fewer { more[at] or not is_chosen }
  claim if is_taken(skeleton, fewer, id) { is_taken(skeleton, more, id) }
  decreases id

  if id != trunk and skeleton.has(id) {
    choosing_more_takes_more(skeleton, fewer, more, skeleton.shoot(id).parent)
  }
}

// Whether `after` has lost the chosen shoots and all that grows from them, and is otherwise exactly
// as it was. Only a shoot that leaves a stub has `cause` as its fate.
pub spec fn has_lost_just(
  before: Skeleton,
  after: Skeleton,
  is_chosen: [Bool],
  cause: Fate,
) -> Bool {
  after.fates.size == before.fates.size and every id, fate in after.fates {
    if not is_taken(before, is_chosen, id) {
      identical(fate, before.fates[id])
    } else if after.has(before.shoot(id).parent) {
      identical(fate, cause)
    } else {
      fate is :carried_off
    }
  }
}

fn Skeleton.drop_limbs(edit self, is_chosen: [Bool], cause: Fate) {
  require is_chosen.size == @fates.size, cause is :shed | :broken | :sawn
  claim @fates.size == old @fates.size and identical(@fates[trunk], old @fates[trunk])
  claim every id in 1..@fates.size { is_settled(old @fates[id], @fates, id, is_chosen[id], cause) }
  claim is_chosen.has(true) or identical(@fates, old @fates)

  // A parent comes before its children, so one pass takes off whole limbs.
  for id in 1..@fates.size {
    :living(shoot) = @fates[id] else continue
    if not is_living(@fates, shoot.parent) {
      @fates[id] = :carried_off
    } else if is_chosen[id] {
      @fates[id] = cause
    }
  }
}

spec fn is_settled(before: Fate, fates: [Fate], id: Int, is_chosen: Bool, cause: Fate) -> Bool {
  require 0 <= id < fates.size

  match before {
    :living(shoot) if not is_living(fates, shoot.parent) => fates[id] is :carried_off
    :living(_) if is_chosen => identical(fates[id], cause)
    else => identical(fates[id], before)
  }
}
