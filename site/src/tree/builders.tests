import json
import ../helpers/lives { cliff_with, grown, tended, westerly }
import ./calendar { Year }
import ./cut { Cut, Spot }
import ./examples { Example }
import ./extent { extent_of }
import ./life { Life }
import ./plain_wall { goes_through }
import ./plan { Events, Garden, Plan }
import ./space { Vec }
import ./wall { WallYears }

const farm = Example.farm.plan()
const cliff = Example.cliff.plan()
const walled_cliff = cliff_with(Wall { side: :west, distance: 30, height: 50 }, up: 40)

test "a wall shelters the tree from a storm in the year that it comes down, and not after" {
  (down, broken) = each((none, 0), (some(20), 0), (some(19), 751))
  life = grown(Plan { ..farm.with_storm(20, westerly(120)), wall_years: WallYears { down } }, 21)
  expect life.years[20].tally.broken == broken
  if broken > 0 {
    expect life.years[20].skeleton.living() == [0] and life.years[21].tally.grown > 0
  }
}

test "a wall gives no shelter from a storm in the year that it goes up" {
  set_time_limit(120s)
  lives = [cliff, walled_cliff].map(plan => grown(plan.with_storm(40, westerly(120)), 40))
  expect lives[1].years[40].tally.broken == lives[0].years[40].tally.broken > 0
}

test "a wall that goes up beside Sea cliff changes nothing until its builders saw their way in" {
  set_time_limit(120s)
  (open, walled) = (grown(cliff, 40), grown(walled_cliff, 40))
  expect walled.years[..40] == open.years[..40]
  expect [open, walled].map(life => life.years[40].skeleton.living().size) == [2183, 2183 - 423]
  expect (walled.years[40].tally.all_sawn(), walled.years[40].tally.sawn) == (423, [])
}

test "a cut gets no credit for what the builders took that year" {
  set_time_limit(120s)
  in_the_wall = Cut { year: 40, from: Spot { x: -335, y: 0 }, to: Spot { x: -335, y: 490 } }
  expect grown(cliff.with_cut(in_the_wall), 40).years[40].tally.sawn[0] > 0
  tally = grown(walled_cliff.with_cut(in_the_wall), 40).years[40].tally
  expect (tally.cleared, tally.sawn) == (423, [0])
}

fn beside_a_near_wall(wall_years: WallYears) -> Life {
  wall = Wall { ..farm.garden.wall, distance: 16 }
  grown(Plan { garden: Garden { ..farm.garden, wall }, wall_years }, 80)
}

fn final_height(life: Life) -> Text { extent_of(life.years[80].skeleton).height.to_fixed(1) }

test "a wall that would keep a tree a seedling can go up once it has started, or come down" {
  set_time_limit(120s)
  expect beside_a_near_wall(WallYears {}).years[80].skeleton.living() == [0]

  late = beside_a_near_wall(WallYears { up: 30 })
  expect late.years[30].tally.all_sawn() == 0 and final_height(late) == "11.4"

  brief = beside_a_near_wall(WallYears { down: 20 })
  expect brief.years.find_where(it => it.tally.grown > 0) == 21 and final_height(brief) == "9.7"
}

test "years out of order can't be read, and years with no wall change nothing" {
  for years in [`{"up":20,"down":20}`, `{"up":21,"down":20}`, `{"up":0}`, `{"down":81}`] {
    expect json.try_decode<WallYears>(years) is none
  }

  expect json.try_decode<WallYears>(`{"up":19,"down":20}`) == WallYears { up: 19, down: 20 }
  expect grown(Plan { ..cliff, wall_years: WallYears { up: 9, down: 12 } }, 15).years
    == grown(cliff, 15).years
}

test "in any life, the builders take what the wall's stone would meet, and only what's near it" (
  garden: Garden,
  whim: u32,
  wall: Wall,
  years_left: Year,
) {
  set_time_limit(120s)
  open = Garden { ..garden, wall: Wall {} }
  before = tended(Plan { garden: open }, whim).years[80 - years_left]
  found = before.next_year(open, Events {}).skeleton
  left = before.next_year(open, Events { new_wall: wall })
  expect left.tally.cleared == found.living().size - left.skeleton.living().size
  for id in found.living()[1..] {
    (base, tip) = (found.shoot(found.shoot(id).parent).wood.tip, found.shoot(id).wood.tip)
    if goes_through(wall, base, tip) { expect not left.skeleton.has(id) }

    // A shoot that passes close over a corner goes too, if its lower end is below the top.
    if left.skeleton.fates[id] is :sawn {
      low = min(base.y, tip.y)
      expect goes_through(wall, Vec { ..base, y: low }, Vec { ..tip, y: low })
    }
  }
}
