import ../helpers/lives { grown, still_view, tended }
import ../tree/examples { Example }
import ../tree/extent { extent_of }
import ../tree/habit { Habit }
import ../tree/wall { WallYears }
import ./camera { ground_line }
import ./marks { sheet_width }

const farm = Example.farm.plan().garden

test "a tree that's left alone is as large at eighty as with the switch off, and is whole" {
  set_time_limit(120s)
  (garden, height) = each(
    (farm, "11.7"),
    (Example.cliff.plan().garden, "12.3"),
    (Example.courtyard.plan().garden, "15.0"),
    (Garden { ..farm, habit: Habit.poplar }, "15.9"),
    (Garden { ..farm, habit: Habit.willow }, "9.5"),
  )

  life = grown(Plan { garden }, 80)
  (still, extent) = (still_view(life), extent_of(life.years[80].skeleton))
  expect extent.height.to_fixed(1) == height
  expect still.scale.is_near(Camera.following(life, 80.0).scale, 1e-9)
  expect extent.height * still.scale < ground_line
  expect 0.0 < still.foot + extent.west * still.scale
  expect still.foot + extent.east * still.scale < sheet_width
}

test "each example's view has its known scale, and its known spot for the foot" {
  set_time_limit(120s)
  (example, scale, foot) = each(
    (Example.farm, "54.1", "466.1"),
    (Example.cliff, "51.4", "899.3"),
    (Example.courtyard, "42.0", "472.0"),
    (Example.pollard, "40.0", "566.5"),
  )

  still = still_view(Life(example.plan()))
  expect still.scale.to_fixed(1) == scale and still.foot.to_fixed(1) == foot
}

test "Pollard has the view of the elm that was never cut" {
  set_time_limit(120s)
  life = grown(Example.pollard.plan(), 80)
  expect (100.0 * still_view(life).scale / Camera.following(life, 80.0).scale).round() == 57.0
}

test "a seedling that its wall stifles has room to grow once that's down" {
  set_time_limit(120s)
  garden = Garden { ..farm, wall: Wall { ..farm.wall, distance: 16 } }
  stifled = grown(Plan { garden }, 80)
  freed = grown(Plan { garden, wall_years: WallYears { down: 20 } }, 80)
  expect stifled.years[80].skeleton.living().size == 1
  expect still_view(freed) == still_view(stifled)
  expect 450.0 < extent_of(freed.years[80].skeleton).height * still_view(freed).scale < 630.0
}

test "the view is the same whatever befalls the tree, and however far it has been grown" {
  set_time_limit(120s)
  life = tended(Plan { garden: farm }, u32(each(1..=9)))
  wall = if life.plan.wall_years.up is none { farm.wall } else { Wall {} }
  expect still_view(life) == still_view(Life(Plan { garden: Garden { ..farm, wall } }))
}
