import ../helpers/lives { grown }
import ../tree/habit { Habit }
import ../tree/plan { Garden, Plan }
import ../tree/weather { Weather }
import ./marks { sheet_height, sheet_width }

test "every living shoot is posed once, on the sheet, and joined to the one before it" {
  garden = Garden { habit: each(Habit.all), weather: Weather { wind: each(-60, 0) } }
  (life, time) = (grown(Plan { garden }, 40), each(39.3, 40.0))
  branches = pose(life, time, Camera.following(life, time))
  parts = branches.flat_map(branch => branch.parts)
  expect parts.map(part => part.id).sorted() == life.years[40].skeleton.living()
  expect parts.all(part => 0.0 < part.tip.x < sheet_width and 0.0 < part.tip.y < sheet_height)
  for branch in branches {
    for at in 1..branch.parts.size { expect branch.parts[at].base == branch.parts[at - 1].tip }
  }
}
