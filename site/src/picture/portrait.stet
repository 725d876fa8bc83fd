// The whole drawing, from the sky to the grass.
import ../tree/cut { year_at }
import ../tree/life { Life }
import ../tree/plan { Garden }
import ../tree/space { skyward }
import ./bark { draw_wood }
import ./camera { Camera }
import ./ground { draw_gardener, draw_grass, draw_hills, draw_shadow }
import ./leaves { draw_leaves, draw_wash }
import ./marks { Layer, Point, blank_sheet }
import ./masonry { draw_wall, draw_wall_beyond, draw_wall_shade }
import ./pose { pose }
import ./sky { draw_sky }
import ./stubs { draw_saw_marks, draw_snags }

pub fn draw_portrait(life: Life, time: F64, camera: Camera) -> List<Layer> {
  draw_setting(life.plan.garden, camera) + draw_tree(life, time, camera)
}

pub fn draw_setting(garden: Garden, camera: Camera) -> List<Layer> {
  [blank_sheet()]
    + draw_sky(garden.weather)
    + draw_hills()
    + draw_wall_shade(garden.wall, garden.weather, camera)
    + draw_wall_beyond(garden.wall, camera)
    + draw_wall(garden.wall, camera)
    + draw_gardener(if garden.wall.side == :east { -2.6 } else { 2.6 }, camera)
    + draw_grass(garden.weather)
}

pub fn draw_tree(life: Life, time: F64, camera: Camera) -> List<Layer> {
  (tree, garden) = (life.years[year_at(time)], life.plan.garden)
  branches = pose(life, time, camera)
  tufts = branches.flat_map(branch => branch.parts.filter(part => part.is_leafy))
  sun = skyward(garden.weather.sun_angle)
  draw_shadow(tufts, garden.weather)
    + draw_wash(tufts, camera.scale)
    + draw_snags(tree, camera)
    + draw_wood(branches, Point(sun.x, -sun.y))
    + draw_saw_marks(tree, camera)
    + draw_leaves(tufts, garden.habit, camera.scale, garden.weather.gale())
}
