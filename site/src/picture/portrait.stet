// The whole drawing, from the sky to the grass.
import json { Json }
import ../tree/calendar { year_at }
import ../tree/life { Life }
import ../tree/plan { Garden }
import ../tree/space { skyward }
import ../tree/storm { Storm }
import ../tree/weather { strongest_wind }
import ../words { name_tree, tell_story }
import ./bark { draw_wood }
import ./camera { Camera }
import ./gardener { draw_gardener }
import ./ground { draw_grass, draw_hills, draw_shadow }
import ./leaves { draw_leaves, draw_wash }
import ./losses { draw_fading, draw_ghosts }
import ./marks { Layer, Mark, Point, blank_sheet, in_black, ink, sheet_width }
import ./masonry { draw_wall, draw_wall_beyond, draw_wall_shade }
import ./pose { pose }
import ./sky { draw_sky }
import ./stubs { draw_breaks, draw_saw_marks, draw_snags }
import ./tempest { draw_tempest }

// How the gardener wants her tree drawn. None of this changes how it grows.
pub data Style {
  title: Text = "",
  has_leaves: Bool = true,
  has_color: Bool = true,
  has_ghosts: Bool = false,
}

Style is Json

// `still` is the view that One scale holds, and is none with the switch off.
pub fn draw_portrait(life: Life, time: F64, style: Style, still: Camera? = none) -> List<Layer> {
  year = year_at(time)
  (garden, storm) = (life.plan.garden_after(year), life.plan.storms.get(year))
  camera = Camera.showing(life, time, garden.wall, still)
  draw_setting(garden, storm, camera, style) + draw_tree(life, time, camera, style)
}

pub fn draw_setting(garden: Garden, storm: Storm?, camera: Camera, style: Style) -> List<Layer> {
  // A storm takes over the gusts and the grass.
  var weather = garden.weather
  if storm is some(it) {
    weather.wind = if it.from == :west { strongest_wind } else { -strongest_wind }
  }

  var layers: List<Layer> = [blank_sheet()]
  layers.append(draw_sky(weather))
  if storm is some(it) { layers.append(draw_tempest(it)) }
  layers.append(draw_hills())
  layers.append(draw_wall_shade(garden.wall, garden.weather, camera))
  layers.append(draw_wall_beyond(garden.wall, camera))
  layers.append(draw_wall(garden.wall, camera))
  layers.append(draw_gardener(garden.wall, camera))
  layers.append(draw_grass(weather))
  style.tint(layers)
}

pub fn draw_tree(life: Life, time: F64, camera: Camera, style: Style) -> List<Layer> {
  year = year_at(time)
  garden = life.plan.garden
  sun = skyward(garden.weather.sun_angle)
  branches = pose(life, time, camera)
  tufts =
    branches.flat_map(branch => branch.parts.filter(part => part.is_leafy and style.has_leaves))

  var layers = draw_shadow(tufts, garden.weather)
  if style.has_ghosts { layers.push(draw_ghosts(life, year, camera)) }
  layers.append(draw_fading(life, time, camera))
  layers.append(draw_wash(tufts, camera.scale))
  layers.append(draw_snags(life.years[year], camera))
  layers.append(draw_wood(branches, Point(sun.x, -sun.y)))
  layers.append(draw_saw_marks(life.years[year], camera))
  layers.append(draw_leaves(tufts, garden.habit, camera.scale, garden.weather.gale()))
  layers.append(draw_breaks(life.years[year], camera))
  layers.push(draw_caption(life, year, style))
  style.tint(layers)
}

fn draw_caption(life: Life, year: Int, style: Style) -> Layer {
  story = tell_story(life, year)

  // It spreads both ways from the middle of the margin.
  start = Point(sheet_width / 2.0, 830.0 - 12.0 * F64(story.size))
  var marks: List<Mark> = [:lettering(style.title_for(life, year), start, 28.0)]
  for at, line in story {
    marks.push(:lettering(line, start.moved(0.0, 27.0 + 22.0 * F64(at)), 17.0))
  }

  Layer(ink, 0.9, marks)
}

pub fn Style.title_for(self, life: Life, year: Int) -> Text {
  if @title.is_blank() { name_tree(life, year) } else { @title.trim() }
}

fn Style.tint(self, take layers: List<Layer>) -> List<Layer> {
  if not @has_color {
    for edit layer in layers { layer.color = in_black(layer.color) }
  }

  layers
}
