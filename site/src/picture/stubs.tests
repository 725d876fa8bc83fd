import ../helpers/lives { grown, level_cut, westerly }
import ../helpers/pictures { close_up, outline_of }
import ../tree/examples { Example }
import ../tree/plan { Plan }
import ../tree/skeleton { Wood }
import ../tree/space { up }
import ../tree/tree { seedling }
import ./marks { in_black }
import ./portrait { Style, draw_portrait }

test "a break leaves a pale, spiked stub, which is over the wood and leaves thirty years on" {
  set_time_limit(120s)
  life = grown(Example.farm.plan().with_storm(50, westerly(120)), 80)
  (found, left) = (grown(Example.farm.plan(), 50).years[50].skeleton, life.years[50].skeleton)
  year = each(50, 80)
  (skeleton, camera) = (life.years[year].skeleton, Camera.following(life, F64(year)))
  stumps = found.living()
    .filter(id => left.fates[id] is :broken and skeleton.has(found.shoot(id).parent))
    .map(id => skeleton.shoot(found.shoot(id).parent).wood)

  // Only their own edges and the caption are drawn after them.
  has_color = each(true, false)
  faces = draw_portrait(life, F64(year), Style { has_color }).reversed()[2]
  expect faces.color == (if has_color { torn_wood } else { in_black(torn_wood) })
  expect faces.marks.size == stumps.size > 0
  for at, stump in stumps {
    reaches = outline_of(faces.marks[at]).map(it => it.distance_to(camera.point(stump.tip)))
    peaks =
      List.filled_by(reaches.size - 2, it => reaches[it + 1] > max(reaches[it], reaches[it + 2]))
    expect peaks.count(it => it) >= 3 and reaches.any(it => it > stump.radius * camera.scale + 10.0)
  }

  expect draw_saw_marks(life.years[year], camera).all(layer => layer.marks.is_empty())
  expect draw_breaks(life.years[49], camera).all(layer => layer.marks.is_empty())
}

test "a thin snag is solid ink, and a thick one is gray wood with an edge and a grain" {
  (radius, counts) = each((0.015, [1, 0, 0]), (0.02, [0, 1, 2]), (0.1, [0, 1, 7]))
  wood = Wood { tip: up, heading: up, length: 0.2, radius }
  tree = Tree { ..seedling(), scars: [Scar { on: 0, wood, year: 1, cause: :shade }] }
  layers = draw_snags(tree, close_up)
  expect layers.map(layer => Int(layer.marks.size)) == counts
  expect not [ink, torn_wood, sawn_wood].has(layers[1].color)
}

test "a felled trunk has a sawn face, and only shed limbs leave snags" {
  cut = level_cut(40, 36)
  life = grown(Plan { cuts: [cut] }, 40)
  expect [39, 40].map(year => draw_saw_marks(life.years[year], close_up)[1].marks.size) == [0, 1]
  expect [39, 40].map(year => draw_snags(life.years[year], close_up).all(it => it.marks.is_empty()))
    == [false, true]
}
